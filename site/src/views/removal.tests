// Undo puts a removed object back where it was.
import test_tabs { BrowserTab, css, open_tab }
import ../hosting { FakeSite, download_of, downloaded_file, our_list }
import ../visits { show_screen }

with test_tabs, Server = FakeSite { reply: download_of(our_list()) }

fn remove(tab: BrowserTab, name: Str) {
  tab.click("Edit {name}")
  tab.click("Remove this object")
}

// F8 goes to the newest message's button.
fn undo_latest(tab: BrowserTab) {
  tab.press("f8")
  tab.press("enter")
}

test "a removed object comes back in its row, also after a reload" {
  tab = open_tab("/")
  show_screen(tab, "Caretaker")
  before = downloaded_file(tab)
  remove(tab, "Toothbrush")
  tab.click("Undo")
  expect tab.texts(css("tbody strong"))[12] == "Toothbrush"
  tab.reload()
  show_screen(tab, "Caretaker")
  expect tab.texts(css("tbody strong"))[12] == "Toothbrush"
  expect downloaded_file(tab) == before

  for name in ["Yoghurt cup", "Envelope"] { remove(tab, name) }
  for _ in 0..2 { undo_latest(tab) }
  expect downloaded_file(tab) == before
}
