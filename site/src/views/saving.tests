// Save changes what the caretaker changed, and nothing else.
import test_tabs { BrowserTab, css, open_tab, wait }
import ../hosting {
  FakeSite, bin_of, differences, download_of, move, moved, notices, our_list, sample_sentence,
}
import ../visits { show_screen }

with test_tabs, Server = FakeSite {}

fn open_caretaker() -> BrowserTab {
  tab = open_tab("/")
  show_screen(tab, "Caretaker")
  tab
}

fn save_unchanged(tab: BrowserTab) {
  // Earlier messages go first.
  wait(11s)
  tab.click("Save")
  expect not tab.is_visible(css(".editor"))
  expect tab.texts(css(".toast")) == ["Nothing was changed. ×"]
}

test "a browser still gets corrections after a Save that changed nothing" {
  Server.reply = download_of(our_list())
  tab = open_caretaker()
  tab.click("Edit Toothbrush")
  save_unchanged(tab)
  expect not tab.is_visible("Use the published list")
  tab.click("Edit Yoghurt cup")
  for bin in ["Black (Restmüll)", "Yellow (Gelbe Tonne)"] {
    tab.type(css("[aria-label=Object] .double select"), bin)
  }

  save_unchanged(tab)
  expect not tab.is_visible("Use the published list")

  Server.reply = download_of(moved(our_list(), "Cracked bucket", :take_back))
  tab.reload()
  expect bin_of(tab, "Cracked bucket") == "Take-back"
  expect notices(tab).is_empty() and differences(tab).is_empty()
}

test "the sample is a sample until a real edit, which is kept even if it's taken back" {
  tab = open_caretaker()
  tab.click("Edit Toothbrush")
  save_unchanged(tab)
  expect notices(tab) == [sample_sentence]

  for bin in ["Yellow (Gelbe Tonne)", "Black (Restmüll)"] {
    move(tab, "Toothbrush", bin)
    own = tab.stored(:local, "list")
    expect own is not none and tab.is_visible("The cooperative’s list")
    tab.click("Edit Toothbrush")
    save_unchanged(tab)
    expect tab.stored(:local, "list") == own and notices(tab).is_empty()
  }
}
