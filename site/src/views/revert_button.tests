// Reverting one difference from the published list, and undoing that.
import test_server { text_response }
import test_tabs { BrowserTab, css, open_tab, wait }
import ../catalog { Catalog }
import ../hosting {
  FakeSite, bin_of, differences, differs_sentence, download_of, make_four_edits, move, moved,
  notices, our_list,
}
import ../list_file
import ../visits { open_with_round, show_screen }

with test_tabs, Server = FakeSite { reply: download_of(our_list()) }

fn open_our_list() -> BrowserTab {
  tab = open_tab("/")
  show_screen(tab, "Caretaker")
  tab
}

// The messages of the edits have gone, so the only Undo is a Revert's.
fn open_with_four_edits() -> BrowserTab {
  tab = open_our_list()
  make_four_edits(tab)
  wait(11s)
  tab
}

fn downloaded(tab: BrowserTab) -> Catalog {
  tab.click("Download")
  list_file.read(tab.downloads().last()?.text() else panic("nothing was downloaded"))
}

test "a reverted object is as published and keeps its place, also after a reload" {
  tab = open_with_four_edits()
  tab.click("Revert Toothbrush")
  expect tab.is_visible("Reverted “Toothbrush”.") and bin_of(tab, "Toothbrush") == "Black"
  tab.reload()
  expect bin_of(tab, "Toothbrush") == "Black"
  expect downloaded(tab).items[7..10].map(it => it.body.name)
    == ["Deposit water bottle", "Toothbrush", "Rubber duck"]
  expect differences(tab)
    == ["Envelope Changed", "Cork Added", "Magazine Removed", "Magazine wrapper Removed"]
  expect tab.has_text(css(".totals"), "48 objects in 61 parts.")
}

test "Undo gives back the caretaker's version, in the same place" {
  tab = open_with_four_edits()
  own = tab.stored(:local, "list")
  tab.click("Revert {each("Toothbrush", "Envelope", "Cork", "Magazine", "Magazine wrapper")}")
  expect tab.stored(:local, "list") != own
  tab.click("Undo")
  expect tab.stored(:local, "list") == own
  expect bin_of(tab, "Toothbrush") == "Yellow" and differences(tab).size == 5
}

test "a removed object comes back last, and the own list is kept after the last difference" {
  tab = open_with_four_edits()
  for name in ["Toothbrush", "Envelope", "Cork"] { tab.click("Revert {name}") }
  expect tab.has_text(css(".totals"), "47 objects in 60 parts.")
  expect notices(tab) == [differs_sentence]
  expect differences(tab) == ["Magazine Removed", "Magazine wrapper Removed"]
  wait(11s)

  tab.click("Revert Magazine wrapper")
  expect tab.is_visible("Reverted “Magazine”.")
  expect tab.has_text(css(".totals"), "48 objects in 62 parts.")
  expect downloaded(tab).items.last() == our_list().item("Magazine")
  expect not tab.is_visible(css(".differences")) and tab.is_visible("Use the published list")
  expect notices(tab).is_empty()

  // The offer outlasts the table and the screen.
  show_screen(tab, "Sort")
  tab.click("Undo")
  expect differences(tab) == ["Magazine Removed", "Magazine wrapper Removed"]
}

test "a lid's or a sleeve's row reverts its whole object" {
  tab = open_our_list()
  tab.click("Edit Yoghurt cup")
  tab.type(css("[aria-label=Lid] .double select"), "Black (Restmüll)")
  tab.click("It has a sleeve that comes off")
  tab.click("Save")
  tab.click("Edit Newspaper")
  tab.click("It has a sleeve that comes off")
  tab.type(css("[aria-label=Sleeve] .double input"), "Newspaper band")
  tab.type(css("[aria-label=Sleeve] .double select"), "Blue (Altpapier)")
  tab.click("Save")
  expect differences(tab)
    == ["Yoghurt foil Changed Yellow to Black", "Newspaper band Added", "Yoghurt sleeve Removed"]

  tab.click("Revert Yoghurt foil")
  expect tab.is_visible("Reverted “Yoghurt cup”.")
  expect bin_of(tab, "Yoghurt foil") == "Yellow" and bin_of(tab, "Yoghurt sleeve") == "Blue"
  expect tab.is_visible("Edit Newspaper band")
  tab.click("Revert Newspaper band")
  expect not tab.is_visible("Edit Newspaper band") and bin_of(tab, "Newspaper") == "Blue"
  expect tab.has_text(css(".totals"), "48 objects in 62 parts.") and differences(tab).is_empty()
}

test "a later correction can be taken by itself, also from the browser's copy" {
  tab = open_our_list()
  move(tab, "Toothbrush", "Yellow (Gelbe Tonne)")
  Server.reply = download_of(moved(our_list(), "Cracked bucket", :take_back))
  tab.reload()
  if each(false, true) {
    Server.reply = text_response(500, "")
    tab.reload()
  }

  expect differences(tab)
    == ["Toothbrush Changed Black to Yellow", "Cracked bucket Changed Take-back to Black"]
  tab.click("Revert Cracked bucket")
  expect bin_of(tab, "Cracked bucket") == "Take-back" and bin_of(tab, "Toothbrush") == "Yellow"
  expect differences(tab) == ["Toothbrush Changed Black to Yellow"]
}

fn judgement(tab: BrowserTab) -> List<Text> {
  show_screen(tab, "Your rules")
  tab.texts(css(".moved li, .score, .quote h3, .count strong, .summary"))
}

test "the answers are judged again, and they, the round and the copy are left as they were" {
  tab = open_with_round([
    "Carrier bag", "Grape punnet", "Toothbrush", "Newspaper", "Envelope", "Egg box",
  ])
  move(tab, "Toothbrush", "Yellow (Gelbe Tonne)")
  show_screen(tab, "Sort")
  for bin in ["Yellow", "Yellow", "Yellow", "Blue", "Blue"] { tab.click(bin) }
  before = judgement(tab)
  expect before == [
    "The cooperative’s list agrees with 5 of your 5 answers.",
    "“Anything plastic goes in yellow.”",
    "3 of your 3 answers",
    "5 things on the list fit the rule but belong in another bin.",
  ]
  (answers, kept_copy) = (tab.stored(:local, "drill"), tab.stored(:local, "published"))
  expect answers is not none and kept_copy is not none

  show_screen(tab, "Caretaker")
  tab.click("Revert Toothbrush")
  expect judgement(tab) == [
    "Toothbrush Black",
    "The cooperative’s list agrees with 4 of your 5 answers.",
    "“Anything plastic goes in yellow.”",
    "3 of your 3 answers",
    "6 things on the list fit the rule but belong in another bin.",
  ]
  expect tab.stored(:local, "drill") == answers and tab.stored(:local, "published") == kept_copy
  show_screen(tab, "Sort")
  expect tab.texts(css(".progress, .prompt")) == ["5 of 6 sorted", "Egg box: which bin is it?"]

  tab.click(css(".toast button", text: "Undo"))
  expect judgement(tab) == before
  expect tab.stored(:local, "drill") == answers and tab.stored(:local, "published") == kept_copy
}
