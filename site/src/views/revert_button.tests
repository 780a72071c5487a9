// Reverting one difference from the published list, and undoing that.
import test_server { text_response }
import test_tabs { BrowserTab, css, role, wait }
import ../caretaking { change_bin, downloaded_file, field, make_four_edits, rename_object }
import ../catalog { Catalog }
import ../examples { bag, list_of, our_list, with_new_bin }
import ../hosting { FakeSite, download_of }
import ../list_file
import ../screens {
  bin_of, differences, differs_sentence, expect_shown_for, is_within, notices, show_screen,
  wait_until_messages_go, window_of,
}
import ../visits {
  as_saved, open_caretaker, open_caretaker_with_own, open_round_without_own_list, saved_list,
}
import ../waste { Item, Part }

with test_tabs, Server = FakeSite { reply: download_of(our_list()) }

// The messages of the edits have gone, so the only Undo is a Revert's.
fn open_with_four_edits() -> BrowserTab {
  tab = open_caretaker()
  make_four_edits(tab)
  wait_until_messages_go()
  tab
}

fn downloaded(tab: BrowserTab) -> Catalog { list_file.read(downloaded_file(tab)) }

test "a reverted object is as published and keeps its place, also after a reload" {
  tab = open_with_four_edits()
  tab.click("Revert Toothbrush")
  expect tab.is_visible("Reverted “Toothbrush”.") and bin_of(tab, "Toothbrush") == "Black"
  tab.reload()
  expect bin_of(tab, "Toothbrush") == "Black"
  expect downloaded(tab).items[7..10].map(it => it.body.name)
    == ["Deposit water bottle", "Toothbrush", "Rubber duck"]
  expect differences(tab)
    == ["Envelope Changed", "Cork Added", "Magazine Removed", "Magazine wrapper Removed"]
  expect tab.has_text(css(".totals"), "48 objects in 61 parts.")
}

test "Undo gives back the caretaker's version, in the same place" {
  tab = open_with_four_edits()
  own = tab.stored(:local, "list")
  tab.click("Revert {each("Toothbrush", "Envelope", "Cork", "Magazine", "Magazine wrapper")}")
  expect tab.stored(:local, "list") != own
  tab.click("Undo")
  expect tab.stored(:local, "list") == own
  expect bin_of(tab, "Toothbrush") == "Yellow" and differences(tab).size == 5
}

test "a removed object comes back last, and the own list is kept after the last difference" {
  tab = open_with_four_edits()
  for name in ["Toothbrush", "Envelope", "Cork"] { tab.click("Revert {name}") }
  expect tab.has_text(css(".totals"), "47 objects in 60 parts.")
  expect notices(tab) == [differs_sentence]
  expect differences(tab) == ["Magazine Removed", "Magazine wrapper Removed"]
  wait_until_messages_go()

  tab.click("Revert Magazine wrapper")
  expect tab.is_visible("Reverted “Magazine”.")
  expect tab.has_text(css(".totals"), "48 objects in 62 parts.")
  expect downloaded(tab).items.last() == our_list().item("Magazine")
  expect not tab.is_visible(css(".differences")) and tab.is_visible("Use the published list")
  expect notices(tab).is_empty()

  // The offer outlasts the table and the screen.
  show_screen(tab, "Sort")
  tab.click("Undo")
  expect differences(tab) == ["Magazine Removed", "Magazine wrapper Removed"]
}

test "a lid's or a sleeve's row reverts its whole object" {
  tab = open_caretaker()
  tab.click("Edit Yoghurt cup")
  tab.type(field(:lid, "Right bin"), "Black (Restmüll)")
  tab.click("It has a sleeve that comes off")
  tab.click("Save")
  tab.click("Edit Newspaper")
  tab.click("It has a sleeve that comes off")
  tab.type(field(:sleeve, "Name"), "Newspaper band")
  tab.type(field(:sleeve, "Right bin"), "Blue (Altpapier)")
  tab.click("Save")
  expect differences(tab)
    == ["Yoghurt foil Changed Yellow to Black", "Newspaper band Added", "Yoghurt sleeve Removed"]

  tab.click("Revert Yoghurt foil")
  expect tab.is_visible("Reverted “Yoghurt cup”.")
  expect bin_of(tab, "Yoghurt foil") == "Yellow" and bin_of(tab, "Yoghurt sleeve") == "Blue"
  expect tab.is_visible("Edit Newspaper band")
  tab.click("Revert Newspaper band")
  expect not tab.is_visible("Edit Newspaper band") and bin_of(tab, "Newspaper") == "Blue"
  expect tab.has_text(css(".totals"), "48 objects in 62 parts.") and differences(tab).is_empty()
}

test "a later correction can be taken by itself, also from the browser's copy" {
  tab = open_caretaker()
  change_bin(tab, "Toothbrush", "Yellow (Gelbe Tonne)")
  Server.reply = download_of(with_new_bin(our_list(), "Cracked bucket", :take_back))
  tab.reload()
  if each(false, true) {
    Server.reply = text_response(500, "")
    tab.reload()
  }

  expect differences(tab)
    == ["Toothbrush Changed Black to Yellow", "Cracked bucket Changed Take-back to Black"]
  tab.click("Revert Cracked bucket")
  expect bin_of(tab, "Cracked bucket") == "Take-back" and bin_of(tab, "Toothbrush") == "Yellow"
  expect differences(tab) == ["Toothbrush Changed Black to Yellow"]
}

fn judgement(tab: BrowserTab) -> List<Text> {
  show_screen(tab, "Your rules")
  tab.texts(css(".moved li, .score, .quote h3, .count strong, .summary"))
}

test "the answers are judged again, and they, the round and the copy are left as they were" {
  tab = open_round_without_own_list([
    "Carrier bag", "Grape punnet", "Toothbrush", "Newspaper", "Envelope", "Egg box",
  ])
  change_bin(tab, "Toothbrush", "Yellow (Gelbe Tonne)")
  show_screen(tab, "Sort")
  for bin in ["Yellow", "Yellow", "Yellow", "Blue", "Blue"] { tab.click(bin) }
  before = judgement(tab)
  expect before == [
    "The cooperative’s list agrees with 5 of your 5 answers.",
    "“Anything plastic goes in yellow.”",
    "3 of your 3 answers",
    "5 things on the list fit the rule but belong in another bin.",
  ]
  (answers, kept_copy) = (tab.stored(:local, "drill"), tab.stored(:local, "published"))
  expect answers is not none and kept_copy is not none

  show_screen(tab, "Caretaker")
  tab.click("Revert Toothbrush")
  expect judgement(tab) == [
    "Toothbrush Black",
    "The cooperative’s list agrees with 4 of your 5 answers.",
    "“Anything plastic goes in yellow.”",
    "3 of your 3 answers",
    "6 things on the list fit the rule but belong in another bin.",
  ]
  expect tab.stored(:local, "drill") == answers and tab.stored(:local, "published") == kept_copy
  show_screen(tab, "Sort")
  expect tab.texts(css(".progress, .prompt")) == ["5 of 6 sorted", "Egg box: which bin is it?"]

  tab.click(css(".toast button", text: "Undo"))
  expect judgement(tab) == before
  expect tab.stored(:local, "drill") == answers and tab.stored(:local, "published") == kept_copy
}

test "on a phone each button is named for its part, and is reached by Tab without scrolling sideways" {
  set_time_limit(120s)
  tab = open_with_four_edits()
  tab.resize(390, 800)
  expect not tab.overflows_horizontally(css("html"))
  tab.focus(css(".differences select[aria-label='Sort by']"))
  for name in ["Toothbrush", "Envelope", "Cork", "Magazine", "Magazine wrapper"] {
    tab.press("tab")
    button = role(:button, "Revert {name}")
    expect tab.is_focused(button) and tab.texts(button) == ["Revert"]
    expect is_within(tab.bounding_box(button), window_of(390, 800))
  }

  // The focus stays with the table, though the button has gone.
  tab.press(each("enter", "space"))
  expect tab.is_visible("Reverted “Magazine”.")
  expect tab.count(css(".differences:focus-within")) == 1
  tab.press("f8")
  tab.press("enter")
  expect differences(tab).size == 5
}

test "a double click reverts one object, though the next row moves under the pointer" {
  tab = open_with_four_edits()
  tab.resize(1280, 800)
  place = tab.bounding_box("Revert Envelope")
  tab.double_click("Revert Envelope")
  expect tab.bounding_box("Revert Cork").overlaps(place)
  expect differences(tab).size == 4
}

test "reverting the only row of the last page shows the page before it" {
  extras = List.filled_by(26, at => Item { body: Part { ..bag, name: "Bag {at}" } })
  tab = open_caretaker_with_own(list_of(our_list().items + extras))
  tab.click(css(".differences [aria-label='Next page']"))
  expect differences(tab) == ["Bag 25 Added"]
  tab.click("Revert Bag 25")
  expect differences(tab).size == 25
}

test "a long name of one word leaves Undo on a phone's screen" {
  name = "Lebensmittelverpackungsverschlussklammer"
  tab = open_caretaker_with_own(list_of(our_list().items + [Item { body: Part { ..bag, name } }]))
  tab.resize(390, 800)
  tab.click("Revert {name}")
  wait(1s)
  undo = tab.bounding_box("Undo")
  expect is_within(undo, tab.bounding_box(css(".toast"))) and is_within(undo, window_of(390, 800))
}

// Pressing the button gives just this message, and saves nothing.
fn expect_refusal(tab: BrowserTab, button: Str, message: Str) {
  own = tab.stored(:local, "list")
  tab.click(button)
  expect tab.is_visible(message) and not tab.has_text(css("body"), "Reverted “")
  expect tab.stored(:local, "list") == own
}

test "a renamed object only comes back once the names of its parts are free" {
  (name, typed, taken) = each(
    ("Yoghurt cup", "Yoghurt pot", "Yoghurt foil"),
    ("Toothbrush", "TOOTHBRUSH", "TOOTHBRUSH"),
    // A page shows two spaces as one.
    ("Rubber duck", "Rubber  duck", "Rubber duck"),
  )
  tab = open_caretaker()
  rename_object(tab, name, typed)
  expect_refusal(
    tab,
    css("[aria-label='Revert {name}']"),
    "“{name}” can’t be reverted, since “{taken}” is on the list already. Revert or rename that part first.",
  )
  tab.click(css("[aria-label='Revert {typed}']"))
  tab.click("Revert {name}")
  expect differences(tab).is_empty()
}

test "a refusal names the part that's in the way, and not the one that was asked for" {
  tab = open_caretaker()
  rename_object(tab, "Toothbrush", "TOOTHBRUSH")
  expect_refusal(
    tab,
    css("[aria-label='Revert Toothbrush']"),
    "“Toothbrush” can’t be reverted, since “TOOTHBRUSH” is on the list already. Revert or rename that part first.",
  )
  tab.click("Add an object")
  tab.type("Name", "toothbrush")
  tab.type("Right bin", "Black (Restmüll)")
  expect_refusal(
    tab,
    "Save",
    "“TOOTHBRUSH” is on the list already, and a part can have only one bin.",
  )
  tab.click("Cancel")

  tab.click("Revert TOOTHBRUSH")
  tab.click("Revert Toothbrush")
  expect differences(tab).is_empty()
}

test "Undo is refused if the object has been edited since, or its name given to another part" {
  tab = open_with_four_edits()
  if each(true, false) {
    tab.click("Revert Toothbrush")
    change_bin(tab, "Toothbrush", "Brown (Biotonne)")
    expect_refusal(tab, "Undo", "That can’t be undone, since “Toothbrush” has been changed again.")
  } else {
    tab.click("Revert Cork")
    tab.click("Edit Shampoo bottle")
    name = each("Cork", "CORK")
    tab.type(field(:lid, "Name"), name)
    tab.click("Save")
    expect_refusal(
      tab,
      "Undo",
      "Your version can’t come back, since “{name}” is on the list again.",
    )
  }
}

test "two tabs revert and undo without losing each other's changes" {
  first = open_with_four_edits()
  second = open_caretaker()
  first.click("Revert Toothbrush")
  second.click("Revert Cork")
  change_bin(second, "Newspaper", "Black (Restmüll)")
  first.click("Undo")
  for tab in [first, second] {
    expect differences(tab) == [
      "Toothbrush Changed Black to Yellow",
      "Newspaper Changed Blue to Black",
      "Envelope Changed",
      "Magazine Removed",
      "Magazine wrapper Removed",
    ]
  }
}

test "a tab that has missed an edit keeps it, and doesn't revert an object that it hasn't shown" {
  tab = open_with_four_edits()
  own = saved_list(tab)
  tab.store(:local, "list", own.replace("Cork", "Bung"), is_heard: false)
  tab.click("Revert Toothbrush")
  expect differences(tab)[..2] == ["Envelope Changed", "Bung Added"]
  wait_until_messages_go()

  // The other tab has reworded the reason again, or gone back to the published list.
  missed = each(own.replace("It is paper.", "Paper."), as_saved(none))
  tab.store(:local, "list", missed, is_heard: false)
  expect_refusal(
    tab,
    "Revert Envelope",
    "“Envelope” has been changed in another tab, so it wasn’t reverted.",
  )
}

test "neither Revert nor its Undo saves over a list that can't be read" {
  button = each("Revert Toothbrush", "Undo")
  tab = open_with_four_edits()
  if button == "Undo" { tab.click("Revert Toothbrush") }
  tab.store(:local, "list", "?", is_heard: each(true, false))
  expect_refusal(
    tab,
    button,
    "The saved list can’t be read. Open a list or use the published list first.",
  )
}

test "a refused Revert, or its refused Undo, says why for ten seconds" {
  button = each("Revert Toothbrush", "Undo")
  tab = open_with_four_edits()
  if button == "Undo" { tab.click("Revert Toothbrush") }
  tab.store(:local, "list", "?")
  tab.click(button)
  expect_shown_for(
    tab,
    "The saved list can’t be read. Open a list or use the published list first.",
    10s,
  )
}

test "without room, a Revert serves this visit and the page says that it wasn't saved" {
  tab = open_with_four_edits()
  tab.set_storage_full(true)
  tab.click("Revert Magazine")
  expect tab.is_visible("Your changes couldn't be saved on this device.")
  expect differences(tab).size == 3
  tab.click("Undo")
  expect differences(tab).size == 5
}
