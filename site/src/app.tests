import test_tabs { BrowserTab, css, open_tab, wait }
import ./examples { list_of }
import ./hosting { FakeSite, download_of }
import ./list_file
import ./picture { Picture }
import ./screens { show_screen }
import ./visits { open_round_on_small_list, saved_throws, sort_by_material }
import ./waste { Bin }

with test_tabs, Server = FakeSite {}

test "every picture and every kind of dirt has a drawing" {
  tab = open_tab("/")
  for name in Picture.all.map(picture => picture.name) + ["a_bit_dirty", "very_dirty"] {
    expect tab.count(css(".library:has(#art-{name})")) == 1
  }
}

test "the welcome screen's shelf has seven objects, or fewer from a short list" {
  tab = open_tab("/")
  expect tab.count(css(".shelf > svg")) == 7
  toothbrush = list_file.sample().item("Toothbrush") else panic("the sample has a toothbrush")
  Server.reply = download_of(list_of([toothbrush]))
  tab.reload()
  expect tab.count(css(".shelf > svg")) == 1
}

test "a first visit starts a round of twelve" {
  tab = open_tab("/")
  expect tab.is_disabled("Yellow")
  tab.click("Start sorting")
  expect tab.texts(css(".progress")) == ["0 of 12 sorted"]
  expect tab.is_enabled("Yellow") and tab.is_disabled("Undo")
}

test "the next resident gets another round" {
  tab = open_tab("/")
  tab.click("Start sorting")
  first = tab.stored(:local, "drill")
  tab.store(:local, "drill", none)
  tab.click("Start sorting")
  expect tab.stored(:local, "drill") != first
}

test "each bin has its own names and colour, and takes what a tap or its key sends it" {
  for at, bin in Bin.all {
    tab = open_round_on_small_list(["Bag", "News"])
    button = "#bin-{bin.name}[data-bin={bin.name}]"
    expect tab.texts(css("{button} small")) == ["{bin.german}"]
    expect tab.texts(css("{button} strong"))[0].ends_with(bin.label)
    expect tab.attribute(css(button), "aria-keyshortcuts") == "{at + 1}"
    tab.click(bin.label)
    tab.press("{at + 1}")
    expect saved_throws(tab) == ["Bag {bin.name}", "News {bin.name}"]
    tab.close()
  }
}

test "an object has to come apart, and each piece gets its own answer" {
  tab = open_round_on_small_list(["Cup", "Bag"])
  tab.click("Yellow")
  expect tab.texts(css(".prompt")) == ["Pull the lid off first. It might belong in another bin."]
  tab.click("Pull off the lid")
  expect tab.texts(css(".in-hand .tag")) == ["Foil Metal · Packaging · A bit dirty"]
  tab.click("Black")
  tab.click("Pull off the sleeve")
  tab.click("Cup")
  tab.click("Yellow")
  expect tab.texts(css(".progress, .prompt")) == ["0 of 2 sorted", "Band: which bin is it?"]
  tab.click("Blue")
  expect tab.texts(css(".progress, .prompt")) == ["1 of 2 sorted", "Bag: which bin is it?"]
  expect saved_throws(tab) == ["Foil black", "Cup yellow", "Band blue"]
}

test "undo puts the last piece back in hand, even after the round's end" {
  tab = open_round_on_small_list(["Bag"])
  tab.click("Brown")
  expect tab.is_visible("The counter is clear.") and tab.is_disabled("Brown")
  tab.click("Undo")
  expect tab.is_visible("Bag: which bin is it?") and tab.is_disabled("Undo")
  expect saved_throws(tab).is_empty()
}

test "a look at the rules halfway through a round leads back to that round" {
  tab = open_round_on_small_list(["Bag", "News"])
  tab.click("Yellow")
  show_screen(tab, "Your rules")
  tab.click("Back to the counter")
  expect tab.texts(css(".progress, .prompt")) == ["1 of 2 sorted", "News: which bin is it?"]
}

test "a piece is drawn with its own picture, and with just the dirt that its tag names" {
  (name, drawn) = each(
    ("Bag", ["lump"][..]),
    ("Peel", ["lump", "a_bit_dirty"][..]),
    ("Tub", ["lump", "very_dirty"][..]),
  )
  tab = open_round_on_small_list(["{name}"])
  expect tab.count(css(".piece .placed use")) == drawn.size
  expect drawn.all(art => tab.count(css(".piece [href='#art-{art}']")) == 1)
}

test "a double click on a bin throws one thing" {
  tab = open_round_on_small_list(["Bag", "News"])
  tab.double_click("Yellow")
  expect saved_throws(tab) == ["Bag yellow"]
}

test "a reload keeps a half-sorted object as it was" {
  tab = open_round_on_small_list(["Cup"])
  tab.click("Pull off the lid")
  tab.click("Yellow")
  tab.click("Pull off the sleeve")
  tab.reload()
  expect tab.texts(css(".tag strong")) == ["Cup", "Band"]
}

test "two tabs share one round, and neither counts a piece twice" {
  first = open_round_on_small_list(["Bag", "News", "Peel"])
  second = open_tab("/")
  first.click("Yellow")
  second.click("Blue")
  first.click("Brown")
  expect saved_throws(first) == ["Bag yellow", "News blue", "Peel brown"]
  expect second.is_visible("The counter is clear.")
}

test "a tab that has missed a throw can't repeat it" {
  tab = open_round_on_small_list(["Bag", "News"])
  before = tab.stored(:local, "drill")
  tab.click("Yellow")
  after = tab.stored(:local, "drill")
  tab.store(:local, "drill", before)
  tab.store(:local, "drill", after, is_heard: false)
  tab.click("Black")
  expect saved_throws(tab) == ["Bag yellow"]
  expect tab.is_visible("That has been sorted already.")
}

test "a whole object can be sorted by the keys, and a held key throws once" {
  tab = open_round_on_small_list(["Cup", "Bag", "News"])
  for key in ["1", "p", "4", "p", "3", "u", "2"] { tab.press(key) }
  tab.key_down("1")
  tab.key_repeat("1")
  tab.key_up("1")
  expect saved_throws(tab) == ["Foil black", "Band blue", "Cup yellow"]
}

// Presses on the drawing of a piece, at a height in its own coordinates.
fn grab(tab: BrowserTab, role: Str, y: F64) {
  wait(1s)
  tab.point_at(css("[data-role={role}] > svg"), 50.0, y)
  tab.pointer_down()
  tab.point_at(css(".prompt"), 20.0, 10.0)
}

fn drop_in(tab: BrowserTab, bin: Str) {
  tab.point_at(bin, 40.0, 40.0)
  expect tab.texts(css(".targeted small")).size == 1
  tab.pointer_up()
}

test "a lid can be dragged straight to a bin, and a sleeve down onto the counter" {
  tab = open_round_on_small_list(["Cup"])
  grab(tab, "lid", 27.0)
  expect tab.texts(css(".prompt")) == ["Foil: Metal · Packaging · A bit dirty"]
  drop_in(tab, "Glass bank")
  grab(tab, "sleeve", 70.0)
  tab.pointer_up()
  expect tab.texts(css(".tag strong")) == ["Cup", "Band"]
  grab(tab, "body", 70.0)
  drop_in(tab, "Take-back")
  expect saved_throws(tab) == ["Foil glass", "Cup take_back"]
}

test "an object that's dragged to a bin with its lid on comes back" {
  tab = open_round_on_small_list(["Cup"])
  grab(tab, "body", 92.0)
  expect tab.count(css(".carried .placed")) == 3
  drop_in(tab, "Yellow")
  expect tab.has_text(css(".prompt"), "Pull the lid off first.")
  expect saved_throws(tab).is_empty() and tab.count(css(".carried")) == 0
}

test "a finger drags a piece by its tag, and an interrupted drag changes nothing" {
  tab = open_round_on_small_list(["Cup"])
  tab.resize(390, 760)
  tab.finger_down("Pull off the lid", 20.0, 20.0)
  tab.finger_move("Blue", 40.0, 40.0)
  expect tab.count(css(".carried")) == 1
  tab.cancel_touch()
  expect tab.count(css(".carried, .targeted")) == 0 and tab.is_visible("Pull off the lid")
  tab.finger_down("Pull off the lid", 20.0, 20.0)
  tab.finger_move("Black", 40.0, 40.0)
  tab.finger_up()
  expect saved_throws(tab) == ["Foil black"]
}

test "a piece that a key throws during its drag isn't thrown again, nor is the next" {
  tab = open_round_on_small_list(["Bag", "News"])
  grab(tab, "body", 70.0)
  tab.press("1")
  tab.point_at("Black", 40.0, 40.0)
  tab.pointer_up()
  expect saved_throws(tab) == ["Bag yellow"]
}

test "on a small phone every bin is in reach, and no screen scrolls sideways" {
  tab = open_tab("/")
  tab.resize(360, 620)
  tab.click("Start sorting")
  expect tab.bounding_boxes(css(".bin")).all(box => box.y + box.height <= 620.0)
  sort_by_material(tab)
  for screen in ["Sort", "Your rules", "Kitchen card", "Caretaker"] {
    show_screen(tab, screen)
    expect not tab.overflows_horizontally(css("html"))
  }
}

test "nothing that's done at random breaks the page" {
  set_time_limit(120s)
  open_round_on_small_list(["Cup", "Bag", "Tub", "Duck"]).run_random_steps(80)
}
