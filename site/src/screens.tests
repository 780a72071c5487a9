// Goes to a screen, and reads what it shows.
import test_tabs { BoundingBox, BrowserTab, css, wait }
import ./navigation { Screen }

pub fn show_screen(tab: BrowserTab, label: Str) { tab.click(css("[role=tab]", text: label)) }

// A message about an edit shows for ten seconds at most. After this, any message or Undo that a
// test finds is a new one.
pub fn wait_until_messages_go() { wait(11s) }

// The message has just come, and goes after this long.
pub fn expect_shown_for(tab: BrowserTab, message: Str, time: Duration) {
  wait(time - 500ms)
  expect tab.is_visible(message)
  wait(1s)
  expect not tab.is_visible(message)
}

pub fn rows(tab: BrowserTab) -> List<Text> { tab.texts(css("tbody tr")) }

// Narrows the screen's table, and gives the names of the parts that are found.
pub fn search(tab: BrowserTab, words: Str) -> List<Text> {
  tab.type(css("input[type=search]"), words)
  wait(1s)
  tab.texts(css("tbody .part-label strong"))
}

// The bin that the Caretaker screen gives a part.
pub fn bin_of(tab: BrowserTab, name: Str) -> Text {
  show_screen(tab, "Caretaker")
  tab.texts(css("tr:has([aria-label='Edit {name}']) .bin-chip")).join(" ")
}

// The rows of the table of differences, without the button that each must end in.
pub fn differences(tab: BrowserTab) -> List<Text> {
  show_screen(tab, "Caretaker")
  tab.texts(css(".differences tbody tr"))
    .map(row => "{row.strip_suffix(" Revert") else panic("“{row}” has no Revert")}")
}

pub const sample_sentence = "This is a sample list. Your cooperative’s bins may differ."
pub const failure_sentence = "The published list couldn’t be loaded."
pub const differs_sentence = "This list differs from the published one."

// What the page says about its list, which has to be the same on every screen and on the card.
pub fn notices(tab: BrowserTab) -> List<Text> {
  var seen = Set<List<Text>>()
  for screen in Screen.all {
    show_screen(tab, screen.label)
    seen.add(tab.texts(css(".list-note")))
    if tab.is_visible(css(".sheet")) { seen.add(tab.texts(css(".sheet .list-note"))) }
  }

  expect seen.size == 1
  tab.texts(css(".list-note"))
}

pub fn window_of(width: Int, height: Int) -> BoundingBox {
  BoundingBox { x: 0.0, y: 0.0, width: F64(width), height: F64(height) }
}

pub fn is_within(inner: BoundingBox, outer: BoundingBox) -> Bool {
  outer.x <= inner.x
    and outer.y <= inner.y
    and inner.x + inner.width <= outer.x + outer.width
    and inner.y + inner.height <= outer.y + outer.height
}
