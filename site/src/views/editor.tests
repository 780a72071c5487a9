// What's in sight in the editor. caretaker.tests has what it does to the list.
import test_tabs { BoundingBox, BrowserTab, css, wait }
import ../caretaking { field, reason_label, remove_object }
import ../hosting { FakeSite }
import ../screens { is_within, window_of }
import ../visits { open_caretaker }

with test_tabs, Server = FakeSite {}

test "Save and Cancel show without scrolling, for an object with three parts" {
  (width, height) = each((1280, 800), (360, 740))
  tab = open_caretaker()
  tab.resize(width, height)
  tab.click("Edit Yoghurt cup")
  wait(1s)
  for button in ["Save", "Cancel"] {
    expect is_within(tab.bounding_box(button), tab.bounding_box(css(".editor")))
    expect is_within(tab.bounding_box(button), window_of(width, height))
  }
}

// Each of these that's there is inside the dialog and the window, with nothing on top of it.
fn expect_in_sight(tab: BrowserTab, window: BoundingBox) {
  boxes = tab.bounding_boxes(css(".editor :is(.part :focus, #problem, footer button)"))
  editor = tab.bounding_box(css(".editor"))
  toasts: List<BoundingBox> = if tab.is_visible(css(".toast")) {
    tab.bounding_boxes(css(".toast"))
  } else {
    []
  }

  expect boxes.size >= 4 and is_within(editor, window)
  for at, box in boxes {
    expect is_within(box, editor)
    expect (boxes[..at] + toasts).all(other => not other.overlaps(box))
  }

  // A field that has scrolled out of sight may lie in a gap between the others.
  expect boxes[0].y + boxes[0].height <= boxes[1].y
}

test "the buttons, the field in use and a refusal are all in sight, in any window" {
  set_time_limit(120s)

  // The last is what a phone's keyboard leaves.
  (width, height) = each((1280, 800), (360, 740), (740, 360), (360, 420))
  tab = open_caretaker()
  tab.resize(width, height)
  tab.click("Edit Yoghurt cup")
  tab.type(field(:body, "Name"), "Rubber duck")
  wait(1s)
  for _ in 0..tab.count(css(".part :is(input, select)")) {
    expect_in_sight(tab, window_of(width, height))
    if tab.name_of(css(":focus")) == reason_label {
      tab.type(css(":focus"), "A reason.")
      tab.press("enter")
      wait(100ms)
      expect tab.is_visible(css("#problem"))
      expect_in_sight(tab, window_of(width, height))
    }

    tab.press("tab")
  }
}

test "the notices of earlier edits cover nothing in the next editor" {
  (width, height) = each((1280, 800), (360, 740))
  tab = open_caretaker()
  tab.resize(width, height)
  remove_object(tab, "Shampoo bottle")
  tab.click("Edit Yoghurt cup")
  wait(1s)
  expect tab.is_visible("Undo")
  expect_in_sight(tab, window_of(width, height))
}
