// What's in sight in the editor. caretaker.tests has what it does to the list.
import test_tabs { BrowserTab, css, open_tab, wait }
import ../visits { is_within, show_screen, window_of }

with test_tabs

test "Save and Cancel show without scrolling, for an object with three parts" {
  (width, height) = each((1280, 800), (360, 740))
  tab = open_tab("/")
  tab.resize(width, height)
  show_screen(tab, "Caretaker")
  tab.click("Edit Yoghurt cup")
  wait(1s)
  for button in ["Save", "Cancel"] {
    expect is_within(tab.bounding_box(button), tab.bounding_box(css(".editor")))
    expect is_within(tab.bounding_box(button), window_of(width, height))
  }
}
