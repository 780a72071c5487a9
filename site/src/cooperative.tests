// Which list is in use, and what the page says about that.
import test_tabs { BrowserTab, css, open_tab }
import ./navigation { Screen }
import ./visits { show_screen, sort_by_material }

with test_tabs

const sample_sentence = "This is a sample list. Your cooperative’s bins may differ."

fn screens_with_sentence(tab: BrowserTab) -> Int {
  var count = 0
  for screen in Screen.all {
    show_screen(tab, screen.label)
    if tab.is_visible(sample_sentence) { count += 1 }
  }

  count
}

test "the sample is called a sample until it's edited, and again once it's restored" {
  tab = open_tab("/")
  tab.click("Start sorting")
  sort_by_material(tab)
  expect screens_with_sentence(tab) == 4
  show_screen(tab, "Your rules")
  expect tab.has_text(css(".score"), "The sample list agrees with")
  show_screen(tab, "Kitchen card")
  expect tab.has_text(css(".sheet"), sample_sentence)

  show_screen(tab, "Caretaker")
  tab.click("Edit Rubber duck")
  tab.type("Right bin", "Yellow (Gelbe Tonne)")
  tab.click("Save")
  expect screens_with_sentence(tab) == 0
  tab.reload()
  expect screens_with_sentence(tab) == 0

  tab.click("Restore the sample")
  tab.click("Replace the list")
  expect screens_with_sentence(tab) == 4
}
