// Searching “All your answers” and the Caretaker screen's list.
import test_tabs { BrowserTab, css, open_tab, wait }
import ../hosting { FakeSite }
import ../visits { open_with_round, show_screen }

with test_tabs, Server = FakeSite {}

// The names of the parts that are found.
fn search(tab: BrowserTab, words: Str) -> List<Text> {
  tab.type(css("input[type=search]"), words)
  wait(1s)
  tab.texts(css("tbody .part-label strong"))
}

test "answers are found by their bins, traits, reasons and marks" {
  tab = open_with_round([
    "Flat battery", "Olive oil bottle", "Carrier bag", "Grape punnet", "Toothbrush",
  ])
  for bin in ["Take-back", "Glass bank", "Yellow", "Yellow", "Yellow"] { tab.click(bin) }
  show_screen(tab, "Your rules")
  for words in ["Take-back", "lorries"] { expect search(tab, words) == ["Flat battery"] }
  for words in ["Glass bank", "very dirty"] { expect search(tab, words) == ["Olive oil bottle"] }
  expect search(tab, "Plastic") == ["Toothbrush", "Carrier bag", "Grape punnet"]
  for words in ["plastic black", "Not yellow", "Wrong"] {
    expect search(tab, words) == ["Toothbrush"]
  }
}

test "a lid is found by what it's on" {
  tab = open_tab("/")
  show_screen(tab, "Caretaker")
  expect search(tab, "Lid of Jam jar") == ["Jam jar lid"]
}
