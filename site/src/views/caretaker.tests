import test_tabs { BrowserTab, css, wait }
import ../visits { after, open_with, show_screen }
import ../waste { Bin }

with test_tabs

fn open_list(answers: [(Str, Bin)] = []) -> BrowserTab {
  tab = open_with(after(answers))
  show_screen(tab, "Caretaker")
  tab
}

fn rows(tab: BrowserTab) -> List<Text> { tab.texts(css("tbody tr")) }

test "each part has a row, and a lid says what it's on" {
  tab = open_list()
  expect tab.has_text(css(".totals"), "10 objects in 12 parts.")
  expect rows(tab)[..3] == [
    "Cup Plastic Packaging A bit dirty Yellow",
    "Foil Lid of Cup Metal Packaging A bit dirty Yellow",
    "Band Sleeve of Cup Paper Packaging Clean Blue",
  ]
  tab.type(css("input[type=search]"), "dryer")
  wait(1s)
  expect rows(tab) == ["Dryer Plastic Electrical Clean Take-back"]
}
