// Opens the page part-way through a visit, with the tests' small list.
import json
import test_tabs { BrowserTab, open_blank_tab }
import ./drill { Drill }
import ./examples { small_list }

pub fn open_with(progress: Drill) -> BrowserTab {
  tab = open_blank_tab()
  tab.store(:local, "list", json.fill(`{"own": ?}`, small_list()))
  tab.store(:local, "drill", json.encode(progress))
  tab.visit("/")
  tab
}

// A round of these objects has just begun.
pub fn open_round(names: List<Text>) -> BrowserTab {
  var progress = Drill()
  progress.begin(none, names)
  open_with(progress)
}

// The answers that the page has saved, each as in "Cup yellow".
pub fn saved_throws(tab: BrowserTab) -> List<Text> {
  progress = json.decode<Drill>(tab.stored(:local, "drill") else "")
  progress.throws.map(it => "{it.name} {it.chosen.name}")
}
