// Opens the page part-way through a visit, with the tests' small list.
import json
import test_tabs { BrowserTab, css, open_blank_tab }
import ./catalog { Catalog }
import ./drill { Drill }
import ./examples { small_list }
import ./waste { Bin }

pub fn open_with(progress: Drill, list: Catalog = small_list()) -> BrowserTab {
  tab = open_blank_tab()
  tab.store(:local, "list", json.fill(`{"own": ?}`, list))
  tab.store(:local, "drill", json.encode(progress))
  tab.visit("/")
  tab
}

// A round of these objects has just begun.
pub fn open_round(names: List<Text>) -> BrowserTab {
  var progress = Drill()
  progress.begin(none, names)
  open_with(progress)
}

// A browser with no list of its own, in which a round of these objects has just begun.
pub fn open_with_round(names: List<Text>) -> BrowserTab {
  var progress = Drill()
  progress.begin(none, names)
  tab = open_blank_tab()
  tab.store(:local, "drill", json.encode(progress))
  tab.visit("/")
  tab
}

// The resident has finished a round for each of these answers.
pub fn after(answers: [(Str, Bin)], list: Catalog = small_list()) -> Drill {
  var progress = Drill()
  for (name, bin) in answers {
    item = list.item_with(name) else panic("{name} isn't on the list")
    progress.begin(none, ["{item.body.name}"])
    for part in item.parts() { progress.pull_off(part.name) }
    progress.throw(list, name, bin)
  }

  progress.begin(none, [])
  progress
}

// The answers that the page has saved, each as in "Cup yellow".
pub fn saved_throws(tab: BrowserTab) -> List<Text> {
  progress = json.decode<Drill>(tab.stored(:local, "drill") else "")
  progress.throws.map(it => "{it.name} {it.chosen.name}")
}

// Sorts a round of the sample as a resident would who goes by material alone.
pub fn sort_by_material(tab: BrowserTab) {
  keys = [("Plastic", "1"), ("Metal", "1"), ("Paper", "2"), ("Organic", "3"), ("Glass", "5")]
  while tab.is_enabled("Black") {
    tab.press("p")
    traits = tab.texts(css(".in-hand small"))[0]
    tab.press(keys.first_where(it => traits.starts_with(it.0)).map(it => it.1) else "4")
  }
}
