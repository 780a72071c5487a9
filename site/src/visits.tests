// Opens the page part-way through a visit. A browser with no list of its own uses the one that the
// test has published, or else the sample.
import json
import test_tabs { BrowserTab, css, open_blank_tab, open_tab }
import ./catalog { Catalog }
import ./drill { Drill }
import ./examples { small_list }
import ./screens { show_screen }
import ./waste { Bin }

// What a browser saves for its own list. It's written out here, so that the format can't change
// unnoticed.
pub fn as_saved(own: Catalog?) -> Text { json.fill(`{"own":?}`, own) }

pub fn open_with_own(list: Catalog, progress: Drill = Drill()) -> BrowserTab {
  tab = open_blank_tab()
  tab.store(:local, "list", as_saved(list))
  tab.store(:local, "drill", json.encode(progress))
  tab.visit("/")
  tab
}

// This saves nothing first, so a second call gives a second tab on the same list.
pub fn open_caretaker(browser: Str = "tab") -> BrowserTab {
  tab = open_tab("/", browser: browser)
  show_screen(tab, "Caretaker")
  tab
}

pub fn open_caretaker_with_own(list: Catalog, progress: Drill = Drill()) -> BrowserTab {
  tab = open_with_own(list, progress: progress)
  show_screen(tab, "Caretaker")
  tab
}

pub fn open_round_on_small_list(names: List<Text>) -> BrowserTab {
  open_with_own(small_list(), progress: round_of(names))
}

pub fn open_round_without_own_list(names: List<Text>) -> BrowserTab {
  tab = open_blank_tab()
  tab.store(:local, "drill", json.encode(round_of(names)))
  tab.visit("/")
  tab
}

// A round of these objects has just begun.
pub fn round_of(names: List<Text>) -> Drill {
  var progress = Drill()
  progress.begin(none, names)
  progress
}

// The resident has finished a round for each of these answers.
pub fn after(answers: [(Str, Bin)], list: Catalog = small_list()) -> Drill {
  var progress = Drill()
  for (name, bin) in answers {
    item = list.item_with(name) else panic("{name} isn't on the list")
    progress.begin(none, ["{item.body.name}"])
    for part in item.parts() { progress.pull_off(part.name) }
    progress.throw(list, name, bin)
  }

  progress.begin(none, [])
  progress
}

pub fn saved_list(tab: BrowserTab) -> Text {
  tab.stored(:local, "list") else panic("no list is saved")
}

// The answers that the page has saved, each as in "Cup yellow".
pub fn saved_throws(tab: BrowserTab) -> List<Text> {
  progress = json.decode<Drill>(tab.stored(:local, "drill") else "")
  progress.throws.map(it => "{it.name} {it.chosen.name}")
}

// Sorts a round of the sample as a resident would who goes by material alone.
pub fn sort_by_material(tab: BrowserTab) {
  keys = [("Plastic", "1"), ("Metal", "1"), ("Paper", "2"), ("Organic", "3"), ("Glass", "5")]
  while tab.is_enabled("Black") {
    tab.press("p")
    traits = tab.texts(css(".in-hand small"))[0]
    tab.press(keys.first_where(it => traits.starts_with(it.0)).map(it => it.1) else "4")
  }
}
