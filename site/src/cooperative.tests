// Which list is in use, and what the page says about that.
import json
import test_tabs { BrowserTab, css, open_tab }
import ./navigation { Screen }
import ./visits { after, open_file, show_screen, sort_by_material }
import ./waste { Bin }

with test_tabs

const sample_sentence = "This is a sample list. Your cooperative’s bins may differ."

fn screens_with_sentence(tab: BrowserTab) -> Int {
  var count = 0
  for screen in Screen.all {
    show_screen(tab, screen.label)
    if tab.is_visible(sample_sentence) { count += 1 }
  }

  count
}

test "the sample is called a sample until it's edited, and again once it's restored" {
  tab = open_tab("/")
  tab.click("Start sorting")
  sort_by_material(tab)
  expect screens_with_sentence(tab) == 4
  show_screen(tab, "Your rules")
  expect tab.has_text(css(".score"), "The sample list agrees with")
  show_screen(tab, "Kitchen card")
  expect tab.has_text(css(".sheet"), sample_sentence)

  show_screen(tab, "Caretaker")
  tab.click("Edit Rubber duck")
  tab.type("Right bin", "Yellow (Gelbe Tonne)")
  tab.click("Save")
  expect screens_with_sentence(tab) == 0
  tab.reload()
  expect screens_with_sentence(tab) == 0

  tab.click("Restore the sample")
  tab.click("Replace the list")
  expect screens_with_sentence(tab) == 4
}

const warning =
  "The cooperative’s saved list couldn’t be read, so the bins here may not be the right ones."

// The ways to come by a list. Each gives just the sample's objects, so those can't tell them apart.
table History          | ends_in_sample: Bool {
  fresh                | true
  edit_saved           | false
  removal_undone       | false
  file_opened          | false
  restored             | true
  erased_elsewhere     | true
  damaged_while_open   | false
  damaged_and_reloaded | true
}

fn open_after(history: History) -> BrowserTab {
  tab = open_tab("/")
  show_screen(tab, "Caretaker")
  tab.click("Edit Rubber duck")
  tab.click(match history {
    :fresh | :file_opened => "Cancel"
    :removal_undone => "Remove this object"
    else => "Save"
  })

  match history {
    :removal_undone => tab.click("Undo")
    :file_opened => open_file(tab, list_file.write(list_file.sample()).bytes)
    :restored => tab.click("Restore the sample")
    :erased_elsewhere => tab.store(:local, "list", none)
    :damaged_while_open | :damaged_and_reloaded => tab.store(:local, "list", "?")
    else => {}
  }

  if history is :file_opened | :restored { tab.click("Replace the list") }
  if history == :damaged_and_reloaded { tab.reload() }
  tab
}

// Whether anything that's shown, or read out as a label, names the cooperative, apart from the two
// sentences which say that this may not be its list.
fn names_the_cooperative(tab: BrowserTab) -> Bool {
  words = tab.texts(css("body")).join(" ").replace(sample_sentence, "").replace(warning, "")
  words.lower_ascii().contains("cooperative") or tab.count(css("[aria-label*=ooperative]")) > 0
}

test "every screen says so just when the sample is in use, and none calls it the cooperative's" {
  set_time_limit(120s)
  for history in History.all {
    tab = open_after(history)

    // With no answers the screens are blank, and these show a rule that always holds.
    compost = ["Banana peel", "Apple core", "Wilted tulips"].map(name => (name, Bin.brown))
    for answers in [[], compost + [("Rubber duck", :yellow)]] {
      tab.store(:local, "drill", json.encode(after(answers, list: list_file.sample())))
      for screen in Screen.all {
        show_screen(tab, screen.label)
        for is_printing in [true, false] {
          tab.set_printing(is_printing)
          expect tab.is_visible(sample_sentence) == history.ends_in_sample
          expect not (history.ends_in_sample and names_the_cooperative(tab))
        }
      }
    }

    show_screen(tab, "Your rules")
    expect tab.is_visible("Nothing breaks it")
    tab.click("New resident")
    expect names_the_cooperative(tab) != history.ends_in_sample
    tab.store(:local, "list", none)
    tab.close()
  }
}
