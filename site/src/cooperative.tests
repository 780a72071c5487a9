// What the page says about the list that's in use, and how it guards one that it can't read.
import json
import test_tabs { BrowserTab, css, open_tab }
import ./caretaking { change_bin, choose_file, reason_label, remove_object, rename_object }
import ./examples { small_list }
import ./hosting { FakeSite }
import ./navigation { Screen }
import ./screens { sample_sentence, show_screen }
import ./visits {
  after, as_saved, open_caretaker, open_caretaker_with_own, open_with_own, saved_list,
  sort_by_material,
}
import ./waste { Bin }

with test_tabs, Server = FakeSite {}

fn screens_with_sentence(tab: BrowserTab) -> Int {
  var count = 0
  for screen in Screen.all {
    show_screen(tab, screen.label)
    if tab.is_visible(sample_sentence) { count += 1 }
  }

  count
}

test "the sample is called a sample until it's edited, and again once it's restored" {
  tab = open_tab("/")
  tab.click("Start sorting")
  sort_by_material(tab)
  expect screens_with_sentence(tab) == 4
  show_screen(tab, "Your rules")
  expect tab.has_text(css(".score"), "The sample list agrees with")
  show_screen(tab, "Kitchen card")
  expect tab.has_text(css(".sheet"), sample_sentence)

  change_bin(tab, "Rubber duck", "Yellow (Gelbe Tonne)")
  expect screens_with_sentence(tab) == 0
  tab.reload()
  expect screens_with_sentence(tab) == 0

  tab.click("Restore the sample")
  tab.click("Replace the list")
  expect screens_with_sentence(tab) == 4
}

const warning =
  "The cooperative’s saved list couldn’t be read, so the bins here may not be the right ones."

// The ways to come by a list. Each gives just the sample's objects, so those can't tell them apart.
table History          | ends_in_sample: Bool {
  fresh                | true
  saved_unchanged      | true
  edit_taken_back      | false
  removal_undone       | false
  file_opened          | false
  restored             | true
  erased_elsewhere     | true
  damaged_while_open   | false
  damaged_and_reloaded | true
}

fn open_after(history: History) -> BrowserTab {
  tab = open_caretaker()
  tab.click("Edit Rubber duck")
  match history {
    :fresh | :file_opened => tab.click("Cancel")
    :saved_unchanged => tab.click("Save")
    :removal_undone => tab.click("Remove this object")
    else => {
      tab.type("Right bin", "Yellow (Gelbe Tonne)")
      tab.click("Save")
      change_bin(tab, "Rubber duck", "Black (Restmüll)")
    }
  }

  match history {
    :removal_undone => tab.click("Undo")
    :file_opened => choose_file(tab, list_file.write(list_file.sample()).bytes)
    :restored => tab.click("Restore the sample")
    :erased_elsewhere => tab.store(:local, "list", none)
    :damaged_while_open | :damaged_and_reloaded => tab.store(:local, "list", "?")
    else => {}
  }

  if history is :file_opened | :restored { tab.click("Replace the list") }
  if history == :damaged_and_reloaded { tab.reload() }
  tab
}

// Whether anything that's shown, or read out as a label, names the cooperative, apart from the two
// sentences which say that this may not be its list.
fn names_the_cooperative(tab: BrowserTab) -> Bool {
  words = tab.texts(css("body")).join(" ").replace(sample_sentence, "").replace(warning, "")
  words.lower_ascii().contains("cooperative") or tab.count(css("[aria-label*=ooperative]")) > 0
}

test "every screen says so just when the sample is in use, and none calls it the cooperative's" {
  set_time_limit(120s)
  for history in History.all {
    tab = open_after(history)

    // With no answers the screens are blank, and these show a rule that always holds.
    compost = ["Banana peel", "Apple core", "Wilted tulips"].map(name => (name, Bin.brown))
    for answers in [[], compost + [("Rubber duck", :yellow)]] {
      tab.store(:local, "drill", json.encode(after(answers, list: list_file.sample())))
      for screen in Screen.all {
        show_screen(tab, screen.label)
        for is_printing in [true, false] {
          tab.set_printing(is_printing)
          expect tab.is_visible(sample_sentence) == history.ends_in_sample
          expect not (history.ends_in_sample and names_the_cooperative(tab))
        }
      }
    }

    show_screen(tab, "Your rules")
    expect tab.is_visible("Nothing breaks it")
    tab.click("New resident")
    expect names_the_cooperative(tab) != history.ends_in_sample
    tab.store(:local, "list", none)
    tab.close()
  }
}

const refusal = "The saved list can’t be read. Open a list or restore the sample first."

test "a saved list that gives a part two bins isn't used, and the page says so" {
  tab = open_caretaker_with_own(small_list())
  saved = saved_list(tab)
  tab.store(:local, "list", saved.replace("Duck", "Bag"))
  expect tab.has_text(css(".page > .alert"), "saved list couldn’t be read")

  // An open page keeps the last list that it could read, and a new one falls back to the sample.
  expect tab.has_text(css(".totals"), "10 objects in 12 parts.")
  tab.reload()
  show_screen(tab, "Caretaker")
  expect tab.has_text(css(".page > .alert"), "saved list couldn’t be read")
  expect tab.has_text(css(".totals"), "48 objects in 62 parts.")
}

test "an unreadable list can't be edited until the caretaker agrees to replace it" {
  tab = open_with_own(list_file.sample())
  damaged = saved_list(tab).replace("Cracked bucket", "Rubber duck")
  tab.store(:local, "list", damaged)
  tab.reload()
  expect tab.is_visible(warning) and tab.is_visible(sample_sentence)
  show_screen(tab, "Caretaker")
  for (opener, button) in [
    ("Edit Carrier bag", "Save"),
    ("Edit Carrier bag", "Remove this object"),
    ("Add an object", "Save"),
  ] {
    tab.click(opener)
    tab.type("Name", "Sack")
    tab.type("Right bin", "Black (Restmüll)")
    tab.click(button)
    expect saved_list(tab) == damaged
    expect tab.texts(css("#problem")) == [refusal]
    tab.click("Cancel")
  }

  tab.click("Restore the sample")
  tab.click("Cancel")
  expect saved_list(tab) == damaged
  tab.click("Restore the sample")
  tab.click("Replace the list")
  expect not tab.is_visible(warning)
  tab.click("Edit Carrier bag")
  tab.type("Dirt", "Very dirty")
  tab.click("Save")
  expect tab.is_visible("Saved “Carrier bag”.")
}

test "an open editor and an Undo are refused once the list has become unreadable" {
  tab = open_caretaker_with_own(list_file.sample())
  remove_object(tab, "Rubber duck")
  tab.click("Edit Carrier bag")
  tab.type(reason_label, "Use it again.")
  tab.store(:local, "list", "?")
  tab.click("Save")
  expect saved_list(tab) == "?"
  expect tab.texts(css("#problem")) == [refusal]
  expect tab.value(reason_label) == "Use it again."
  tab.click("Cancel")
  tab.click("Undo")
  expect saved_list(tab) == "?" and tab.has_text(css(".toast"), refusal)
}

// A tab may not have heard of another's write yet, so it can't go by its warning.
type Discovery = on_load | heard | unheard | unheard_after_failed_save

test "no edit changes an unreadable list, whatever the damage and whenever it was done" {
  set_time_limit(120s)
  discovery = each(Discovery.all)
  edit_made = each("add", "Save", "Remove this object", "Undo")

  // A reload takes the offer to undo with it.
  if discovery == :on_load and edit_made == "Undo" { return }

  good = as_saved(small_list())
  for damaged in [
    good.replace("Tub", "Duck"),
    good.replace("take_back", "green"),
    good.first_bytes(500),
    "",
  ] {
    tab = open_caretaker_with_own(small_list())
    tab.set_storage_full(discovery == :unheard_after_failed_save)
    remove_object(tab, "Duck")
    tab.set_storage_full(false)
    if discovery == :on_load {
      tab.store(:local, "list", damaged)
      tab.reload()
      show_screen(tab, "Caretaker")
    }

    if edit_made != "Undo" {
      bag = if discovery == :on_load { "Carrier bag" } else { "Bag" }
      tab.click(if edit_made == "add" { "Add an object" } else { "Edit {bag}" })
      tab.type("Name", "Sack")
      tab.type("Right bin", "Black (Restmüll)")
    }

    if discovery != :on_load {
      tab.store(:local, "list", damaged, is_heard: discovery == :heard)
    }

    tab.click(if edit_made == "add" { "Save" } else { edit_made })
    expect saved_list(tab) == damaged
    expect tab.is_visible(refusal)
    expect tab.is_visible(match discovery {
      :unheard_after_failed_save => "Your changes couldn't be saved on this device."
      else => warning
    })

    if edit_made != "Undo" {
      expect tab.value("Name") == "Sack"
      tab.click("Cancel")
    }

    // A file only replaces it after a yes, and then edits are saved again.
    choose_file(tab, list_file.write(small_list()).bytes)
    expect saved_list(tab) == damaged
    tab.click("Replace the list")
    rename_object(tab, "Bag", "Sack")
    expect saved_list(tab).contains("Sack") and not tab.is_visible(warning)
    tab.close()
  }
}

test "an unreadable list can be replaced by a download of the list that's still showing" {
  tab = open_with_own(small_list())
  good = saved_list(tab)
  show_screen(tab, "Caretaker")
  tab.click("Download")
  tab.store(:local, "list", "?", is_heard: each(true, false))
  choose_file(tab, tab.downloads()[0].body)
  tab.click("Replace the list")
  expect saved_list(tab) == good and not tab.is_visible(warning)
}

test "the caretaker is only told that a download keeps the list if it would" {
  is_damaged = each(true, false)
  tab = open_with_own(small_list())
  if is_damaged { tab.store(:local, "list", "?") }
  tab.reload()
  show_screen(tab, "Caretaker")
  match each("the sample", "a file") {
    "the sample" => tab.click("Restore the sample")
    else => choose_file(tab, list_file.write(small_list()).bytes)
  }

  expect tab.has_text(css("dialog"), "To keep it, download it first.") != is_damaged
  expect tab.has_text(css("dialog"), "A download won’t keep it.") == is_damaged
}
