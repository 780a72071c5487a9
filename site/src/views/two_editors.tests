// Editing one list in two tabs.
import test_tabs { css }
import ../caretaking { field, reason_label }
import ../examples { small_list }
import ../hosting { FakeSite }
import ../visits { open_caretaker, open_caretaker_with_own, saved_list }

with test_tabs, Server = FakeSite {}

test "edits in two tabs are both kept" {
  first = open_caretaker_with_own(small_list())
  second = open_caretaker()
  first.click("Edit Bag")
  second.click("Edit Tub")
  first.type("Name", "Sack")
  second.type("Name", "Pot")
  first.click("Save")
  second.click("Save")
  expect first.texts(css("tbody strong"))[3..5] == ["Sack", "Pot"]
}

test "an editor that was left open can't save or remove an object that has changed since" {
  change = each("a lid's bin", "its name", "removal")
  button = each("Save", "Remove this object")
  first = open_caretaker_with_own(small_list())
  second = open_caretaker()
  first.click("Edit Cup")
  second.click("Edit Cup")
  match change {
    "a lid's bin" => second.type(field(:lid, "Right bin"), "Black (Restmüll)")
    "its name" => second.type(field(:body, "Name"), "Pot")
    else => {}
  }

  second.click(if change == "removal" { "Remove this object" } else { "Save" })
  saved = second.stored(:local, "list")
  reason = field(:body, reason_label)
  first.type(reason, "Scrape it out.")
  first.click(button)
  expect first.stored(:local, "list") == saved
  expect first.texts(css("#problem"))
    == ["“Cup” has been changed or removed in another tab. Cancel to see the list as it is now."]
  expect first.value(reason) == "Scrape it out."
}

test "a tab that has missed an edit doesn't undo it, and catches up" {
  tab = open_caretaker_with_own(small_list())
  saved = saved_list(tab)
  tab.store(:local, "list", saved.replace("Foil", "Seal"), is_heard: false)
  tab.click("Edit Cup")
  tab.click("Save")
  expect tab.stored(:local, "list") == saved.replace("Foil", "Seal")
  tab.click("Cancel")
  expect tab.texts(css("tbody strong"))[..3] == ["Cup", "Seal", "Band"]
}
