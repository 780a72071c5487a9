// The Caretaker screen's table. search.tests has more on its search.
import test_tabs { css }
import ../caretaking { remove_object }
import ../examples { small_list }
import ../hosting { FakeSite }
import ../screens { rows, search, show_screen, wait_until_messages_go }
import ../visits { open_caretaker_with_own }

with test_tabs, Server = FakeSite {}

test "each part has a row, and a lid says what it's on" {
  tab = open_caretaker_with_own(small_list())
  expect tab.has_text(css(".totals"), "10 objects in 12 parts.")
  expect rows(tab)[..3] == [
    "Cup Plastic Packaging A bit dirty Yellow",
    "Foil Lid of Cup Metal Packaging A bit dirty Yellow",
    "Band Sleeve of Cup Paper Packaging Clean Blue",
  ]
  _ = search(tab, "dryer")
  expect rows(tab) == ["Dryer Plastic Electrical Clean Take-back"]
}

test "the list can be narrowed to one bin" {
  tab = open_caretaker_with_own(small_list())
  tab.click("Filter by Bin")
  tab.click("Blue")
  expect tab.texts(css("tbody strong")) == ["Band", "News", "Carton"]
}

test "a lid's row opens its object, where the lid can be taken off the list" {
  tab = open_caretaker_with_own(small_list())
  tab.click("Edit Foil")
  expect tab.is_visible("Edit “Cup”")
  tab.click("It has a lid that comes off")
  tab.click("Save")
  expect tab.has_text(css(".totals"), "10 objects in 11 parts.")
}

test "an emptied list says so on the counter" {
  tab = open_caretaker_with_own(small_list())
  for name in tab.texts(css("tbody strong")).filter(name => name != "Foil" and name != "Band") {
    remove_object(tab, name)
    wait_until_messages_go()
  }

  expect tab.is_visible("The list is empty. Add an object to begin.")
  show_screen(tab, "Sort")
  expect tab.is_visible(
    "The cooperative’s list is empty. The caretaker has to add something first."
  )
}
