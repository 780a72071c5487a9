// The editor's fields, its refusals, and what's in sight in it. saving.tests has what Save does to
// the list, removal.tests has “Remove this object”, and two_editors.tests has edits in two tabs.
import test_tabs { BoundingBox, BrowserTab, css, wait }
import ../caretaking { field, reason_label, remove_object, rename_object }
import ../examples { list_of, list_with_twins, small_list }
import ../hosting { FakeSite, download_of }
import ../list_file
import ../screens { is_within, rows, search, show_screen, window_of }
import ../visits { open_caretaker, open_caretaker_with_own }

with test_tabs, Server = FakeSite {}

test "an object with a lid can be added, once each part has a name and a bin" {
  tab = open_caretaker_with_own(small_list())
  tab.click("Add an object")
  tab.click("Save")
  expect tab.texts(css("[role=alert].alert")) == ["Give the object a name of up to 40 characters."]
  tab.type("Name", " Mustard jar ")
  tab.type("Material", "Glass")
  tab.type("Dirt", "Very dirty")
  tab.click("Save")
  expect tab.is_visible("Choose the right bin for the object.")
  tab.type("Right bin", "Glass bank (Altglas)")
  tab.click("It has a lid that comes off")
  tab.type(field(:lid, "Name"), "Mustard lid")
  tab.click("Save")
  expect tab.is_visible("Choose the right bin for the lid.")
  tab.type(field(:lid, "Right bin"), "Yellow (Gelbe Tonne)")
  tab.click("Save")
  tab.reload()
  show_screen(tab, "Caretaker")
  expect rows(tab)[12..] == [
    "Mustard jar Glass Packaging Very dirty Glass bank",
    "Mustard lid Lid of Mustard jar Plastic Packaging Clean Yellow",
  ]
}

test "each of the editor's fields reaches the list, for a sleeve too" {
  tab = open_caretaker_with_own(small_list())
  tab.click("Edit Bag")
  tab.click("It has a sleeve that comes off")
  for (label, typed) in [
    ("Name", "Tag"),
    ("Right bin", "Black (Restmüll)"),
    ("Material", "Fabric"),
    ("Purpose", "Hygiene"),
    ("Dirt", "A bit dirty"),
    ("Picture", "Film"),
    (reason_label, "Sewn."),
  ] {
    tab.type(field(:sleeve, label), typed)
  }

  tab.click("Save")
  expect rows(tab)[3..5] == [
    "Bag Plastic Packaging Clean Yellow",
    "Tag Sleeve of Bag Sewn. Fabric Hygiene A bit dirty Black",
  ]
  expect tab.count(css("tbody tr:nth-child(5) [href='#art-film']")) == 1
}

test "a name that's taken is refused, and Cancel changes nothing" {
  tab = open_caretaker_with_own(small_list())
  before = rows(tab)
  rename_object(tab, "Bag", "FOIL")
  expect tab.is_visible("“Foil” is on the list already, and a part can have only one bin.")
  tab.click("Cancel")
  expect rows(tab) == before
  tab.click("Edit Bag")
  expect tab.value("Name") == "Bag"
}

fn open_jam_jar() -> BrowserTab {
  tab = open_caretaker()
  _ = search(tab, "Jam jar")
  tab.click("Edit Jam jar")
  tab
}

test "a lid's name is refused if it's taken or blank, until the lid is switched off" {
  tab = open_jam_jar()
  for (name, refusal) in [
    ("Honey jar lid", "“Honey jar lid” is on the list already, and a part can have only one bin."),
    (" ", "Give the lid a name of up to 40 characters."),
  ] {
    tab.type(field(:lid, "Name"), name)
    tab.click("Save")
    expect tab.texts(css("#problem")) == [refusal]
  }

  tab.click("It has a lid that comes off")
  tab.click("Save")
  expect not tab.is_visible(css(".editor"))
  expect tab.has_text(css(".totals"), "48 objects in 61 parts.")
}

test "a lid that's switched off and on again keeps what was typed" {
  tab = open_jam_jar()
  tab.type(field(:lid, "Name"), "Twist lid")
  tab.click("It has a lid that comes off")
  expect not tab.is_visible(field(:lid, "Name"))
  tab.click("It has a lid that comes off")
  expect tab.value(field(:lid, "Name")) == "Twist lid"
}

fn lid_pictures(tab: BrowserTab) -> List<Text> {
  tab.texts(field(:lid, css("select:has([value=flat_lid]) option")))
}

test "a lid is offered the pictures of lids, and any other that its list gives it" {
  expect lid_pictures(open_jam_jar())
    == ["Coffee lid", "Crown cap", "Flat lid", "Foil lid", "Screw cap"]

  var items = list_file.sample().items
  for edit item in items {
    if item.body.name == "Jam jar" and edit item.lid is some(lid) { lid.picture = :cup }
  }

  Server.reply = download_of(list_of(items))
  expect lid_pictures(open_jam_jar())
    == ["Coffee lid", "Crown cap", "Cup", "Flat lid", "Foil lid", "Screw cap"]
}

test "names that look alike can be put right one pair at a time" {
  tab = open_caretaker_with_own(list_with_twins())
  tab.click(css("tbody tr:nth-child(2) button"))
  tab.click("Save")
  expect tab.is_visible(css("#problem"))
  tab.type("Name", "Honey jar")
  tab.click("Save")
  expect tab.texts(css("tbody strong")) == ["Jam jar", "Honey jar", "Tea tin", "Tea tin", "Duck"]
}

test "Save and Cancel show without scrolling, for an object with three parts" {
  (width, height) = each((1280, 800), (360, 740))
  tab = open_caretaker()
  tab.resize(width, height)
  tab.click("Edit Yoghurt cup")
  wait(1s)
  for button in ["Save", "Cancel"] {
    expect is_within(tab.bounding_box(button), tab.bounding_box(css(".editor")))
    expect is_within(tab.bounding_box(button), window_of(width, height))
  }
}

// Each of these that's there is inside the dialog and the window, with nothing on top of it.
fn expect_in_sight(tab: BrowserTab, window: BoundingBox) {
  boxes = tab.bounding_boxes(css(".editor :is(.part :focus, #problem, footer button)"))
  editor = tab.bounding_box(css(".editor"))
  toasts: List<BoundingBox> = if tab.is_visible(css(".toast")) {
    tab.bounding_boxes(css(".toast"))
  } else {
    []
  }

  expect boxes.size >= 4 and is_within(editor, window)
  for at, box in boxes {
    expect is_within(box, editor)
    expect (boxes[..at] + toasts).all(other => not other.overlaps(box))
  }

  // A field that has scrolled out of sight may lie in a gap between the others.
  expect boxes[0].y + boxes[0].height <= boxes[1].y
}

test "the buttons, the field in use and a refusal are all in sight, in any window" {
  set_time_limit(120s)

  // The last is what a phone's keyboard leaves.
  (width, height) = each((1280, 800), (360, 740), (740, 360), (360, 420))
  tab = open_caretaker()
  tab.resize(width, height)
  tab.click("Edit Yoghurt cup")
  tab.type(field(:body, "Name"), "Rubber duck")
  wait(1s)
  for _ in 0..tab.count(css(".part :is(input, select)")) {
    expect_in_sight(tab, window_of(width, height))
    if tab.name_of(css(":focus")) == reason_label {
      tab.type(css(":focus"), "A reason.")
      tab.press("enter")
      wait(100ms)
      expect tab.is_visible(css("#problem"))
      expect_in_sight(tab, window_of(width, height))
    }

    tab.press("tab")
  }
}

test "the notices of earlier edits cover nothing in the next editor" {
  (width, height) = each((1280, 800), (360, 740))
  tab = open_caretaker()
  tab.resize(width, height)
  remove_object(tab, "Shampoo bottle")
  tab.click("Edit Yoghurt cup")
  wait(1s)
  expect tab.is_visible("Undo")
  expect_in_sight(tab, window_of(width, height))
}
