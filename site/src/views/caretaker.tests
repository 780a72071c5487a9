import test_tabs { BrowserTab, css, wait }
import ../caretaking { change_bin, field, open_file, reason_label, remove_object, rename_object }
import ../catalog { Catalog }
import ../examples { bag, duck, small_list }
import ../hosting { FakeSite }
import ../screens { show_screen, wait_until_messages_go }
import ../visits { after, open_caretaker, open_caretaker_with_own, saved_list }
import ../waste { Bin, Item, Name, Part }

with test_tabs, Server = FakeSite {}

fn rows(tab: BrowserTab) -> List<Text> { tab.texts(css("tbody tr")) }

test "each part has a row, and a lid says what it's on" {
  tab = open_caretaker_with_own(small_list())
  expect tab.has_text(css(".totals"), "10 objects in 12 parts.")
  expect rows(tab)[..3] == [
    "Cup Plastic Packaging A bit dirty Yellow",
    "Foil Lid of Cup Metal Packaging A bit dirty Yellow",
    "Band Sleeve of Cup Paper Packaging Clean Blue",
  ]
  tab.type(css("input[type=search]"), "dryer")
  wait(1s)
  expect rows(tab) == ["Dryer Plastic Electrical Clean Take-back"]
}

test "an object with a lid can be added, once each part has a name and a bin" {
  tab = open_caretaker_with_own(small_list())
  tab.click("Add an object")
  tab.click("Save")
  expect tab.texts(css("[role=alert].alert")) == ["Give the object a name of up to 40 characters."]
  tab.type("Name", " Mustard jar ")
  tab.type("Material", "Glass")
  tab.type("Dirt", "Very dirty")
  tab.click("Save")
  expect tab.is_visible("Choose the right bin for the object.")
  tab.type("Right bin", "Glass bank (Altglas)")
  tab.click("It has a lid that comes off")
  tab.type(field(:lid, "Name"), "Mustard lid")
  tab.click("Save")
  expect tab.is_visible("Choose the right bin for the lid.")
  tab.type(field(:lid, "Right bin"), "Yellow (Gelbe Tonne)")
  tab.click("Save")
  tab.reload()
  show_screen(tab, "Caretaker")
  expect rows(tab)[12..] == [
    "Mustard jar Glass Packaging Very dirty Glass bank",
    "Mustard lid Lid of Mustard jar Plastic Packaging Clean Yellow",
  ]
}

test "each of the editor's fields reaches the list, for a sleeve too" {
  tab = open_caretaker_with_own(small_list())
  tab.click("Edit Bag")
  tab.click("It has a sleeve that comes off")
  for (label, typed) in [
    ("Name", "Tag"),
    ("Right bin", "Black (Restmüll)"),
    ("Material", "Fabric"),
    ("Purpose", "Hygiene"),
    ("Dirt", "A bit dirty"),
    ("Picture", "Film"),
    (reason_label, "Sewn."),
  ] {
    tab.type(field(:sleeve, label), typed)
  }

  tab.click("Save")
  expect rows(tab)[3..5] == [
    "Bag Plastic Packaging Clean Yellow",
    "Tag Sleeve of Bag Sewn. Fabric Hygiene A bit dirty Black",
  ]
  expect tab.count(css("tbody tr:nth-child(5) [href='#art-film']")) == 1
}

test "the list can be narrowed to one bin" {
  tab = open_caretaker_with_own(small_list())
  tab.click("Filter by Bin")
  tab.click("Blue")
  expect tab.texts(css("tbody strong")) == ["Band", "News", "Carton"]
}

test "a name that's taken is refused, and Cancel changes nothing" {
  tab = open_caretaker_with_own(small_list())
  before = rows(tab)
  rename_object(tab, "Bag", "FOIL")
  expect tab.is_visible("“Foil” is on the list already, and a part can have only one bin.")
  tab.click("Cancel")
  expect rows(tab) == before
  tab.click("Edit Bag")
  expect tab.value("Name") == "Bag"
}

test "an edit is only called saved if the browser had room for it" {
  tab = open_caretaker_with_own(small_list())
  tab.set_storage_full(true)
  rename_object(tab, "Bag", "Sack")
  expect tab.is_visible("Your changes couldn't be saved on this device.")
  expect not tab.is_visible("Saved “Sack”.")
  tab.set_storage_full(false)
  tab.click("Edit Sack")
  tab.type("Dirt", "Very dirty")
  tab.click("Save")
  expect tab.is_visible("Saved “Sack”.")
  tab.reload()
  show_screen(tab, "Caretaker")
  expect rows(tab)[3] == "Sack Plastic Packaging Very dirty Yellow"
}

test "a lid's row opens its object, where the lid can be taken off the list" {
  tab = open_caretaker_with_own(small_list())
  tab.click("Edit Foil")
  expect tab.is_visible("Edit “Cup”")
  tab.click("It has a lid that comes off")
  tab.click("Save")
  expect tab.has_text(css(".totals"), "10 objects in 11 parts.")
}

test "a new bin on the list changes the marks and the counterexamples, but not the rule" {
  tab = open_caretaker_with_own(small_list(), progress: after([
    ("Bag", :yellow), ("Tub", :yellow), ("Duck", :yellow), ("News", :blue), ("Band", :blue),
  ]))
  change_bin(tab, "Duck", "Yellow (Gelbe Tonne)")
  show_screen(tab, "Your rules")
  expect tab.has_text(css(".score"), "agrees with 5 of your 5 answers")
  expect tab.texts(css(".quote h3, .count strong, .broken .name"))
    == ["“Anything plastic goes in yellow.”", "3 of your 3 answers", "Brush", "Dryer"]
}

test "a removal can be undone, which brings its answers back" {
  tab = open_caretaker_with_own(small_list(), progress: after([("Foil", :yellow), ("Bag", :black)]))
  remove_object(tab, "Cup")
  expect tab.has_text(css(".totals"), "9 objects in 9 parts.")
  show_screen(tab, "Your rules")
  expect tab.has_text(css(".score"), "agrees with 0 of your 1 answer.")
  tab.click("Undo")
  expect tab.has_text(css(".score"), "agrees with 1 of your 2 answers.")
}

test "a removal can't be undone once its name has been given to another part" {
  tab = open_caretaker_with_own(small_list())
  remove_object(tab, "Duck")
  rename_object(tab, "Bag", "Duck")
  tab.click("Undo")
  expect tab.is_visible("It can’t come back, since “Duck” is on the list again.")
  expect rows(tab).filter(row => row.starts_with("Duck")) == ["Duck Plastic Packaging Clean Yellow"]
}

// A list that was saved before names that look alike were refused.
fn open_list_with_twins() -> BrowserTab {
  names: List<Name> = ["Jam jar", "Jam  jar", "Tea tin", "Tea  tin"]
  items = names.map(name => Item { body: Part { ..bag, name } }) + [Item { body: duck }]
  open_caretaker_with_own(Catalog.from_stand_in(items) else panic("the list was lost"))
}

test "a removal can be undone in a list where other names look alike" {
  tab = open_list_with_twins()
  remove_object(tab, "Duck")
  tab.click("Undo")
  expect tab.texts(css("tbody strong")) == ["Jam jar", "Jam jar", "Tea tin", "Tea tin", "Duck"]
}

test "Undo doesn't bring back one of two names that look alike" {
  tab = open_list_with_twins()
  tab.click(css("tbody tr:nth-child(2) button"))
  tab.click("Remove this object")
  tab.click("Undo")
  expect tab.is_visible("It can’t come back, since “Jam jar” is on the list again.")
  expect tab.texts(css("tbody strong")) == ["Jam jar", "Tea tin", "Tea tin", "Duck"]
}

test "names that look alike can be put right one pair at a time" {
  tab = open_list_with_twins()
  tab.click(css("tbody tr:nth-child(2) button"))
  tab.click("Save")
  expect tab.is_visible(css("#problem"))
  tab.type("Name", "Honey jar")
  tab.click("Save")
  expect tab.texts(css("tbody strong")) == ["Jam jar", "Honey jar", "Tea tin", "Tea tin", "Duck"]
}

test "edits in two tabs are both kept" {
  first = open_caretaker_with_own(small_list())
  second = open_caretaker()
  first.click("Edit Bag")
  second.click("Edit Tub")
  first.type("Name", "Sack")
  second.type("Name", "Pot")
  first.click("Save")
  second.click("Save")
  expect first.texts(css("tbody strong"))[3..5] == ["Sack", "Pot"]
}

test "an editor that was left open can't save or remove an object that has changed since" {
  change = each("a lid's bin", "its name", "removal")
  button = each("Save", "Remove this object")
  first = open_caretaker_with_own(small_list())
  second = open_caretaker()
  first.click("Edit Cup")
  second.click("Edit Cup")
  match change {
    "a lid's bin" => second.type(field(:lid, "Right bin"), "Black (Restmüll)")
    "its name" => second.type(field(:body, "Name"), "Pot")
    else => {}
  }

  second.click(if change == "removal" { "Remove this object" } else { "Save" })
  saved = second.stored(:local, "list")
  reason = field(:body, reason_label)
  first.type(reason, "Scrape it out.")
  first.click(button)
  expect first.stored(:local, "list") == saved
  expect first.texts(css("#problem"))
    == ["“Cup” has been changed or removed in another tab. Cancel to see the list as it is now."]
  expect first.value(reason) == "Scrape it out."
}

test "a tab that has missed an edit doesn't undo it, and catches up" {
  tab = open_caretaker_with_own(small_list())
  saved = saved_list(tab)
  tab.store(:local, "list", saved.replace("Foil", "Seal"), is_heard: false)
  tab.click("Edit Cup")
  tab.click("Save")
  expect tab.stored(:local, "list") == saved.replace("Foil", "Seal")
  tab.click("Cancel")
  expect tab.texts(css("tbody strong"))[..3] == ["Cup", "Seal", "Band"]
}

test "an emptied list says so on the counter" {
  tab = open_caretaker_with_own(small_list())
  for name in tab.texts(css("tbody strong")).filter(name => name != "Foil" and name != "Band") {
    remove_object(tab, name)
    wait_until_messages_go()
  }

  expect tab.is_visible("The list is empty. Add an object to begin.")
  show_screen(tab, "Sort")
  expect tab.is_visible(
    "The cooperative’s list is empty. The caretaker has to add something first."
  )
}

const header = "name,role,on,material,purpose,dirt,bin,picture,note\n"

test "a downloaded list can be opened on another device, and the sample restored there" {
  caretaker = open_caretaker_with_own(small_list())
  caretaker.click("Download")
  expect caretaker.downloads().map(file => file.name) == ["bin-list.csv"]
  phone = open_caretaker(browser: "phone")
  open_file(phone, caretaker.downloads()[0].body)
  phone.click("Cancel")
  expect phone.has_text(css(".totals"), "48 objects in 62 parts.")
  open_file(phone, caretaker.downloads()[0].body)
  expect phone.is_visible("Use the 10 objects in this file?")
  phone.click("Replace the list")
  expect rows(phone) == rows(caretaker)
  phone.click("Restore the sample")
  phone.click("Replace the list")
  expect not phone.is_visible("Restore the sample")
  expect phone.has_text(css(".totals"), "48 objects in 62 parts.")
}

test "a file that can't be used says why, and leaves the list alone" {
  tab = open_caretaker_with_own(small_list())
  open_file(tab, "{header}Jar,body,,glass,packaging,clean,green,jar,\n".bytes)
  expect tab.has_text(css(".toast"), "line 2")
  open_file(tab, [0x4d, 0xfc, 0x6c, 0x6c])
  expect tab.has_text(css(".toast"), "That file can’t be used. Save it as “CSV UTF-8”.")
  expect tab.has_text(css(".totals"), "10 objects in 12 parts.")
}

fn gherkins(bin: Str) -> Text {
  header
    + "Gurkenglas,Object,,Glass,Packaging,A bit dirty,{bin},,\n"
    + "Deckel,LID,Gurkenglas,metal,PACKAGING,Very_Dirty,Take-back,,\n"
}

test "a file in the page's own words opens, and downloads in the file's" {
  tab = open_caretaker_with_own(small_list())
  open_file(tab, gherkins("Glass bank").bytes)
  expect tab.is_visible("Use the 1 object in this file?")
  tab.click("Replace the list")
  expect rows(tab) == [
    "Gurkenglas Glass Packaging A bit dirty Glass bank",
    "Deckel Lid of Gurkenglas Metal Packaging Very dirty Take-back",
  ]
  tab.click("Download")
  expect tab.downloads()[0].text().replace("\"", "").lines()[1..] == [
    "Gurkenglas,body,,glass,packaging,a_bit_dirty,glass,lump,",
    "Deckel,lid,Gurkenglas,metal,packaging,very_dirty,take_back,cap,",
  ]
}

test "such a file is still refused for a bin that's empty or unknown" {
  tab = open_caretaker_with_own(small_list())
  saved = tab.stored(:local, "list")
  open_file(tab, gherkins(each("", "green")).bytes)
  expect tab.has_text(css(".toast"), "That file can’t be used. bin: ")
  expect tab.has_text(css(".toast"), "on line 2")
  expect not tab.is_visible("Replace the list") and tab.stored(:local, "list") == saved
}

test "a file of 1 MB can be opened, and one that's a byte longer can't" {
  tab = open_caretaker_with_own(small_list())
  jar = "{header}Jar,body,,glass,packaging,clean,glass,jar,"
  open_file(tab, jar.pad_end(1_000_001).bytes)
  expect tab.has_text(css(".toast"), "That file can’t be used. It is over 1 MB.")
  expect not tab.is_visible("Replace the list")
  open_file(tab, jar.pad_end(1_000_000).bytes)
  tab.click("Replace the list")
  expect rows(tab) == ["Jar Glass Packaging Clean Glass bank"]
}

test "the most objects that 1 MB can hold are still there after a reload" {
  set_time_limit(120s)
  var text: Text = header
  for number in 0..24_000 { text.add("T{number},body,,wood,hygiene,clean,blue,cup,\n") }
  expect 990_000 < text.size <= 1_000_000
  tab = open_caretaker_with_own(small_list())
  open_file(tab, text.bytes)
  tab.click("Replace the list")
  tab.reload()
  show_screen(tab, "Caretaker")
  expect tab.has_text(css(".totals"), "24,000 objects in 24,000 parts.")
}

// A file of 190 bytes for each object. Its download has 191, since that ends each line in CR LF.
fn wordy_file(objects: Size) -> Text {
  var text: Text = header
  for number in 0..objects {
    text.add("Thing {number.zero_pad(8)},body,,wood,hygiene,clean,blue,cup,{"x".repeat(140)}\n")
  }

  text
}

fn open_wordy_list(objects: Size) -> BrowserTab {
  tab = open_caretaker_with_own(small_list())
  open_file(tab, wordy_file(objects).bytes)
  tab.click("Replace the list")
  tab
}

test "the caretaker is told if a download is too large to be opened again" {
  set_time_limit(120s)
  tab = open_wordy_list(5_250)
  tab.click("Download")
  expect tab.downloads()[0].body.size > 1_000_000
  expect tab.is_visible("This download can’t be opened again as it is. It is over 1 MB.")
}

test "a download either opens on another device as the same list, or comes with a warning" {
  set_time_limit(120s)
  tab = match each("small", "look-alike names", "just under 1 MB", "just over 1 MB") {
    "small" => open_caretaker_with_own(small_list())
    "look-alike names" => open_list_with_twins()
    "just under 1 MB" => open_wordy_list(5_235)
    else => open_wordy_list(5_236)
  }

  tab.click("Download")
  phone = open_caretaker(browser: "phone")
  open_file(phone, tab.downloads()[0].body)
  if tab.has_text(css("body"), "This download can’t be opened again") {
    expect phone.has_text(css(".toast"), "That file can’t be used.")
  } else {
    expect phone.is_visible("Replace the list")
    phone.click("Replace the list")
    expect phone.stored(:local, "list") == tab.stored(:local, "list")
  }
}

test "a saved list that gives a part two bins isn't used, and the page says so" {
  tab = open_caretaker_with_own(small_list())
  saved = saved_list(tab)
  tab.store(:local, "list", saved.replace("Duck", "Bag"))
  expect tab.has_text(css(".page > .alert"), "saved list couldn’t be read")

  // An open page keeps the last list that it could read, and a new one falls back to the sample.
  expect tab.has_text(css(".totals"), "10 objects in 12 parts.")
  tab.reload()
  show_screen(tab, "Caretaker")
  expect tab.has_text(css(".page > .alert"), "saved list couldn’t be read")
  expect tab.has_text(css(".totals"), "48 objects in 62 parts.")
}
