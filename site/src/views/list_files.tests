// Opening a list's file, and downloading one. ../list_file.tests has the format itself.
import test_tabs { BrowserTab, css }
import ../caretaking { choose_file, downloaded_file, remove_object }
import ../examples { list_of, list_with_twins, small_list }
import ../hosting { FakeSite, download_of }
import ../screens { rows, show_screen }
import ../visits { open_caretaker, open_caretaker_with_own }

with test_tabs, Server = FakeSite {}

const header = "name,role,on,material,purpose,dirt,bin,picture,note\n"

test "a downloaded list can be opened on another device, and the sample restored there" {
  caretaker = open_caretaker_with_own(small_list())
  caretaker.click("Download")
  expect caretaker.downloads().map(file => file.name) == ["bin-list.csv"]
  phone = open_caretaker(browser: "phone")
  choose_file(phone, caretaker.downloads()[0].body)
  phone.click("Cancel")
  expect phone.has_text(css(".totals"), "48 objects in 62 parts.")
  choose_file(phone, caretaker.downloads()[0].body)
  expect phone.is_visible("Use the 10 objects in this file?")
  phone.click("Replace the list")
  expect rows(phone) == rows(caretaker)
  phone.click("Restore the sample")
  phone.click("Replace the list")
  expect not phone.is_visible("Restore the sample")
  expect phone.has_text(css(".totals"), "48 objects in 62 parts.")
}

test "a file that can't be used says why, and leaves the list alone" {
  tab = open_caretaker_with_own(small_list())
  choose_file(tab, "{header}Jar,body,,glass,packaging,clean,green,jar,\n".bytes)
  expect tab.has_text(css(".toast"), "line 2")
  choose_file(tab, [0x4d, 0xfc, 0x6c, 0x6c])
  expect tab.has_text(css(".toast"), "That file can’t be used. Save it as “CSV UTF-8”.")
  expect tab.has_text(css(".totals"), "10 objects in 12 parts.")
}

test "a file that repeats a name in other capitals is refused, and the sample stays" {
  tab = open_caretaker()
  file = list_file.write(list_file.sample()) + "TOOTHBRUSH,body,,plastic,hygiene,clean,black,,\r\n"
  choose_file(tab, file.bytes)
  expect tab.is_visible(
    "That file can’t be used. “TOOTHBRUSH” is listed twice, and a part can have only one bin."
  )
  expect tab.is_visible("The sample list") and tab.stored(:local, "list") is none
}

fn gherkins(bin: Str) -> Text {
  header
    + "Gurkenglas,Object,,Glass,Packaging,A bit dirty,{bin},,\n"
    + "Deckel,LID,Gurkenglas,metal,PACKAGING,Very_Dirty,Take-back,,\n"
}

test "a file in the page's own words opens, and downloads in the file's" {
  tab = open_caretaker_with_own(small_list())
  choose_file(tab, gherkins("Glass bank").bytes)
  expect tab.is_visible("Use the 1 object in this file?")
  tab.click("Replace the list")
  expect rows(tab) == [
    "Gurkenglas Glass Packaging A bit dirty Glass bank",
    "Deckel Lid of Gurkenglas Metal Packaging Very dirty Take-back",
  ]
  tab.click("Download")
  expect tab.downloads()[0].text().replace("\"", "").lines()[1..] == [
    "Gurkenglas,body,,glass,packaging,a_bit_dirty,glass,lump,",
    "Deckel,lid,Gurkenglas,metal,packaging,very_dirty,take_back,cap,",
  ]
}

test "such a file is still refused for a bin that's empty or unknown" {
  tab = open_caretaker_with_own(small_list())
  saved = tab.stored(:local, "list")
  choose_file(tab, gherkins(each("", "green")).bytes)
  expect tab.has_text(css(".toast"), "That file can’t be used. bin: ")
  expect tab.has_text(css(".toast"), "on line 2")
  expect not tab.is_visible("Replace the list") and tab.stored(:local, "list") == saved
}

test "a file of 1 MB can be opened, and one that's a byte longer can't" {
  tab = open_caretaker_with_own(small_list())
  jar = "{header}Jar,body,,glass,packaging,clean,glass,jar,"
  choose_file(tab, jar.pad_end(1_000_001).bytes)
  expect tab.has_text(css(".toast"), "That file can’t be used. It is over 1 MB.")
  expect not tab.is_visible("Replace the list")
  choose_file(tab, jar.pad_end(1_000_000).bytes)
  tab.click("Replace the list")
  expect rows(tab) == ["Jar Glass Packaging Clean Glass bank"]
}

test "the most objects that 1 MB can hold are still there after a reload" {
  set_time_limit(120s)
  var text: Text = header
  for number in 0..24_000 { text.add("T{number},body,,wood,hygiene,clean,blue,cup,\n") }
  expect 990_000 < text.size <= 1_000_000
  tab = open_caretaker_with_own(small_list())
  choose_file(tab, text.bytes)
  tab.click("Replace the list")
  tab.reload()
  show_screen(tab, "Caretaker")
  expect tab.has_text(css(".totals"), "24,000 objects in 24,000 parts.")
}

// A file of 190 bytes for each object. Its download has 191, since that ends each line in CR LF.
fn wordy_file(objects: Size) -> Text {
  var text: Text = header
  for number in 0..objects {
    text.add("Thing {number.zero_pad(8)},body,,wood,hygiene,clean,blue,cup,{"x".repeat(140)}\n")
  }

  text
}

fn open_wordy_list(objects: Size) -> BrowserTab {
  tab = open_caretaker_with_own(small_list())
  choose_file(tab, wordy_file(objects).bytes)
  tab.click("Replace the list")
  tab
}

test "the caretaker is told if a download is too large to be opened again" {
  set_time_limit(120s)
  tab = open_wordy_list(5_250)
  tab.click("Download")
  expect tab.downloads()[0].body.size > 1_000_000
  expect tab.is_visible("This download can’t be opened again as it is. It is over 1 MB.")
}

test "a download either opens on another device as the same list, or comes with a warning" {
  set_time_limit(120s)
  tab = match each("small", "look-alike names", "just under 1 MB", "just over 1 MB") {
    "small" => open_caretaker_with_own(small_list())
    "look-alike names" => open_caretaker_with_own(list_with_twins())
    "just under 1 MB" => open_wordy_list(5_235)
    else => open_wordy_list(5_236)
  }

  tab.click("Download")
  phone = open_caretaker(browser: "phone")
  choose_file(phone, tab.downloads()[0].body)
  if tab.has_text(css("body"), "This download can’t be opened again") {
    expect phone.has_text(css(".toast"), "That file can’t be used.")
  } else {
    expect phone.is_visible("Replace the list")
    phone.click("Replace the list")
    expect phone.stored(:local, "list") == tab.stored(:local, "list")
  }
}

test "a list can't be downloaded while it's empty" {
  toothbrush = list_file.sample().item("Toothbrush") else panic("the sample has a toothbrush")
  Server.reply = download_of(list_of([toothbrush]))
  tab = open_caretaker()
  remove_object(tab, "Toothbrush")
  expect tab.is_disabled("Download")
  tab.click("Undo")
  expect list_file.read(downloaded_file(tab)).items == [toothbrush]
}
