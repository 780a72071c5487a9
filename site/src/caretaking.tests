// Does what a caretaker does: edits objects, and opens and downloads files.
import test_tabs { BrowserTab, css, in_row }
import ./screens { show_screen }
import ./waste { Role }

pub const reason_label = "Reason, for residents to read"

// One part's field in the editor. If the object has no lid or sleeve, the label alone finds it.
pub fn field(part: Role, label: Str) -> Text { in_row(part.label, label) }

pub fn change_bin(tab: BrowserTab, name: Str, bin_option: Str) {
  show_screen(tab, "Caretaker")
  tab.click("Edit {name}")
  tab.type("Right bin", bin_option)
  tab.click("Save")
}

pub fn rename_object(tab: BrowserTab, name: Str, to: Str) {
  tab.click("Edit {name}")
  tab.type(field(:body, "Name"), to)
  tab.click("Save")
}

pub fn remove_object(tab: BrowserTab, name: Str) {
  tab.click("Edit {name}")
  tab.click("Remove this object")
}

pub fn add_object(tab: BrowserTab, name: Str, bin_option: Str) {
  tab.click("Add an object")
  tab.type("Name", name)
  tab.type("Right bin", bin_option)
  tab.click("Save")
}

// These make five differences, since the magazine has a wrapper.
pub fn make_four_edits(tab: BrowserTab) {
  change_bin(tab, "Toothbrush", "Yellow (Gelbe Tonne)")
  tab.click("Edit Envelope")
  tab.type(reason_label, "It is paper.")
  tab.click("Save")
  remove_object(tab, "Magazine")
  add_object(tab, "Cork", "Take-back (Rückgabe)")
}

// Gives “Open a list” a file, and leaves its question for the test to answer.
pub fn choose_file(tab: BrowserTab, contents: [u8]) {
  tab.add_file("list.csv", "text/csv", contents)
  tab.type(css("input[type=file]"), "list.csv")
}

// The file that “Download” gives now.
pub fn downloaded_file(tab: BrowserTab) -> Text {
  tab.click("Download")
  tab.downloads().last()?.text() else panic("nothing was downloaded")
}
