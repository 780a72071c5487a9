// A site on which the tests can publish a list.
import test_server { TestRequest, TestResponse, text_response }
import test_tabs { BrowserTab, css }
import ./catalog { Catalog }
import ./list_file
import ./navigation { Screen }
import ./visits { show_screen }
import ./waste { Bin, Item, Part }

// With no reply, the connection breaks.
pub data FakeSite { reply: TestResponse? = text_response(404, "") }

pub FakeSite is Server {
  fn handle(edit self, request: TestRequest) -> TestResponse? {
    if request.path == "/bin-list.csv" { @reply } else { text_response(404, "") }
  }
}

pub fn download_of(list: Catalog) -> TestResponse { text_response(200, list_file.write(list)) }

// The file that “Download” gives now.
pub fn downloaded_file(tab: BrowserTab) -> Text {
  tab.click("Download")
  tab.downloads().last()?.text() else panic("nothing was downloaded")
}

pub fn moved(list: Catalog, name: Str, bin: Bin) -> Catalog {
  var edited = list
  item = list.item_with(name) else panic("{name} isn't on the list")
  edited.put(Item { ..item, body: Part { ..item.body, bin } }, item)
  edited
}

pub fn our_list() -> Catalog { moved(list_file.sample(), "Rubber duck", :yellow) }

pub fn corrected_list() -> Catalog {
  moved(moved(our_list(), "Rubber duck", :black), "Cracked bucket", :take_back)
}

// The bin that the Caretaker screen gives a part.
pub fn bin_of(tab: BrowserTab, name: Str) -> Text {
  show_screen(tab, "Caretaker")
  tab.texts(css("tr:has([aria-label='Edit {name}']) .bin-chip")).join(" ")
}

pub fn move(tab: BrowserTab, name: Str, bin_option: Str) {
  show_screen(tab, "Caretaker")
  tab.click("Edit {name}")
  tab.type("Right bin", bin_option)
  tab.click("Save")
}

// These make five differences, since the magazine has a wrapper.
pub fn make_four_edits(tab: BrowserTab) {
  move(tab, "Toothbrush", "Yellow (Gelbe Tonne)")
  tab.click("Edit Envelope")
  tab.type("Reason, for residents to read", "It is paper.")
  tab.click("Save")
  tab.click("Edit Magazine")
  tab.click("Remove this object")
  tab.click("Add an object")
  tab.type("Name", "Cork")
  tab.type("Right bin", "Take-back (Rückgabe)")
  tab.click("Save")
}

// The rows of the table of differences, without the button that each must end in.
pub fn differences(tab: BrowserTab) -> List<Text> {
  show_screen(tab, "Caretaker")
  tab.texts(css(".differences tbody tr"))
    .map(row => "{row.strip_suffix(" Revert") else panic("“{row}” has no Revert")}")
}

pub const sample_sentence = "This is a sample list. Your cooperative’s bins may differ."
pub const failure_sentence = "The published list couldn’t be loaded."
pub const differs_sentence = "This list differs from the published one."

// What the page says about its list, which has to be the same on every screen and on the card.
pub fn notices(tab: BrowserTab) -> List<Text> {
  var seen = Set<List<Text>>()
  for screen in Screen.all {
    show_screen(tab, screen.label)
    seen.add(tab.texts(css(".list-note")))
    if tab.is_visible(css(".sheet")) { seen.add(tab.texts(css(".sheet .list-note"))) }
  }

  expect seen.size == 1
  tab.texts(css(".list-note"))
}
