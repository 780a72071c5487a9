// What Save does to the list: it changes what the caretaker changed, and nothing else.
import test_server { text_response }
import test_tabs { BrowserTab, css, open_tab }
import ../caretaking { change_bin, downloaded_file, field, reason_label, rename_object }
import ../examples { our_list, small_list, with_new_bin }
import ../hosting { FakeSite, download_of }
import ../list_file
import ../screens {
  bin_of, differences, notices, rows, sample_sentence, show_screen, wait_until_messages_go,
}
import ../visits {
  after, open_caretaker, open_caretaker_with_own, open_round_without_own_list, open_with_own,
}
import ../waste { Role }

with test_tabs, Server = FakeSite {}

test "a new bin on the list changes the marks and the counterexamples, but not the rule" {
  tab = open_caretaker_with_own(small_list(), progress: after([
    ("Bag", :yellow), ("Tub", :yellow), ("Duck", :yellow), ("News", :blue), ("Band", :blue),
  ]))
  change_bin(tab, "Duck", "Yellow (Gelbe Tonne)")
  show_screen(tab, "Your rules")
  expect tab.has_text(css(".score"), "agrees with 5 of your 5 answers")
  expect tab.texts(css(".quote h3, .count strong, .broken .name"))
    == ["“Anything plastic goes in yellow.”", "3 of your 3 answers", "Brush", "Dryer"]
}

test "an edit is only called saved if the browser had room for it" {
  tab = open_caretaker_with_own(small_list())
  tab.set_storage_full(true)
  rename_object(tab, "Bag", "Sack")
  expect tab.is_visible("Your changes couldn't be saved on this device.")
  expect not tab.is_visible("Saved “Sack”.")
  tab.set_storage_full(false)
  tab.click("Edit Sack")
  tab.type("Dirt", "Very dirty")
  tab.click("Save")
  expect tab.is_visible("Saved “Sack”.")
  tab.reload()
  show_screen(tab, "Caretaker")
  expect rows(tab)[3] == "Sack Plastic Packaging Very dirty Yellow"
}

fn save_unchanged(tab: BrowserTab) {
  wait_until_messages_go()
  tab.click("Save")
  expect not tab.is_visible(css(".editor"))
  expect tab.texts(css(".toast")) == ["Nothing was changed. ×"]
}

test "a browser still gets corrections after a Save that changed nothing" {
  Server.reply = download_of(our_list())
  tab = open_caretaker()
  tab.click("Edit Toothbrush")
  save_unchanged(tab)
  expect not tab.is_visible("Use the published list")
  tab.click("Edit Yoghurt cup")
  for bin in ["Black (Restmüll)", "Yellow (Gelbe Tonne)"] {
    tab.type(field(:body, "Right bin"), bin)
  }

  save_unchanged(tab)
  expect not tab.is_visible("Use the published list")

  Server.reply = download_of(with_new_bin(our_list(), "Cracked bucket", :take_back))
  tab.reload()
  expect bin_of(tab, "Cracked bucket") == "Take-back"
  expect notices(tab).is_empty() and differences(tab).is_empty()
}

test "the sample is a sample until a real edit, which is kept even if it's taken back" {
  tab = open_caretaker()
  tab.click("Edit Toothbrush")
  save_unchanged(tab)
  expect notices(tab) == [sample_sentence]

  for bin in ["Yellow (Gelbe Tonne)", "Black (Restmüll)"] {
    change_bin(tab, "Toothbrush", bin)
    own = tab.stored(:local, "list")
    expect own is not none and tab.is_visible("The cooperative’s list")
    tab.click("Edit Toothbrush")
    save_unchanged(tab)
    expect tab.stored(:local, "list") == own and notices(tab).is_empty()
  }
}

fn our_file() -> Text { list_file.write(our_list()) }

test "moving a part keeps the no-break space in its name, so a resident hears of it" {
  Server.reply = text_response(200, our_file().replace("Newspaper", "Newspaper\u{a0}"))
  resident = open_round_without_own_list(["Newspaper\u{a0}", "Envelope"])
  for _ in 0..2 { resident.click("Blue") }
  caretaker = open_caretaker(browser: "office")
  caretaker.click(css("[aria-label^='Edit Newspaper']"))
  caretaker.type("Right bin", "Black (Restmüll)")
  caretaker.click("Save")
  expect differences(caretaker) == ["Newspaper Changed Blue to Black"]

  Server.reply = text_response(200, downloaded_file(caretaker))
  resident.reload()
  show_screen(resident, "Your rules")
  expect resident.texts(css(".moved li, .score"))
    == ["Newspaper Black", "The cooperative’s list agrees with 1 of your 2 answers."]
}

test "a reason's line break shows as a space, and is kept until that reason is changed" {
  two_lines = "Take the letter out{each("\n", "\r\n")}Window may stay in"
  file = our_file().replace("Even the little window may stay in.", "\"{two_lines}\"")
  Server.reply = text_response(200, file)
  tab = open_caretaker()
  tab.click("Edit Envelope")
  expect tab.value(reason_label) == "Take the letter out Window may stay in"
  save_unchanged(tab)
  change_bin(tab, "Envelope", "Black (Restmüll)")
  expect list_file.read(downloaded_file(tab)).part("Envelope")?.note == two_lines

  tab.click("Edit Envelope")
  tab.type(reason_label, "{tab.value(reason_label)}.")
  tab.click("Save")
  expect list_file.read(downloaded_file(tab)).part("Envelope")?.note
    == "Take the letter out Window may stay in."
}

// Where the list in use came from. An `unsaved` one has an edit that the browser had no room for.
type Source = sample | published | kept_copy | own | unsaved

// `other` is a value for the field that the object may not have.
table Field | label: Str   | other: Str {
  part_name | "Name"       | "Thing"
  bin       | "Right bin"  | "Brown (Biotonne)"
  material  | "Material"   | "Wood"
  purpose   | "Purpose"    | "Leftover"
  dirt      | "Dirt"       | "Very dirty"
  reason    | reason_label | "Just so."
}

// What someone may do in the editor that leaves the object as it is.
type Detour = change_back(Role, Field) | add_space(Role) | switch_twice(Role)
type Detours = List<Detour> where it.size <= 4
type RowNumber = Int where 1 <= it <= 12

fn make(tab: BrowserTab, detour: Detour) {
  match detour {
    :change_back(role, it) if tab.is_visible(field(role, it.label)) => {
      shown = tab.value(field(role, it.label))
      for typed in [it.other, shown] { tab.type(field(role, it.label), typed) }
    }
    :add_space(role) if tab.is_visible(field(role, "Name")) =>
      tab.type(field(role, "Name"), "{tab.value(field(role, "Name"))} ")
    :switch_twice(role) if role != :body => for _ in 0..2 {
      tab.click("It has a {role.name} that comes off")
    }
    else => {}
  }
}

// All that the browser has saved, and all that the screen says about its list.
fn situation(tab: BrowserTab) -> List<Text> {
  tab.stored_keys(:local).map(key => "{key}: {tab.stored(:local, key) else ""}")
    + tab.texts(css(".list-note, main"))
}

test "a Save that leaves an object as it is alters nothing, whichever list is in use" (
  source: Source,
  row: RowNumber,
  detours: Detours,
) {
  set_time_limit(120s)
  if source != :sample { Server.reply = download_of(small_list()) }
  tab = if source == :own { open_with_own(small_list()) } else { open_tab("/") }
  if source == :kept_copy {
    Server.reply = text_response(500, "")
    tab.reload()
  }

  if source == :unsaved {
    tab.set_storage_full(true)
    change_bin(tab, "News", "Black (Restmüll)")
    tab.set_storage_full(false)
  }

  show_screen(tab, "Caretaker")
  before = situation(tab)
  tab.click(css("tbody tr:nth-child({row}) [aria-label^=Edit]"))
  for detour in detours { make(tab, detour) }
  tab.click("Save")
  expect situation(tab) == before
}
