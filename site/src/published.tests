// Loading the published list.
import test_server { TestResponse, text_response }
import test_tabs { BrowserTab, css, open_blank_tab, open_tab, wait }
import ./examples { corrected_list, our_list, small_list, with_new_bin }
import ./hosting { FakeSite, download_of }
import ./list_file
import ./navigation { Screen }
import ./screens { bin_of, failure_sentence, notices, sample_sentence, show_screen }
import ./visits { after, open_caretaker, open_round_without_own_list, open_with_own, saved_throws }

with test_tabs, Server = FakeSite {}

const loading = "Loading the list…"

test "a fresh browser teaches the published list, as the cooperative's" {
  Server.reply = download_of(our_list())
  tab = open_round_without_own_list([
    "Carrier bag", "Grape punnet", "Rubber duck", "Newspaper", "Envelope",
  ])
  for bin in ["Yellow", "Yellow", "Yellow", "Blue", "Blue"] { tab.click(bin) }
  expect notices(tab).is_empty()
  expect tab.is_visible("The cooperative’s list")
  expect tab.has_text(css(".totals"), "48 objects in 62 parts.")
  show_screen(tab, "Your rules")
  expect tab.texts(css(".score, .quote h3, .count strong, .summary")) == [
    "The cooperative’s list agrees with 5 of your 5 answers.",
    "“Anything plastic goes in yellow.”",
    "3 of your 3 answers",
    "6 things on the list fit the rule but belong in another bin.",
  ]
}

test "a published list is the cooperative's even if it equals the sample" {
  Server.reply = download_of(list_file.sample())
  tab = open_tab("/")
  expect notices(tab).is_empty() and tab.is_visible("The cooperative’s list")
}

test "nothing can be dealt, thrown or edited until the list has come" {
  Server.reply = download_of(our_list()).after(3s)
  tab = open_round_without_own_list(["Rubber duck"])
  tab.press("1")
  wait(2s)
  for screen in Screen.all {
    show_screen(tab, screen.label)
    expect tab.texts(css("main")) == [loading] and not tab.is_visible(sample_sentence)
  }

  wait(1s)
  expect bin_of(tab, "Rubber duck") == "Yellow" and not tab.is_visible(loading)
  expect saved_throws(tab).is_empty()
}

test "the wait ends after five seconds, and a later reply is ignored" {
  Server.reply = download_of(our_list()).after(6s)
  tab = open_tab("/")
  wait(4.9s)
  expect tab.is_visible(loading)
  wait(0.1s)
  expect tab.is_visible("Start sorting")
  wait(1m)
  expect bin_of(tab, "Rubber duck") == "Black"
    and notices(tab) == [sample_sentence, failure_sentence]
}

test "with a 404, or a web page in the file's place, nothing is published" {
  Server.reply = each(text_response(404, "Not found"), text_response(200, "<!doctype html><p>Haus"))
  tab = open_tab("/")
  expect notices(tab) == [sample_sentence]
  expect tab.stored_keys(:local).is_empty() and not tab.is_visible(css(".load-failure"))
}

test "an own list is used at once, and stays in use" {
  Server.reply = download_of(our_list()).after(3s)
  tab = open_with_own(small_list())
  expect bin_of(tab, "Duck") == "Black"
  wait(3s)
  expect tab.has_text(css(".totals"), "10 objects in 12 parts.")
}

test "the first edit starts from the published list" {
  Server.reply = download_of(our_list())
  tab = open_caretaker()
  tab.click("Edit Envelope")
  tab.type("Dirt", "Very dirty")
  tab.click(each("Save", "Remove this object"))
  Server.reply = download_of(small_list())
  tab.reload()
  expect bin_of(tab, "Rubber duck") == "Yellow"
}

test "the copy is used at once, until the reply comes" {
  Server.reply = download_of(our_list())
  tab = open_tab("/")
  Server.reply = download_of(corrected_list()).after(3s)
  tab.reload()
  expect bin_of(tab, "Rubber duck") == "Yellow"
  wait(3s)
  expect bin_of(tab, "Rubber duck") == "Black"
}

test "a reply that comes too late replaces neither the list nor its copy" {
  Server.reply = download_of(our_list())
  tab = open_tab("/")
  saved = tab.stored(:local, "published")
  Server.reply = download_of(corrected_list()).after(6s)
  tab.reload()
  wait(1m)
  expect bin_of(tab, "Rubber duck") == "Yellow" and tab.stored(:local, "published") == saved
}

test "without room for a copy the list serves that visit, and an earlier copy stays" {
  has_copy = each(true, false)
  if has_copy { Server.reply = download_of(our_list()) }
  tab = open_tab("/")
  tab.set_storage_full(true)
  Server.reply = download_of(corrected_list())
  tab.reload()
  expect bin_of(tab, "Cracked bucket") == "Take-back" and notices(tab).is_empty()
  expect not tab.is_visible("Your changes couldn't be saved on this device.")
  Server.reply = none
  tab.reload()
  expect bin_of(tab, "Rubber duck") == if has_copy { "Yellow" } else { "Black" }
}

test "no part of a damaged copy is used, and the next good load replaces it" {
  Server.reply = download_of(our_list())
  tab = open_tab("/")
  saved = tab.stored(:local, "published") else panic("no copy was saved")
  tab.store(:local, "published", each("?", saved.replace("take_back", "green")))
  Server.reply = download_of(our_list()).after(1s)
  tab.reload()
  expect tab.is_visible(loading)
  wait(1s)
  tab.reload()
  expect bin_of(tab, "Rubber duck") == "Yellow"
}

test "a copy that's dated in the future doesn't hold up a correction" {
  Server.reply = download_of(our_list())
  tab = open_tab("/")
  saved = tab.stored(:local, "published") else panic("no copy was saved")
  tab.store(:local, "published", saved.replace("2027-", "2099-"))
  Server.reply = download_of(corrected_list())
  tab.reload()
  expect bin_of(tab, "Cracked bucket") == "Take-back"
}

test "two tabs that load at once both end with the list that was asked for last" {
  (first_delay, second_delay) = each((4s, 1s), (2s, 3s))
  Server.reply = download_of(our_list()).after(first_delay)
  first = open_tab("/")
  wait(1s)
  Server.reply = download_of(corrected_list()).after(second_delay)
  second = open_tab("/")
  wait(5s)
  expect [first, second].all(tab => bin_of(tab, "Cracked bucket") == "Take-back")
  Server.reply = none
  first.reload()
  expect bin_of(first, "Cracked bucket") == "Take-back"
}

test "a tab whose load fails uses a copy that it hadn't heard of, and not the sample" {
  Server.reply = download_of(our_list())
  saved = open_tab("/", browser: "phone").stored(:local, "published")
  wait(1s)
  Server.reply = text_response(each(404, 500), "").after(1s)
  tab = open_tab("/")
  tab.store(:local, "published", saved, is_heard: false)
  wait(1s)
  expect bin_of(tab, "Rubber duck") == "Yellow"
}

// The ways for a load to fail, and what the caretaker is told.
table Fault | reason: Str {
  error     | "The site answered with status 500."
  missing   | "It isn’t in the page’s folder on the site."
  web_page  | "The site sent a web page in its place."
  silence   | "It didn’t arrive within five seconds."
  stall     | "Only a part of it arrived."
  broken    | "The site couldn’t be reached."
  too_large | "It is over 1 MB."
  green_bin | "bin: must be one of the allowed values (yellow, blue, brown, black, glass, take_back), on line 15"
}

// A reply that has a list in it would move Carrier bag to black.
fn Fault.reply(self) -> TestResponse? {
  file = list_file.write(with_new_bin(our_list(), "Carrier bag", :black))
  match self {
    :error => text_response(500, file)
    :missing => text_response(404, "")
    :web_page => text_response(200, "<!doctype html><p>Haus")
    :silence => text_response(200, file).after(1h)
    :stall => text_response(200, file).left_open()
    :broken => none
    :too_large => text_response(200, file + "\n".repeat(1_000_000))
    :green_bin => text_response(200, file.replace("yellow,duck", "green,duck"))
  }
}

fn failure_shown(tab: BrowserTab) -> List<Text> {
  show_screen(tab, "Caretaker")
  tab.texts(css(".load-failure"))
    .map(it => it.replace("Loading bin-list.csv from the site failed. ", ""))
}

test "after a failed load the copy is used, and every screen gives its day" {
  set_time_limit(120s)
  fault = each(Fault.all)
  Server.reply = download_of(our_list())
  tab = open_round_without_own_list(["Newspaper"])
  tab.click("Blue")
  wait(24h)

  // A failure doesn't move the day.
  Server.reply = fault.reply()
  for _ in 0..2 {
    tab.reload()
    wait(5s)
    expect notices(tab) == ["{failure_sentence} This copy is from 1 March 2027."]
    expect bin_of(tab, "Rubber duck") == "Yellow" and bin_of(tab, "Carrier bag") == "Yellow"
    expect failure_shown(tab) == [fault.reason]
  }

  Server.reply = download_of(our_list())
  tab.reload()
  expect notices(tab).is_empty() and failure_shown(tab).is_empty()

  // A good load does, though the list is the same.
  Server.reply = none
  tab.reload()
  expect notices(tab) == ["{failure_sentence} This copy is from 2 March 2027."]
}

test "after a failed load without a copy the sample is used, and every screen says both" {
  fault = each(Fault.all.filter(it => it is not :missing | :web_page))
  Server.reply = fault.reply()
  tab = open_tab("/")
  wait(5s)
  expect notices(tab) == [sample_sentence, failure_sentence]
  expect bin_of(tab, "Carrier bag") == "Yellow" and failure_shown(tab) == [fault.reason]
}

test "with an own list, just the caretaker hears of a failure" {
  Server.reply = Fault.green_bin.reply()
  tab = open_with_own(small_list(), progress: after([("Bag", :yellow)]))
  expect notices(tab).is_empty() and failure_shown(tab) == [Fault.green_bin.reason]
}

test "the copy's day is the device's own, in the page's English" {
  Server.reply = download_of(our_list())
  tab = open_blank_tab()
  tab.set_language("de")
  tab.set_time_zone("Pacific/Honolulu")
  tab.visit("/")
  Server.reply = none
  tab.reload()
  expect notices(tab) == ["{failure_sentence} This copy is from 28 February 2027."]
}

test "a good load in another tab clears the notice" {
  Server.reply = none
  first = open_tab("/")
  expect first.is_visible(failure_sentence)
  Server.reply = download_of(our_list())
  _ = open_tab("/")
  expect notices(first).is_empty() and bin_of(first, "Rubber duck") == "Yellow"
}

test "no load alters an own list, readable or not, or the answers" {
  set_time_limit(120s)
  tab = open_with_own(small_list(), progress: after([("Bag", :yellow)]))
  tab.store(:local, "name", `"Aylin"`)
  if each(true, false) { tab.store(:local, "list", "?") }
  keys = ["list", "drill", "name"]
  before = keys.map(key => tab.stored(:local, key))
  faults = Fault.all.map(fault => fault.reply())
  for reply in faults + [some(download_of(our_list()))] + faults {
    Server.reply = reply
    tab.reload()
    wait(5s)
    expect keys.map(key => tab.stored(:local, key)) == before
  }
}

test "on a small phone the notices leave every bin in reach" {
  if each(true, false) { Server.reply = download_of(our_list()) }
  tab = open_round_without_own_list(["Yoghurt cup"])
  Server.reply = none
  tab.reload()
  tab.resize(360, 620)
  expect tab.has_text(css(".list-note"), failure_sentence)
  expect tab.bounding_boxes(css(".bin")).all(box => box.y + box.height <= 620.0)
}

test "the Caretaker screen says how to publish" {
  tab = open_caretaker()
  expect tab.has_text(
    css("main"),
    "in this page’s folder on the site, under just the name bin-list.csv",
  )
}

test "“Use the published list” asks, drops the own list, and lets later corrections through" {
  Server.reply = download_of(our_list())
  tab = open_with_own(small_list(), progress: after([("Bag", :yellow)]))
  (own, answers) = (tab.stored(:local, "list"), tab.stored(:local, "drill"))
  show_screen(tab, "Caretaker")
  expect not tab.is_visible("Restore the sample")
  tab.click("Use the published list")
  expect tab.is_visible("Use the published list?")
  tab.click("Cancel")
  expect tab.stored(:local, "list") == own and bin_of(tab, "Duck") == "Black"
  tab.click("Use the published list")
  tab.click("Replace the list")
  expect bin_of(tab, "Rubber duck") == "Yellow" and tab.stored(:local, "drill") == answers
  expect not tab.is_visible("Use the published list") and not tab.is_visible("Restore the sample")
  Server.reply = download_of(corrected_list())
  tab.reload()
  expect bin_of(tab, "Cracked bucket") == "Take-back"
}

test "the published list stands in for an unreadable one, which is kept until a yes" {
  Server.reply = download_of(our_list())
  tab = open_blank_tab()
  tab.store(:local, "list", "?")
  tab.visit("/")
  warning = css(".page > .alert", showing: "saved list couldn’t be read")
  expect tab.is_visible(warning) and notices(tab).is_empty()
  expect bin_of(tab, "Rubber duck") == "Yellow"
  tab.click("Edit Carrier bag")
  tab.click(each("Save", "Remove this object"))
  expect tab.texts(css("#problem"))
    == ["The saved list can’t be read. Open a list or use the published list first."]
  expect tab.stored(:local, "list") == "?"
  tab.click("Cancel")
  tab.click("Use the published list")
  tab.click("Replace the list")
  expect not tab.is_visible(warning)
  tab.click("Edit Carrier bag")
  tab.type("Dirt", "Very dirty")
  tab.click("Save")
  expect tab.is_visible("Saved “Carrier bag”.") and bin_of(tab, "Rubber duck") == "Yellow"
}

test "an editor that was opened on the copy can't undo a correction that has come since" {
  Server.reply = download_of(our_list())
  tab = open_tab("/")
  Server.reply = download_of(corrected_list()).after(3s)
  tab.reload()
  show_screen(tab, "Caretaker")
  tab.click("Edit Rubber duck")
  wait(3s)
  tab.click("Save")
  expect tab.has_text(css("#problem"), "has been changed or removed in the published list.")
  expect tab.stored(:local, "list") is none
}
