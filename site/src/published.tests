// Loading the published list.
import json
import test_server { text_response }
import test_tabs { BrowserTab, css, open_blank_tab, open_tab, wait }
import ./catalog { Catalog }
import ./drill { Drill }
import ./examples { small_list }
import ./hosting { FakeSite, bin_of, download_of, moved, notices, our_list, sample_sentence }
import ./list_file
import ./navigation { Screen }
import ./visits { after, open_with, saved_throws, show_screen }

with test_tabs, Server = FakeSite {}

const loading = "Loading the list…"

// A browser with no list of its own, in which a round of these objects has just begun.
fn open_with_round(names: List<Text>) -> BrowserTab {
  var progress = Drill()
  progress.begin(none, names)
  tab = open_blank_tab()
  tab.store(:local, "drill", json.encode(progress))
  tab.visit("/")
  tab
}

test "a fresh browser teaches the published list, as the cooperative's" {
  Server.reply = download_of(our_list())
  tab = open_with_round(["Carrier bag", "Grape punnet", "Rubber duck", "Newspaper", "Envelope"])
  for bin in ["Yellow", "Yellow", "Yellow", "Blue", "Blue"] { tab.click(bin) }
  expect notices(tab).is_empty()
  expect tab.is_visible("The cooperative’s list")
  expect tab.has_text(css(".totals"), "48 objects in 62 parts.")
  show_screen(tab, "Your rules")
  expect tab.texts(css(".score, .quote h3, .count strong, .summary")) == [
    "The cooperative’s list agrees with 5 of your 5 answers.",
    "“Anything plastic goes in yellow.”",
    "3 of your 3 answers",
    "6 things on the list fit the rule but belong in another bin.",
  ]
}

test "a published list is the cooperative's even if it equals the sample" {
  Server.reply = download_of(list_file.sample())
  tab = open_tab("/")
  expect notices(tab).is_empty() and tab.is_visible("The cooperative’s list")
}

test "nothing can be dealt, thrown or edited until the list has come" {
  Server.reply = download_of(our_list()).after(3s)
  tab = open_with_round(["Rubber duck"])
  tab.press("1")
  wait(2s)
  for screen in Screen.all {
    show_screen(tab, screen.label)
    expect tab.texts(css("main")) == [loading] and not tab.is_visible(sample_sentence)
  }

  wait(1s)
  expect bin_of(tab, "Rubber duck") == "Yellow" and not tab.is_visible(loading)
  expect saved_throws(tab).is_empty()
}

test "the wait ends after five seconds, and a later reply is ignored" {
  Server.reply = download_of(our_list()).after(6s)
  tab = open_tab("/")
  wait(4.9s)
  expect tab.is_visible(loading)
  wait(0.1s)
  expect tab.is_visible("Start sorting")
  wait(1m)
  expect bin_of(tab, "Rubber duck") == "Black" and tab.is_visible(sample_sentence)
}

test "with a 404, or a web page in the file's place, nothing is published" {
  Server.reply = each(text_response(404, "Not found"), text_response(200, "<!doctype html><p>Haus"))
  tab = open_tab("/")
  expect notices(tab) == [sample_sentence]
  expect tab.stored_keys(:local).is_empty()
}

test "an own list is used at once, and stays in use" {
  Server.reply = download_of(our_list()).after(3s)
  tab = open_with(after([]))
  expect bin_of(tab, "Duck") == "Black"
  wait(3s)
  expect tab.has_text(css(".totals"), "10 objects in 12 parts.")
}

test "the first edit starts from the published list" {
  Server.reply = download_of(our_list())
  tab = open_tab("/")
  show_screen(tab, "Caretaker")
  tab.click("Edit Envelope")
  tab.click(each("Save", "Remove this object"))
  Server.reply = download_of(small_list())
  tab.reload()
  expect bin_of(tab, "Rubber duck") == "Yellow"
}

fn corrected_list() -> Catalog {
  moved(moved(our_list(), "Rubber duck", :black), "Cracked bucket", :take_back)
}

test "the copy is used at once, until the reply comes" {
  Server.reply = download_of(our_list())
  tab = open_tab("/")
  Server.reply = download_of(corrected_list()).after(3s)
  tab.reload()
  expect bin_of(tab, "Rubber duck") == "Yellow"
  wait(3s)
  expect bin_of(tab, "Rubber duck") == "Black"
}

test "a reply that comes too late replaces neither the list nor its copy" {
  Server.reply = download_of(our_list())
  tab = open_tab("/")
  saved = tab.stored(:local, "published")
  Server.reply = download_of(corrected_list()).after(6s)
  tab.reload()
  wait(1m)
  expect bin_of(tab, "Rubber duck") == "Yellow" and tab.stored(:local, "published") == saved
}

test "without room for a copy the list serves that visit, and an earlier copy stays" {
  has_copy = each(true, false)
  if has_copy { Server.reply = download_of(our_list()) }
  tab = open_tab("/")
  tab.set_storage_full(true)
  Server.reply = download_of(corrected_list())
  tab.reload()
  expect bin_of(tab, "Cracked bucket") == "Take-back" and notices(tab).is_empty()
  expect not tab.is_visible("Your changes couldn't be saved on this device.")
  Server.reply = none
  tab.reload()
  expect bin_of(tab, "Rubber duck") == if has_copy { "Yellow" } else { "Black" }
}

test "no part of a damaged copy is used, and the next good load replaces it" {
  Server.reply = download_of(our_list())
  tab = open_tab("/")
  saved = tab.stored(:local, "published") else panic("no copy was saved")
  tab.store(:local, "published", each("?", saved.replace("take_back", "green")))
  Server.reply = download_of(our_list()).after(1s)
  tab.reload()
  expect tab.is_visible(loading)
  wait(1s)
  tab.reload()
  expect bin_of(tab, "Rubber duck") == "Yellow"
}

test "a copy that's dated in the future doesn't hold up a correction" {
  Server.reply = download_of(our_list())
  tab = open_tab("/")
  saved = tab.stored(:local, "published") else panic("no copy was saved")
  tab.store(:local, "published", saved.replace("2027-", "2099-"))
  Server.reply = download_of(corrected_list())
  tab.reload()
  expect bin_of(tab, "Cracked bucket") == "Take-back"
}

test "two tabs that load at once both end with the list that was asked for last" {
  (first_delay, second_delay) = each((4s, 1s), (2s, 3s))
  Server.reply = download_of(our_list()).after(first_delay)
  first = open_tab("/")
  wait(1s)
  Server.reply = download_of(corrected_list()).after(second_delay)
  second = open_tab("/")
  wait(5s)
  expect [first, second].all(tab => bin_of(tab, "Cracked bucket") == "Take-back")
  Server.reply = none
  first.reload()
  expect bin_of(first, "Cracked bucket") == "Take-back"
}

test "a tab whose load fails uses a copy that it hadn't heard of, and not the sample" {
  Server.reply = download_of(our_list())
  saved = open_tab("/", browser: "phone").stored(:local, "published")
  wait(1s)
  Server.reply = text_response(each(404, 500), "").after(1s)
  tab = open_tab("/")
  tab.store(:local, "published", saved, is_heard: false)
  wait(1s)
  expect bin_of(tab, "Rubber duck") == "Yellow"
}
