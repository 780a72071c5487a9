import json
import test_tabs { BrowserTab, css, open_blank_tab }
import ../caretaking { change_bin, choose_file }
import ../drill { Drill }
import ../examples { corrected_list, our_list, with_new_bin }
import ../hosting { FakeSite, download_of }
import ../list_file
import ../screens { bin_of, differences, differs_sentence, notices, show_screen }
import ../visits { as_saved, open_round_without_own_list }

with test_tabs, Server = FakeSite {}

const heading = "Changed since you sorted it"

fn flagged(tab: BrowserTab) -> List<Text> {
  show_screen(tab, "Your rules")
  parts = tab.texts(css(".moved li"))
  expect tab.texts(css("main h2"))[0] == if parts.is_empty() { "Your rules" } else { heading }
  parts
}

fn sort_five_things() -> BrowserTab {
  tab = open_round_without_own_list([
    "Carrier bag", "Grape punnet", "Rubber duck", "Newspaper", "Envelope",
  ])
  for bin in ["Yellow", "Yellow", "Yellow", "Blue", "Blue"] { tab.click(bin) }
  expect flagged(tab).is_empty()
  tab
}

test "a correction judges the answers again, and the resident hears of the part that they sorted" {
  Server.reply = download_of(our_list())
  tab = sort_five_things()
  Server.reply = download_of(corrected_list())
  tab.reload()
  expect flagged(tab) == ["Rubber duck Black"]
  expect tab.texts(css(".score, .quote h3, .count strong, .summary")) == [
    "The cooperative’s list agrees with 4 of your 5 answers.",
    "“Anything plastic goes in yellow.”",
    "3 of your 3 answers",
    "7 things on the list fit the rule but belong in another bin.",
  ]
  tab.reload()
  expect flagged(tab) == ["Rubber duck Black"]
  Server.reply = download_of(our_list())
  tab.reload()
  expect flagged(tab).is_empty()
}

test "throwing the part again clears it, in any bin, and Undo brings it back" {
  Server.reply = download_of(our_list())
  tab = sort_five_things()
  Server.reply = download_of(corrected_list())
  tab.reload()
  var progress = json.decode<Drill>(tab.stored(:local, "drill") else "")
  progress.begin(none, ["Rubber duck"])
  tab.store(:local, "drill", json.encode(progress))
  tab.click(each("Black", "Yellow", "Brown"))
  expect flagged(tab).is_empty()
  show_screen(tab, "Sort")
  tab.click("Undo")
  expect flagged(tab) == ["Rubber duck Black"]
}

test "a round carries on under a new list, and the resident hears of it however it came" {
  tab = open_round_without_own_list(["Rubber duck", "Newspaper"])
  tab.click("Black")
  match each("published", "edited", "opened") {
    "published" => {
      Server.reply = download_of(our_list())
      tab.reload()
    }
    "edited" => change_bin(tab, "Rubber duck", "Yellow (Gelbe Tonne)")
    else => {
      show_screen(tab, "Caretaker")
      choose_file(tab, list_file.write(our_list()).bytes)
      tab.click("Replace the list")
    }
  }

  expect flagged(tab) == ["Rubber duck Yellow"]
  tab.click("Back to the counter")
  expect tab.texts(css(".progress, .prompt")) == ["1 of 2 sorted", "Newspaper: which bin is it?"]
}

// This is what the page saved before it kept the list's bin with each throw.
const earlier_answers = `{"throws":[{"name":"Carrier bag","chosen":"black"},{"name":"Rubber duck","chosen":"black"}],"round":{"names":["Carrier bag","Rubber duck"],"pulled":["Carrier bag","Rubber duck"],"sorted":["Carrier bag","Rubber duck"]},"tested":[]}`

test "an earlier version's list and answers are kept, and those answers are never flagged" {
  Server.reply = download_of(our_list())
  own = as_saved(with_new_bin(list_file.sample(), "Carrier bag", :black))
  tab = open_blank_tab()
  tab.store(:local, "list", own)
  tab.store(:local, "drill", earlier_answers)
  tab.visit("/")
  expect notices(tab) == [differs_sentence] and bin_of(tab, "Carrier bag") == "Black"
  expect differences(tab)
    == ["Carrier bag Changed Yellow to Black", "Rubber duck Changed Yellow to Black"]
  tab.click("Use the published list")
  tab.click("Cancel")
  expect tab.stored(:local, "list") == own and tab.stored(:local, "drill") == earlier_answers

  tab.click("Use the published list")
  tab.click("Replace the list")
  expect bin_of(tab, "Carrier bag") == "Yellow" and bin_of(tab, "Rubber duck") == "Yellow"
  expect notices(tab).is_empty() and flagged(tab).is_empty()
  expect tab.has_text(css(".score"), "agrees with 0 of your 2 answers")
  expect tab.stored(:local, "drill") == earlier_answers

  Server.reply = download_of(corrected_list())
  tab.reload()
  expect flagged(tab).is_empty() and tab.has_text(css(".score"), "agrees with 1 of your 2 answers")
}
