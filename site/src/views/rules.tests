import json
import test_tabs { BrowserTab, css, open_tab }
import ../caretaking { change_bin }
import ../drill { Drill }
import ../examples { list_of, peel, plastic_is_yellow, small_list }
import ../hosting { FakeSite }
import ../screens { show_screen }
import ../visits { after, open_round_without_own_list, open_with_own, saved_throws }
import ../waste { Bin, Item }

with test_tabs, Server = FakeSite {}

fn open_rules(answers: [(Str, Bin)]) -> BrowserTab {
  tab = open_with_own(small_list(), progress: after(answers))
  show_screen(tab, "Your rules")
  tab
}

// Paper is the stronger habit, but only plastic has led to a mistake.
const by_material: List<(Str, Bin)> = [
  ("Cup", :yellow), ("Bag", :yellow), ("Brush", :yellow), ("Tub", :black),
  ("Band", :blue), ("News", :blue), ("Carton", :blue), ("Peel", :brown),
]

test "each rule is stated with its count, and the one that misleads comes first" {
  tab = open_rules(by_material)
  expect tab.texts(css(".score")) == ["The cooperative’s list agrees with 6 of your 8 answers."]
  expect tab.texts(css(".quote")) == [
    "“Anything plastic goes in yellow.” It explains 3 of your 4 answers about such things.",
    "“Anything paper goes in blue.” It explains 3 of your 3 answers about such things.",
  ]
}

test "a rule lists its evidence and its counterexamples" {
  tab = open_rules(by_material)
  expect tab.texts(css(".first .followed li"))
    == ["Cup Right", "Bag Right", "Brush Not yellow", "Tub Not black"]
  expect tab.texts(css(".first .contrary .name")) == ["Tub"]
  expect tab.texts(css(".first .broken li"))
    == ["Duck Which bin?", "Dryer Which bin?", "Brush Black"]
  expect tab.texts(css(".summary")) == [
    "3 things on the list fit the rule but belong in another bin.",
    "1 thing on the list fits the rule but belongs in another bin.",
  ]
}

test "a rule that the list agrees with has no counterexamples" {
  tab = open_rules([
    ("Cup", :yellow), ("Bag", :yellow), ("Tub", :yellow), ("Duck", :black), ("Brush", :black),
    ("Band", :blue), ("Carton", :blue),
  ])
  expect tab.texts(css(".quote h3")) == ["“Any plastic packaging goes in yellow.”"]
  expect tab.is_visible("Nothing breaks it") and tab.count(css(".broken li")) == 0
}

test "no rule is made up from too little" {
  expect open_rules([]).is_visible("Nothing sorted yet")
  expect open_rules([("Cup", :yellow), ("Bag", :yellow)]).is_visible("No rule stands out yet")
}

test "a round that shows no rule still leads to the score" {
  tab = open_round_without_own_list(["Jam jar"])
  expect tab.texts(css(".prompt")) == ["Jam jar: this one comes apart."]
  for button in ["Pull off the lid", "Yellow", "Glass bank"] { tab.click(button) }
  expect tab.is_visible("No rule stands out yet, but you can see how you did.")
  tab.click("See how I did")
  expect tab.texts(css(".score")) == ["The sample list agrees with 2 of your 2 answers."]
}

test "a round of the sample leads to a rule, with only some of its many counterexamples" {
  tab = open_tab("/")
  tab.click("Start sorting")
  while tab.is_enabled("Black") {
    tab.press("p")
    tab.press("4")
  }

  tab.click("Show me my rule")
  expect tab.texts(css(".quote h3")) == ["“Everything goes in black.”"]

  // The sample has 62 parts, of which 11 belong in black.
  expect tab.has_text(css(".summary"), "51 things") and tab.is_visible("… and 43 more.")

  // The keys do nothing here, so the score stays.
  score = tab.texts(css(".score"))
  tab.press("u")
  expect tab.texts(css(".score")) == score
}

test "counterexamples are marked one at a time, and the rule's count follows" {
  tab = open_rules(by_material)
  tab.click("Sort 3 counterexamples")
  expect tab.texts(css(".tag strong, .count strong")) == ["3 of your 4 answers", "Duck"]
  tab.click("Black")
  expect tab.texts(css(".verdict .mark, .verdict h2")) == ["Right", "Duck: it goes in black."]

  // Nothing can be thrown or undone behind the verdict.
  for key in ["1", "u"] { tab.press(key) }
  expect tab.is_disabled("Yellow") and tab.texts(css(".count strong")) == ["3 of your 5 answers"]
  tab.press("enter")
  tab.click("Yellow")
  expect tab.texts(css(".verdict .mark, .verdict h2"))
    == ["Not yellow", "Dryer: it goes to take-back."]
  expect tab.texts(css(".prompt")) == ["You chose yellow, and the list says take-back."]
  expect tab.texts(css(".count strong, .progress")) == ["4 of your 6 answers", "2 of 3 sorted"]
}

test "four of the sample's counterexamples are dealt, the untried first, and their answers count" {
  tab = open_round_without_own_list([
    "Carrier bag", "Grape punnet", "Toothbrush", "Newspaper", "Envelope",
  ])
  for bin in ["Yellow", "Yellow", "Yellow", "Blue", "Blue"] { tab.click(bin) }
  tab.click("Show me my rule")
  tab.click("Sort 4 counterexamples")
  for name in ["Deposit water bottle", "Rubber duck", "Cracked bucket", "Washing-up sponge"] {
    expect tab.texts(css(".tag strong")) == [name]
    tab.click("Black")
    tab.click("Next")
  }

  expect tab.texts(css(".count strong")) == ["3 of your 7 answers"]
  expect tab.is_visible("Those answers count too, so your rule may have changed.")
}

test "a verdict goes once the list no longer makes its part a counterexample" {
  tab = open_rules(by_material)
  tab.click("Sort 3 counterexamples")
  tab.click("Black")
  expect tab.texts(css(".verdict h2")) == ["Duck: it goes in black."]
  change_bin(tab, "Duck", "Yellow (Gelbe Tonne)")
  show_screen(tab, "Sort")
  expect tab.is_visible("Everything in this round breaks it.")
  expect tab.texts(css(".verdict h2, .tag strong")) == ["Dryer"]
}

test "a resident who learns the exceptions moves on to a better rule" {
  tab = open_rules([
    ("Cup", :yellow), ("Bag", :yellow), ("Tub", :yellow), ("Band", :blue), ("Carton", :blue),
  ])
  tab.click("Sort 3 counterexamples")
  for bin in ["Black", "Black", "Take-back"] {
    tab.click(bin)
    tab.click("Next")
  }

  tab.click("Show my rules now")
  expect tab.texts(css(".eyebrow, .quote h3, .count strong")) == [
    "You seem to follow this rule",
    "“Any plastic packaging goes in yellow.”",
    "3 of your 3 answers",
    "You tested this one earlier",
    "“Anything plastic goes in yellow.”",
    "3 of your 6 answers",
  ]
  expect tab.is_visible("You have put each of them in its right bin.")
  expect tab.texts(css(".broken li")) == ["Brush Black", "Duck Black", "Dryer Take-back"]
}

test "a counterexample that's a sleeve comes without its object" {
  tab = open_rules([
    ("Cup", :yellow), ("Foil", :yellow), ("Carton", :yellow), ("Peel", :brown), ("News", :blue),
  ])
  expect tab.texts(css(".quote h3")) == ["“Any packaging goes in yellow.”"]
  tab.click("Sort 2 counterexamples")
  expect tab.texts(css(".tag strong")) == ["Band"]
}

test "starting over asks first, and then leaves nothing of the last resident" {
  tab = open_rules(by_material)
  tab.click("Make my kitchen card")
  tab.type("Whose kitchen is it for?", "Aylin")
  show_screen(tab, "Your rules")
  tab.click("New resident")
  tab.click("Cancel")
  expect saved_throws(tab).size == 8
  tab.click("New resident")
  tab.click("Start over")
  expect saved_throws(tab).is_empty()
  tab.click("Start sorting")
  for key in ["p", "1"] { tab.press(key) }
  show_screen(tab, "Kitchen card")
  expect tab.is_visible("For your kitchen")
}

test "a new resident can start over after the list has lost all that the last one sorted" {
  tab = open_with_own(list_of([Item { body: peel }]), progress: after([("Bag", :yellow)]))
  tab.store(:local, "name", `"Aylin"`)
  show_screen(tab, "Your rules")
  tab.click("New resident")
  tab.click("Start over")
  tab.click("Start sorting")
  tab.click("Brown")
  show_screen(tab, "Kitchen card")
  expect tab.is_visible("For your kitchen") and saved_throws(tab) == ["Peel brown"]
}

test "whatever is saved of a resident can be erased, whatever the list has on it" {
  var progress = if each(false, true) { after([("Bag", :yellow)]) } else { Drill() }
  if each(false, true) {
    progress.begin(each(none, some(plastic_is_yellow)), ["Duck"])
  }

  name = each("", "Aylin")
  tab = open_with_own(each(small_list(), list_of([])), progress: progress)
  tab.store(:local, "name", json.encode(name))
  show_screen(tab, "Your rules")
  if progress == Drill() and name.is_empty() {
    expect not tab.is_visible("New resident")
    return
  }

  tab.click("New resident")
  tab.click("Start over")
  expect tab.stored(:local, "drill") == json.encode(Drill())
  expect tab.stored(:local, "name") == `""`
}

test "every answer is listed beside the list's bin, with the wrong ones first" {
  tab = open_rules([("Bag", :yellow), ("Duck", :yellow), ("Duck", :black)])
  expect tab.texts(css("tbody tr")) == [
    "Duck Plastic · Household · Clean Yellow Black Not yellow",
    "Bag Plastic · Packaging · Clean Yellow Yellow Right",
    "Duck Plastic · Household · Clean Black Black Right",
  ]
}

test "a long history shows its latest answers, and counts them all" {
  tab = open_rules([("Cup", Bin.yellow), ("Tub", :yellow)] + List.filled(10, ("Bag", Bin.yellow)))
  expect tab.texts(css(".followed .name")) == List.filled(10, "Bag")
  expect tab.texts(css(".count strong, .earlier"))
    == ["12 of your 12 answers", "… and 2 earlier answers."]
}

test "a rule whose exceptions have been learned gives way to one with some left to try" {
  tab = open_rules([
    ("Band", :blue), ("News", :blue), ("Carton", :blue), ("Tissue", :blue), ("Tissue", :blue),
    ("Tissue", :black), ("Cup", :yellow), ("Bag", :yellow), ("Tub", :yellow),
  ])
  expect tab.texts(css(".quote h3"))
    == ["“Anything plastic goes in yellow.”", "“Anything paper goes in blue.”"]
  expect tab.texts(css(".rule-card:not(.first) .broken li")) == ["Tissue Black"]
  tab.click("Sort 3 counterexamples")
  tab.click("Yellow")
  expect tab.texts(css("#reason")) == ["It never packed anything."]
}
