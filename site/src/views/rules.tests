import test_tabs { BrowserTab, css, open_tab }
import ../visits { after, open_with }
import ../waste { Bin }

with test_tabs

fn open_rules(answers: [(Str, Bin)]) -> BrowserTab {
  tab = open_with(after(answers))
  tab.click(css("[role=tab]", text: "Your rules"))
  tab
}

// Paper is the stronger habit, but only plastic has led to a mistake.
const by_material: List<(Str, Bin)> = [
  ("Cup", :yellow), ("Bag", :yellow), ("Brush", :yellow), ("Tub", :black),
  ("Band", :blue), ("News", :blue), ("Carton", :blue), ("Peel", :brown),
]

test "each rule is stated with its count, and the one that misleads comes first" {
  tab = open_rules(by_material)
  expect tab.texts(css(".score")) == ["The cooperative’s list agrees with 6 of your 8 answers."]
  expect tab.texts(css(".quote")) == [
    "“Anything plastic goes in yellow.” It explains 3 of your 4 answers about such things.",
    "“Anything paper goes in blue.” It explains 3 of your 3 answers about such things.",
  ]
}

test "a rule lists its evidence and its counterexamples" {
  tab = open_rules(by_material)
  expect tab.texts(css(".first .followed li"))
    == ["Cup Right", "Bag Right", "Brush Not yellow", "Tub Not black"]
  expect tab.texts(css(".first .contrary .name")) == ["Tub"]
  expect tab.texts(css(".first .broken li"))
    == ["Duck Which bin?", "Dryer Which bin?", "Brush Black"]
  expect tab.texts(css(".summary")) == [
    "3 things on the list fit the rule but belong in another bin.",
    "1 thing on the list fits the rule but belongs in another bin.",
  ]
}

test "a rule that the list agrees with has no counterexamples" {
  tab = open_rules([
    ("Cup", :yellow), ("Bag", :yellow), ("Tub", :yellow), ("Duck", :black), ("Brush", :black),
    ("Band", :blue), ("Carton", :blue),
  ])
  expect tab.texts(css(".quote h3")) == ["“Any plastic packaging goes in yellow.”"]
  expect tab.is_visible("Nothing breaks it") and tab.count(css(".broken li")) == 0
}

test "no rule is made up from too little" {
  expect open_rules([]).is_visible("Nothing sorted yet")
  expect open_rules([("Cup", :yellow), ("Bag", :yellow)]).is_visible("No rule stands out yet")
}

test "a round of the sample leads to a rule, with only some of its many counterexamples" {
  tab = open_tab("/")
  tab.click("Start sorting")
  while tab.is_enabled("Black") {
    tab.press("p")
    tab.press("4")
  }

  tab.click("Show me my rule")
  expect tab.texts(css(".quote h3")) == ["“Everything goes in black.”"]

  // The sample has 62 parts, of which 11 belong in black.
  expect tab.has_text(css(".summary"), "51 things") and tab.is_visible("… and 43 more.")

  // The keys do nothing here, so the score stays.
  score = tab.texts(css(".score"))
  tab.press("u")
  expect tab.texts(css(".score")) == score
}
