// README.md's example, step by step.
import test_tabs { css }
import ./caretaking { choose_file }
import ./hosting { FakeSite }
import ./screens { show_screen }
import ./visits { open_caretaker }

with test_tabs, Server = FakeSite {}

const example_file = """
  name,role,on,material,purpose,dirt,bin,picture,note
  Yoghurt cup,body,,plastic,packaging,a_bit_dirty,yellow,cup,
  Yoghurt sleeve,sleeve,Yoghurt cup,paper,packaging,clean,blue,band,
  Carrier bag,body,,plastic,packaging,clean,yellow,carrier_bag,
  Toothbrush,body,,plastic,hygiene,a_bit_dirty,black,toothbrush,It never packed anything.
  Newspaper,body,,paper,stationery,clean,blue,newspaper,
  """

test "README.md's example runs as shown" {
  tab = open_caretaker()
  choose_file(tab, example_file.bytes)
  tab.click("Replace the list")
  show_screen(tab, "Sort")
  tab.click("Start sorting")
  tab.click("Pull off the sleeve")
  for _ in 0..5 {
    name = tab.texts(css(".in-hand .tag strong"))[0]
    tab.click(if name is "Yoghurt sleeve" | "Newspaper" { "Blue" } else { "Yellow" })
  }

  tab.click("Show me my rule")
  expect tab.texts(css(".score, .quote, .summary, .broken li")) == [
    "The cooperative’s list agrees with 4 of your 5 answers.",
    "“Anything plastic goes in yellow.” It explains 3 of your 3 answers about such things.",
    "1 thing on the list fits the rule but belongs in another bin.",
    "Toothbrush Black",
  ]

  tab.click("Sort 1 counterexample")
  tab.click("Black")
  expect tab.texts(css(".verdict .mark, .verdict h2")) == ["Right", "Toothbrush: it goes in black."]

  show_screen(tab, "Kitchen card")
  expect tab.texts(css(".sheet :is(h2, .quote, .stamp, .entries li)")) == [
    "For your kitchen",
    "“Anything plastic goes in yellow.” It explains 3 of your 4 answers about such things.",
    "Except",
    "Toothbrush Black It never packed anything.",
  ]
}
