import test_tabs { css, open_tab }
import ./picture { Picture }
import ./visits { open_round, saved_throws }

with test_tabs

test "every picture and every kind of dirt has a drawing" {
  tab = open_tab("/")
  for name in Picture.all.map(picture => picture.name) + ["a_bit_dirty", "very_dirty"] {
    expect tab.count(css(".library:has(#art-{name})")) == 1
  }
}

test "a first visit starts a round of twelve" {
  tab = open_tab("/")
  expect tab.is_disabled("Yellow")
  tab.click("Start sorting")
  expect tab.texts(css(".progress")) == ["0 of 12 sorted"]
  expect tab.is_enabled("Yellow") and tab.is_disabled("Undo")
}

test "an object has to come apart, and each piece gets its own answer" {
  tab = open_round(["Cup", "Bag"])
  tab.click("Yellow")
  expect tab.texts(css(".prompt")) == ["Pull the lid off first. It may not go in the same bin."]
  tab.click("Pull off the lid")
  expect tab.texts(css(".in-hand .tag")) == ["Foil Metal · Packaging · A bit dirty"]
  tab.click("Black")
  tab.click("Pull off the sleeve")
  tab.click("Cup")
  tab.click("Yellow")
  expect tab.texts(css(".progress, .prompt")) == ["0 of 2 sorted", "Band: which bin is it?"]
  tab.click("Blue")
  expect tab.texts(css(".progress, .prompt")) == ["1 of 2 sorted", "Bag: which bin is it?"]
  expect saved_throws(tab) == ["Foil black", "Cup yellow", "Band blue"]
}

test "undo puts the last piece back in hand, even after the round's end" {
  tab = open_round(["Bag"])
  tab.click("Brown")
  expect tab.is_visible("The counter is clear.") and tab.is_disabled("Brown")
  tab.click("Undo")
  expect tab.is_visible("Bag: which bin is it?") and tab.is_disabled("Undo")
  expect saved_throws(tab).is_empty()
}

test "a double click on a bin throws one thing" {
  tab = open_round(["Bag", "News"])
  tab.double_click("Yellow")
  expect saved_throws(tab) == ["Bag yellow"]
}

test "a reload keeps a half-sorted object as it was" {
  tab = open_round(["Cup"])
  tab.click("Pull off the lid")
  tab.click("Yellow")
  tab.click("Pull off the sleeve")
  tab.reload()
  expect tab.texts(css(".tag strong")) == ["Cup", "Band"]
}

test "two tabs share one round, and neither counts a piece twice" {
  first = open_round(["Bag", "News", "Peel"])
  second = open_tab("/")
  first.click("Yellow")
  second.click("Blue")
  first.click("Brown")
  expect saved_throws(first) == ["Bag yellow", "News blue", "Peel brown"]
  expect second.is_visible("The counter is clear.")
}

test "a tab that has missed a throw can't repeat it" {
  tab = open_round(["Bag", "News"])
  before = tab.stored(:local, "drill")
  tab.click("Yellow")
  after = tab.stored(:local, "drill")
  tab.store(:local, "drill", before)
  tab.store(:local, "drill", after, is_heard: false)
  tab.click("Black")
  expect saved_throws(tab) == ["Bag yellow"]
  expect tab.is_visible("That has been sorted already.")
}
