// Checks the spec's three rules on what the page draws, for residents and lists made at random.
// Each figure is worked out again from the sentence that's on the screen.
import random
import test_tabs { BrowserTab, css }
import ./catalog { Catalog }
import ./examples { list_of }
import ./finding { Answer }
import ./hosting { FakeSite }
import ./inference
import ./list_file
import ./reading
import ./rule { Condition, Rule }
import ./screens { show_screen }
import ./visits { after, open_with_own }
import ./waste { Bin, Item, Material, Part }

with test_tabs, Server = FakeSite {}

data Visit { tab: BrowserTab, list: Catalog, answers: List<Answer>, tested: Rule }

fn any_bin(edit rng: random.Rng) -> Bin { Bin.all[rng.below(Bin.all.size)] }

// The caretaker has moved some objects to other bins. The resident has a bin in mind for each
// material, slips now and then, and has tested one rule that covers their first answer.
fn visit(seed: Int) -> Visit {
  var rng = random.new(seed), items = list_file.sample().items
  for edit item in items {
    if rng.below(6) == 0 { item.body.bin = any_bin(edit rng) }
  }

  list = list_of(items)
  var in_mind: List<Bin> = [], answers: List<Answer> = []
  for _ in Material.all { in_mind.push(any_bin(edit rng)) }
  for _ in 0..10 + rng.below(70) {
    part = list.parts[rng.below(list.parts.size)]
    chosen = if rng.below(8) == 0 { any_bin(edit rng) } else { in_mind[Int(part.material)] }
    answers.push(Answer { part, chosen })
  }

  tested = Rule {
    condition: Condition { purpose: answers[0].part.purpose },
    bin: answers[0].chosen,
  }

  var progress = after(answers.map(it => (it.part.name[..], it.chosen)), list: list)
  progress.begin(tested, [])
  Visit { tab: open_with_own(list, progress: progress), list, answers, tested }
}

fn Visit.sentences(self, within: Str) -> List<Text> {
  @tab.texts(css("{within} .quote h3")).map(quote => quote.replace("“", "").replace("”", ""))
}

fn Visit.count_for(self, sentence: Str) -> Text {
  covered = @answers.filter(it => reading.is_about(sentence, it.part))
  explained = covered.count(it => it.chosen == reading.bin_in(sentence))
  "{explained} of your {covered.size.with_noun("answer", "answers")}"
}

fn Visit.breaking(self, sentence: Str) -> List<Part> {
  @list.parts.filter(it => reading.is_about(sentence, it) and it.bin != reading.bin_in(sentence))
}

fn Visit.expect_true_counts(self) {
  expect @tab.texts(css(".count strong")) == @sentences("main").map(it => @count_for(it))
}

// The number in "… and 3 more.", or 0 if there's no such line.
fn Visit.more(self, within: Str) -> Int {
  @tab.texts(css("{within} .more"))
    .sum(line => line.words().list()[2].to_int() else panic("{line}"))
}

fn with_bin(part: Part) -> Text { "{part.name} {part.bin.label}" }

test "every habit is shown, with its true count and true counterexamples" {
  set_time_limit(120s)
  var most_rules = 0
  for seed in 0..12 {
    it = visit(seed)
    show_screen(it.tab, "Your rules")
    right = it.answers.count(answer => answer.chosen == answer.part.bin)
    expect it.tab.texts(css(".score"))
      == ["The cooperative’s list agrees with {right} of your {it.answers.size} answers."]

    var due = inference.habits(it.answers)
    most_rules = max(most_rules, due.size)
    if not due.has(it.tested) { due.push(it.tested) }
    sentences = it.sentences(".rule-card")
    expect sentences.sorted() == due.map(rule => rule.sentence()).sorted()
    it.expect_true_counts()

    for at, sentence in sentences {
      card = ".rule-card:nth-of-type({at + 1})"
      breaking = it.breaking(sentence)
      tiles = it.tab.texts(css("{card} .broken li"))
      allowed = breaking.map(part => if it.answers.any(answer => answer.part == part) {
        with_bin(part)
      } else {
        "{part.name} Which bin?"
      })

      expect tiles.all(tile => allowed.has(tile))
      expect Set.of(tiles).size + it.more(card) == breaking.size
      expect it.tab.has_text(css(card), "Nothing breaks it") == breaking.is_empty()
    }

    it.tab.close()
  }

  expect most_rules >= 5
}

test "the card has true counts, the list's bins, and every mistake" {
  set_time_limit(120s)
  for seed in 0..12 {
    it = visit(seed)
    show_screen(it.tab, "Kitchen card")
    it.expect_true_counts()
    expect it.sentences(".sound").all(sentence => it.breaking(sentence).is_empty())
    for at, sentence in it.sentences(".warning-section") {
      warning = ".warning-section:nth-of-type({at + 1})"
      breaking = it.breaking(sentence).map(with_bin)
      exceptions = it.tab.texts(css("{warning} .title"))
      expect exceptions.all(entry => breaking.has(entry))
      expect Set.of(exceptions).size + it.more(warning) == breaking.size
    }

    mistakes = it.list.parts
      .filter(part => it.answers.any(answer => answer.part == part and answer.chosen != part.bin))
      .map(with_bin)
    printed = it.tab.texts(css(".sheet .title"))
    expect it.tab.texts(css(".slips .title")).all(entry => mistakes.has(entry))
    expect mistakes.count(entry => not printed.has(entry)) == it.more(".slips")
    it.tab.close()
  }
}

test "a round of counterexamples breaks the rule that heads it, and is marked by the list" {
  set_time_limit(120s)
  for seed in 0..12 {
    var it = visit(seed)
    show_screen(it.tab, "Your rules")
    sentence = it.sentences(".first")[0]
    it.tab.click(css(".first button"))
    expect it.sentences(".on-trial") == [sentence] and it.tab.is_enabled("Black")
    while it.tab.is_enabled("Black") {
      name = it.tab.texts(css(".tag strong"))[0]
      part = it.breaking(sentence).first_where(other => other.name == name) else panic("{name}")
      chosen = if it.answers.size % 2 == 0 { part.bin } else { reading.bin_in(sentence) }
      it.tab.click(chosen.label)
      it.answers.push(Answer { part, chosen })
      expect it.tab.texts(css(".verdict h2")) == ["{name}: it goes {part.bin.destination}."]
      expect it.tab.has_text(css(".verdict .mark"), "Right") == (chosen == part.bin)
      it.expect_true_counts()
      it.tab.click("Next")
    }

    it.tab.close()
  }
}
