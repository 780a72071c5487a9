import ./diagnosis
import ./examples {
  answer, bag, brush, dryer, duck, peel, plastic_is_yellow, small_list, tissue, tub,
}
import ./list_file
import ./rule { Condition, Rule }
import ./waste { Bin, Item }

test "a resident's own mistakes lead, and a mistake that no rule covers follows" {
  answers = [
    answer(brush, :black),
    answer(dryer, :yellow),
    answer(peel, :black),
    answer(bag, :yellow),
  ]
  card = of([Finding.of(plastic_is_yellow, answers, small_list())], answers, small_list())
  expect card.warnings.map(warning => warning.exceptions) == [[dryer, duck, brush]]
  expect (card.slips, card.more_slips) == ([peel], 0)
}

test "a rule whose exceptions are all on the card already is left off" {
  narrower = Rule { condition: Condition { material: :plastic, dirt: :clean }, bin: :yellow }
  findings = [plastic_is_yellow, narrower].map(rule => Finding.of(rule, [], small_list()))
  expect of(findings, [], small_list()).warnings.map(warning => warning.finding.rule)
    == [plastic_is_yellow]
}

test "every mistake is printed or counted, and nothing is printed twice" (throws: List<(u8, Bin)>) {
  sample = list_file.sample()
  answers = throws.map(((at, bin)) => answer(sample.parts[Int(at) % sample.parts.size], bin))
  card = of(diagnosis.findings(answers, sample), answers, sample)
  printed = card.warnings.flat_map(warning => warning.exceptions) + card.slips
  expect Set.of(printed.map(part => part.name)).size == printed.size

  wrong = sample.parts.filter(part => answers.any(it => it.part == part and it.chosen != part.bin))
  expect wrong.count(part => not printed.has(part)) == card.more_slips
}

test "a rule is mostly wrong once more than half of what fits it belongs elsewhere" {
  var list = small_list()
  expect not is_mostly_wrong(Finding.of(plastic_is_yellow, [], list), list)  // 3 of 6
  list.remove(Item { body: bag })
  expect is_mostly_wrong(Finding.of(plastic_is_yellow, [], list), list)  // 3 of 5
}

test "slips that are still wrong come before those that were put right" {
  answers = [answer(bag, :black), answer(bag, :yellow), answer(peel, :black)]
  expect of([], answers, small_list()).slips == [peel, bag]
}

test "an exception that once caught the resident out comes before those that never did" {
  answers = [answer(brush, :black), answer(dryer, :yellow), answer(dryer, :take_back)]
  card = of([Finding.of(plastic_is_yellow, answers, small_list())], answers, small_list())
  expect card.warnings.map(warning => warning.exceptions) == [[dryer, duck, brush]]
}

test "the card has room for the first two rules that always hold" {
  sound: List<Rule> = [
    Rule { condition: Condition { material: :organic }, bin: :brown },
    Rule { condition: Condition { material: :metal }, bin: :yellow },
    Rule { condition: Condition { purpose: :hygiene }, bin: :black },
  ]
  findings = ([plastic_is_yellow] + sound).map(rule => Finding.of(rule, [], small_list()))
  expect of(findings, [], small_list()).sound_rules.map(found => found.rule) == sound[..2]
}

const paper_is_blue = Rule { condition: Condition { material: :paper }, bin: :blue }
const filth_is_black = Rule { condition: Condition { dirt: :very_dirty }, bin: :black }

fn warned_of(answers: [Answer], habits: [Rule], outgrown: [Rule], tested: [Rule]) -> List<Rule> {
  list = small_list()
  card = of(
    habits.map(rule => Finding.of(rule, answers, list)),
    answers,
    list,
    outgrown: outgrown.map(rule => Finding.of(rule, answers, list)),
    tested: tested,
  )
  card.warnings.map(warning => warning.finding.rule)
}

test "the habit with the most mistakes leads, and an outgrown rule's mistakes don't count" {
  answers = [answer(duck, :yellow), answer(brush, :yellow), answer(tissue, :blue)]
    + List.filled(3, answer(tub, :black))
  (habits, tested) = ([paper_is_blue, plastic_is_yellow], [filth_is_black, paper_is_blue])
  expect warned_of(answers, habits, [filth_is_black], tested)
    == [plastic_is_yellow, paper_is_blue, filth_is_black]
}

test "with no mistakes, outgrown rules lead, then tested habits, and then the others" {
  (habits, tested) = ([plastic_is_yellow, paper_is_blue], [paper_is_blue, filth_is_black])
  expect warned_of([], habits, [filth_is_black], tested)
    == [filth_is_black, paper_is_blue, plastic_is_yellow]
}

test "a habit with a mistake is still skipped if a worse one has printed all that breaks it" {
  narrower = Rule { condition: Condition { material: :plastic, dirt: :clean }, bin: :yellow }
  answers = [answer(duck, :yellow), answer(brush, :yellow)]
  expect warned_of(answers, [narrower, plastic_is_yellow], [paper_is_blue], [paper_is_blue])
    == [plastic_is_yellow, paper_is_blue]
}
