import ./examples {
  answer, bag, band, brush, carton, cup, dryer, duck, foil, news, peel, tissue, tub,
}
import ./list_file
import ./waste { Part }

fn sentences(answers: [Answer]) -> List<Text> { habits(answers).map(rule => rule.sentence()) }

fn all_in(bin: Bin, parts: [Part]) -> List<Answer> { parts.map(part => answer(part, bin)) }

test "two answers aren't a habit, and three are" {
  expect sentences([]).is_empty()
  expect sentences(all_in(:yellow, [cup, duck]) + all_in(:blue, [news])).is_empty()
  expect sentences(all_in(:yellow, [cup, duck, bag]) + all_in(:blue, [news, band]))
    == ["Anything plastic goes in yellow."]
}

test "a rule narrows when the resident learns its exceptions" {
  before = all_in(:yellow, [cup, bag, tub]) + all_in(:blue, [band, carton])
  expect sentences(before) == ["Anything plastic goes in yellow."]
  expect sentences(before + all_in(:black, [brush, duck]))
    == ["Any plastic packaging goes in yellow."]
}

test "one slip doesn't hide a rule" {
  answers = all_in(:yellow, [cup, tub, brush, duck, dryer])
    + all_in(:blue, [bag, news])
    + all_in(:brown, [peel, tissue])
  expect sentences(answers) == ["Anything plastic goes in yellow."]
}

test "a resident who sorts by dirt is found out" {
  answers = all_in(:black, [cup, foil, tub, tissue, peel])
    + all_in(:blue, [band, news, carton])
    + all_in(:yellow, [bag, duck])
  expect sentences(answers)
    == ["Anything dirty goes in black.", "Any clean paper item goes in blue."]
}

test "so is one who uses a single bin" {
  expect sentences(all_in(:black, [cup, news, peel, duck])) == ["Everything goes in black."]
}

test "choices with no pattern give no rule" {
  parts = [cup, foil, band, bag, tub, brush, duck, dryer, news, carton, tissue, peel]
  expect sentences(List.filled_by(12, at => answer(parts[at], Bin.all[at % 6]))).is_empty()
}

test "a planted rule is recovered from the sample, whatever it is" {
  parts = list_file.sample().parts
  for planted in simple_rules().filter(rule => rule.bin == :yellow) {
    if parts.count(part => planted.condition.fits(part)) < min_answers { continue }
    answers =
      parts.map(part => answer(part, if planted.condition.fits(part) { :yellow } else { :black }))
    found = best_rule(answers, answers.filter(it => it.chosen == :yellow)) else panic("no rule")
    expect parts.all(part => found.condition.fits(part) == planted.condition.fits(part))
  }
}

test "the right bins have no say in what's inferred" (answers: List<Answer>, bin: Bin) {
  relisted = answers.map(it => answer(Part { ..it.part, bin }, it.chosen))
  expect habits(relisted) == habits(answers)
}

test "a resident with a habit for each of six materials is told all six" {
  habit_of: List<(Material, Bin, Int)> = [
    (:plastic, :yellow, 3), (:paper, :blue, 4), (:glass, :glass, 5), (:metal, :take_back, 6),
    (:organic, :brown, 7), (:wood, :black, 8),
  ]
  answers = habit_of.flat_map(
    ((material, bin, times)) => List.filled(times, answer(Part { ..bag, material }, bin))
  )
  expect sentences(answers) == [
    "Anything wooden goes in black.",
    "Anything organic goes in brown.",
    "Anything metal goes to take-back.",
    "Anything glass goes in the glass bank.",
    "Anything paper goes in blue.",
    "Anything plastic goes in yellow.",
  ]
}
