import ./examples { answer, brush, dryer, duck, list_of, plastic_is_yellow, small_list }
import ./inference
import ./list_file
import ./waste { Bin, Material }

fn answered_by(choose: fn(Part) -> Bin, hand: [Item]) -> List<Answer> {
  hand.flat_map(item => item.parts()).map(part => answer(part, choose(part)))
}

table by_material(material: Material) -> Bin {
  :plastic or :metal => :yellow
  :paper             => :blue
  :glass             => :glass
  :organic           => :brown
  else               => :black
}

test "four rounds go through the sample once, and a fifth is still full" (seed: Int) {
  sample = list_file.sample()
  var answers: List<Answer> = []
  for round in 0..4 {
    hand = objects(sample, answers, seed +% round)
    expect hand.size == 12
    expect hand.all(item => item.parts().size <= hand[0].parts().size)
    answers.append(answered_by(part => part.bin, hand))
  }

  expect answers.map(it => it.part.name).sorted() == sample.parts.map(part => part.name).sorted()
  expect Set.of(objects(sample, answers, seed).map(item => item.body.name)).size == 12
}

test "a short list is dealt whole" {
  expect objects(small_list(), [], 1).size == 10
  expect objects(list_of([]), [], 1).is_empty()
}

test "one round is enough to catch a resident who sorts by material" {
  sample = list_file.sample()
  for seed in 0..200 {
    answers = answered_by(part => by_material(part.material), objects(sample, [], seed))
    expect inference.habits(answers).has(plastic_is_yellow)
    offered = counterexamples(Finding.of(plastic_is_yellow, answers, sample), answers)
    expect offered.map(part => standing.of(part, answers))
      == List.filled(4, standing.Standing.untried)
  }
}

test "new counterexamples come first, and those that were put right don't come again" {
  answers = [answer(brush, :yellow), answer(duck, :yellow), answer(duck, :black)]
  expect [brush, duck, dryer].map(part => standing.of(part, answers))
    == [:missed, :corrected, :untried]
  expect counterexamples(Finding.of(plastic_is_yellow, answers, small_list()), answers)
    == [dryer, brush]
}
