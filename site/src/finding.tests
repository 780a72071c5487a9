import ./examples { answer, bag, brush, cup, dryer, duck, foil, plastic_is_yellow, small_list }

test "a rule explains the answers that followed it, whether or not they were right" {
  answers = [
    answer(cup, :yellow),
    answer(foil, :yellow),
    answer(brush, :yellow),
    answer(bag, :black),
    answer(duck, :black),
  ]
  finding = Finding.of(plastic_is_yellow, answers, small_list())
  expect finding.explained.map(it => it.part) == [cup, brush]
  expect (finding.covered(), finding.mistakes()) == (4, 1)
}

test "counterexamples come from the list, even before any answer" {
  finding = Finding.of(plastic_is_yellow, [], small_list())
  expect finding.counterexamples == [brush, duck, dryer]
  expect finding.covered() == 0
}
