// What the page has to tell a resident about their answers.
import ./catalog { Catalog }
import ./deal
import ./drill { Drill }
import ./finding { Answer, Finding }
import ./inference
import ./rule { Rule }

// The resident's habits. Those with counterexamples left to try come first, and among them the one
// that has led to the most mistakes.
pub fn findings(answers: [Answer], list: Catalog) -> List<Finding> {
  claim result.size == inference.habits(answers).size
  claim every rule: Rule {
    result.any(found => found.rule == rule) == inference.habits(answers).has(rule)
  }

  claim every found in result { found.is_true_to(answers, list) }
  claim every found in result {
    found.explained.size == answers.count(answer => answer.follows(found.rule))
      and found.covered() == answers.count(answer => found.rule.condition.fits(answer.part))
      and found.counterexamples.all(part => list.parts.has(part))
      and found.explained.size >= 3
      and found.explained.size >= 3 * found.contrary.size
  }

  unordered = inference.habits(answers).map(rule => Finding.of(rule, answers, list))
  prove every found in unordered { found.explained.size >= 3 }
  prove every found in unordered { found.explained.size >= 3 * found.contrary.size }
  unordered.sorted_by(found => (deal.counterexamples(found, answers).is_empty(), -found.mistakes()))
}

// The rules that the resident has tested, and that no longer describe their answers best. One that
// explains nothing, because the caretaker has changed the list, is left out.
pub fn former(tested: [Rule], answers: [Answer], list: Catalog) -> List<Finding> {
  claim every rule: Rule {
    result.any(found => found.rule == rule)
      == (tested.has(rule)
        and not inference.habits(answers).has(rule)
        and answers.any(answer => rule.condition.fits(answer.part) and answer.chosen == rule.bin))
  }

  claim every found in result { found.is_true_to(answers, list) }
  claim every found in result {
    found.explained.size == answers.count(answer => answer.follows(found.rule))
      and found.covered() == answers.count(answer => found.rule.condition.fits(answer.part))
  }

  habits = inference.habits(answers)
  tested
    .filter(rule => not habits.has(rule))
    .map(rule => Finding.of(rule, answers, list))
    .filter(found => not found.explained.is_empty())
}

// This goes all the way from the saved throws to the two numbers in "explains 3 of your 4 answers".
pub proof fn counts_are_of_real_throws(progress: Drill, list: Catalog) {
  spec answers = progress.answers(list)
  claim every found in findings(answers, list) + former(progress.tested, answers, list) {
    Rule { condition, bin } = found.rule
    found.covered()
        == progress.throws.count(it => list.part(it.name) is some(part) and condition.fits(part))
      and found.explained.size == progress.throws.count(it => {
        it.chosen == bin and list.part(it.name) is some(part) and condition.fits(part)
      })
  }
}
