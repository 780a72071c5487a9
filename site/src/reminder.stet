// What goes on a resident's kitchen card.
import ./catalog { Catalog }
import ./finding { Answer, Finding }
import ./rule { Rule }
import ./standing
import ./waste { Part }

// This much fits on one sheet of A4.
const max_warnings = 3
const max_exceptions = 4
const max_sound_rules = 2
const max_slips = 6

// A rule that doesn't always hold, with some of its counterexamples.
pub data Warning { finding: Finding, exceptions: List<Part> }

pub data Reminder {
  warnings: List<Warning>,
  sound_rules: List<Finding>,
  // The parts that the resident got wrong and that no warning shows, and how many more didn't fit.
  slips: List<Part>,
  more_slips: Int,
}

spec fn is_printed(part: Part, warnings: [Warning]) -> Bool {
  any warning in warnings { warning.exceptions.has(part) }
}

spec fn was_missorted(part: Part, answers: [Answer]) -> Bool {
  answers.any(answer => answer.part == part and answer.chosen != part.bin)
}

// Whether the rule has one of these warnings, or all that breaks it is printed under them.
spec fn is_dealt_with(found: Finding, warnings: [Warning]) -> Bool {
  warnings.any(warning => warning.finding == found)
    or found.counterexamples.all(part => is_printed(part, warnings))
}

// `habits` are the rules that the resident follows now, and `outgrown` those that they used to.
pub fn of(
  habits: [Finding],
  answers: [Answer],
  list: Catalog,
  outgrown: [Finding] = [],
  tested: [Rule] = [],
) -> Reminder {
  spec findings = outgrown + habits

  // A habit that has caused a mistake only comes after habits that have caused at least as many.
  claim every habit in habits {
    every at, warning in result.warnings {
      if habit.mistakes() > 0 and not is_dealt_with(habit, result.warnings[..at]) {
        habits.has(warning.finding) and warning.finding.mistakes() >= habit.mistakes()
      }
    }
  }

  // The harm: a card that has room for an outgrown rule, and none for what goes wrong today.
  claim if result.warnings.any(warning => not habits.has(warning.finding)) {
    every habit in habits {
      habit.explained.all(answer => answer.chosen == answer.part.bin)
        or is_dealt_with(habit, result.warnings)
    }
  }

  claim every warning in result.warnings {
    findings.has(warning.finding)
      and warning.exceptions.all(part => warning.finding.rule.is_broken_by(part))
  }

  claim every warning in result.warnings {
    not warning.exceptions.is_empty()
      and warning.exceptions.all(part => warning.finding.counterexamples.has(part))
  }

  // While there's room, a rule is only left off if all that breaks it is on the card already.
  claim result.warnings.size == 3
    or every found in findings { is_dealt_with(found, result.warnings) }

  claim every found in result.sound_rules {
    findings.has(found) and found.counterexamples.is_empty()
  }

  // The card never blames a resident for a part that they always got right.
  claim every part in result.slips {
    list.parts.has(part)
      and answers.any(answer => answer.part == part and answer.chosen != part.bin)
  }

  // Every part that they got wrong is under a warning, among the slips, or counted as one more.
  spec unwarned = list.parts.filter(
    part => was_missorted(part, answers) and not is_printed(part, result.warnings)
  )
  claim result.slips.all(part => unwarned.has(part))
  claim result.slips.size == min(6, unwarned.size)
  claim result.more_slips == unwarned.size - result.slips.size
  claim if result.more_slips == 0 { is_permutation(result.slips, unwarned) }

  // A card with no warning and no slip says that nothing has caught the resident out.
  claim if result.warnings.is_empty() and result.slips.is_empty() {
    every answer in answers {
      if list.parts.has(answer.part) { answer.chosen == answer.part.bin }
    }
  }

  ranked = by_importance(habits, outgrown, tested)
  warnings = warnings_for(ranked, answers)
  slips = list.parts.filter(
    part => standing.of(part, answers).was_ever_wrong() and not is_shown(part, warnings)
  )
  Reminder {
    warnings,
    sound_rules: at_most(max_sound_rules, ranked.filter(found => found.counterexamples.is_empty())),
    slips: at_most(max_slips, by_urgency(slips, answers)),
    more_slips: max(0, slips.size - max_slips),
  }
}

// The habits that do the most harm come first, and then the rules that the resident has worked on.
fn by_importance(habits: [Finding], outgrown: [Finding], tested: [Rule]) -> List<Finding> {
  claim is_permutation(result, outgrown + habits)
  claim every place, found in result {
    result[..place + 1].all(earlier => harm(earlier, habits) >= harm(found, habits))
  }

  (outgrown + habits).sorted_by(found => (-harm(found, habits), not tested.has(found.rule)))
}

// A rule that's outgrown does no more harm, whatever mistakes it once caused.
fn harm(found: Finding, habits: [Finding]) -> Int {
  if habits.has(found) { found.mistakes() } else { 0 }
}

fn warnings_for(findings: [Finding], answers: [Answer]) -> List<Warning> {
  // No rule gets a warning until all those before it have been dealt with.
  claim every place, found in findings {
    every at, warning in result {
      is_dealt_with(found, result[..at]) or findings[..place + 1].has(warning.finding)
    }
  }

  var warnings: List<Warning> = []
  for done, finding in findings {
    invariant warnings.size == max_warnings
      or every found in findings[..done] { is_dealt_with(found, warnings) }

    unshown = finding.counterexamples.filter(part => not is_shown(part, warnings))
    if warnings.size == max_warnings or unshown.is_empty() { continue }
    warnings.push(Warning {
      finding,
      exceptions: at_most(max_exceptions, by_urgency(unshown, answers)),
    })
  }

  warnings
}

// A rule such as "Everything goes in black" mustn't hang in a kitchen as if it had a few
// exceptions.
pub fn is_mostly_wrong(finding: Finding, list: Catalog) -> Bool {
  2 * finding.counterexamples.size > list.parts.count(part => finding.rule.condition.fits(part))
}

fn is_shown(part: Part, warnings: [Warning]) -> Bool {
  warnings.any(warning => warning.exceptions.has(part))
}

table urgency(fared: standing.Standing) -> Int {
  :missed    => 3
  :corrected => 2
  :untried   => 1
  :known     => 0
}

fn by_urgency(parts: [Part], answers: [Answer]) -> List<Part> {
  parts.sorted_by(part => -urgency(standing.of(part, answers)))
}

fn at_most<T: Copy + Owned>(limit: Size, take items: List<T>) -> List<T> {
  items.truncate(limit)
  items
}
