// Works out which simple rules a resident is following. It looks only at the traits of what they
// sorted and at the bins that they chose, so a wrong rule is found as readily as a right one.
import ./finding { Answer }
import ./rule { Condition, DirtTest, Rule }
import ./waste { Bin, Material, Purpose }

// A rule that names more than this isn't one that anybody keeps in their head.
const max_traits = 2

// Two answers that agree may well be chance.
pub const min_answers = 3

// Of two rules that fit equally well, the earlier wins. People mostly sort by material, then by
// purpose, and last by dirt.
fn simple_rules() -> List<Rule> {
  claim every rule: Rule {
    result.has(rule) == (rule.condition.trait_count() <= max_traits)
  }

  conditions = all_conditions().filter(condition => condition.trait_count() <= max_traits)
  choices = pairs(conditions, Bin.all)
  prove every rule: Rule {
    choices.has((rule.condition, rule.bin)) == (rule.condition.trait_count() <= max_traits)
  }

  choices.map(((condition, bin)) => Rule { condition, bin })
}

fn all_conditions() -> List<Condition> {
  claim every condition: Condition { result.has(condition) }

  choices = pairs(pairs(or_any(Material.all), or_any(Purpose.all)), or_any(DirtTest.all))
  prove every it: Condition { choices.has(((it.material, it.purpose), it.dirt)) }
  choices.map((((material, purpose), dirt)) => Condition { material, purpose, dirt })
}

fn or_any<T: Copy + Owned + Equal>(traits: [T]) -> List<T?> {
  claim result.has(none) and every trait in traits { result.has(some(trait)) }

  traits.map(trait => some(trait)) + [none]
}

fn pairs<A: Copy + Owned + Equal, B: Copy + Owned + Equal>(
  firsts: [A],
  seconds: [B],
) -> List<(A, B)> {
  claim every pair: (A, B) {
    result.has(pair) == (firsts.has(pair.0) and seconds.has(pair.1))
  }

  firsts.flat_map(first => seconds.map(second => (first, second)))
}

// Whether the resident kept to the rule at least three times in four.
fn is_kept(rule: Rule, answers: [Answer]) -> Bool {
  answers.count(it => it.follows(rule)) >= 3 * answers.count(it => it.contradicts(rule))
}

fn is_habit(rule: Rule, answers: [Answer], unexplained: [Answer]) -> Bool {
  unexplained.count(it => it.follows(rule)) >= min_answers and is_kept(rule, answers)
}

// An answer that goes against a rule says more about it than one that goes along with it.
fn merit(rule: Rule, answers: [Answer], unexplained: [Answer]) -> Int {
  unexplained.count(it => it.follows(rule)) - 2 * answers.count(it => it.contradicts(rule))
}

// The habit that best accounts for `unexplained`, which are some of the `answers`.
fn best_rule(answers: [Answer], unexplained: [Answer]) -> Rule? {
  claim if result is some(best) {
    best.condition.trait_count() <= max_traits and is_habit(best, answers, unexplained)
  }

  // No simple habit is overlooked, fits better, or fits as well with fewer traits.
  claim every other: Rule {
    if other.condition.trait_count() <= max_traits and is_habit(other, answers, unexplained) {
      result is some(best) and rank(best, answers, unexplained) <= rank(other, answers, unexplained)
    }
  }

  simple_rules()
    .filter(rule => is_habit(rule, answers, unexplained))
    .min_by(rule => rank(rule, answers, unexplained))
}

// The lowest rank is the best.
fn rank(rule: Rule, answers: [Answer], unexplained: [Answer]) -> (Int, Int) {
  (-merit(rule, answers, unexplained), rule.condition.trait_count())
}

// The resident's habits, strongest first. Each accounts for answers that the earlier ones don't, so
// "anything plastic" isn't followed by "any clean plastic item".
pub fn habits(answers: [Answer]) -> List<Rule> {
  // Nobody is told that they follow a rule on little evidence, or one that they often break.
  claim every rule in result { is_habit(rule, answers, answers) }
  claim result.is_empty() == (best_rule(answers, answers) is none)

  var found: List<Rule> = []
  var unexplained: List<Answer> = answers
  loop {
    invariant every rule: Rule {
      unexplained.count(it => it.follows(rule)) <= answers.count(it => it.follows(rule))
    }

    invariant if found.is_empty() {
      unexplained == answers
    } else {
      best_rule(answers, answers) is not none
    }

    rule = best_rule(answers, unexplained) else return found
    found.push(rule)
    unexplained.retain(answer => not answer.follows(rule))
  }
}
