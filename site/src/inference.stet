// Works out which simple rules a resident is following. It looks only at the traits of what they
// sorted and at the bins that they chose, so a wrong rule is found as readily as a right one.
import ./finding { Answer }
import ./rule { Condition, DirtTest, Rule }
import ./waste { Bin, Material, Purpose }

// A rule that names more than this isn't one that anybody keeps in their head.
const max_traits = 2

// Two answers that agree may well be chance.
pub const min_answers = 3

// The spec functions restate README.md's "How a rule is found". They repeat the code's numbers on
// purpose, and call none of its helpers, so that one slip can't change both.

spec fn goes_along(answer: Answer, rule: Rule) -> Bool {
  rule.condition.fits(answer.part) and answer.chosen == rule.bin
}

spec fn times_followed(rule: Rule, answers: [Answer]) -> Int {
  answers.count(answer => goes_along(answer, rule))
}

spec fn times_broken(rule: Rule, answers: [Answer]) -> Int {
  answers.count(answer => rule.condition.fits(answer.part) and answer.chosen != rule.bin)
}

spec fn traits_named(rule: Rule) -> Int {
  Condition { material, purpose, dirt } = rule.condition
  Int(material is not none) + Int(purpose is not none) + Int(dirt is not none)
}

// The answers that none of the rules explains.
spec fn left_by(rules: [Rule], answers: [Answer]) -> [Answer] {
  claim every rule: Rule {
    times_followed(rule, result) <= times_followed(rule, answers)
  }

  last = rules.last() else return answers
  left_by(rules[..rules.size - 1], answers).filter(answer => not goes_along(answer, last))
}

// Up to two traits, three of the answers that are `left`, and kept three times in four.
spec fn qualifies(rule: Rule, answers: [Answer], left: [Answer]) -> Bool {
  followed = times_followed(rule, answers)
  traits_named(rule) <= 2
    and times_followed(rule, left) >= 3
    and 4 * followed >= 3 * (followed + times_broken(rule, answers))
}

spec fn score(rule: Rule, answers: [Answer], left: [Answer]) -> Int {
  times_followed(rule, left) - 2 * times_broken(rule, answers)
}

// No other habit scores more, or as much with fewer traits.
spec fn is_best(rule: Rule, answers: [Answer], left: [Answer]) -> Bool {
  qualifies(rule, answers, left) and every other: Rule {
    if qualifies(other, answers, left) {
      lead = score(rule, answers, left) - score(other, answers, left)
      lead > 0 or (lead == 0 and traits_named(rule) <= traits_named(other))
    }
  }
}

// Of two rules that fit equally well, the earlier wins. People mostly sort by material, then by
// purpose, and last by dirt.
fn simple_rules() -> List<Rule> {
  claim every rule: Rule { result.has(rule) == (traits_named(rule) <= 2) }

  conditions = all_conditions().filter(condition => condition.trait_count() <= max_traits)
  choices = pairs(conditions, Bin.all)
  prove every rule: Rule {
    choices.has((rule.condition, rule.bin)) == (rule.condition.trait_count() <= max_traits)
  }

  choices.map(((condition, bin)) => Rule { condition, bin })
}

fn all_conditions() -> List<Condition> {
  claim every condition: Condition { result.has(condition) }

  choices = pairs(pairs(or_any(Material.all), or_any(Purpose.all)), or_any(DirtTest.all))
  prove every it: Condition { choices.has(((it.material, it.purpose), it.dirt)) }
  choices.map((((material, purpose), dirt)) => Condition { material, purpose, dirt })
}

fn or_any<T: Copy + Owned + Equal>(traits: [T]) -> List<T?> {
  claim result.has(none) and every trait in traits { result.has(some(trait)) }

  traits.map(trait => some(trait)) + [none]
}

fn pairs<A: Copy + Owned + Equal, B: Copy + Owned + Equal>(
  firsts: [A],
  seconds: [B],
) -> List<(A, B)> {
  claim every pair: (A, B) {
    result.has(pair) == (firsts.has(pair.0) and seconds.has(pair.1))
  }

  firsts.flat_map(first => seconds.map(second => (first, second)))
}

// Whether the resident kept to the rule at least three times in four.
fn is_kept(rule: Rule, answers: [Answer]) -> Bool {
  answers.count(it => it.follows(rule)) >= 3 * answers.count(it => it.contradicts(rule))
}

fn is_habit(rule: Rule, answers: [Answer], unexplained: [Answer]) -> Bool {
  claim qualifies(rule, answers, unexplained) == (result and traits_named(rule) <= 2)

  unexplained.count(it => it.follows(rule)) >= min_answers and is_kept(rule, answers)
}

// An answer that goes against a rule says more about it than one that goes along with it.
fn merit(rule: Rule, answers: [Answer], unexplained: [Answer]) -> Int {
  unexplained.count(it => it.follows(rule)) - 2 * answers.count(it => it.contradicts(rule))
}

// The habit that best accounts for `unexplained`, which are some of the `answers`.
fn best_rule(answers: [Answer], unexplained: [Answer]) -> Rule? {
  claim if result is some(best) { is_best(best, answers, unexplained) }
  claim if result is none {
    every rule: Rule { not qualifies(rule, answers, unexplained) }
  }

  simple_rules()
    .filter(rule => is_habit(rule, answers, unexplained))
    .min_by(rule => rank(rule, answers, unexplained))
}

// The lowest rank is the best.
fn rank(rule: Rule, answers: [Answer], unexplained: [Answer]) -> (Int, Int) {
  claim result.0 == -score(rule, answers, unexplained) and result.1 == traits_named(rule)

  (-merit(rule, answers, unexplained), rule.condition.trait_count())
}

// The resident's habits, strongest first. Each accounts for answers that the earlier ones don't, so
// "anything plastic" isn't followed by "any clean plastic item".
pub fn habits(answers: [Answer]) -> List<Rule> {
  // Nobody is told that they follow a rule on little evidence, or one that they often break.
  claim every rule in result { qualifies(rule, answers, answers) }
  claim every at, rule in result { is_best(rule, answers, left_by(result[..at], answers)) }

  // The search stops when no habit is left, and no sooner.
  claim every rule: Rule { not qualifies(rule, answers, left_by(result, answers)) }
  claim terminates

  var found: List<Rule> = []
  var unexplained: List<Answer> = answers
  loop {
    invariant unexplained == left_by(found, answers)
    invariant every at, it in found { is_best(it, answers, left_by(found[..at], answers)) }
    invariant every it in found { qualifies(it, answers, answers) }
    decreases unexplained.size

    rule = best_rule(answers, unexplained) else return found
    spec before = unexplained
    spec earlier = found
    found.push(rule)
    unexplained.retain(answer => not answer.follows(rule))
    prove found[..found.size - 1] == earlier
    prove unexplained == before.filter(answer => not goes_along(answer, rule))
  }
}
