// Chooses what a resident sorts next.
import random
import ./catalog { Catalog }
import ./finding { Answer, Finding }
import ./standing
import ./waste { Item, Part }

// Twelve objects are enough to show a habit, and take about two minutes.
const objects_per_round = 12
const counterexamples_per_round = 4

// A fair sample of the objects that the resident hasn't met, filled up with some that they have.
pub fn objects(list: Catalog, answers: [Answer], seed: Int) -> List<Item> {
  var rng = random.new(seed)
  fresh = list.items.filter(item => standing.of(item.body, answers) == :untried)
  familiar = list.items.filter(item => standing.of(item.body, answers) != :untried)
  var hand = cross_section(fresh, objects_per_round, edit rng)
  hand.append(cross_section(familiar, objects_per_round - hand.size, edit rng))
  rng.shuffle(edit hand)

  // The object that comes apart into the most pieces goes first, since it teaches the gestures.
  most_parts = hand.map(item => item.parts().size).max()
  if hand.find_where(item => most_parts == item.parts().size) is some(at) { hand.swap(0, at) }
  hand
}

// Takes evenly spaced objects from a line that's ordered by material and bin. A purely random hand
// often has too few of one material to show a habit, or uses up all of that habit's exceptions.
fn cross_section(take items: List<Item>, count: Int, edit rng: random.Rng) -> List<Item> {
  if items.size <= count { return items }
  rng.shuffle(edit items)
  items.sort_by(item => (Int(item.body.material), Int(item.body.bin)))
  offset = rng.below(items.size)
  List.filled_by(count, at => items[(offset + at * items.size) / count])
}

// The counterexamples that the resident has yet to get right, starting with those that are new.
pub fn counterexamples(finding: Finding, answers: [Answer]) -> List<Part> {
  claim result.all(part => finding.rule.is_broken_by(part))
  claim every part in result {
    finding.counterexamples.has(part) and standing.of(part, answers) is :untried | :missed
  }

  claim result.is_empty()
    == finding.counterexamples.all(part => standing.of(part, answers) is :corrected | :known)

  var open = standing.in_order(finding.counterexamples, answers)
  open.retain(part => standing.of(part, answers).needs_practice())
  open.truncate(counterexamples_per_round)
  open
}
