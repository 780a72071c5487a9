// How a resident has fared with one part.
import ./finding { Answer }
import ./waste { Part }

// `missed` is for a part whose latest answer was wrong, and `corrected` for one that was wrong
// earlier but right the last time.
pub type Standing = untried | missed | corrected | known

pub fn of(part: Part, answers: [Answer]) -> Standing {
  spec tries = answers.filter(answer => answer.part == part)
  claim (result == :untried) == tries.is_empty()
  claim (result == :missed) == (tries.last() is some(last) and last.chosen != part.bin)
  claim result.was_ever_wrong()
    == answers.any(answer => answer.part == part and answer.chosen != part.bin)

  latest = answers.last_where(answer => answer.part == part) else return :untried
  if not latest.is_right() { return :missed }
  if answers.any(answer => answer.part == part and not answer.is_right()) {
    :corrected
  } else {
    :known
  }
}

pub fn Standing.needs_practice(self) -> Bool { self is :untried | :missed }

pub fn Standing.was_ever_wrong(self) -> Bool { self is :missed | :corrected }

// The parts with the untried ones first, and those that were always known last.
pub fn in_order(parts: [Part], answers: [Answer]) -> List<Part> {
  claim is_permutation(result, parts)

  parts.sorted_by(part => Int(of(part, answers)))
}
