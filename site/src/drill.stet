// All that one resident has done. Whether they put a thing in the right bin is for today's list to
// say.
import json { Json }
import ./catalog { Catalog }
import ./finding { Answer }
import ./round { Round }
import ./rule { Condition, Rule }
import ./waste { Bin, Part, Role }

// `listed` is the list's bin at the time, which only serves to tell the resident when that moves.
// Earlier versions of the page didn't save it.
pub data Throw { name: Text, chosen: Bin, listed: Bin? = none }

pub type Drill {
  pub readonly throws: List<Throw> = [],
  pub readonly round: Round = Round { testing: none, names: [] },
  // The rules whose counterexamples the resident has taken on, oldest first.
  pub readonly tested: List<Rule> = [],
}

pub Drill is Json

pub fn Drill.new() -> Drill { Drill {} }

// A throw stops counting while its part isn't on the list.
pub fn Drill.answers(self, list: Catalog) -> List<Answer> {
  claim result.all(answer => list.parts.has(answer.part))
  claim every answer: Answer {
    result.has(answer)
      == (list.parts.has(answer.part)
        and @throws.any(throw => throw.name == answer.part.name and throw.chosen == answer.chosen))
  }

  claim every rule: Rule {
    result.count(answer => answer.follows(rule)) == @throws.count(throw => {
      throw.chosen == rule.bin and list.part(throw.name) is some(part) and rule.condition.fits(part)
    })
  }

  claim every condition: Condition {
    result.count(answer => condition.fits(answer.part))
      == @throws.count(throw => list.part(throw.name) is some(part) and condition.fits(part))
  }

  @throws.filter_map(throw => list.part(throw.name)
    .map(part => Answer { part, chosen: throw.chosen }))
}

// The parts whose right bin isn't what it was at the resident's latest throw of them.
pub fn Drill.moved(self, list: Catalog) -> List<Part> {
  claim result == list.parts.filter(part => {
    @throws.last_where(it => it.name == part.name)?.listed is some(then) and then != part.bin
  })

  var latest = Map<Text, Throw>()
  for at, throw in @throws {
    invariant every name: Text {
      latest.get(name) == @throws[..at].last_where(it => it.name == name)
    }

    latest[throw.name] = throw
  }

  list.parts.filter(part => latest.get(part.name)?.listed is some(then) and then != part.bin)
}

pub fn Drill.begin(edit self, testing: Rule?, take names: List<Text>) {
  claim @throws == old @throws
  claim @round == Round { testing, names }
  claim every rule: Rule {
    @tested.has(rule) == (old @tested.has(rule) or testing == rule)
  }

  @round = Round { testing, names }
  if testing is some(rule) and not @tested.has(rule) { @tested.push(rule) }
}

pub fn Drill.pull_off(edit self, name: Str) {
  claim @throws == old @throws
  claim identical(@round, Round { ..old @round, pulled: @round.pulled })
  claim every other: Text {
    @round.pulled.has(other) == (other == name or old @round.pulled.has(other))
  }

  if not @round.pulled.has(name) { @round.pulled.push(name) }
}

pub type Refusal = not_on_counter | still_covered(Role)

// Records that the resident put a piece in a bin. A lid or a sleeve may go straight there, but the
// object itself has to wait until they're off.
pub fn Drill.throw(edit self, list: Catalog, name: Str, chosen: Bin) {
  spec pieces = (old @round).pieces(list)
  spec piece = pieces.first_where(it => it.part.name == name)
  claim succeeds
    == (piece is some(it) and (it.role != :body or pieces.all(other => not other.is_attached)))
  claim if fails {
    identical(self, old self)
  } else {
    @throws == old @throws + [Throw { name, chosen, listed: list.part(name)?.bin }]
  }

  claim if succeeds { @round.sorted == old @round.sorted + [name] }

  // No object goes in a bin with its lid or its sleeve still on.
  claim if succeeds and (old @round).current(list) is some(item) and item.body.name == name {
    every cover in item.parts() {
      cover == item.body or old @round.pulled.has(cover.name) or old @round.sorted.has(cover.name)
    }
  }

  // A double click or a second tab can't make one part count twice in a round.
  claim if succeeds { @round.pieces(list).all(other => other.part.name != name) }

  on_counter = @round.pieces(list)
  thrown = on_counter.first_where(it => it.part.name == name) else fail Refusal.not_on_counter
  if thrown.role == :body and on_counter.first_where(it => it.is_attached) is some(cover) {
    fail Refusal.still_covered(cover.role)
  }

  @pull_off(name)
  @round.sorted.push(name)
  @throws.push(Throw { name, chosen, listed: list.part(name)?.bin })
}

// A counterexample is marked at once, so its answer can't be taken back.
pub fn Drill.can_undo(self) -> Bool { @round.testing is none and not @round.sorted.is_empty() }

pub fn Drill.undo(edit self) {
  claim if (old @round).testing is none and not (old @round).sorted.is_empty() {
    @round.sorted == (old @round.sorted)[..old @round.sorted.size - 1]
      and @throws.size == max(0, old @throws.size - 1)
  } else {
    identical(self, old self)
  }

  claim @throws == (old @throws)[..@throws.size] and @throws.size >= old @throws.size - 1

  if not @can_undo() { return }
  @round.sorted.pop()
  @throws.pop()
}
