// One round of sorting. It holds only names, and looks each one up when it's needed, so it follows
// the list even if the caretaker edits that halfway through.
import ./catalog { Catalog }
import ./finding { Answer }
import ./rule { Rule }
import ./waste { Item, Part, Role }

// A round is of whole objects or, if it's `testing` a rule, of single parts that break the rule.
pub data Round {
  testing: Rule?,
  names: List<Text>,
  pulled: List<Text> = [],
  sorted: List<Text> = [],
}

// A part that's on the kitchen counter.
pub data Piece { part: Part, role: Role, is_attached: Bool }

// Everything that the round deals, whether or not it has been sorted yet.
pub fn Round.lineup(self, list: Catalog) -> List<Item> {
  claim if @testing is some(rule) {
    result.all(
      item => item.lid is none
        and item.sleeve is none
        and list.parts.has(item.body)
        and rule.is_broken_by(item.body)
    )
  }

  // An object comes as the list has it, and nothing that was dealt is skipped while it's still due.
  claim if @testing is none { result.all(item => list.items.has(item)) }
  claim every name in @names {
    match @testing {
      none =>
        list.items.any(item => item.body.name == name) == result.any(item => item.body.name == name)
      some(rule) => if list.part(name) is some(body) and rule.is_broken_by(body) {
        result.has(Item { body })
      }
    }
  }

  match @testing {
    none => @names.filter_map(name => list.item(name))
    some(rule) => @names
      .filter_map(name => list.part(name))
      .filter(part => rule.is_broken_by(part))
      .map(body => Item { body })
  }
}

pub fn Round.is_done_with(self, item: Item) -> Bool {
  item.parts().all(part => @sorted.has(part.name))
}

// The object on the counter, or none when the round is over.
pub fn Round.current(self, list: Catalog) -> Item? {
  @lineup(list).first_where(item => not @is_done_with(item))
}

// What's left of that object.
pub fn Round.pieces(self, list: Catalog) -> List<Piece> {
  claim result.all(piece => not @sorted.has(piece.part.name))

  // Whatever has happened to the list, only a true counterexample is ever offered as one.
  claim if @testing is some(rule) {
    every piece in result {
      list.parts.has(piece.part) and rule.condition.fits(piece.part) and piece.part.bin != rule.bin
    }
  }

  // Each part of the object is there until it's thrown. A lid or a sleeve is attached until it's
  // pulled off, unless the object itself has gone.
  claim every piece: Piece {
    result.has(piece)
      == (@current(list) is some(item)
        and item.part(piece.role) == piece.part
        and not @sorted.has(piece.part.name)
        and piece.is_attached
          == (piece.role != :body
            and not @pulled.has(piece.part.name)
            and not @sorted.has(item.body.name)))
  }

  // The counter is only clear once every part of every object has had its answer.
  claim result.is_empty()
    == @lineup(list).all(item => item.parts().all(part => @sorted.has(part.name)))

  item = @current(list) else return []
  Role.all.filter_map(role => @piece(item, role))
}

// The answer to mark, if the part of this name has been thrown as a counterexample and still is
// one.
pub fn Round.verdict(self, answers: [Answer], name: Str) -> Answer? {
  claim if result is some(answer) {
    result == answers.last_where(it => it.part.name == name)
      and @testing is some(rule)
      and rule.condition.fits(answer.part)
      and answer.part.bin != rule.bin
  }

  rule = try @testing
  answer = try answers.last_where(it => it.part.name == name)
  if @sorted.has(name) and rule.is_broken_by(answer.part) { answer } else { none }
}

fn Round.piece(self, item: Item, role: Role) -> Piece? {
  part = try item.part(role)
  if @sorted.has(part.name) { return none }
  is_loose = role == :body or @pulled.has(part.name) or @sorted.has(item.body.name)
  Piece { part, role, is_attached: not is_loose }
}
