// A rule of thumb, such as "Anything plastic goes in yellow". It's what a resident seems to
// believe, and never decides where a part belongs.
import ./waste { Bin, Dirt, Material, Part, Purpose }

// People seldom tell "a bit dirty" from "very dirty", so `dirty` covers both.
pub table DirtTest | adjective: Str {
  clean            | "clean"
  dirty            | "dirty"
  very_dirty       | "very dirty"
}

table passes(test: DirtTest, dirt: Dirt) -> Bool {
  :clean      | :clean                      => true
  :dirty      | :a_bit_dirty or :very_dirty => true
  :very_dirty | :very_dirty                 => true
  _           | _                           => false
}

// A trait that's none doesn't matter to the rule.
pub data Condition { material: Material? = none, purpose: Purpose? = none, dirt: DirtTest? = none }

pub data Rule { condition: Condition, bin: Bin }

pub fn Condition.fits(self, part: Part) -> Bool {
  // Every count and counterexample rests on this, so it's stated without the table above.
  claim result
    == ((@material is none or @material == part.material)
      and (@purpose is none or @purpose == part.purpose)
      and (if @dirt == :clean { part.dirt == :clean })
      and (if @dirt == :dirty { part.dirt != :clean })
      and (if @dirt == :very_dirty { part.dirt == :very_dirty }))

  if @material is some(material) and part.material != material { return false }
  if @purpose is some(purpose) and part.purpose != purpose { return false }
  if @dirt is some(test) and not passes(test, part.dirt) { return false }
  true
}

pub fn Condition.trait_count(self) -> Int {
  claim result == Int(@material is not none) + Int(@purpose is not none) + Int(@dirt is not none)

  [@material is not none, @purpose is not none, @dirt is not none].count(is_set => is_set)
}

// Whether the part is a counterexample: it fits the condition, but the list has it in another bin.
pub fn Rule.is_broken_by(self, part: Part) -> Bool { @condition.fits(part) and part.bin != @bin }

table adjective(material: Material) -> Str {
  :plastic   => "plastic"
  :paper     => "paper"
  :glass     => "glass"
  :metal     => "metal"
  :organic   => "organic"
  :ceramic   => "ceramic"
  :wood      => "wooden"
  :fabric    => "fabric"
  :composite => "composite"
}

table noun(purpose: Purpose) -> Str {
  :packaging  => "packaging"
  :household  => "household item"
  :hygiene    => "hygiene item"
  :stationery => "stationery"
  :leftover   => "leftover"
  :electrical => "electrical item"
}

// The start of the rule's sentence, such as "Anything plastic" or "Any dirty packaging".
pub fn Condition.subject(self) -> Text {
  var words: List<Str> = []
  if @dirt is some(test) { words.push(test.adjective) }
  if @material is some(material) { words.push(adjective(material)) }
  if @purpose is some(purpose) { return "Any {(words + [noun(purpose)]).join(" ")}" }
  match words {
    [] => "Everything"
    [word] => "Anything {word}"
    else => "Any {words.join(" ")} item"
  }
}

pub fn Rule.sentence(self) -> Text { "{@condition.subject()} goes {@bin.destination}." }
