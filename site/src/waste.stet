// The words that the cooperative's list is written in.
import json { Json }
import ./picture { Picture }

// `destination` finishes a sentence such as "It goes …".
pub table Bin | label: Str   | german: Str   | destination: Str {
  yellow      | "Yellow"     | "Gelbe Tonne" | "in yellow"
  blue        | "Blue"       | "Altpapier"   | "in blue"
  brown       | "Brown"      | "Biotonne"    | "in brown"
  black       | "Black"      | "Restmüll"    | "in black"
  glass       | "Glass bank" | "Altglas"     | "in the glass bank"
  take_back   | "Take-back"  | "Rückgabe"    | "to take-back"
}

pub table Material | label: Str {
  plastic          | "Plastic"
  paper            | "Paper"
  glass            | "Glass"
  metal            | "Metal"
  organic          | "Organic"
  ceramic          | "Ceramic"
  wood             | "Wood"
  fabric           | "Fabric"
  composite        | "Composite"
}

pub table Purpose | label: Str {
  packaging       | "Packaging"
  household       | "Household"
  hygiene         | "Hygiene"
  stationery      | "Stationery"
  leftover        | "Leftover"
  electrical      | "Electrical"
}

pub table Dirt | label: Str {
  clean        | "Clean"
  a_bit_dirty  | "A bit dirty"
  very_dirty   | "Very dirty"
}

// The limits are what fits on a part's tag and on the kitchen card.
pub const max_name_length = 40
pub const max_note_length = 140

pub type Name = Text
  where not it.is_blank() and it.char_count() <= max_name_length, "must have 1 to 40 characters"

pub type Note = Text where it.char_count() <= max_note_length, "must have at most 140 characters"

// Something that goes into a bin in one piece. The note is the caretaker's reason for that bin.
pub data Part {
  key name: Name,
  material: Material,
  purpose: Purpose,
  dirt: Dirt,
  bin: Bin,
  picture: Picture,
  note: Note = "",
}

// What anyone could tell by looking at the part.
pub fn Part.traits(self) -> Text { "{@material.label} · {@purpose.label} · {@dirt.label}" }

pub table Role | label: Str | default_picture: Picture {
  body         | "Object"   | :lump
  lid          | "Lid"      | :cap
  sleeve       | "Sleeve"   | :band
}

// A household object, which is known by its body's name. Its lid and its sleeve come off.
pub data Item { body: Part, lid: Part? = none, sleeve: Part? = none }

pub Item is Json

pub fn Item.part(self, role: Role) -> Part? {
  claim if role == :body { result == @body }
  claim if role == :lid { result == @lid }
  claim if role == :sleeve { result == @sleeve }

  match role {
    :body => @body
    :lid => @lid
    :sleeve => @sleeve
  }
}

pub fn Item.parts(self) -> List<Part> {
  claim every part: Part {
    result.has(part) == (part == @body or @lid == part or @sleeve == part)
  }

  var parts: List<Part> = [@body]
  if @lid is some(lid) { parts.push(lid) }
  if @sleeve is some(sleeve) { parts.push(sleeve) }
  parts
}
