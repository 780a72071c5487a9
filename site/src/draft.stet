// An object as the caretaker is typing it, which may be incomplete.
import unicode
import ./picture { Picture }
import ./waste { Bin, Dirt, Item, Material, Name, Note, Part, Purpose, Role }

// A lid that's switched off keeps what was typed, in case it's switched on again.
pub data PartDraft {
  role: Role,
  is_included: Bool,
  picture: Picture,
  name: Text = "",
  material: Material = :plastic,
  purpose: Purpose = :packaging,
  dirt: Dirt = :clean,
  // There's no default, since the right bin is never the page's to guess.
  bin: Bin? = none,
  note: Text = "",
  // The part that the form was filled in from.
  original: Part? = none,
}

pub data Draft {
  body: PartDraft = PartDraft {
    role: :body,
    is_included: true,
    picture: Role.body.default_picture,
  },
  lid: PartDraft = PartDraft { role: :lid, is_included: false, picture: Role.lid.default_picture },
  sleeve: PartDraft = PartDraft {
    role: :sleeve,
    is_included: false,
    picture: Role.sleeve.default_picture,
    material: :paper,
  },
}

// What has to be put right before the draft can be saved, in a sentence for the caretaker.
pub data Incomplete { reason: Text }

// A field has one line, and a browser would run the words on either side of a break together.
fn on_one_line(text: Str) -> Text {
  unicode.split_where(text.replace("\r\n", "\n"), is_line_break).join(" ")
}

fn is_line_break(character: Char) -> Bool {
  character is '\n'..='\r' | '\u{85}' | '\u{2028}' | '\u{2029}'
}

pub fn Draft.of(item: Item) -> Draft {
  claim result.body.shows(item.body)
  claim result.lid.shows(item.lid) and result.sleeve.shows(item.sleeve)

  var draft = Draft {}
  draft.body.fill_in(item.body)
  if item.lid is some(lid) { draft.lid.fill_in(lid) }
  if item.sleeve is some(sleeve) { draft.sleeve.fill_in(sleeve) }
  draft
}

fn PartDraft.fill_in(edit self, part: Part) {
  Part { name, material, purpose, dirt, bin, picture, note } = part
  self = PartDraft {
    role: @role,
    is_included: true,
    picture,
    name: on_one_line(name),
    material,
    purpose,
    dirt,
    bin,
    note: on_one_line(note),
    original: part,
  }
}

pub fn Draft.finish(self) -> Item {
  claim if succeeds {
    @body.bin == result.body.bin
      and result.lid?.bin == (if @lid.is_included { @lid.bin } else { none })
      and result.sleeve?.bin == (if @sleeve.is_included { @sleeve.bin } else { none })
  }

  claim if succeeds {
    @body.gives(result.body)
      and (if result.lid is some(lid) { @lid.gives(lid) })
      and (if result.sleeve is some(sleeve) { @sleeve.gives(sleeve) })
  }

  claim succeeds
    == (@body.is_complete()
      and (if @lid.is_included { @lid.is_complete() })
      and (if @sleeve.is_included { @sleeve.is_complete() }))

  Item {
    body: @body.finish(),
    lid: if @lid.is_included { @lid.finish() } else { none },
    sleeve: if @sleeve.is_included { @sleeve.finish() } else { none },
  }
}

fn PartDraft.finish(self) -> Part {
  what = @role.label.lower_ascii()
  name = Name.of(words_to_save(@name, @original?.name)) else fail Incomplete {
    reason: "Give the {what} a name of up to {waste.max_name_length} characters.",
  }

  bin = @bin else fail Incomplete { reason: "Choose the right bin for the {what}." }
  note = Note.of(words_to_save(@note, @original?.note)) else fail Incomplete {
    reason: "Keep the {what}’s reason to {waste.max_note_length} characters.",
  }

  Part { name, material: @material, purpose: @purpose, dirt: @dirt, bin, picture: @picture, note }
}

// Words that were left alone keep their line breaks, and any spaces at their ends.
fn words_to_save(field: Str, original: Str?) -> Text {
  if original is some(words) and field == on_one_line(words) { words } else { unicode.trim(field) }
}

// The object as it would be drawn. Its names and bins are only stand-ins.
pub fn Draft.preview(self) -> Item {
  Item {
    body: @body.preview(),
    lid: if @lid.is_included { @lid.preview() } else { none },
    sleeve: if @sleeve.is_included { @sleeve.preview() } else { none },
  }
}

fn PartDraft.preview(self) -> Part {
  Part {
    name: "Preview",
    material: @material,
    purpose: @purpose,
    dirt: @dirt,
    bin: :black,
    picture: @picture,
  }
}

// The pictures that suit the part, with any other that a file has given it.
pub fn PartDraft.pictures(self) -> List<Picture> {
  suitable: List<Picture> = match @role {
    :body => Picture.all
    :lid => [:cap, :crown_cap, :flat_lid, :foil_lid, :coffee_lid]
    :sleeve => [:band, :paper_label, :film]
  }

  Picture.all.filter(it => it == @picture or suitable.has(it)).sorted_by(it => it.label)
}

// The rest is only for the claims.

// Whether the form shows this part, or is switched off where there's none.
spec fn PartDraft.shows(self, part: Part?) -> Bool {
  it = part else return not @is_included
  @is_included
    and @has_choices_of(it)
    and @original == it
    and @name == on_one_line(it.name)
    and @note == on_one_line(it.note)
}

// Whether this is the part that was typed.
spec fn PartDraft.gives(self, part: Part) -> Bool {
  @has_choices_of(part)
    and is_saved_for(part.name, @name, @original?.name)
    and is_saved_for(part.note, @note, @original?.note)
}

// Words that are as they were shown stay as they were, and others lose the spaces at their ends.
spec fn is_saved_for(saved: Str, typed: Str, original: Str?) -> Bool {
  if original is some(words) and typed == on_one_line(words) { return saved == words }
  saved == unicode.trim(typed)
}

spec fn PartDraft.has_choices_of(self, part: Part) -> Bool {
  @bin == part.bin
    and (@material, @purpose, @dirt) == (part.material, part.purpose, part.dirt)
    and @picture == part.picture
}

spec fn is_untouched(typed: Str, original: Str?) -> Bool {
  original is some(words) and typed == on_one_line(words)
}

// Untouched words are a listed part's, so they're within the limits already.
spec fn PartDraft.is_complete(self) -> Bool {
  name = unicode.trim(@name)
  @bin is not none
    and (is_untouched(@name, @original?.name) or (not name.is_blank() and name.char_count() <= 40))
    and (is_untouched(@note, @original?.note) or unicode.trim(@note).char_count() <= 140)
}

// The form after each of its fields has been set to what `input` has there.
spec fn PartDraft.set_to(self, input: PartDraft) -> PartDraft {
  PartDraft { is_included, picture, name, material, purpose, dirt, bin, note, .. } = input
  PartDraft { ..self, is_included, picture, name, material, purpose, dirt, bin, note }
}

// Whatever is the same in `input` as in this form is the same in the part, before and after.
spec fn PartDraft.keeps(self, input: PartDraft, before: Part?, after: Part?) -> Bool {
  (some(was), some(now)) = (before, after)
    else return (before is none) == (after is none) or input.is_included != @is_included

  (input.name != @name or now.name == was.name)
    and (input.note != @note or now.note == was.note)
    and (input.bin != @bin or now.bin == was.bin)
    and (input.material != @material or now.material == was.material)
    and (input.purpose != @purpose or now.purpose == was.purpose)
    and (input.dirt != @dirt or now.dirt == was.dirt)
    and (input.picture != @picture or now.picture == was.picture)
}

// An edit changes only the fields that the caretaker changed.
pub proof fn untouched_fields_are_kept(item: Item, input: Draft) {
  spec opened = Draft.of(item)
  spec edited = Draft {
    body: opened.body.set_to(input.body),
    lid: opened.lid.set_to(input.lid),
    sleeve: opened.sleeve.set_to(input.sleeve),
  }

  claim if edited.finish() returns saved {
    opened.body.keeps(input.body, item.body, saved.body)
      and opened.lid.keeps(input.lid, item.lid, saved.lid)
      and opened.sleeve.keeps(input.sleeve, item.sleeve, saved.sleeve)
  }
}
