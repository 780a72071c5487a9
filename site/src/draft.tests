import ./examples { band, cup, foil }
import ./list_file

test "an object that's opened and saved again is unchanged" {
  for item in list_file.sample().items { expect Draft.of(item).finish() == item }
}

test "a name and a reason may be as long as their limits, and no longer" {
  var draft = Draft {}
  (draft.body.name, draft.body.note, draft.body.bin) = ("ü".repeat(40), "ü".repeat(140), :blue)
  expect draft.finish().body.bin == :blue
  draft.body.note.add("x")
  expect draft.finish() fails Incomplete { reason: "Keep the object’s reason to 140 characters." }
  draft.body.name.add("x")
  expect draft.finish() fails Incomplete {
    reason: "Give the object a name of up to 40 characters.",
  }
}

// What a file may have in a name or a reason, and how the editor is to show it.
table Piece           | in_file: Str | shown: Str {
  word                | "ab"         | "ab"
  space               | " "          | " "
  tab                 | "\t"         | "\t"
  no_break_space      | "\u{a0}"     | "\u{a0}"
  byte_order_mark     | "\u{feff}"   | "\u{feff}"
  line_feed           | "\n"         | " "
  windows_break       | "\r\n"       | " "
  return_and_word     | "\rab"       | " ab"
  vertical_tab        | "\u{b}"      | " "
  form_feed           | "\u{c}"      | " "
  next_line           | "\u{85}"     | " "
  line_separator      | "\u{2028}"   | " "
  paragraph_separator | "\u{2029}"   | " "
}

type Pieces = List<Piece> where it.size <= 6

test "any words are shown on one line, and are saved as shown only if they're changed" (
  front: Pieces,
  back: Pieces,
) {
  pieces = front + [Piece.word] + back
  (words, shown) = (pieces.map(it => it.in_file).join(""), pieces.map(it => it.shown).join(""))
  item = Item {
    body: Part { ..cup, name: words, note: words },
    lid: Part { ..foil, name: words, note: words },
    sleeve: Part { ..band, name: words, note: words },
  }

  var draft = Draft.of(item)
  for part in [draft.body, draft.lid, draft.sleeve] {
    expect part.name == shown and part.note == shown
  }

  expect draft.finish() == item
  draft.lid.name = " ({shown})\u{a0}"
  draft.sleeve.note = " ({shown})\u{a0}"
  expect draft.finish() == Item {
    ..item,
    lid: Part { ..foil, name: "({shown})", note: words },
    sleeve: Part { ..band, name: words, note: "({shown})" },
  }
}
