import ./list_file

test "an object that's opened and saved again is unchanged" {
  for item in list_file.sample().items { expect Draft.of(item).finish() == item }
}

test "a name and a reason may be as long as their limits, and no longer" {
  var draft = Draft {}
  (draft.body.name, draft.body.note, draft.body.bin) = ("ü".repeat(40), "ü".repeat(140), :blue)
  expect draft.finish().body.bin == :blue
  draft.body.note.add("x")
  expect draft.finish() fails Incomplete { reason: "Keep the object’s reason to 140 characters." }
  draft.body.name.add("x")
  expect draft.finish() fails Incomplete {
    reason: "Give the object a name of up to 40 characters.",
  }
}
