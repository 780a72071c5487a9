import ./examples { bag, band, cup, duck, foil, list_of, small_list, yoghurt }
import ./waste { Item, Part }

fn described(own: List<Item>, published: List<Item>) -> List<Text> {
  differences(list_of(own), list_of(published)).map(it => match it {
    :added(_) => "+{it.name()}"
    :removed(_) => "-{it.name()}"
    :changed(before, after) => "{it.name()} {before.bin.name} {after.bin.name}"
  })
}

test "the order of objects is no difference" {
  expect described(small_list().items.reversed(), small_list().items).is_empty()
}

test "each of a part's own columns counts" {
  body = each(
    Part { ..bag, material: :paper },
    Part { ..bag, purpose: :hygiene },
    Part { ..bag, dirt: :very_dirty },
    Part { ..bag, bin: :black },
    Part { ..bag, picture: :cup },
    Part { ..bag, note: "Use it again." },
  )
  expect described([Item { body }, yoghurt], [yoghurt, Item { body: bag }])
    == ["Bag yellow {body.bin.name}"]
}

test "a part's role and its object count too" {
  expect described([Item { body: cup, lid: band, sleeve: foil }], [yoghurt])
    == ["Band blue blue", "Foil yellow yellow"]
  expect described([Item { ..yoghurt, body: duck }], [yoghurt])
    == ["+Duck", "Foil yellow yellow", "Band blue blue", "-Cup"]
}

test "parts go by their exact names" {
  expect described([Item { body: Part { ..bag, name: "BAG" } }], [Item { body: bag }])
    == ["+BAG", "-Bag"]
}

test "an emptied list has lost every part" {
  expect described([], [yoghurt]) == ["-Cup", "-Foil", "-Band"]
}
