import ./examples { bag, brush, cup, foil, list_of, small_list, yoghurt }
import ./waste { Name }

test "a lid has a bin of its own, and leads back to its object" {
  list = small_list()
  expect list.part("Band")?.bin == :blue
  expect list.item_with("Band") == yoghurt
  expect list.part("Piano") is none
}

test "a part can't be listed twice, however its name is typed" {
  twin = Item { body: Part { ..foil, name: each("Foil", "FOIL", " foil "), bin: :black } }
  expect Catalog.refusing_lookalikes([yoghurt, twin]) fails NameTaken { .. }
  expect Catalog.from_stand_in([yoghurt, twin]) is none
}

test "a new name can't differ from another just in what a page doesn't show" {
  jar = Item { body: Part { ..cup, name: "Jam jar" } }
  name = each("Jam  jar", "Jam\u{a0}jar", "Jam\njar", "Jam j\u{ad}ar", "jam jar\u{200b}")
  twin = Item { body: Part { ..cup, name, bin: :black } }
  expect Catalog.refusing_lookalikes([jar, twin]) fails NameTaken { .. }
  var list = list_of([jar, yoghurt])
  expect list.put(twin, none) fails NameTaken { name: "Jam jar" }
  expect list.put(Item { ..yoghurt, sleeve: twin.body }, yoghurt) fails NameTaken {
    name: "Jam jar",
  }

  expect Catalog.refusing_lookalikes([jar, Item { body: Part { ..cup, name: "Jamjar" } }]) succeeds

  // A list that was saved before this rule can still be read, and put right.
  var saved = Catalog.from_stand_in([jar, twin, yoghurt]) else panic("the list was lost")
  saved.remove(yoghurt)
  saved.put(Item { body: brush }, twin)
  expect saved.parts == [jar.body, brush]
}

test "an object's own parts need different names" {
  expect Catalog.refusing_lookalikes([Item { body: cup, lid: cup }]) fails NameTaken { name: "Cup" }
  var list = small_list()
  expect list.put(Item { body: cup, lid: Part { ..foil, name: "CUP" } }, yoghurt) fails NameTaken {
    name: "CUP",
  }
}

fn named(name: Name) -> Part { Part { ..bag, name } }

test "a new list is refused for a repeated name before one that only looks alike" {
  names: List<Name> = ["Jam jar", "JAM  JAR", "Tin", "TIN", "tin"]
  items = names.map(name => Item { body: named(name) })
  expect Catalog.refusing_lookalikes(items) fails NameTaken { name: "TIN" }
  expect Catalog.refusing_lookalikes(items[..3]) fails NameTaken { name: "JAM  JAR" }
}

test "a refused object is told the first name in its way, or else which of its own names clash" {
  (item, blamed) = each(
    (Item { body: named("BRUSH"), lid: named("brush"), sleeve: named("BAG") }, "Bag"),
    (Item { body: named("Jam jar"), lid: named("JAM  JAR"), sleeve: named("jam jar") }, "jam jar"),
    (Item { body: named("Tin"), lid: named("Jam jar"), sleeve: named("JAM  JAR") }, "Jam jar"),
  )
  var list = list_of([Item { body: bag }, yoghurt, Item { body: brush }])
  expect list.put(item, each(none, some(yoghurt))) fails NameTaken { name: blamed }
  expect list.insert(item, 1) fails NameTaken { name: blamed }
}

test "an edited object keeps its place, and a new one goes last" {
  var list = list_of([Item { body: bag }, yoghurt])
  list.put(Item { body: Part { ..bag, name: "Sack" } }, Item { body: bag })
  list.put(Item { body: brush }, none)
  expect list.parts.map(part => part.name).join(" ") == "Sack Cup Foil Band Brush"
}

test "a removed object takes its lid and its sleeve with it" {
  var list = list_of([Item { body: bag }, yoghurt])
  list.remove(yoghurt)
  expect list.parts == [bag]
}
