import ./comparison
import ./examples { bag, band, brush, cup, duck, foil, list_of, yoghurt }
import ./waste { Part }

const plain_bag = Item { body: bag }
const plain_brush = Item { body: brush }
const plain_duck = Item { body: duck }
const black_bag = Item { body: Part { ..bag, bin: :black } }

fn swap_for(part_name: Str, own: Catalog, published: List<Item>) -> Swap {
  Swap.reverting(part_name, own, list_of(published)) else panic("neither list has {part_name}")
}

// The own list after Revert, which Undo has to turn back into just what it was.
fn reverted(part_name: Str, own: List<Item>, published: List<Item>) -> List<Item> {
  var list = list_of(own)
  swap = swap_for(part_name, list, published)
  undo = swap.apply(edit list)
  items = copy list.items
  _ = undo.apply(edit list)
  expect list.items == own
  items
}

test "an object that both lists have becomes as published, whole and in its place" {
  mine = Item { body: Part { ..cup, note: "Rinse it." }, lid: duck }
  expect reverted(each("Cup", "Duck", "Foil", "Band"), [black_bag, mine, plain_brush], [yoghurt])
    == [black_bag, yoghurt, plain_brush]
}

test "an object that only the own list has is removed, and one that's only published goes last" {
  expect reverted("Foil", [black_bag, yoghurt, plain_duck], [plain_bag]) == [black_bag, plain_duck]
  expect reverted("Band", [black_bag], [yoghurt, plain_bag]) == [black_bag, yoghurt]
  expect reverted("Bag", [plain_bag], [yoghurt]).is_empty()
  expect reverted("Cup", [], [yoghurt]) == [yoghurt]
}

test "a part that has become an object is reverted as that object" {
  own = [Item { ..yoghurt, lid: none }, Item { body: foil }]
  expect reverted("Foil", own, [yoghurt]) == own[..1]
}

test "objects go by their exact names, and no name can be given twice" {
  shouted = Item { body: Part { ..bag, name: "BAG" } }
  expect reverted("BAG", [shouted], [plain_bag]).is_empty()
  expect reverted("Bag", [shouted], [plain_bag]) fails NameTaken { name: "BAG" }
}

test "a lid isn't taken away from another object" {
  own = [Item { ..yoghurt, lid: none }, Item { body: bag, lid: foil }]
  expect reverted("Cup", own, [yoghurt, plain_bag]) fails NameTaken { name: "Foil" }
  expect reverted("Foil", own, [yoghurt, plain_bag]) == [own[0], plain_bag]
}

test "Undo keeps later edits of other objects, even if they leave no such place" {
  var list = list_of([plain_bag, plain_duck, plain_brush])
  swap = swap_for("Brush", list, [plain_bag])
  undo = swap.apply(edit list)
  list.remove(plain_duck)
  list.put(black_bag, plain_bag)
  _ = undo.apply(edit list)
  expect list.items == [black_bag, plain_brush]
}

test "Undo doesn't drop a later edit of the same object" {
  var list = list_of(each([black_bag], []))
  swap = swap_for("Bag", list, [plain_bag])
  undo = swap.apply(edit list)
  list.put(Item { body: bag, sleeve: band }, plain_bag)
  expect undo.apply(edit list) fails Outdated { name: "Bag" }
}

// Every list of up to two objects from these, whose names meet in each role.
fn small_lists() -> List<Catalog> {
  objects = [
    plain_bag,
    black_bag,
    Item { body: bag, lid: foil },
    Item { body: bag, sleeve: cup },
    Item { body: cup },
    Item { body: cup, lid: foil },
    Item { body: foil },
  ]
  var lists: List<List<Item>> = [[]]
  for first in objects {
    lists.push([first])
    for second in objects { lists.push([first, second]) }
  }

  lists.filter_map(items => Catalog.from_stand_in(items))
}

// Revert as README.md has it, with no thought for names that are taken.
fn modeled(difference: comparison.Difference, own: Catalog, published: Catalog) -> List<Item> {
  row = match difference {
    :added(it) | :changed(_, it) | :removed(it) => it
  }

  name: Text = if row.role == :body { row.name } else { row.on }
  theirs = published.items.filter(it => it.body.name == name)
  if own.items.all(it => it.body.name != name) { return own.items + theirs }
  own.items.flat_map(it => if it.body.name == name { theirs } else { [it] })
}

test "each difference between two small lists is reverted as modeled, unless a name clashes" {
  lists = small_lists()
  for own in lists {
    for published in lists {
      for difference in comparison.differences(own, published) {
        wanted = modeled(difference, own, published)
        expect wanted != own.items
        if Catalog.from_stand_in(wanted) is none {
          expect reverted(difference.name(), own.items, published.items) fails NameTaken { .. }
        } else {
          expect reverted(difference.name(), own.items, published.items) == wanted
        }
      }
    }
  }
}
