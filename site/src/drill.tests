import ./examples { answer, bag, brush, cup, foil, plastic_is_yellow, small_list, with_new_bin }
import ./waste { Item }

fn yoghurt_then_bag() -> Drill {
  var drill = Drill()
  drill.begin(none, ["Cup", "Bag"])
  drill
}

fn counter(drill: Drill, list: Catalog = small_list()) -> List<Text> {
  drill.round.pieces(list)
    .map(it => if it.is_attached { "+{it.part.name}" } else { "{it.part.name}" })
}

test "an object can't be thrown until its lid and its sleeve are off" {
  var drill = yoghurt_then_bag()
  expect counter(drill) == ["Cup", "+Foil", "+Band"]
  expect drill.throw(small_list(), "Cup", :yellow) fails :still_covered(:lid)
  drill.throw(small_list(), "Foil", :black)
  expect drill.throw(small_list(), "Cup", :yellow) fails :still_covered(:sleeve)
  drill.pull_off("Band")
  drill.throw(small_list(), "Cup", :yellow)
  expect counter(drill) == ["Band"]
  expect drill.answers(small_list()) == [answer(foil, :black), answer(cup, :yellow)]
}

test "only what's on the counter can be thrown, and only once" {
  var drill = yoghurt_then_bag()
  expect drill.throw(small_list(), "Bag", :yellow) fails :not_on_counter
  drill.throw(small_list(), "Foil", :yellow)
  expect drill.throw(small_list(), "Foil", :blue) fails :not_on_counter
}

test "undo brings a part back, even from the previous object, but not from an earlier round" {
  var drill = yoghurt_then_bag()
  for name in ["Foil", "Band", "Cup"] { drill.throw(small_list(), name, :yellow) }
  expect counter(drill) == ["Bag"]
  drill.undo()
  drill.undo()
  expect counter(drill) == ["Cup", "Band"]
  drill.begin(none, ["Bag"])
  drill.undo()
  expect drill.answers(small_list()) == [answer(foil, :yellow)]
}

test "the list as it is now decides what was right" {
  var drill = Drill(), list = small_list()
  drill.begin(none, ["Brush"])
  drill.throw(list, "Brush", :yellow)
  expect drill.answers(list).map(it => it.is_right()) == [false]
  yellow_brush = Item { body: Part { ..brush, bin: :yellow } }
  list.put(yellow_brush, Item { body: brush })
  expect drill.answers(list).map(it => it.is_right()) == [true]
  list.remove(yellow_brush)
  expect drill.answers(list).is_empty()
}

test "a counterexample is skipped once the list agrees with the rule" {
  var drill = Drill(), list = small_list()
  drill.begin(plastic_is_yellow, ["Brush", "Duck"])
  expect counter(drill, list: list) == ["Brush"]
  list.put(Item { body: Part { ..brush, bin: :yellow } }, Item { body: brush })
  expect counter(drill, list: list) == ["Duck"]
  drill.throw(list, "Duck", :black)
  expect counter(drill, list: list).is_empty() and not drill.can_undo()
}

test "a lid that's listed after its object was thrown arrives by itself" {
  var drill = Drill(), list = small_list()
  drill.begin(none, ["Bag"])
  drill.throw(list, "Bag", :yellow)
  list.put(Item { body: bag, lid: Part { ..foil, name: "Clip" } }, Item { body: bag })
  expect counter(drill, list: list) == ["Clip"]
}

fn throw_alone(edit drill: Drill, list: Catalog, name: Str, chosen: Bin) {
  drill.begin(none, ["{name}"])
  drill.throw(list, name, chosen)
}

fn moved_parts(drill: Drill, list: Catalog) -> List<Text> {
  drill.moved(list).map(part => "{part.name} {part.bin.name}")
}

test "a part has moved if its bin isn't what it was at its latest throw, whatever was chosen" {
  var drill = Drill()
  for name in ["Duck", "Tub", "Bag"] { throw_alone(edit drill, small_list(), name, :blue) }
  expect moved_parts(drill, small_list()).is_empty()
  var list = small_list()
  for name in ["Duck", "Bag", "Brush"] { list = with_new_bin(list, name, :blue) }
  expect moved_parts(drill, list) == ["Bag blue", "Duck blue"]

  throw_alone(edit drill, list, "Duck", :black)
  expect moved_parts(drill, list) == ["Bag blue"]
  expect moved_parts(drill, small_list()) == ["Duck black"]
  drill.undo()
  expect moved_parts(drill, list) == ["Bag blue", "Duck blue"]
  list.remove(Item { body: Part { ..bag, bin: :blue } })
  expect moved_parts(drill, list) == ["Duck blue"]
}
