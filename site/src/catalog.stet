// The cooperative's list, which alone decides where a part belongs.
import unicode
import ./waste { Item, Part }

// No two parts have the same name, even in other capitals, so each has exactly one bin.
pub type Catalog { pub readonly items: List<Item>, pub readonly parts: List<Part> }
  claim @parts == @items.flat_map(item => item.parts())
  claim has_distinct_names(@parts)

spec fn has_distinct_names(parts: [Part]) -> Bool {
  every later in 0..parts.size {
    every earlier in 0..later {
      unicode.name_key(parts[earlier].name) != unicode.name_key(parts[later].name)
    }
  }
}

// A page shows a run of spaces as one, and doesn't show a soft hyphen and its like at all.
fn as_shown(name: Str) -> Text {
  var visible = ""
  for character in unicode.name_key(name).chars {
    if not unicode.is_default_ignorable(character) { visible.push_char(character) }
  }

  unicode.words(visible).join(" ")
}

spec fn can_tell_apart(parts: [Part]) -> Bool {
  has_distinct_names(parts) and every later in 0..parts.size {
    every earlier in 0..later { as_shown(parts[earlier].name) != as_shown(parts[later].name) }
  }
}

// `parts` includes the part itself.
spec fn has_lookalike(part: Part, parts: [Part]) -> Bool {
  parts.count(other => as_shown(other.name) == as_shown(part.name)) > 1
}

// Whether these objects, which include the item, can be a list once it has been put in.
pub spec fn admits(items: [Item], item: Item) -> Bool {
  parts = items.flat_map(it => it.parts())
  has_distinct_names(parts) and item.parts().all(part => not has_lookalike(part, parts))
}

// If the other objects have parts that are in the item's way, `name` is exactly one of theirs.
pub spec fn is_fair_to_blame(name: Str, item: Item, others: [Item]) -> Bool {
  in_the_way = others
    .flat_map(it => it.parts())
    .filter(other => item.parts().any(part => as_shown(part.name) == as_shown(other.name)))
  in_the_way.is_empty() or in_the_way.any(other => other.name == name)
}

pub data NameTaken { name: Text }

// The positions of two keys that are the same.
data Repeat { first: Size, again: Size }

fn first_repeat(keys: [Text]) -> Repeat? {
  claim (result is none) == every later in 0..keys.size {
    every earlier in 0..later { keys[earlier] != keys[later] }
  }

  claim if result is some(it) {
    it.first < it.again < keys.size and keys[it.first] == keys[it.again]
  }

  var seen = Map<Text, Size>()
  for at, key in keys {
    invariant every other: Text { seen.has(other) == keys[..at].has(other) }
    invariant every other, first in seen { first < at and keys[first] == other }

    if seen.get(key) is some(first) { return Repeat { first, again: at } }
    seen[key] = at
  }

  none
}

// No list may repeat a name. Of the three ways to make one, this refuses nothing else, since a list
// that was saved with look-alikes must stay readable.
fn Catalog.allowing_lookalikes(take items: List<Item>) -> Catalog {
  claim succeeds == has_distinct_names(items.flat_map(item => item.parts()))
  claim if succeeds { result.items == items }

  parts = items.flat_map(item => item.parts())
  if first_repeat(parts.map(part => unicode.name_key(part.name))) is some(repeat) {
    fail NameTaken { name: parts[repeat.again].name }
  }

  Catalog { items, parts }
}

// For a new list. To a resident, two names that look alike would be one part with two bins.
pub fn Catalog.refusing_lookalikes(take items: List<Item>) -> Catalog {
  claim succeeds == can_tell_apart(items.flat_map(item => item.parts()))
  claim if succeeds { result.items == items }

  list = Catalog.allowing_lookalikes(items)
  if first_repeat(list.parts.map(part => as_shown(part.name))) is some(repeat) {
    fail NameTaken { name: list.parts[repeat.again].name }
  }

  list
}

// For an edit, which puts one object between others. A pair of look-alikes elsewhere in an older
// list is no reason to refuse it.
fn Catalog.refusing_lookalikes_of(item: Item, front: [Item], back: [Item]) -> Catalog {
  claim succeeds == admits(front + [item] + back, item)
  claim if succeeds { result.items == front + [item] + back }
  claim if fails NameTaken(taken) { is_fair_to_blame(taken.name, item, front + back) }

  proof lookalike_is_own_or_other(item, front, back)
  own = item.parts()
  shown = own.map(part => as_shown(part.name))
  others = (front + back).flat_map(it => it.parts())
  if others.first_where(other => shown.has(as_shown(other.name))) is some(in_the_way) {
    fail NameTaken { name: in_the_way.name }
  }

  // Only the object's own parts can still clash, with each other.
  prove others.all(other => not own.any(part => as_shown(part.name) == as_shown(other.name)))
  list = Catalog.allowing_lookalikes(front + [item] + back)
  if first_repeat(shown) is some(repeat) { fail NameTaken { name: own[repeat.first].name } }

  list
}

proof fn lookalike_is_own_or_other(item: Item, front: [Item], back: [Item]) {
  spec parts = (front + [item] + back).flat_map(it => it.parts())
  spec others = (front + back).flat_map(it => it.parts())
  claim every part in item.parts() {
    has_lookalike(part, parts)
      == (has_lookalike(part, item.parts())
        or others.any(it => as_shown(it.name) == as_shown(part.name)))
  }

  prove every part in item.parts() {
    parts.count(it => as_shown(it.name) == as_shown(part.name))
      == item.parts().count(it => as_shown(it.name) == as_shown(part.name))
        + others.count(it => as_shown(it.name) == as_shown(part.name))
  }
}

pub fn Catalog.part(self, name: Str) -> Part? {
  claim if result is some(found) { @parts.has(found) and found.name == name }
  claim every part in @parts {
    if part.name == name { result == part }
  }

  @parts.first_where(part => part.name == name)
}

// An object is known by its body's name, so no two objects have the same one.
pub proof fn objects_are_distinct(items: [Item]) {
  require has_distinct_names(items.flat_map(item => item.parts()))
  claim every later in 0..items.size {
    every earlier in 0..later { items[earlier].body.name != items[later].body.name }
  }

  if items.is_empty() { return }
  rest = items[..items.size - 1]
  prove every item in rest { rest.flat_map(it => it.parts()).has(item.body) }
  objects_are_distinct(rest)
}

// The object of exactly this name. A lid or a sleeve isn't one.
pub fn Catalog.item(self, name: Str) -> Item? { @items.first_where(item => item.body.name == name) }

pub proof fn Catalog.finds(self, item: Item) {
  claim if @items.has(item) { @item(item.body.name) == item }

  objects_are_distinct(@items)
}

// The object that has a part of this name.
pub fn Catalog.item_with(self, name: Str) -> Item? {
  claim (result is none) == (@part(name) is none)
  claim if result is some(item) { @items.has(item) and item.parts().any(it => it.name == name) }

  @items.first_where(item => item.parts().any(part => part.name == name))
}

// The object that was to be edited or removed is no longer on the list as it was shown.
pub data Outdated { name: Text }

// Puts `item` in the place of `replacing`, or with none, at the end.
pub fn Catalog.put(edit self, item: Item, replacing: Item?) {
  claim if fails { identical(self, old self) } else { @items.has(item) }

  // Nothing is lost but what the caretaker was looking at, and an edit never adds an object.
  claim every other in old @items { replacing == other or @items.has(other) }
  claim if replacing is not none { @items.size == old @items.size }

  // Nothing else changes, and an edit is only refused if it's outdated or for a name of its own.
  spec wanted = match (old @items).find_where(other => replacing == other) {
    some(at) => (old @items).with_item_at(at, item)
    none => old @items + [item]
  }

  claim succeeds
    == ((if replacing is some(original) { old @items.has(original) }) and admits(wanted, item))
  claim if succeeds { @items == wanted }
  claim if fails NameTaken(taken) {
    is_fair_to_blame(taken.name, item, (old @items).filter(other => replacing != other))
  }

  original = replacing else return @insert(item, @items.size)
  at = @items.find(original) else fail Outdated { name: original.body.name }
  (front, back) = (@items[..at], @items[at + 1..])
  prove @items.filter(other => replacing != other) == front + back by {
    objects_are_distinct(@items)
    filter_all(front, other => replacing != other)
    filter_all(back, other => replacing != other)
  }

  self = Catalog.refusing_lookalikes_of(item, front, back)
}

// Adds `item` with `at` objects before it.
pub fn Catalog.insert(edit self, item: Item, at: Size) {
  require at <= @items.size

  spec wanted = (old @items)[..at] + [item] + (old @items)[at..]
  claim succeeds == admits(wanted, item)
  claim if fails { identical(self, old self) } else { @items == wanted }
  claim if fails NameTaken(taken) { is_fair_to_blame(taken.name, item, old @items) }

  self = Catalog.refusing_lookalikes_of(item, @items[..at], @items[at..])
}

pub fn Catalog.remove(edit self, item: Item) {
  // Only what the caretaker was looking at goes, so that's all that Undo has to bring back.
  claim succeeds == old @items.has(item)
  claim @items == (old @items).filter(other => other != item)

  if not @items.has(item) { fail Outdated { name: item.body.name } }
  self = Catalog.allowing_lookalikes(@items.filter(other => other != item)) catch _ {
    panic("removing an object can't repeat a name")
  }
}

pub Catalog is StandIn {
  rejection = "must name each part once"

  fn stand_in(self) -> List<Item> { @items }

  fn from_stand_in(take items: List<Item>) -> Catalog? {
    claim (result is not none) == has_distinct_names(items.flat_map(item => item.parts()))
    claim if result is some(list) { list.items == items }

    Catalog.allowing_lookalikes(items) catch _ { return none }
  }
}
