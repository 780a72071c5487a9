// The cooperative's list, which alone decides where a part belongs.
import unicode
import ./waste { Item, Part }

// No two parts have the same name, even in other capitals, so each has exactly one bin.
pub type Catalog { pub readonly items: List<Item>, pub readonly parts: List<Part> }
  claim @parts == @items.flat_map(item => item.parts())
  claim has_distinct_names(@parts)

spec fn has_distinct_names(parts: [Part]) -> Bool {
  every later in 0..parts.size {
    every earlier in 0..later {
      unicode.name_key(parts[earlier].name) != unicode.name_key(parts[later].name)
    }
  }
}

// A page shows a run of spaces as one, and doesn't show a soft hyphen and its like at all.
fn as_shown(name: Str) -> Text {
  var visible = ""
  for character in unicode.name_key(name).chars {
    if not unicode.is_default_ignorable(character) { visible.push_char(character) }
  }

  unicode.words(visible).join(" ")
}

spec fn can_tell_apart(parts: [Part]) -> Bool {
  has_distinct_names(parts) and every later in 0..parts.size {
    every earlier in 0..later { as_shown(parts[earlier].name) != as_shown(parts[later].name) }
  }
}

// `parts` includes the part itself.
spec fn has_lookalike(part: Part, parts: [Part]) -> Bool {
  parts.count(other => as_shown(other.name) == as_shown(part.name)) > 1
}

// Whether these objects, which include the item, can be a list once it has been put in.
pub spec fn admits(items: [Item], item: Item) -> Bool {
  parts = items.flat_map(it => it.parts())
  has_distinct_names(parts) and item.parts().all(part => not has_lookalike(part, parts))
}

// If the other objects have parts that are in the item's way, `name` is exactly one of theirs.
pub spec fn is_fair_to_blame(name: Str, item: Item, others: [Item]) -> Bool {
  in_the_way = others
    .flat_map(it => it.parts())
    .filter(other => item.parts().any(part => as_shown(part.name) == as_shown(other.name)))
  in_the_way.is_empty() or in_the_way.any(other => other.name == name)
}

pub data NameTaken { name: Text }

// To a resident, two names that only differ in what isn't shown would be one part with two bins.
pub fn Catalog.of(take items: List<Item>) -> Catalog {
  claim succeeds == can_tell_apart(items.flat_map(item => item.parts()))
  claim if succeeds { result.items == items }

  list = Catalog.restore(items)
  shown = list.parts.map(part => as_shown(part.name))
  var seen = Set<Text>()
  for at, name in shown {
    invariant every other: Text { seen.has(other) == shown[..at].has(other) }
    invariant every later in 0..at {
      every earlier in 0..later { shown[earlier] != shown[later] }
    }

    if not seen.add(name) { fail NameTaken { name: list.parts[at].name } }
  }

  list
}

// This allows names that look alike, since a list that was saved with some must stay readable.
fn Catalog.restore(take items: List<Item>) -> Catalog {
  claim succeeds == has_distinct_names(items.flat_map(item => item.parts()))
  claim if succeeds { result.items == items }

  parts = items.flat_map(item => item.parts())
  keys = parts.map(part => unicode.name_key(part.name))
  for at, key in keys {
    if keys[..at].has(key) { fail NameTaken { name: parts[at].name } }
  }

  Catalog { items, parts }
}

pub fn Catalog.part(self, name: Str) -> Part? {
  claim if result is some(found) { @parts.has(found) and found.name == name }
  claim every part in @parts {
    if part.name == name { result == part }
  }

  @parts.first_where(part => part.name == name)
}

// An object is known by its body's name, so no two objects have the same one.
pub proof fn objects_are_distinct(items: [Item]) {
  require has_distinct_names(items.flat_map(item => item.parts()))
  claim every later in 0..items.size {
    every earlier in 0..later { items[earlier].body.name != items[later].body.name }
  }

  if items.is_empty() { return }
  rest = items[..items.size - 1]
  prove every item in rest { rest.flat_map(it => it.parts()).has(item.body) }
  objects_are_distinct(rest)
}

// The object of exactly this name. A lid or a sleeve isn't one.
pub fn Catalog.item(self, name: Str) -> Item? { @items.first_where(item => item.body.name == name) }

pub proof fn Catalog.finds(self, item: Item) {
  claim if @items.has(item) { @item(item.body.name) == item }

  objects_are_distinct(@items)
}

// The object that has a part of this name.
pub fn Catalog.item_with(self, name: Str) -> Item? {
  claim (result is none) == (@part(name) is none)
  claim if result is some(item) { @items.has(item) and item.parts().any(it => it.name == name) }

  @items.first_where(item => item.parts().any(part => part.name == name))
}

// The object that was to be edited or removed is no longer on the list as it was shown.
pub data Outdated { name: Text }

// Puts `item` in the place of `replacing`, or with none, at the end.
pub fn Catalog.put(edit self, item: Item, replacing: Item?) {
  claim if fails { identical(self, old self) } else { @items.has(item) }

  // Nothing is lost but what the caretaker was looking at, and an edit never adds an object.
  claim every other in old @items { replacing == other or @items.has(other) }
  claim if replacing is not none { @items.size == old @items.size }

  // Nothing else changes, and an edit is only refused if it's outdated or for a name of its own.
  spec wanted = match (old @items).find_where(other => replacing == other) {
    some(at) => (old @items).with_item_at(at, item)
    none => old @items + [item]
  }

  spec parts = wanted.flat_map(it => it.parts())
  claim succeeds
    == ((if replacing is some(original) { old @items.has(original) })
      and has_distinct_names(parts)
      and item.parts().all(part => not has_lookalike(part, parts)))
  claim if succeeds { @items == wanted }
  claim if fails NameTaken(taken) {
    is_fair_to_blame(taken.name, item, (old @items).filter(other => replacing != other))
  }

  var items = @items
  match replacing {
    some(original) => {
      at = items.find(original) else fail Outdated { name: original.body.name }
      items[at] = item
    }
    none => items.push(item)
  }

  self = Catalog.admitting(item, items) catch NameTaken(taken) {
    fail taken.as_spelled_in(@items.filter(other => replacing != other), item)
  }
}

// Adds `item` with `at` objects before it.
pub fn Catalog.insert(edit self, item: Item, at: Size) {
  require at <= @items.size

  spec wanted = (old @items)[..at] + [item] + (old @items)[at..]
  claim succeeds == admits(wanted, item)
  claim if fails { identical(self, old self) } else { @items == wanted }
  claim if fails NameTaken(taken) { is_fair_to_blame(taken.name, item, old @items) }

  var items = @items
  items.insert(at, item)
  self = Catalog.admitting(item, items) catch NameTaken(taken) {
    fail taken.as_spelled_in(@items, item)
  }
}

// Names the part of another object that's in the item's way. With none, two of its own parts clash.
fn NameTaken.as_spelled_in(self, others: [Item], item: Item) -> NameTaken {
  claim is_fair_to_blame(result.name, item, others)

  wanted = item.parts().map(part => as_shown(part.name))
  in_the_way = others.flat_map(it => it.parts()).first_where(it => wanted.has(as_shown(it.name)))
  NameTaken { name: in_the_way?.name else @name }
}

// `items` includes the item. Other names may look alike in an older list, and that's no reason to
// refuse this object.
fn Catalog.admitting(item: Item, take items: List<Item>) -> Catalog {
  claim succeeds == admits(items, item)
  claim if succeeds { result.items == items }

  edited = Catalog.restore(items)
  for part in item.parts() {
    shown = as_shown(part.name)
    if edited.parts.count(other => as_shown(other.name) == shown) > 1 {
      fail NameTaken { name: part.name }
    }
  }

  edited
}

pub fn Catalog.remove(edit self, item: Item) {
  // Only what the caretaker was looking at goes, so that's all that Undo has to bring back.
  claim succeeds == old @items.has(item)
  claim @items == (old @items).filter(other => other != item)

  if not @items.has(item) { fail Outdated { name: item.body.name } }
  self = Catalog.restore(@items.filter(other => other != item)) catch _ {
    panic("removing an object can't repeat a name")
  }
}

pub Catalog is StandIn {
  rejection = "must name each part once"

  fn stand_in(self) -> List<Item> { @items }

  fn from_stand_in(take items: List<Item>) -> Catalog? {
    claim (result is not none) == has_distinct_names(items.flat_map(item => item.parts()))
    claim if result is some(list) { list.items == items }

    Catalog.restore(items) catch _ { return none }
  }
}
