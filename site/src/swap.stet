// Removing one object of a list or reverting it to what's published, and undoing either.
import ./catalog { Catalog, NameTaken, Outdated }
import ./waste { Item, Name }

// One version of an object gives way to another. A version is none if its list has no such object.
pub type Swap {
  pub readonly name: Name,
  before: Item?,
  after: Item?,
  // For an Undo, where the list had the object, so that it can go back there.
  place: Size? = none,
}
  claim @before is not none or @after is not none
  claim if @before is some(item) { item.body.name == @name }
  claim if @after is some(item) { item.body.name == @name }

pub fn Swap.removing(item: Item) -> Swap {
  claim result.before == item and result.after is none

  Swap { name: item.body.name, before: item, after: none }
}

// What “Revert” does on the row of this part, or none if neither list has the part.
pub fn Swap.reverting(part_name: Str, own: Catalog, published: Catalog) -> Swap? {
  // The object is the one that has the part in the own list, or failing that, in the published one.
  claim (result is none) == (own.part(part_name) is none and published.part(part_name) is none)
  claim if result is some(it) {
    it.before == own.item(it.name)
      and it.after == published.item(it.name)
      and it.place is none
      and (if own.part(part_name) is none { it.after } else { it.before }) is some(item)
      and item.parts().any(part => part.name == part_name)
  }

  holder = try (own.item_with(part_name) else published.item_with(part_name))
  name = holder.body.name
  proof own.finds(holder)

  Swap { name, before: own.item(name), after: published.item(name) }
}

// `list` is the one that this swap is about to change.
fn Swap.reversed(self, list: Catalog) -> Swap {
  place = list.items.find_where(item => item.body.name == @name)
  Swap { name: @name, before: @after, after: @before, place }
}

spec fn others(list: Catalog, name: Str) -> List<Item> {
  list.items.filter(item => item.body.name != name)
}

// An object keeps its place. One that's not on the list goes back to its place if it had one and
// that's still there, and otherwise goes last.
spec fn Swap.applied_to(self, items: [Item]) -> List<Item> {
  item = @after else return items.filter(it => it.body.name != @name)
  if items.find_where(it => it.body.name == @name) is some(at) {
    return items.with_item_at(at, item)
  }

  at = min(@place else items.size, items.size)
  items[..at] + [item] + items[at..]
}

// Returns the swap that undoes this one.
pub fn Swap.apply(self, edit list: Catalog) -> Swap {
  // No other object is changed, lost or added, and they stay in their order.
  claim others(list, @name) == others(old list, @name)

  // The object is then just the one version, and no version but the expected one is ever lost.
  claim if fails {
    identical(list, old list)
  } else {
    list.item(@name) == @after and (old list).item(@name) == @before
  }

  spec wanted = @applied_to(old list.items)
  claim if succeeds { list.items == wanted }
  claim succeeds
    == ((old list).item(@name) == @before
      and (if @after is some(item) { catalog.admits(wanted, item) }))
  claim if fails NameTaken(taken) {
    @after is some(item) and catalog.is_fair_to_blame(taken.name, item, others(old list, @name))
  }

  // Undo straight afterwards gives back the same objects in the same order.
  claim if succeeds {
    (result.name, result.before, result.after) == (@name, @after, @before)
      and result.applied_to(list.items) == old list.items
  }

  if list.item(@name) != @before { fail Outdated { name: @name } }
  undo = @reversed(list)
  proof undo_restores(self, list)
  prove every it in list.items { (@before == it) == (it.body.name == @name) } by { list.finds(it) }
  prove others(list, @name) == list.items.filter(other => @before != other)
  match (@before, @after, @place) {
    (none, some(item), some(at)) if at < list.items.size => list.insert(item, at)
    (_, some(item), _) => list.put(item, @before)
    (some(item), none, _) => list.remove(item)
    (none, none, _) => panic("one of the lists has the object")
  }

  undo
}

proof fn undo_restores(swap: Swap, list: Catalog) {
  require list.item(swap.name) == swap.before
  claim swap.reversed(list).applied_to(swap.applied_to(list.items)) == list.items

  (items, name) = (list.items, swap.name)
  catalog.objects_are_distinct(items)
  if items.find_where(it => it.body.name == name) is some(at) {
    // Taking the object out leaves just what was in front of it and behind it.
    prove swap.before == items[at] and swap.reversed(list).place == at
    (front, back) = (items[..at], items[at + 1..])
    filter_all(front, it => it.body.name != name)
    filter_all(back, it => it.body.name != name)
  }
}
