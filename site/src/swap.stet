// Reverting one object of an own list to what's published, and undoing that.
import ./catalog { Catalog, Outdated }
import ./waste { Item, Name }

// One version of an object gives way to another. A version is none if its list has no such object.
pub type Swap {
  pub readonly name: Name,
  before: Item?,
  after: Item?,
  // Where the own list had the object, so that Undo can put it back there.
  place: Size?,
}
  claim @before is not none or @after is not none
  claim if @before is some(item) { item.body.name == @name }
  claim if @after is some(item) { item.body.name == @name }

// What “Revert” does on the row of this part, or none if neither list has the part.
pub fn Swap.reverting(part_name: Str, own: Catalog, published: Catalog) -> Swap? {
  // The object is the one that has the part in the own list, or failing that, in the published one.
  claim (result is none) == (own.part(part_name) is none and published.part(part_name) is none)
  claim if result is some(it) {
    it.before == own.item(it.name)
      and it.after == published.item(it.name)
      and it.place == own.items.find_where(item => item.body.name == it.name)
      and (if own.part(part_name) is none { it.after } else { it.before }) is some(item)
      and item.parts().any(part => part.name == part_name)
  }

  holder = try (own.item_with(part_name) else published.item_with(part_name))
  name = holder.body.name
  proof own.finds(holder)

  Swap {
    name,
    before: own.item(name),
    after: published.item(name),
    place: own.items.find_where(item => item.body.name == name),
  }
}

pub fn Swap.reversed(self) -> Swap { Swap { ..self, before: @after, after: @before } }

spec fn others(list: Catalog, name: Str) -> List<Item> {
  list.items.filter(item => item.body.name != name)
}

// An object keeps its place. One that's not on the list goes back to its place if it had one and
// that's still there, and otherwise goes last.
spec fn Swap.applied_to(self, items: [Item]) -> List<Item> {
  item = @after else return items.filter(it => it.body.name != @name)
  if items.find_where(it => it.body.name == @name) is some(at) {
    return items.with_item_at(at, item)
  }

  at = min(@place else items.size, items.size)
  items[..at] + [item] + items[at..]
}

pub fn Swap.apply(self, edit list: Catalog) {
  // No other object is changed, lost or added, and they stay in their order.
  claim others(list, @name) == others(old list, @name)

  // The object is then just the one version, and no version but the expected one is ever lost.
  claim if fails {
    identical(list, old list)
  } else {
    list.item(@name) == @after and (old list).item(@name) == @before
  }

  spec wanted = @applied_to(old list.items)
  claim if succeeds { list.items == wanted }
  claim succeeds
    == ((old list).item(@name) == @before
      and (if @after is some(item) { catalog.admits(wanted, item) }))

  if list.item(@name) != @before { fail Outdated { name: @name } }
  match (@before, @after, @place) {
    (none, some(item), some(at)) if at < list.items.size => list.insert(item, at)
    (_, some(item), _) => list.put(item, @before)
    (some(item), none, _) => {
      prove every it in list.items { (it == item) == (it.body.name == @name) } by { list.finds(it) }
      list.remove(item)
    }
    (none, none, _) => panic("one of the lists has the object")
  }
}

// Undo straight after Revert gives back the very list that the caretaker had.
pub proof fn undo_restores(part_name: Str, own: Catalog, published: Catalog) {
  claim if Swap.reverting(part_name, own, published) is some(it) {
    it.reversed().applied_to(it.applied_to(own.items)) == own.items
  }

  swap = Swap.reverting(part_name, own, published) else return
  (items, name) = (own.items, swap.name)
  catalog.objects_are_distinct(items)
  if items.find_where(it => it.body.name == name) is some(at) {
    // Taking the object out leaves just what was in front of it and behind it.
    prove swap.before == items[at] and swap.place == at
    (front, back) = (items[..at], items[at + 1..])
    filter_all(front, it => it.body.name != name)
    filter_all(back, it => it.body.name != name)
    if swap.after is some(item) {
      prove items.with_item_at(at, item).find_where(it => it.body.name == name) == at
    }
  } else {
    filter_all(items, it => it.body.name != name)
  }
}
