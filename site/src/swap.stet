// Reverting one object of an own list to what's published, and undoing that.
import ./catalog { Catalog, Outdated }
import ./waste { Item, Name }

// One version of an object gives way to another. A version is none if its list has no such object.
pub type Swap {
  pub readonly name: Name,
  before: Item?,
  after: Item?,
  // Where the own list had the object, so that Undo can put it back there.
  place: Size?,
}

// What “Revert” does on the row of this part, or none if neither list has the part.
pub fn Swap.reverting(part_name: Str, own: Catalog, published: Catalog) -> Swap? {
  name = (try (own.item_with(part_name) else published.item_with(part_name))).body.name
  Swap {
    name,
    before: own.item(name),
    after: published.item(name),
    place: own.items.find_where(item => item.body.name == name),
  }
}

pub fn Swap.reversed(self) -> Swap { Swap { ..self, before: @after, after: @before } }

pub fn Swap.apply(self, edit list: Catalog) {
  if list.item(@name) != @before { fail Outdated { name: @name } }
  match (@before, @after, @place) {
    (none, some(item), some(at)) if at < list.items.size => list.insert(item, at)
    (_, some(item), _) => list.put(item, @before)
    (some(item), none, _) => list.remove(item)
    (none, none, _) => panic("one of the lists has the object")
  }
}
