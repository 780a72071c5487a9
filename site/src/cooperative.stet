// The list that's in use: this browser's own, else the published one, else the sample.
import json { Json }
import storage
import ./catalog { Catalog }
import ./comparison { Difference }
import ./list_file
import ./published
import ./swap { Swap }
import ./waste { Item }

// `own` is none until the caretaker changes something.
data Saved { own: Catalog? = none }
Saved is Json

fn Saved.current(self, published_list: Catalog?) -> Catalog {
  @own else published_list else list_file.sample()
}

const storage_key = "list"

live store = storage.slot(storage_key, Saved {})

pub live list = @store.value.current(published.list)
pub live has_own = @store.value.own is not none
pub live is_sample = not @has_own and not published.is_known
pub live is_unreadable = @store.is_unreadable

pub live differences: List<Difference> = match (@store.value.own, published.list) {
  (some(own), some(published_list)) => comparison.differences(own, published_list)
  else => []
}

// The sample is held back while the cooperative's list may be on its way.
pub live is_loading = @is_sample and published.is_awaited

// Every screen calls the list by this, so that none can pass the sample off as the cooperative's.
pub live list_title: Text = if @is_sample { "The sample list" } else { "The cooperative’s list" }

// If the browser has no room, a change lasts only until a reload, and the page shows a notice.
pub live is_saved = not @store.has_failed

// The slot may not have heard yet of what another tab has saved, and it doesn't look at all while
// it holds a change that it couldn't save.
fn is_unreadable_now() -> Bool {
  @store.read_again()
  if @is_saved { return @is_unreadable }
  Storage.get(:local, storage_key) is some(text) and json.try_decode<Saved>(text) is none
}

// With none, the page goes back to the published list or, without one, to its sample.
pub fn replace_with(own: Catalog?) {
  saved = Saved { own }
  @store.set(saved)

  // The slot saves nothing if this is the list that it was already showing. If there's no room for
  // it, the warning stays.
  if is_unreadable_now() { _ = Storage.set(:local, storage_key, json.encode(saved)) }
}

// The saved list can't be read, so an edit would be saved over it. The reason is a sentence for the
// caretaker.
pub data Unreadable { reason: Text }

fn check_readable() {
  if not is_unreadable_now() { return }
  other_way = if published.is_known { "use the published list" } else { "restore the sample" }
  fail Unreadable { reason: "The saved list can’t be read. Open a list or {other_way} first." }
}

// The first edit starts from the list in use.
fn edit_list<R: Owned, E>(make_change: pure fn(edit Catalog) -> R fails E) -> R
    fails E | Unreadable {
  check_readable()
  published_list = published.list
  @store.change(saved => {
    var edited = saved.current(published_list)
    outcome = make_change(edit edited)
    saved.own = edited
    outcome
  })
}

// Returns false if the object is just as it was. Saving that would give the browser an own list,
// and so stop corrections from reaching it. It's tried on a copy instead, to be refused like any
// edit.
pub fn put(item: Item, replacing: Item?) -> Bool {
  has_changed = replacing != item
  if has_changed {
    edit_list(it => it.put(item, replacing))
  } else {
    check_readable()
    var trial = copy @list
    trial.put(item, replacing)
  }

  has_changed
}

// Returns the swap that undoes the change.
pub fn apply(change: Swap) -> Swap { edit_list(it => change.apply(edit it)) }
