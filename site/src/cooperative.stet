// The cooperative's list, as it's saved in this browser.
import json { Json }
import storage
import ./catalog { Catalog }
import ./list_file
import ./waste { Item }

// `own` is none until the caretaker changes something.
data Saved { own: Catalog? = none }
Saved is Json

fn Saved.current(self) -> Catalog { @own else list_file.sample() }

live store = storage.slot("list", Saved {})

pub live list = @store.value.current()
pub live is_sample = @store.value.own is none
pub live is_unreadable = @store.is_unreadable

// Every screen calls the list by this, so that none can pass the sample off as the cooperative's.
pub live list_title: Text = if @is_sample { "The sample list" } else { "The cooperative’s list" }

// If the browser has no room, a change lasts only until a reload, and the page shows a notice.
pub live is_saved = not @store.has_failed

// With none, the page goes back to its sample.
pub fn replace_with(own: Catalog?) { @store.set(Saved { own }) }

pub fn put(item: Item, replacing: Item?) {
  @store.change(saved => {
    var edited = saved.current()
    edited.put(item, replacing)
    saved.own = edited
  })
}

pub fn remove(item: Item) {
  @store.change(saved => {
    var edited = saved.current()
    edited.remove(item)
    saved.own = edited
  })
}
