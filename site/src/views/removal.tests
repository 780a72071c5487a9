// Undo puts a removed object back where it was.
import test_tabs { BrowserTab, css }
import ../caretaking { add_object, downloaded_file, remove_object }
import ../catalog { Catalog }
import ../examples { bag, duck, news, our_list, peel, yoghurt }
import ../hosting { FakeSite, download_of }
import ../screens { show_screen }
import ../visits { as_saved, open_caretaker, open_caretaker_with_own }
import ../waste { Item }

with test_tabs, Server = FakeSite { reply: download_of(our_list()) }

// F8 goes to the newest message's button.
fn undo_latest(tab: BrowserTab) {
  tab.press("f8")
  tab.press("enter")
}

test "a removed object comes back in its row, also after a reload" {
  tab = open_caretaker()
  before = downloaded_file(tab)
  remove_object(tab, "Toothbrush")
  tab.click("Undo")
  expect tab.texts(css("tbody strong"))[12] == "Toothbrush"
  tab.reload()
  show_screen(tab, "Caretaker")
  expect tab.texts(css("tbody strong"))[12] == "Toothbrush"
  expect downloaded_file(tab) == before

  for name in ["Yoghurt cup", "Envelope"] { remove_object(tab, name) }
  for _ in 0..2 { undo_latest(tab) }
  expect downloaded_file(tab) == before
}

test "a refused Undo names the part that's in the way, as the list spells it" {
  name = each("TOOTHBRUSH", "Toothbrush")
  tab = open_caretaker()
  remove_object(tab, "Toothbrush")
  add_object(tab, name, "Black (Restmüll)")
  tab.click("Undo")
  expect tab.is_visible("It can’t come back, since “{name}” is on the list again.")
  expect tab.has_text(css(".totals"), "48 objects in 62 parts.")
}

const objects: List<Item> = [Item { body: bag }, yoghurt, Item { body: duck }]

// None of the objects is published, so Revert removes one too.
type Way = editor | revert

// What another tab has just done, which this one hasn't heard of yet.
type Missed = nothing | added_in_front | removed_in_front

test "however objects are removed, undoing the latest first gives back each earlier list" {
  set_time_limit(120s)
  (way, missed, first) = (each(Way.all), each(Missed.all), each(0..objects.size))
  tab = open_caretaker_with_own(Catalog.of([Item { body: news }] + objects))
  items = match missed {
    :nothing => [Item { body: news }] + objects
    :added_in_front => [Item { body: peel }, Item { body: news }] + objects
    :removed_in_front => objects
  }

  tab.store(:local, "list", as_saved(Catalog.of(items)), is_heard: false)

  var earlier = List<Text?>()
  for item in objects[first..] + objects[..first] {
    earlier.push(tab.stored(:local, "list"))
    match way {
      :editor => remove_object(tab, item.body.name)
      :revert => tab.click("Revert {item.body.name}")
    }

    expect not tab.is_visible("Edit {item.body.name}")
  }

  for list in reverse earlier {
    undo_latest(tab)
    expect tab.stored(:local, "list") == list
  }
}
