// Removing an object, and undoing that.
import test_tabs { BrowserTab, css }
import ../caretaking { add_object, downloaded_file, remove_object, rename_object }
import ../examples {
  bag, duck, list_of, list_with_twins, news, our_list, peel, small_list, yoghurt,
}
import ../hosting { FakeSite, download_of }
import ../screens { expect_shown_for, rows, search, show_screen }
import ../visits { after, as_saved, open_caretaker, open_caretaker_with_own }
import ../waste { Item }

with test_tabs, Server = FakeSite {}

// F8 goes to the newest message's button.
fn undo_latest(tab: BrowserTab) {
  tab.press("f8")
  tab.press("enter")
}

test "a removal can be undone, which brings its answers back" {
  tab = open_caretaker_with_own(small_list(), progress: after([("Foil", :yellow), ("Bag", :black)]))
  remove_object(tab, "Cup")
  expect tab.has_text(css(".totals"), "9 objects in 9 parts.")
  show_screen(tab, "Your rules")
  expect tab.has_text(css(".score"), "agrees with 0 of your 1 answer.")
  tab.click("Undo")
  expect tab.has_text(css(".score"), "agrees with 1 of your 2 answers.")
}

test "a removed object comes back in its row, also after a reload" {
  Server.reply = download_of(our_list())
  tab = open_caretaker()
  before = downloaded_file(tab)
  remove_object(tab, "Toothbrush")
  tab.click("Undo")
  expect tab.texts(css("tbody strong"))[12] == "Toothbrush"
  tab.reload()
  show_screen(tab, "Caretaker")
  expect tab.texts(css("tbody strong"))[12] == "Toothbrush"
  expect downloaded_file(tab) == before

  for name in ["Yoghurt cup", "Envelope"] { remove_object(tab, name) }
  for _ in 0..2 { undo_latest(tab) }
  expect downloaded_file(tab) == before
}

test "a removal can't be undone once its name has been given to another part" {
  tab = open_caretaker_with_own(small_list())
  remove_object(tab, "Duck")
  rename_object(tab, "Bag", "Duck")
  tab.click("Undo")
  expect tab.is_visible("It can’t come back, since “Duck” is on the list again.")
  expect rows(tab).filter(row => row.starts_with("Duck")) == ["Duck Plastic Packaging Clean Yellow"]
}

test "a refused Undo names the part that's in the way, as the list spells it" {
  name = each("TOOTHBRUSH", "Toothbrush")
  Server.reply = download_of(our_list())
  tab = open_caretaker()
  remove_object(tab, "Toothbrush")
  add_object(tab, name, "Black (Restmüll)")
  tab.click("Undo")
  expect tab.is_visible("It can’t come back, since “{name}” is on the list again.")
  expect tab.has_text(css(".totals"), "48 objects in 62 parts.")
}

test "a removal can't be undone once its lid's name has been given to an object" {
  tab = open_caretaker()
  _ = search(tab, "Jam jar")
  remove_object(tab, "Jam jar")
  add_object(tab, "JAM JAR LID", "Yellow (Gelbe Tonne)")
  tab.click("Undo")
  expect tab.is_visible("It can’t come back, since “JAM JAR LID” is on the list again.")
  expect tab.has_text(css(".totals"), "48 objects in 61 parts.")
}

test "a removal can't be undone once the sample has been restored, and that stays a sample" {
  tab = open_caretaker()
  remove_object(tab, "Toothbrush")
  tab.click("Restore the sample")
  expect tab.is_visible("Go back to the sample list?")
  tab.click("Replace the list")
  tab.click("Undo")
  expect tab.is_visible("It can’t come back, since “Toothbrush” is on the list again.")
  expect tab.is_visible("The sample list")
  expect tab.has_text(css(".totals"), "48 objects in 62 parts.")
}

test "a refused Undo says why for five seconds" {
  tab = open_caretaker()
  remove_object(tab, "Toothbrush")
  add_object(tab, "Toothbrush", "Black (Restmüll)")
  tab.click("Undo")
  expect_shown_for(tab, "It can’t come back, since “Toothbrush” is on the list again.", 5s)
}

test "a removal can be undone in a list where other names look alike" {
  tab = open_caretaker_with_own(list_with_twins())
  remove_object(tab, "Duck")
  tab.click("Undo")
  expect tab.texts(css("tbody strong")) == ["Jam jar", "Jam jar", "Tea tin", "Tea tin", "Duck"]
}

test "Undo doesn't bring back one of two names that look alike" {
  tab = open_caretaker_with_own(list_with_twins())
  tab.click(css("tbody tr:nth-child(2) button"))
  tab.click("Remove this object")
  tab.click("Undo")
  expect tab.is_visible("It can’t come back, since “Jam jar” is on the list again.")
  expect tab.texts(css("tbody strong")) == ["Jam jar", "Tea tin", "Tea tin", "Duck"]
}

const objects: List<Item> = [Item { body: bag }, yoghurt, Item { body: duck }]

// None of the objects is published, so Revert removes one too.
type Way = editor | revert

// What another tab has just done, which this one hasn't heard of yet.
type Missed = nothing | added_in_front | removed_in_front

test "however objects are removed, undoing the latest first gives back each earlier list" {
  set_time_limit(120s)
  (way, missed, first) = (each(Way.all), each(Missed.all), each(0..objects.size))
  Server.reply = download_of(our_list())
  tab = open_caretaker_with_own(list_of([Item { body: news }] + objects))
  items = match missed {
    :nothing => [Item { body: news }] + objects
    :added_in_front => [Item { body: peel }, Item { body: news }] + objects
    :removed_in_front => objects
  }

  tab.store(:local, "list", as_saved(list_of(items)), is_heard: false)

  var earlier = List<Text?>()
  for item in objects[first..] + objects[..first] {
    earlier.push(tab.stored(:local, "list"))
    match way {
      :editor => remove_object(tab, item.body.name)
      :revert => tab.click("Revert {item.body.name}")
    }

    expect not tab.is_visible("Edit {item.body.name}")
  }

  for list in reverse earlier {
    undo_latest(tab)
    expect tab.stored(:local, "list") == list
  }
}
