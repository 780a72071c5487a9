// What the page says about an own list that isn't the published one.
import json
import test_server { text_response }
import test_tabs { css, open_tab }
import ../caretaking { choose_file, make_four_edits }
import ../examples { list_of, our_list, small_list, with_new_bin }
import ../hosting { FakeSite, download_of }
import ../list_file
import ../screens { bin_of, differences, differs_sentence, notices }
import ../visits { after, open_with_own }

with test_tabs, Server = FakeSite {}

test "edits are unpublished changes until their download is published, in any order" {
  Server.reply = download_of(our_list())
  caretaker = open_tab("/")
  caretaker.store(:local, "drill", json.encode(after([("Newspaper", :blue)], list: our_list())))
  make_four_edits(caretaker)
  expect bin_of(caretaker, "Rubber duck") == "Yellow" and notices(caretaker) == [differs_sentence]
  expect differences(caretaker) == [
    "Toothbrush Changed Black to Yellow",
    "Envelope Changed",
    "Cork Added",
    "Magazine Removed",
    "Magazine wrapper Removed",
  ]
  expect caretaker.is_visible("5 differences from the published list")

  phone = open_tab("/", browser: "phone")
  expect notices(phone).is_empty() and bin_of(phone, "Toothbrush") == "Black"

  caretaker.click("Download")
  own = caretaker.stored(:local, "list")
  downloaded = list_file.read(caretaker.downloads()[0].text())
  Server.reply = download_of(list_of(downloaded.items.reversed()))
  for tab in [caretaker, phone] {
    tab.reload()
    expect notices(tab).is_empty() and differences(tab).is_empty()
    expect tab.has_text(css(".totals"), "48 objects in 61 parts.")
  }

  // The own list is still kept, so it differs from the next one that's published.
  expect caretaker.stored(:local, "list") == own
  Server.reply = download_of(with_new_bin(downloaded, "Cork", :brown))
  caretaker.reload()
  expect differences(caretaker) == ["Cork Changed Brown to Take-back"]
}

test "an own list is compared with the copy when a load fails" {
  Server.reply = download_of(with_new_bin(small_list(), "Duck", :yellow))
  tab = open_with_own(small_list(), progress: after([("Bag", :yellow)]))
  Server.reply = text_response(each(404, 500), "")
  tab.reload()
  expect notices(tab) == [differs_sentence] and differences(tab) == ["Duck Changed Yellow to Black"]
}

test "an opened file differs too, also from a list that there was no room to copy" {
  tab = open_with_own(small_list())
  tab.set_storage_full(true)
  Server.reply = download_of(small_list())
  tab.reload()
  expect notices(tab).is_empty()
  choose_file(tab, list_file.write(with_new_bin(small_list(), "Bag", :black)).bytes)
  tab.click("Replace the list")
  expect notices(tab) == [differs_sentence] and differences(tab) == ["Bag Changed Yellow to Black"]
}

test "a list from before the sample was reworded differs in those two reasons" {
  Server.reply = download_of(list_file.sample())
  earlier = list_file.write(list_file.sample())
    .replace("The yellow bin", "Our yellow bin")
    .replace("The brown bin", "Our brown bin")
  tab = open_with_own(list_file.read(earlier))
  expect differences(tab) == ["Toothbrush Changed", "Eggshells Changed"]
}

test "many differences are paged, and none is left out" {
  Server.reply = download_of(our_list())
  tab = open_with_own(small_list())
  var shown = differences(tab)
  next = css(".differences [aria-label='Next page']")
  while tab.is_enabled(next) {
    tab.click(next)
    shown += differences(tab)
  }

  expect shown
    == small_list().parts.map(it => "{it.name} Added")
      + our_list().parts.map(it => "{it.name} Removed")
}
