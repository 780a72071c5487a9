// What's in sight on the counter. app.tests has the sorting itself.
import test_tabs { BrowserTab, css }
import ../examples { list_of, part }
import ../hosting { FakeSite }
import ../screens { is_within, window_of }
import ../visits { open_with_own, round_of }
import ../waste { Name, Part }

with test_tabs, Server = FakeSite {}

// These traits take the most room on a tag.
fn named(name: Name) -> Part { part(name, :composite, :household, :a_bit_dirty, :black) }

fn open_counter(item: Item, width: Int) -> BrowserTab {
  tab = open_with_own(list_of([item]), progress: round_of(["{item.body.name}"]))
  tab.resize(width, 740)
  tab
}

fn expect_readable(tab: BrowserTab) {
  boxes = tab.bounding_boxes(css(".tag, .prompt"))
  for at, box in boxes {
    expect boxes[..at].all(other => not other.overlaps(box))
    expect is_within(box, tab.bounding_box(css(".kitchen")))
  }

  expect not tab.overflows_horizontally(css(".in-hand .tag"))
  expect not tab.overflows_horizontally(css(".prompt"))
}

test "on a phone, a long name's tag leaves the prompt readable and the bins in reach" {
  tab = open_counter(Item { body: named("Geschirrspülmaschinenreinigerflasche 17") }, 360)
  expect_readable(tab)
  expect tab.bounding_boxes(css(".bin")).all(box => is_within(box, window_of(360, 740)))
}

test "each tag and the prompt are readable with the widest and tallest names, at any width" {
  set_time_limit(120s)

  // At 641 pixels the larger type begins, with the least room.
  width = each(320, 360, 641, 1280)
  for stem in [
    "W".repeat(39), "WWWWW ".repeat(6) + "WWW", "WWWWWWWWW ".repeat(3) + "WWWWWWWWW",
    "瓶".repeat(39), "🧴".repeat(39),
  ] {
    item = Item { body: named("{stem}A"), lid: named("{stem}B"), sleeve: named("{stem}C") }
    tab = open_counter(item, width)
    expect_readable(tab)
    for cover in ["lid", "sleeve"] {
      tab.click("Pull off the {cover}")
      expect_readable(tab)
    }

    tab.close()
  }
}
