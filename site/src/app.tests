import test_tabs { css, open_tab }
import ./picture { Picture }

test "every picture and every kind of dirt has a drawing" with test_tabs {
  tab = open_tab("/")
  for name in Picture.all.map(picture => picture.name) + ["a_bit_dirty", "very_dirty"] {
    expect tab.count(css(".library:has(#art-{name})")) == 1
  }
}
