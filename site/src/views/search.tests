// Searching “All your answers” and the Caretaker screen's list.
import test_tabs { css }
import unicode
import ../catalog { Catalog }
import ../examples { band, cup, foil, list_of }
import ../hosting { FakeSite }
import ../screens { search, show_screen }
import ../visits { after, open_caretaker, open_round_without_own_list, open_with_own }
import ../waste { Bin, Dirt, Item, Material, Part, Purpose }

with test_tabs, Server = FakeSite {}

test "answers are found by their bins, traits, reasons and marks" {
  tab = open_round_without_own_list([
    "Flat battery", "Olive oil bottle", "Carrier bag", "Grape punnet", "Toothbrush",
  ])
  for bin in ["Take-back", "Glass bank", "Yellow", "Yellow", "Yellow"] { tab.click(bin) }
  show_screen(tab, "Your rules")
  for words in ["Take-back", "lorries"] { expect search(tab, words) == ["Flat battery"] }
  for words in ["Glass bank", "very dirty"] { expect search(tab, words) == ["Olive oil bottle"] }
  expect search(tab, "Plastic") == ["Toothbrush", "Carrier bag", "Grape punnet"]
  for words in ["plastic black", "Not yellow", "Wrong"] {
    expect search(tab, words) == ["Toothbrush"]
  }
}

test "a lid is found by what it's on" {
  tab = open_caretaker()
  expect search(tab, "Lid of Jam jar") == ["Jam jar lid"]
}

fn in_turn<T: Copy + Owned>(values: [T], at: Size) -> T { values[at % values.size] }

// It has every role, material, purpose, dirt and bin, and each part has a word of its own.
fn varied_list() -> Catalog {
  things = List.filled_by(Material.all.size, at => Item {
    body: Part {
      name: "Stück{at}",
      material: Material.all[at],
      purpose: in_turn(Purpose.all, at),
      dirt: in_turn(Dirt.all, at),
      bin: in_turn(Bin.all, at),
      picture: :lump,
      note: "Größe{at}.",
    },
  })

  list_of(things + [Item { body: cup, lid: foil, sleeve: band }])
}

test "each word in a table finds just the rows that show it, and a whole row finds itself" {
  set_time_limit(120s)
  list = varied_list()

  // Each bin is chosen rightly and wrongly, and so is in every mark.
  answers = List.filled_by(
    list.parts.size,
    at => (list.parts[at].name[..], in_turn(Bin.all, at + at / Bin.all.size)),
  )
  tab = open_with_own(list, progress: after(answers, list: list))
  show_screen(tab, each("Your rules", "Caretaker"))
  (rows, names) = (tab.texts(css("tbody tr")), search(tab, ""))
  expect rows.size == list.parts.size

  for word in Set.of(rows.join(" ").words().list()) {
    var showing = List<Text>()
    for at, row in rows {
      if row.lower_ascii().contains(word.lower_ascii()) { showing.push(names[at]) }
    }

    expect search(tab, unicode.upper(word)) == showing
  }

  for at, row in rows { expect search(tab, unicode.lower(row)) == [names[at]] }
}
