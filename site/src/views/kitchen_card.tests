import test_tabs { BrowserTab, css, open_tab }
import ../examples { our_list, small_list }
import ../hosting { FakeSite, download_of }
import ../list_file
import ../printer { Printer }
import ../rule { Condition, Rule }
import ../screens { differs_sentence, failure_sentence, sample_sentence, show_screen }
import ../visits { after, open_with_own, sort_by_material }
import ../waste { Bin, Material, Part }

with test_tabs, Server = FakeSite {}

fn open_card(answers: [(Str, Bin)]) -> BrowserTab {
  tab = open_with_own(small_list(), progress: after(answers))
  show_screen(tab, "Kitchen card")
  tab
}

test "the card has the rule, its count, and the list's bin for each exception and slip" {
  tab = open_card([
    ("Bag", :yellow), ("Tub", :yellow), ("Dryer", :yellow), ("Peel", :black), ("News", :blue),
    ("Band", :blue),
  ])
  expect tab.texts(css(".sheet .quote"))
    == ["“Anything plastic goes in yellow.” It explains 3 of your 3 answers about such things."]
  expect tab.texts(css(".warning-section .title"))
    == ["Dryer Take-back", "Brush Black", "Duck Black"]
  expect tab.has_text(css(".entries li", showing: "Brush"), "It never packed anything.")
  expect tab.texts(css(".slips .title")) == ["Peel Brown"]
  expect tab.texts(css(".stamp, .more")) == ["Except"]
}

test "a rule that fails for most things is stamped as such" {
  tab = open_card([("Bag", :black), ("News", :black), ("Tub", :black)])
  expect tab.texts(css(".quote h3, .stamp, .more"))
    == ["“Everything goes in black.”", "Mostly wrong", "… and 5 more."]
}

test "a resident who made no mistake is told which rule to keep" {
  tab = open_card([
    ("Cup", :yellow), ("Bag", :yellow), ("Tub", :yellow), ("Duck", :black), ("Brush", :black),
    ("Band", :blue), ("Carton", :blue),
  ])
  expect tab.texts(css(".sound h3")) == ["“Any plastic packaging goes in yellow.”"]
  expect tab.is_visible("Nothing has caught you out so far.")
}

test "of two habits with a mistake each, the one that was tested heads the card" {
  tab = open_card([
    ("Cup", :yellow), ("Bag", :yellow), ("Duck", :yellow), ("Band", :blue), ("News", :blue),
    ("Carton", :blue),
  ])
  (plastic, paper) = ("“Anything plastic goes in yellow.”", "“Anything paper goes in blue.”")
  expect tab.texts(css(".quote h3")) == [plastic, paper]
  show_screen(tab, "Your rules")
  tab.click("Sort 1 counterexample")
  tab.click("Blue")
  show_screen(tab, "Kitchen card")
  expect tab.texts(css(".quote h3")) == [paper, plastic]
}

test "a rule that the resident has tested and outgrown stays on the card" {
  tab = open_card([
    ("Cup", :yellow), ("Bag", :yellow), ("Tub", :yellow), ("Band", :blue), ("Carton", :blue),
  ])
  show_screen(tab, "Your rules")
  tab.click("Sort 3 counterexamples")
  for bin in ["Black", "Black", "Take-back"] {
    tab.click(bin)
    tab.click("Next")
  }

  show_screen(tab, "Kitchen card")
  expect tab.texts(css(".warning-section h3")) == ["“Anything plastic goes in yellow.”"]
  expect tab.texts(css(".sound h3")) == ["“Any plastic packaging goes in yellow.”"]
}

// On the sample, the resident has tested and outgrown three rules, and then put these in black.
fn open_outgrown_card(in_black: [Str]) -> BrowserTab {
  right: List<(Str, Bin)> = [
    ("Carrier bag", :yellow), ("Rubber duck", :black), ("Newspaper", :blue),
    ("Milk carton", :yellow), ("Jam jar", :glass), ("Dead LED bulb", :take_back),
  ]
  var progress = after(right + in_black.map(name => (name, Bin.black)), list: list_file.sample())
  for (material, bin) in [(Material.plastic, Bin.yellow), (:paper, :blue), (:glass, :glass)] {
    progress.begin(Rule { condition: Condition { material }, bin }, [])
  }

  tab = open_with_own(small_list(), progress: progress)
  tab.store(:local, "list", none)
  show_screen(tab, "Kitchen card")
  tab
}

test "the habit behind the mistakes heads the card, ahead of three outgrown rules" {
  tab = open_outgrown_card(["Margarine tub", "Honey jar", "Mouldy cucumber"])
  expect tab.texts(css(".sheet h3")) == [
    "“Anything very dirty goes in black.”",
    "“Anything plastic goes in yellow.”",
    "“Anything paper goes in blue.”",
  ]
  expect tab.texts(css(".warning-section:first-of-type :is(strong, .stamp, .more)")) == [
    "3 of your 3 answers", "Mostly wrong", "Margarine tub", "Honey jar", "Mouldy cucumber",
    "Used coffee filter", "… and 3 more.",
  ]
}

test "a habit that has caused no mistake stays behind the rules that were tested" {
  tab = open_outgrown_card(["Greasy pizza box", "Used tissue", "Washing-up sponge"])
  expect tab.texts(css(".sheet h3")) == [
    "“Anything plastic goes in yellow.”",
    "“Anything paper goes in blue.”",
    "“Anything glass goes in the glass bank.”",
  ]
}

test "one mistake is enough for the card not to say that there was none" {
  expect open_card([("Peel", :brown)]).is_visible("Nothing has caught you out so far.")
  expect not open_card([("Peel", :black)]).is_visible("Nothing has caught you out so far.")
}

test "the key at the foot gives each bin's colour and its German name" {
  tab = open_card([("Bag", :yellow)])
  expect tab.texts(css(".sheet footer > span")) == [
    "Yellow Gelbe Tonne",
    "Blue Altpapier",
    "Brown Biotonne",
    "Black Restmüll",
    "Glass bank Altglas",
    "Take-back Rückgabe",
  ]

  for bin in Bin.all {
    expect tab.texts(css(".sheet footer [data-bin={bin.name}]")) == ["{bin.label}"]
  }
}

test "the card is blank until something has been sorted" {
  expect open_card([]).is_visible("Your card is still blank")
}

test "the name is kept after a reload" {
  tab = open_card([("Bag", :yellow)])
  tab.type("Whose kitchen is it for?", "Flat 12")
  tab.reload()
  show_screen(tab, "Kitchen card")
  expect tab.is_visible("For Flat 12’s kitchen")
}

data FakePrinter {}

FakePrinter is Printer {
  fn print_page(self) {}
}

test "the button prints the card, and nothing else does" with Printer = FakePrinter {} {
  tab = open_card([("Bag", :yellow)])
  tab.type("Whose kitchen is it for?", "Aylin")
  expect Printer.print_page.calls.is_empty()
  tab.click("Print the card")
  expect Printer.print_page.calls.size == 1
  expect tab.is_visible("For Aylin’s kitchen")
}

test "a full card prints alone, on one sheet of A4" {
  set_time_limit(120s)
  tab = open_tab("/")
  tab.click("Start sorting")
  sort_by_material(tab)
  tab.click("Show me my rule")
  for _ in 0..3 {
    tab.click("Sort more things")
    sort_by_material(tab)
    tab.click("Show me my rule")
  }

  show_screen(tab, "Kitchen card")

  // Plastic has 7 exceptions and paper has 6, and the card has room for 4 of each.
  expect tab.texts(css(".warning-section .more")) == ["… and 3 more.", "… and 2 more."]
  expect (tab.count(css(".warning-section")), tab.count(css(".slips li"))) == (3, 6)

  // Going by material gets 20 parts wrong, and the three warnings show 4, 4 and 3 of them.
  expect tab.texts(css(".slips .more")) == ["… and 3 more."]

  // This is A4 inside its margins of 12 mm.
  tab.resize(703, 1032)
  on_screen = tab.texts(css(".sheet"))
  tab.set_printing(true)
  expect tab.texts(css(".sheet")) == on_screen and tab.is_visible(css(".sheet footer"))
  expect not tab.is_visible("Print the card") and not tab.is_visible(css("h1"))
  sheet = tab.bounding_box(css(".sheet"))
  expect sheet.y + sheet.height <= 1032.0
}

// Sorting the whole sample in this way fills every part of the card.
fn fullest_choice(part: Part) -> Bin {
  if part.purpose == :electrical { return :take_back }
  match part.material {
    :plastic => :yellow
    :paper => :blue
    :organic => :brown
    :glass => :glass
    else => :black
  }
}

// The sample, with an answer for every part.
fn open_fullest_card() -> BrowserTab {
  sample = list_file.sample()
  answers = sample.parts.map(part => (part.name[..], fullest_choice(part)))
  open_with_own(sample, progress: after(answers, list: sample))
}

fn expect_one_full_sheet(tab: BrowserTab) {
  expect (tab.count(css(".entries li")), tab.count(css(".more")), tab.count(css(".sound h3")))
    == (18, 4, 2)

  // W is the widest letter, and the field cuts these to the most that it takes.
  tab.resize(703, 1032)
  for name in ["W".repeat(60), "WWWWWWWWW ".repeat(6), "WOHNGEMEINSCHAFT HOFFMANN", "Aylin"] {
    tab.type("Whose kitchen is it for?", name)
    tab.set_printing(true)
    sheet = tab.bounding_box(css(".sheet"))
    expect sheet.y + sheet.height <= 1032.0
    tab.set_printing(false)
  }
}

test "the fullest card from the sample still fits one sheet, whatever the name" {
  set_time_limit(120s)
  tab = open_fullest_card()

  // The sample itself has a note to print, and an unreadable list adds a warning to that.
  saved = each("a copy of the sample", "nothing", "an unreadable list")
  match saved {
    "nothing" => tab.store(:local, "list", none)
    "an unreadable list" => tab.store(:local, "list", "?")
    else => {}
  }

  tab.reload()
  show_screen(tab, "Kitchen card")
  expect tab.has_text(css(".sheet"), "This is a sample list.") == (saved != "a copy of the sample")
  expect_one_full_sheet(tab)
}

test "the fullest card says on the same sheet that its list differs from the published one" {
  set_time_limit(120s)
  Server.reply = download_of(our_list())
  tab = open_fullest_card()

  // An open page goes on using an own list that has become unreadable, and adds its warning.
  tab.store(:local, "list", "?")
  show_screen(tab, "Kitchen card")
  expect_one_full_sheet(tab)
  tab.set_printing(true)
  expect tab.texts(css(".list-note")) == [differs_sentence]
}

test "the fullest card prints its notices on the same sheet, when a load has failed" {
  set_time_limit(120s)
  has_copy = each(true, false)
  if has_copy { Server.reply = download_of(list_file.sample()) }
  tab = open_fullest_card()

  // September is the longest month to write.
  if tab.stored(:local, "published") is some(saved) {
    tab.store(:local, "published", saved.replace("2027-03-01", "2026-09-30"))
  }

  // An unreadable list adds its warning.
  tab.store(:local, "list", "?")
  Server.reply = none
  tab.reload()
  show_screen(tab, "Kitchen card")
  expect_one_full_sheet(tab)
  tab.set_printing(true)
  expect tab.texts(css(".list-note"))
    == if has_copy {
      ["{failure_sentence} This copy is from 30 September 2026."]
    } else {
      [sample_sentence, failure_sentence]
    }
}
