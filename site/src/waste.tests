// A list's file uses each case's name, and the page shows its label.
test "every trait is shown by the word that a list's file has for it" {
  words = Material.all.map(it => (it.name, it.label))
    + Purpose.all.map(it => (it.name, it.label))
    + Dirt.all.map(it => (it.name, it.label))
  for (name, label) in words { expect label.lower_ascii() == name.replace("_", " ") }
}

test "every bin has its own English and German name" {
  expect Bin.all.map(bin => "{bin.name}: {bin.label}, {bin.german}") == [
    "yellow: Yellow, Gelbe Tonne",
    "blue: Blue, Altpapier",
    "brown: Brown, Biotonne",
    "black: Black, Restmüll",
    "glass: Glass bank, Altglas",
    "take_back: Take-back, Rückgabe",
  ]
}

const style_sheet: Str = embed "../style.css"

fn paint(bin: Bin) -> (Int, Int, Int) {
  rule = style_sheet.cut_text("[data-bin=\"{bin.name}\"] \{ --bin: #").1 else panic("no colour")
  color = rule[..6].parse_digits(16) else panic("not a hex colour")
  (color >> 16, (color >> 8) & 255, color & 255)
}

// A resident will know the real bins by their colours, so any shade will do, but not another
// colour.
test "each bin is painted in the colour that it's named for" {
  for bin in Bin.all {
    (red, green, blue) = paint(bin)
    expect match bin {
      :yellow => min(red, green) > 180 and blue < 100
      :blue => blue > max(red, green) + 50
      :brown => 170 > red > green > blue and red > blue + 50
      :black => max(red, max(green, blue)) < 90
      :glass => green > max(red, blue)
      :take_back => red > 170 and max(green, blue) < 100
    }
  }
}
