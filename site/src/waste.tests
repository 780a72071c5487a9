// A list's file uses each case's name, and the page shows its label.
test "every trait is shown by the word that a list's file has for it" {
  words = Material.all.map(it => (it.name, it.label))
    + Purpose.all.map(it => (it.name, it.label))
    + Dirt.all.map(it => (it.name, it.label))
  for (name, label) in words { expect label.lower_ascii() == name.replace("_", " ") }
}

test "every bin has its own English and German name" {
  expect Bin.all.map(bin => "{bin.name}: {bin.label}, {bin.german}") == [
    "yellow: Yellow, Gelbe Tonne",
    "blue: Blue, Altpapier",
    "brown: Brown, Biotonne",
    "black: Black, Restmüll",
    "glass: Glass bank, Altglas",
    "take_back: Take-back, Rückgabe",
  ]
}
