import unicode
import ./draft { Draft }
import ./examples { band, cup, list_of, small_list }

const header = "name,role,on,material,purpose,dirt,bin,picture,note\n"
const jar = "Jar,body,,glass,packaging,clean,glass,jar,\n"
const lid = "Lid,lid,Jar,metal,packaging,clean,yellow,cap,\n"

fn reason_for(text: Str) -> Text {
  _ = read(text) catch refusal { return refusal.reason }
  "It was accepted."
}

test "the sample has 48 objects, with something for every bin and a reason for every part" {
  list = sample()
  expect (list.items.size, list.parts.size) == (48, 62)
  expect Bin.all.all(bin => list.parts.any(part => part.bin == bin))
  expect list.parts.all(part => not part.note.is_blank())
}

test "the sample's reasons don't speak for the cooperative" {
  expect sample().part("Eggshells")?.note == "The brown bin takes eggshells."
  expect sample().parts.all(part => not part.note.lower_ascii().words().list().has("our"))
}

test "a list reads back as it was written" {
  list = each(sample(), small_list())
  expect read(write(list)) == list
}

test "awkward names and notes read back" {
  text = each("=1+1", "Müsli; \"bio\", 500 g", "'quoted", "-18 °C", "a\nb", "007")
  list = list_of([Item { body: Part { ..cup, name: text, note: text } }])
  expect read(write(list)) == list
}

test "a lid may come before its object, between semicolons and blank rows" {
  list = read((header + lid + ",,,,,,,,\n" + jar).replace(",", ";"))
  expect list.items.map(item => (item.body.bin, item.lid?.bin)) == [(:glass, :yellow)]
}

test "a reason of several lines doesn't hide what separates the cells" {
  sleeve = Part { ..band, note: ";\n;\n;a" }
  list = list_of([Item { body: Part { ..cup, note: ";\n;a" }, sleeve }])
  expect read(write(list)) == list

  note = "Empty, not rinsed\nNo lids, no corks\nNot on Sundays, please"
  german = (header + jar.trim()).replace(",", ";") + "\"{note}\"\n"
  expect read(german).parts.map(part => part.note) == [note]
}

test "a good file is read with any separator, whatever signs its reasons have" {
  separator = each(",", ";", "\t", "|")
  note = "a{each(",", ";", "\t", "|", "\"")}b\n".repeat(each(1, 3, 25)).trim()
  line_end = each("\n", "\r\n", "\r")
  start = each("", "\n", "\u{feff}\n")
  cells = (start + header + jar.trim()).replace(",", separator).replace("\n", line_end)
  text = "{cells}\"{note.replace("\"", "\"\"")}\"{line_end}"
  expect read(text).parts.map(part => (part.name[..], part.note[..])) == [("Jar", note)]
}

test "a file that would give a part two bins, or none, is refused" {
  expect reason_for(header + jar + jar.replace("glass,jar", "black,jar"))
    == "“Jar” is listed twice, and a part can have only one bin."
  expect reason_for(header + jar.replace("glass,jar", ",jar")).contains("bin")
  expect reason_for(header + jar.replace("glass,jar", "green,jar")).contains("bin")
  expect reason_for(header.replace("note", "note,bin") + jar.replace("jar,", "jar,,black"))
    == "two columns have the same name, on line 1"
}

test "a file whose parts don't fit together is refused" {
  expect reason_for(header) == "It lists no objects."
  expect reason_for(header + lid) == "“Lid” is on “Jar”, which isn't an object in the file."
  expect reason_for(header + jar + lid + lid.replace("Lid", "Cork"))
    == "“Jar” has more than one lid."
}

test "a row that's on another object can't be an object of its own" {
  expect reason_for(header + jar + lid.replace(",lid,", ",body,"))
    == "“Lid” is on “Jar”, so its role has to be lid or sleeve."

  // Someone who groups the rows by that column may fill it in for the object too.
  expect read(header + jar.replace("body,", "body,Jar") + lid) == read(header + jar + lid)
}

type Word = Text where it.char_count() <= 30

test "any list that the editor could make reads back" (items: List<Item>, words: List<Word>) {
  // A number keeps the names apart, and the editor trims what's typed.
  named = List.filled_by(items.size, at => {
    item = items[at]
    word = words.get(at) else ""
    Item {
      body: typed(item.body, "{word} {at}"),
      lid: item.lid.map(part => typed(part, "{word} {at}L")),
      sleeve: item.sleeve.map(part => typed(part, "{word} {at}S")),
    }
  })

  list = list_of([Item { body: cup }] + named)
  expect read(write(list)) == list
}

fn typed(part: Part, name: Str) -> Part {
  Part { ..part, name: unicode.trim(name), note: unicode.trim(part.note) }
}

test "each column of a file ends up in its own place" {
  list =
    read(header + "Band,sleeve,Jar,paper,stationery,a_bit_dirty,blue,band,It tears off.\n" + jar)
  expect list.items.map(item => (item.lid, item.sleeve)) == [
    (
      none,
      Part {
        name: "Band",
        material: :paper,
        purpose: :stationery,
        dirt: :a_bit_dirty,
        bin: :blue,
        picture: :band,
        note: "It tears off.",
      },
    ),
  ]
}

test "a spreadsheet finds the umlauts, and runs no name as a formula" {
  file = write(list_of([Item { body: Part { ..cup, name: "=1+1", note: "Müll" } }]))
  row = `"'=1+1","body","","plastic","packaging","a_bit_dirty","yellow","cup","Müll"`
  expect file == "\u{feff}{header.trim()}\r\n{row}\r\n"
}

// Each spelling of a value, as it's written, in small letters and in capitals.
fn spellings(name: Str, label: Str) -> List<Text> {
  [name, label].flat_map(word => ["{word}", word.lower_ascii(), word.upper_ascii()])
}

// A file with the jar's row, and `word` in one of its columns.
fn jar_with(column: Str, word: Str) -> Text {
  var cells = jar.split(',').list()
  cells[header.split(',').list().find(column) else panic("there's no {column}")] = word
  header + cells.join(",")
}

fn read_as(column: Str, name: Str, label: Str) -> List<Row> {
  spellings(name, label).map(word => decode(jar_with(column, word))[0])
}

test "every value is read by its name or by the page's word for it, in any capitals" {
  for it in Role.all {
    expect read_as("role", it.name, it.label).all(row => row.role == it)
  }

  for it in Material.all {
    expect read_as("material", it.name, it.label).all(row => row.material == it)
  }

  for it in Purpose.all {
    expect read_as("purpose", it.name, it.label).all(row => row.purpose == it)
  }

  for it in Dirt.all {
    expect read_as("dirt", it.name, it.label).all(row => row.dirt == it)
  }

  for it in Bin.all {
    expect read_as("bin", it.name, it.label).all(row => row.bin == it)
  }

  for it in Picture.all {
    expect read_as("picture", it.name, it.label).all(row => row.picture == it)
  }
}

test "an empty picture gets the one that the editor starts with" {
  sleeve = "Band,sleeve,Jar,paper,packaging,clean,blue, ,\n"
  list = read(header + jar.replace(",jar,", ",,") + lid.replace("cap", "\"\"") + sleeve)
  pictures = list.parts.map(part => part.picture)
  expect pictures == [:lump, :cap, :band]
  blank = Draft {}
  expect pictures == [blank.body.picture, blank.lid.picture, blank.sleeve.picture]
}

test "any other empty or unknown value is refused, with its column and line" {
  for column in ["role", "material", "purpose", "dirt", "bin", "picture"] {
    for word in ["", " ", "green", "Altglas", "Glass b", "take back", "0"] {
      if column == "picture" and word.is_blank() { continue }
      reason = reason_for(jar_with(column, word).replace(header, header + lid + "\n"))
      expect reason.starts_with("{column}: ") and reason.ends_with(", on line 4")
    }
  }

  expect reason_for(jar_with("bin", "green"))
    == "bin: must be one of the allowed values (yellow, blue, brown, black, glass, take_back), on line 2"
}
