// The list as a CSV file, with a row for each part. A lid's or a sleeve's row names the object that
// it's on, so the rows may be in any order.
import csv
import unicode
import ./catalog { Catalog, NameTaken }
import ./picture { Picture }
import ./spelling { Spelled }
import ./waste { Bin, Dirt, Item, Material, Name, Note, Part, Purpose, Role }

pub data Row {
  name: Name,
  role: Role,
  on: Text = "",
  material: Material,
  purpose: Purpose,
  dirt: Dirt,
  bin: Bin,
  picture: Picture,
  note: Note = "",
}

Row is csv.Csv

// A row as the caretaker may have typed it.
data TypedRow {
  name: Name,
  role: Spelled<Role>,
  on: Text,
  material: Spelled<Material>,
  purpose: Spelled<Purpose>,
  dirt: Spelled<Dirt>,
  bin: Spelled<Bin>,
  picture: Spelled<Picture>?,
  note: Note,
}

TypedRow is csv.Csv

fn TypedRow.row(self) -> Row {
  Row {
    name: @name,
    role: @role.value,
    on: @on,
    material: @material.value,
    purpose: @purpose.value,
    dirt: @dirt.value,
    bin: @bin.value,
    picture: @picture?.value else @role.value.default_picture,
    note: @note,
  }
}

// Why a file can't be used, in a sentence for the caretaker.
pub data Unusable { reason: Text }

const sample_file: Str = embed "sample.csv"

// The list that the page comes with.
pub fn sample() -> Catalog {
  read(sample_file) catch refusal { panic("sample.csv can't be used: {refusal.reason}") }
}

// Whether the row has all that the list says about one of the object's parts.
spec fn Row.describes(self, item: Item) -> Bool {
  part = item.part(@role) else return false
  (@name, @bin, @note) == (part.name, part.bin, part.note)
    and (@material, @purpose, @dirt) == (part.material, part.purpose, part.dirt)
    and @picture == part.picture
    and (@on == item.body.name or (@role == :body and @on.is_empty()))
}

spec fn Row.is_in(self, items: [Item]) -> Bool {
  any item in items { @describes(item) }
}

spec fn has_rows_for(all_rows: [Row], item: Item) -> Bool {
  every role: Role {
    item.part(role) is none or any row in all_rows { row.role == role and row.describes(item) }
  }
}

// Every row is about a part of these objects, and every part has a row.
spec fn agree(all_rows: [Row], items: [Item]) -> Bool {
  all_rows.all(row => row.is_in(items)) and items.all(item => has_rows_for(all_rows, item))
}

pub fn rows(list: Catalog) -> List<Row> {
  claim agree(result, list.items)
  claim result.map(row => row.part()) == list.parts

  proof rows_follow_parts(list.items)
  list.items.flat_map(item => rows_for(item))
}

proof fn rows_follow_parts(items: [Item]) {
  claim items.flat_map(item => rows_for(item)).map(row => row.part())
    == items.flat_map(item => item.parts())

  if not items.is_empty() { rows_follow_parts(items[..items.size - 1]) }
}

fn rows_for(item: Item) -> List<Row> {
  claim result.map(row => row.part()) == item.parts()

  Role.all.filter_map(role => row_for(item, role))
}

fn row_for(item: Item, role: Role) -> Row? {
  Part { name, material, purpose, dirt, bin, picture, note } = try item.part(role)
  on = if role == :body { "" } else { "{item.body.name}" }
  Row { name, role, on, material, purpose, dirt, bin, picture, note }
}

pub fn Row.part(self) -> Part {
  Row { name, material, purpose, dirt, bin, picture, note, .. } = self
  Part { name, material, purpose, dirt, bin, picture, note }
}

pub fn write(list: Catalog) -> Text {
  var writer = csv.Writer.for_people(',')
  writer.write_header<Row>()
  for row in rows(list) {
    writer.write_record(row) catch _ { panic("a row holds only text and cases") }
  }

  // Excel needs this mark to read umlauts.
  "\u{feff}{writer.take_text()}"
}

// A browser has only a few megabytes to save the list in.
pub const max_bytes = 1_000_000

// The first `max_bytes + 1` bytes of a file are enough to refuse a larger one.
pub fn text_of(file: [u8]) -> Text {
  claim if succeeds { file.size <= 1_000_000 }

  if file.size > max_bytes { fail Unusable { reason: "It is over 1 MB." } }
  text = file.utf8() else fail Unusable { reason: "Save it as “CSV UTF-8”." }
  text.strip_prefix("\u{feff}") else text
}

pub fn read(text: Str) -> Catalog {
  all_rows = decode(text) catch e { fail Unusable { reason: "{e}" } }
  assemble(all_rows)
}

fn assemble(all_rows: [Row]) -> Catalog {
  claim if succeeds { agree(all_rows, result.items) }

  if all_rows.is_empty() { fail Unusable { reason: "It lists no objects." } }

  bodies = all_rows.filter(row => row.role == :body)
  if bodies.first_where(row => not row.on.is_empty() and row.on != row.name) is some(row) {
    fail Unusable { reason: "“{row.name}” is on “{row.on}”, so its role has to be lid or sleeve." }
  }

  var items = bodies.map(row => Item { body: row.part() })
  covers = all_rows.filter(row => row.role != :body)
  for at, row in covers {
    invariant every it in all_rows {
      if it.role == :body { it.is_in(items) }
    }

    invariant every it in covers[..at] { it.is_in(items) }
    invariant every item in items { has_rows_for(all_rows, item) }

    attach(edit items, row)
  }

  Catalog.refusing_lookalikes(items) catch NameTaken(taken) {
    fail Unusable { reason: "“{taken.name}” is listed twice, and a part can have only one bin." }
  }
}

fn decode(text: Str) -> List<Row> {
  // A German spreadsheet separates its cells with semicolons. Only the header is asked, since the
  // lines of a long reason can look like rows with another separator.
  header = unicode.trim(text).cut('\n').0.cut('\r').0
  typed = csv.decode_with<TypedRow>(
    text,
    csv.Options { separator: csv.guess_separator(header) },
    skip_empty_rows: true,
    records: csv.RecordOptions { trim_cells: true, unescape_formulas: true },
  )
  typed.map(it => it.row())
}

fn attach(edit items: List<Item>, row: Row) {
  proved require row.role != :body
  claim if succeeds { row.is_in(items) }
  claim every other: Row {
    if other.is_in(old items) { other.is_in(items) }
  }

  claim items.size == old items.size
  claim every at, item in items {
    every role: Role {
      item.body == (old items)[at].body
        and (item.part(role) == (old items)[at].part(role)
          or (role == row.role and row.describes(item)))
    }
  }

  at = items.find_where(item => item.body.name == row.on) else fail Unusable {
    reason: "“{row.name}” is on “{row.on}”, which isn't an object in the file.",
  }

  edit place = if row.role == :lid { items[at].lid } else { items[at].sleeve }
  if place is not none {
    fail Unusable { reason: "“{row.on}” has more than one {row.role.name}." }
  }

  place = row.part()
}
