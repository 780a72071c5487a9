// How a browser's own list differs from the published one, part by part.
import ./catalog { Catalog }
import ./list_file { Row }

// `before` is the part's row in the published list, and `after` is its row in the own one.
pub type Difference = added(after: Row) | removed(before: Row) | changed(before: Row, after: Row)

pub fn Difference.name(self) -> Text {
  match self {
    :added(row) | :removed(row) | :changed(_, row) => row.name
  }
}

// A row has every column of the file, and nothing about its object's place in the list.
pub fn differences(own: Catalog, published: Catalog) -> List<Difference> {
  between(list_file.rows(own), list_file.rows(published))
}

fn between(own: [Row], published: [Row]) -> List<Difference> {
  (own_by_name, published_by_name) = (by_name(own), by_name(published))
  added_or_changed = own.filter_map(after => match published_by_name.get(after.name) {
    none => some(Difference.added(after))
    some(before) => if before == after { none } else { some(Difference.changed(before, after)) }
  })

  removed = published.filter(before => not own_by_name.has(before.name))
  added_or_changed + removed.map(before => Difference.removed(before))
}

fn by_name(rows: [Row]) -> Map<Text, Row> { Map.of(rows, row => ("{row.name}", row)) }
