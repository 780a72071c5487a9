// How a browser's own list differs from the published one, part by part.
import ./catalog { Catalog }
import ./list_file { Row }

// `before` is the part's row in the published list, and `after` is its row in the own one.
pub type Difference = added(after: Row) | removed(before: Row) | changed(before: Row, after: Row)

pub fn Difference.name(self) -> Text {
  match self {
    :added(row) | :removed(row) | :changed(_, row) => row.name
  }
}

spec fn has_name(rows: [Row], name: Str) -> Bool { rows.any(row => row.name == name) }

spec fn Difference.is_between(self, own: [Row], published: [Row]) -> Bool {
  match self {
    :added(after) => own.has(after) and not has_name(published, after.name)
    :removed(before) => published.has(before) and not has_name(own, before.name)
    :changed(before, after) =>
      published.has(before) and own.has(after) and before.name == after.name and before != after
  }
}

spec fn names_each_once(rows: [Row]) -> Bool {
  every a in rows {
    every b in rows { a.name != b.name or a == b }
  }
}

// A row has every column of the file, and nothing about its object's place in the list.
pub fn differences(own: Catalog, published: Catalog) -> List<Difference> {
  claim every it: Difference {
    result.has(it) == it.is_between(list_file.rows(own), list_file.rows(published))
  }

  // No part can teach something else than the published list does without being named.
  claim every part in own.parts {
    published.parts.has(part) or result.any(it => it.name() == part.name)
  }

  claim every part in published.parts {
    own.parts.has(part) or result.any(it => it.name() == part.name)
  }

  between(list_file.rows(own), list_file.rows(published))
}

fn between(own: [Row], published: [Row]) -> List<Difference> {
  proved require names_each_once(published)
  claim every it: Difference { result.has(it) == it.is_between(own, published) }
  claim every row in published { own.has(row) or result.any(it => it.name() == row.name) }

  (own_by_name, published_by_name) = (by_name(own), by_name(published))
  added_or_changed = own.filter_map(after => match published_by_name.get(after.name) {
    none => some(Difference.added(after))
    some(before) => if before == after { none } else { some(Difference.changed(before, after)) }
  })

  removed = published.filter(before => not own_by_name.has(before.name))
  added_or_changed + removed.map(before => Difference.removed(before))
}

fn by_name(rows: [Row]) -> Map<Text, Row> {
  claim every name: Text { result.has(name) == has_name(rows, name) }
  claim every name, row in result { rows.has(row) and row.name == name }

  Map.of(rows, row => ("{row.name}", row))
}
