// The words around the diagram, which say what's selected or being drawn, and what overlaps.
import ./design { Design }
import ./drawing { LineKind }
import ./layout
import ./schema { Origin }
import ./selection { Cursor }

pub fn selected(source: Design, current: Cursor?) -> Text {
  cursor = current else return ""
  table = source.schema.tables[cursor.entity]
  row = cursor.row else {
    kind = if source.drawing.entities[cursor.entity].is_linking() {
      "linking table"
    } else {
      "table"
    }

    return "{table.name}: {kind}, number {source.creation_number(cursor.entity)} of {source.boxes.size} to be created"
  }

  column = table.columns[row]
  if cursor.line(source) is some(id) {
    later = if source.look_of(id) is :put_off { ", circular, so added later" } else { "" }
    return "{column.name}: derived from {origin_name(source, column.origin)}{later}"
  }

  copies =
    source.schema.tables.sum(each => each.columns.count(other => other.origin == column.origin)) - 1
  carried = if copies > 0 { ", carried into {copies.with_noun("field", "fields")}" } else { "" }
  field = source.drawing.entities[cursor.entity].fields[column.origin.field]
  "{column.name}: {field.kind.name} field of {table.name}{carried}"
}

// Spells out the selected row's rules. It's empty if there are none.
pub fn selected_rules(source: Design, current: Cursor?) -> Text {
  some(Cursor { entity, row: some(row) }) = current else return ""
  table = source.schema.tables[entity]
  var rules = List<Text>()
  if table.columns[row].line is some(position) {
    if source.schema.is_one_to_one(entity, position) { rules.push("one-to-one") }
    if source.drawing.entities[entity].lines[position].on_delete.label is some(label) {
      rules.push("on delete {label}")
    }
  }

  for at, rows in table.unique_sets {
    if not rows.has(row) { continue }
    listed = rows.map(each => table.columns[each].name).join(", ")
    rules.push("{layout.set_label(at)} unique ({listed})")
  }

  if table.columns[row].default is some(value) { rules.push("default {value}") }
  rules.join(", ")
}

// Returns what has to be added to the caption of a field whose line overlaps another.
pub fn selected_overlap(source: Design, current: Cursor?) -> Text? {
  id = try (try current).line(source)
  if source.overlapping.has(id) { "; its line overlaps another" } else { none }
}

// It takes two lines to overlap, so this is never singular.
pub fn overlap_count(source: Design) -> Text? {
  if source.overlapping.is_empty() { none } else { "{source.overlapping.size} lines overlap" }
}

pub fn origin_name(source: Design, origin: Origin) -> Text {
  field = source.drawing.entities[origin.entity].fields[origin.field]
  "{source.schema.tables[origin.entity].name}.{field.name}"
}

pub fn new_line(source: Design, cursor: Cursor, kind: LineKind, target: Size) -> Text {
  (from, to) = (source.schema.tables[cursor.entity].name, source.schema.tables[target].name)
  match kind {
    :required | :optional => "One {from} to many {to}"
    :identifying => "One {from} to many {to}, as part of the key of {to}"
    :linking => "Many {from} to many {to}"
  }
}
