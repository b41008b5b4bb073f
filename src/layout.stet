// Sizes the boxes and keeps them apart. All measures are in character cells.
import extra/tui
import ./defaults { Default }
import ./drawing { Entity }
import ./schema { Column, Table }

pub data Point { x: Int, y: Int }

// A box's first and last rows are its border, and each row between them is a column of its table.
pub data Rect { x: Int, y: Int, width: Size, height: Size }

pub table Direction | dx: Int | dy: Int {
  down              | 0       | 1
  right             | 1       | 0
  left              | -1      | 0
  up                | 0       | -1
}

// Boxes keep this far apart, side by side or one above the other, so that connectors can pass.
const column_gap = 7
const row_gap = 1

// A row's rules are in a column of their own, this far after the types.
pub const rules_gap = 2
const max_default_width = 20

// A cell is about twice as tall as it's wide.
pub const row_weight = 2

pub fn distance(a: Point, b: Point) -> Int { (a.x - b.x).abs() + row_weight * (a.y - b.y).abs() }

pub fn Point.cell(self) -> Rect { Rect { x: @x, y: @y, width: 1, height: 1 } }
pub fn Rect.at(self, column: Int, row: Int) -> Point { Point { x: @x + column, y: @y + row } }
pub fn Rect.right(self) -> Int { @x + @width - 1 }
pub fn Rect.bottom(self) -> Int { @y + @height - 1 }
pub fn Rect.center(self) -> Point { Point { x: @x + @width / 2, y: @y + @height / 2 } }
pub fn Rect.row_of(self, column: Size) -> Int { @y + 1 + column }

pub fn Rect.grown(self, columns: Size, rows: Size) -> Rect {
  Rect { x: @x - columns, y: @y - rows, width: @width + 2 * columns, height: @height + 2 * rows }
}

fn Rect.crowds(self, other: Rect) -> Bool {
  @x < other.x + other.width + column_gap
    and other.x < @x + @width + column_gap
    and @y < other.y + other.height + row_gap
    and other.y < @y + @height + row_gap
}

pub spec fn overlap(a: Rect, b: Rect) -> Bool {
  max(a.x, b.x) < min(a.x + a.width, b.x + b.width)
    and max(a.y, b.y) < min(a.y + a.height, b.y + b.height)
}

// Marks a column as part of the primary key, of a foreign key, or of both.
pub fn badge(table: Table, at: Size) -> Str {
  match (at < table.key_size, table.columns[at].line is not none) {
    (true, true) => "PF"
    (true, false) => "PK"
    (false, true) => "FK"
    (false, false) => "  "
  }
}

pub fn type_label(column: Column) -> Text {
  "{column.sql_type}{if column.is_optional { "?" } else { "" }}"
}

// Returns what each row says after its type, such as "U1 U2 = 0" or "U1 cascade".
pub fn rule_labels(entity: Entity, table: Table) -> List<Text> {
  var words = List.filled(table.columns.size, List<Text>())
  for at, rows in table.unique_sets {
    for row in rows { words[row].push(set_label(at)) }
  }

  for row, column in table.columns {
    if column.default is some(value) { words[row].push("= {default_label(value)}") }
    if column.line is some(position) and entity.lines[position].on_delete.label is some(label) {
      words[row].push(label)
    }
  }

  words.map(each => each.join(" "))
}

pub fn set_label(at: Size) -> Text { "U{at + 1}" }

// Some characters would turn the rest of a row around, and XML has no way to write U+FFFE or
// U+FFFF.
fn default_label(value: Default) -> Text {
  var shown = ""
  for char in "{value}".chars {
    shown.push_char(
      if char.is_unsafe_to_print() or Int(char) is 0xfffe | 0xffff { '?' } else { char }
    )
  }

  tui.truncate(shown, max_default_width)
}

// Returns how much of a box these labels take, with the gap that's before them.
pub fn rules_width(labels: [Text]) -> Size {
  widest = labels.map(label => tui.display_width(label)).max() else 0
  if widest == 0 { 0 } else { rules_gap + widest }
}

// Returns a box that fits rows like "│ PK id  integer  U1 │", and a title like "┌─ order ─ 12 ┐".
pub fn box_for(entity: Entity, table: Table, corner: Point) -> Rect {
  claim result.height == table.columns.size + 2

  var name_width = 0, type_width = 0
  for column in table.columns {
    name_width = max(name_width, column.name.size)
    type_width = max(type_width, type_label(column).size)
  }

  row_width = name_width + type_width + rules_width(rule_labels(entity, table))
  width = max(row_width + 9, table.name.size + 11)
  Rect { x: corner.x, y: corner.y, width, height: table.columns.size + 2 }
}

// Moves a box in one direction until it's clear of the others, which may be no way at all.
pub fn slide(box: Rect, direction: Direction, others: [Rect]) -> Rect {
  claim result.width == box.width and result.height == box.height
  claim every other in others { not result.crowds(other) }

  var moved = box
  while others.first_where(each => moved.crowds(each)) is some(other) {
    match direction {
      :down => moved.y = other.y + other.height + row_gap
      :right => moved.x = other.x + other.width + column_gap
      :left => moved.x = other.x - box.width - column_gap
      :up => moved.y = other.y - box.height - row_gap
    }
  }

  moved
}

pub fn nearest_clear(box: Rect, others: [Rect]) -> Rect {
  claim result.width == box.width and result.height == box.height
  claim every other in others { not result.crowds(other) }

  direction =
    Direction.all.min_by(each => distance(box.center(), slide(box, each, others).center()))

  slide(box, direction else panic("there are four directions"), others)
}

// Like `nearest_clear`, but it also finds a gap nearby that isn't straight across from the box.
pub fn nearest_gap(box: Rect, others: [Rect]) -> Rect {
  var best = nearest_clear(box, others)
  for down in -box.height..=box.height {
    for across in -box.width..=box.width {
      moved = Rect { ..box, x: box.x + across, y: box.y + down }
      is_nearer = distance(box.center(), moved.center()) < distance(box.center(), best.center())
      if is_nearer and not others.any(other => moved.crowds(other)) { best = moved }
    }
  }

  best
}

// Moves boxes aside where they crowd each other, as they do when one grows. Higher ones stay put.
pub fn separate(wanted: [Rect]) -> List<Rect> {
  claim result.size == wanted.size and every at, box in result { box.height == wanted[at].height }
  claim every at, box in result {
    every other in 0..at { not overlap(box, result[other]) }
  }

  top_first =
    List<Size>.filled_by(wanted.size, at => at).sorted_by(at => (wanted[at].y, wanted[at].x))
  var boxes = copy wanted, placed = List<Rect>()
  for turn, next in top_first {
    invariant every at in top_first[..turn] { placed.has(boxes[at]) }
    invariant every at in top_first[..turn] {
      every other in top_first[..turn] { at == other or not overlap(boxes[at], boxes[other]) }
    }

    boxes[next] = nearest_clear(wanted[next], placed)
    placed.push(boxes[next])
  }

  boxes
}

// Returns the smallest rectangle around these, or an empty one if there are none.
pub fn bounds(boxes: [Rect]) -> Rect {
  first = boxes.first() else return Rect { x: 0, y: 0, width: 0, height: 0 }
  var left = first.x, top = first.y, right = first.right(), bottom = first.bottom()
  for box in boxes {
    (left, top) = (min(left, box.x), min(top, box.y))
    (right, bottom) = (max(right, box.right()), max(bottom, box.bottom()))
  }

  Rect { x: left, y: top, width: right - left + 1, height: bottom - top + 1 }
}
