// What's selected, and how the arrow keys move that around.
import ./design { Design }
import ./drawing { LineId, Member }
import ./layout { Direction, Rect }

// A box, and one of its rows or else its title.
pub data Cursor { entity: Size, row: Size? = none }

// Returns what the row stands for in the drawing, or none on the title. Rows change places as keys
// change, and members don't.
pub fn Cursor.member(self, source: Design) -> Member? {
  source.schema.tables[@entity].columns[try @row].member()
}

// Returns the line that carries the selected row, if one does.
pub fn Cursor.line(self, source: Design) -> LineId? {
  column = source.schema.tables[@entity].columns[try @row]
  LineId { child: @entity, position: try column.line }
}

// Selects a member's first row, or with none the title.
pub fn cursor_at(source: Design, entity: Size, member: Member?) -> Cursor {
  table = source.schema.tables[entity]
  row: Size? = match member {
    none => none
    some(:field(at)) => table.columns.find_where(column => column.member() == :field(at))
    some(:line(position)) => table.line_starts[position]
  }

  Cursor { entity, row }
}

// Up and down go through a box's rows, and then on to the next box that way.
pub fn Cursor.stepped(self, source: Design, direction: Direction) -> Cursor {
  row = (@row else -1) + direction.dy
  if direction.dy != 0 and -1 <= row < source.schema.tables[@entity].columns.size {
    return Cursor { entity: @entity, row: Size.of(row) }
  }

  Cursor { entity: neighbor(source.boxes, @entity, direction) else return self }
}

// Returns the nearest box that's wholly on that side, and prefers those that are in line.
pub fn neighbor(boxes: [Rect], from: Size, direction: Direction) -> Size? {
  start = boxes[from]
  var candidates = List<(Int, Size)>()
  for at, box in boxes {
    ahead = match direction {
      :left => start.x - box.right()
      :right => box.x - start.right()
      :up => layout.row_weight * (start.y - box.bottom())
      :down => layout.row_weight * (box.y - start.bottom())
    }

    aside = if direction.dy == 0 { layout.row_weight * (box.y - start.y) } else { box.x - start.x }
    if ahead > 0 { candidates.push((ahead + 2 * aside.abs(), at)) }
  }

  (try candidates.min()).1
}
