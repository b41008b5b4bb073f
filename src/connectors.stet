// Attaches a connector to the field rows at both ends of each line, and routes it between them.
import ./layout { Point, Rect }
import ./maze { Maze }
import ./schema { Schema }

pub table Side | outward: Int {
  left         | -1
  right        | 1
}

// Where a connector meets a box: `rows` cells of one side, from (x, y) down.
pub data End { x: Int, y: Int, rows: Size, side: Side }

// `one` is at the parent's key, and `many` at the columns that it's carried into. `path` joins
// their first doorsteps.
pub data Connector { one: End, many: End, path: List<Point> }

// Returns the cell `distance` out from the border, beside one of the end's rows.
pub fn End.beside(self, row: Size, distance: Int) -> Point {
  Point { x: @x + distance * @side.outward, y: @y + row }
}

// The cell next to the border has the end's mark, so a connector can first turn in the one after.
fn End.doorstep(self, row: Size = 0) -> Point { @beside(row, 2) }

// Returns all that's drawn, as runs of straight pieces. A key of several fields gets a bracket.
pub fn Connector.strokes(self) -> List<List<Point>> {
  var strokes: List<List<Point>> = [[@one.beside(0, 0)] + @path + [@many.beside(0, 0)]]
  for end in [@one, @many] {
    for row in 1..end.rows {
      strokes.push([end.beside(row, 0), end.doorstep(row), end.doorstep(row - 1)])
    }
  }

  strokes
}

// Says that an end is on a side of the box, at just the rows of `count` columns from `first`.
spec fn touches(end: End, box: Rect, first: Int, count: Int) -> Bool {
  end.x == (if end.side is :left { box.x } else { box.x + box.width - 1 })
    and end.y == box.y + 1 + first
    and end.rows == count
}

spec fn joins(
  connector: Connector,
  source: Schema,
  boxes: [Rect],
  child: Size,
  position: Size,
) -> Bool {
  entity = source.entities.get(child) else return false
  line = entity.lines.get(position) else return false
  key_size = source.tables[line.parent].key_size
  boxes.size == source.tables.size
    and touches(connector.one, boxes[line.parent], 0, key_size)
    and touches(connector.many, boxes[child], source.tables[child].line_starts[position], key_size)
}

// Says that each line has a connector, from its parent's key rows to the rows that it carries.
pub spec fn are_attached(connectors: [List<Connector>], source: Schema, boxes: [Rect]) -> Bool {
  connectors.size == source.entities.size and every child, list in connectors {
    list.size == source.entities[child].lines.size
      and every position, connector in list { joins(connector, source, boxes, child, position) }
  }
}

// Returns each entity's connectors, in the order of its lines.
pub fn route(source: Schema, boxes: [Rect]) -> List<List<Connector>> {
  require boxes.size == source.tables.size
  claim are_attached(result, source, boxes)

  var paths = Maze.new(boxes), connectors = List<List<Connector>>()
  mark_doorsteps(edit paths, source, boxes)
  inherited = inherited_sides(source, boxes)
  for child, entity in source.entities {
    var list = List<Connector>()
    for position in 0..entity.lines.size {
      list.push(connect(edit paths, source, boxes, inherited, child, position))
    }

    connectors.push(list)
  }

  connectors
}

fn mark_doorsteps(edit paths: Maze, source: Schema, boxes: [Rect]) {
  for at, table in source.tables {
    for row, column in table.columns {
      if row >= table.key_size and column.line is none { continue }
      for side in Side.all {
        paths.mark_doorstep(end_at(boxes[at], side, row, 1).doorstep())
      }
    }
  }
}

// An inherited key that's also passed on has two ends at the same rows, which need a side each. For
// each such entity, this returns the side that its identifying lines arrive at.
fn inherited_sides(source: Schema, boxes: [Rect]) -> List<Side?> {
  var sides = List<Side?>.filled(boxes.size, none)
  for entity in source.entities {
    for line in entity.lines {
      at = line.parent
      inherited =
        source.entities[at].lines.first_where(each => each.kind.is_identifying) else continue
      sides[at] = if boxes[inherited.parent].center().x > boxes[at].center().x {
        :right
      } else {
        :left
      }
    }
  }

  sides
}

fn end_at(box: Rect, side: Side, first_column: Size, rows: Size) -> End {
  End {
    x: if side is :left { box.x } else { box.right() },
    y: box.row_of(first_column),
    rows,
    side,
  }
}

fn connect(
  edit paths: Maze,
  source: Schema,
  boxes: [Rect],
  inherited: [Side?],
  child: Size,
  position: Size,
) -> Connector {
  require boxes.size == source.tables.size
  claim joins(result, source, boxes, child, position)

  line = source.entities[child].lines[position]
  rows = source.tables[line.parent].key_size
  first_column = source.tables[child].line_starts[position]
  ones = Side.all
    .filter(side => inherited[line.parent] != side)
    .map(side => end_at(boxes[line.parent], side, 0, rows))
  manys = Side.all
    .filter(side => not line.kind.is_identifying or (inherited[child] else side) == side)
    .map(side => end_at(boxes[child], side, first_column, rows))

  bundle = u32(line.parent)
  path = paths.find_path(ones.map(end => end.doorstep()), manys.map(end => end.doorstep()), bundle)
  one = ones.first_where(end => end.doorstep() == path.first()) else panic("a path has a start")
  many = manys.first_where(end => end.doorstep() == path.last()) else panic("a path has a goal")

  connector = Connector { one, many, path }
  for stroke in connector.strokes() { paths.occupy(stroke, bundle) }
  connector
}
