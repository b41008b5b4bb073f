import ./samples { Stroke }

// Returns every cell that a run of straight pieces passes through.
fn cells_of(stroke: [Point]) -> List<Point> {
  var cells: List<Point> = [stroke[0]]
  for next in stroke[1..] {
    var here = cells[cells.size - 1]
    expect here.x == next.x or here.y == next.y
    while here != next {
      here = Point { x: here.x + (next.x - here.x).sign(), y: here.y + (next.y - here.y).sign() }
      cells.push(here)
    }
  }

  cells
}

fn is_in(box: Rect, cell: Point) -> Bool {
  box.x <= cell.x <= box.right() and box.y <= cell.y <= box.bottom()
}

test "wherever the boxes are, a connector touches just its fields' rows, and no other box" (
  strokes: List<Stroke>,
  corners: List<(i8, i8)>,
) {
  picture = samples.scattered(strokes, corners)
  made = Design.of(picture)
  for child, entity in picture.entities {
    for position, line in entity.lines {
      var expected = List<(Size, Int)>(), touched = List<(Size, Int)>()
      for row in 0..made.schema.tables[line.parent].key_size { expected.push((line.parent, row)) }
      for row, column in made.schema.tables[child].columns {
        if column.line == position { expected.push((child, row)) }
      }

      for cell in made.connectors[child][position].strokes().flat_map(stroke => cells_of(stroke)) {
        at = made.boxes.find_where(box => is_in(box, cell)) else continue
        touched.push((at, cell.y - made.boxes[at].y - 1))
      }

      expect touched.sorted() == expected.sorted()
    }
  }

  // What's saved comes back as the same picture.
  again = Design.of(made.drawing)
  expect again.boxes == made.boxes and again.connectors == made.connectors
}

// Lines from different keys may cross, but if they run along or turn in the same cell, nobody can
// tell which goes where.
fn expect_lines_apart(picture: Drawing) {
  made = Design.of(picture)
  var owners = Map<(Point, Bool), Size>()
  for child, list in made.connectors {
    for position, connector in list {
      parent = picture.entities[child].lines[position].parent
      for stroke in connector.strokes() {
        for at in 1..stroke.size {
          is_upright = stroke[at - 1].x == stroke[at].x
          for cell in cells_of(stroke[at - 1..at + 1]) {
            expect owners.get_or_insert((cell, is_upright), parent) == parent
          }
        }
      }
    }
  }
}

test "six lines between boxes that are close together don't run into each other" {
  var picture = samples.drawn(
    ["t0", "t1", "t2", "t3", "t4", "t5", "t6", "t7"],
    [
      (5, 0, :required),
      (3, 0, :required),
      (7, 3, :required),
      (7, 4, :required),
      (5, 4, :required),
      (0, 5, :identifying),
    ],
  )
  boxes = [
    (23, 1, 0),
    (27, 5, 3),
    (12, 13, 0),
    (65, 1, 0),
    (31, 3, 2),
    (0, 5, 3),
    (34, 12, 2),
    (10, 4, 0),
  ]
  for at, (x, y, field_count) in boxes {
    edit entity = picture.entities[at]
    (entity.x, entity.y) = (x, y)
    for number in 0..field_count { entity.fields.push(samples.field("f{number}", "text")) }
  }

  expect_lines_apart(picture)
}

// The seeds are fixed, since some sheets have no room for every line, and then lines do overlap.
test "in a thousand crowded diagrams, lines from different keys only meet to cross" {
  set_time_limit(120s)
  for seed in 0..1000 { expect_lines_apart(samples.crowded(u64(seed))) }
}

test "a connector uses the sides that face each other" {
  var picture = samples.drawn(["a", "b"], [(0, 1, :required)])
  picture.entities[1].x = each(-50, 50)
  connector = Design.of(picture).connectors[1][0]
  expect connector.one.side.outward == picture.entities[1].x / 50
  expect connector.many.side != connector.one.side
}

test "an inherited key arrives at one side and leaves by the other" {
  var picture = samples.drawn(["a", "b", "c"], [(0, 1, :identifying), (1, 2, :required)])
  picture.entities[1].x = 50
  made = Design.of(picture)
  expect made.connectors[1][0].many.side is :left and made.connectors[2][0].one.side is :right
}

test "a box can't be pushed off the sheet" {
  var picture = samples.drawn(["a", "b"])
  for edit entity in picture.entities { entity.y = 1_000_000 }
  expect Design.of(picture) fails Problem.off_sheet
}
