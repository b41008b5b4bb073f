import ./design { Design }
import ./drawing { Drawing }
import ./driver { Driver }
import ./samples { Stroke }

// Walks along a line and its brackets, and returns the ways that it leaves each of its cells.
fn ways_out(strokes: [List<Point>]) -> Map<Point, Set<(Int, Int)>> {
  var cells = Map<Point, Set<(Int, Int)>>()
  for stroke in strokes {
    var here = stroke[0]
    for next in stroke {
      while here != next {
        (dx, dy) = ((next.x - here.x).sign(), (next.y - here.y).sign())
        cells.get_or_insert(here, Set()).add((dx, dy))
        here = Point { x: here.x + dx, y: here.y + dy }
        cells.get_or_insert(here, Set()).add((-dx, -dy))
      }
    }
  }

  cells
}

// A line overlaps if it shares a cell with one from another table's key, other than by crossing
// straight over it. This finds each, a cell at a time.
fn overlapping_by_cells(made: Design) -> Set<LineId> {
  var users = Map<Point, List<(LineId, Size, Set<(Int, Int)>)>>()
  for child, entity in made.drawing.entities {
    for position, line in entity.lines {
      for cell, ways in ways_out(made.connectors[child][position].strokes()) {
        users.get_or_insert(cell, []).push((LineId { child, position }, line.parent, ways))
      }
    }
  }

  (across, upright) = (Set.of([(-1, 0), (1, 0)]), Set.of([(0, -1), (0, 1)]))
  var found = Set<LineId>()
  for _, lines in users {
    for (id, parent, ways) in lines {
      for (_, other_parent, other_ways) in lines {
        crosses =
          (ways == across and other_ways == upright) or (ways == upright and other_ways == across)
        if parent != other_parent and not crosses { found.add(id) }
      }
    }
  }

  found
}

// Selects every field in turn, and returns those whose captions say that their lines overlap.
fn Driver.flagged_fields(edit self) -> List<Text> {
  var flagged = List<Text>()
  for table in copy @state.design().schema.tables {
    for column in table.columns {
      if @press("j").contains("its line overlaps another") {
        flagged.push("{table.name}.{column.name}")
      }
    }

    @press("\t")
  }

  flagged
}

// Returns how many lines overlap.
fn expect_exact_warnings(picture: Drawing) -> ignorable Size {
  made = Design.of(picture)
  expected = overlapping_by_cells(made)
  var fields = List<Text>()
  for at, table in made.schema.tables {
    for column in table.columns {
      id = LineId { child: at, position: column.line else continue }
      if expected.has(id) { fields.push("{table.name}.{column.name}") }
    }
  }

  var driver = Driver.of(picture)
  top_row = Text(driver.press("").lines()[0])
  if expected.is_empty() {
    expect not top_row.contains("overlap")
  } else {
    expect top_row.contains(" {expected.size} lines overlap")
  }

  expect driver.flagged_fields() == fields
  expected.size
}

test "lines from two keys that run together are counted, and their fields' captions say so" {
  var driver = Driver.of(samples.four_in_a_row([0, 30, 54, 81]))
  expect driver.press("").lines()[0].contains("  2 lines overlap")
  flagged = driver.flagged_fields()
  expect flagged.has("a.b_id") and flagged.has("b.c_id_2") and not flagged.has("a.d_id")
}

test "there's no warning of lines that cross, or that run together from one key" {
  var driver = Driver.of(samples.four_in_a_row([0, 60, 120, 180]))
  expect not driver.press("").contains("overlap") and driver.flagged_fields() == []
}

test "long names don't hide a warning at 80 columns" {
  var picture = samples.four_in_a_row([0, 83, 166, 249])
  for at, edit entity in picture.entities { entity.name = "{"t".repeat(54)}{at}" }
  count = expect_exact_warnings(picture)
  expect count > 0

  var driver = Driver { ..Driver.of(picture), title: "folder/".repeat(30) }
  expect driver.press("").lines()[0].ends_with("…  {count} lines overlap  4 tables   saved")
}

test "rules don't hide a warning of overlap" {
  var picture = samples.four_in_a_row([0, 83, 166, 249])
  for at, edit entity in picture.entities {
    entity.name = "{"t".repeat(45)}{at}"
    for edit line in entity.lines { line.on_delete = :cascade }
  }

  expect expect_exact_warnings(picture) > 0
}

test "in any diagram, just the lines that overlap are counted and captioned" (
  strokes: List<Stroke>,
  corners: List<(i8, i8)>,
) {
  set_time_limit(120s)
  expect_exact_warnings(samples.scattered(strokes, corners))
}

// Reading every caption is slow, so that's only done for some of the sheets.
test "the warnings are exact on sheets that have too little room" {
  set_time_limit(120s)
  var counts = List<Size>()
  for seed in 0..100 {
    made = Design.of(samples.crowded(u64(seed), 60))
    expect made.overlapping == overlapping_by_cells(made)
    counts.push(made.overlapping.size)
    if seed < 4 { expect_exact_warnings(made.drawing) }
  }

  expect counts.has(0) and counts.count(count => count > 0) > 30
}
