import ./drawing { Drawing }
import ./samples { Stroke, placed_shop }

fn painted(picture: Drawing, corner: Point, size: (Int, Int)) -> Text {
  var frame = Frame.new(size)
  diagram(edit frame, Design.of(picture), Scene { corner })
  frame.text()
}

test "boxes, lines, a linking table, a key of two fields and a loop" {
  expect painted(placed_shop(), Point { x: -2, y: 0 }, (80, 20)).trim_end() == """
      ┌─ customer ────────────── 1 ┐          ┌─ order ────────────── 2 ┐
      │ PK id              integer ├1╮     ╭─1┤ PK id           integer │
      │    email      varchar(80)? │ ├─────│─<┤ FK customer_id  integer │
      │ FK parent_id      integer? ├>╯     │  └─────────────────────────┘
      └────────────────────────────┘       │
                                           │
                                           │
      ┌─ product ─── 3 ┐                   │  ┌─ line ─────────────── 6 ┐
    ╭1┤ PK id  integer ├1─────────────────╮╰─<┤ PF order_id     integer ├1┬─╮
    │ └────────────────┘                  │   │ PK number      smallint ├1╯ │
    │                                     │   │    quantity     integer │   │
    │                                     ╰──<┤ FK product_id  integer? │   │
    │ ╭┄ product_tag ┄┄┄┄┄┄┄ 5 ╮              └─────────────────────────┘   │
    ╰<┤ PF product_id  integer │                                            │
    ╭<┤ PF tag_id      integer │                                            │
    │ ╰┄┄┄┄┄┄┄┄┄┄┄┄┄┄┄┄┄┄┄┄┄┄┄┄╯              ┌─ refund ────────────── 7 ┐  │
    │                                         │ PK id            integer │  │
    │ ┌─ tag ─────── 4 ┐                      │ FK order_id      integer ├>┬╯
    ╰1┤ PK id  integer │                      │ FK line_number  smallint ├>╯
      └────────────────┘                      └──────────────────────────┘
    """
}

test "a small window shows just its part of the whole picture" (x: u8, y: u8) {
  (left, top) = (Int(x % 60), Int(y % 15))
  whole = painted(placed_shop(), Point { x: 0, y: 0 }, (80, 20))
    .lines()
    .map(line => line.pad_end(80).char_list())
  part = painted(placed_shop(), Point { x: left, y: top }, (20, 5))
  for row, line in part.lines() {
    expect line.pad_end(20).char_list() == whole[top + row][left..left + 20]
  }
}

// Reads each row off the screen, with the cell on each side of its box.
fn expect_marked_rows(picture: Drawing) {
  made = Design.of(picture)
  area = layout.bounds(made.boxes).grown(1, 0)
  screen = painted(picture, area.at(0, 0), (area.width, area.height))
    .lines()
    .map(line => line.pad_end(area.width).char_list())
  for at, box in made.boxes {
    table = made.schema.tables[at]
    is_parent = picture.entities.any(entity => entity.lines.any(line => line.parent == at))
    for row, column in table.columns {
      cells = screen[box.y - area.y + 1 + row][box.x - area.x - 1..box.x - area.x + box.width + 1]
      shown = cells.map(cell => "{cell}").join("")
      expect shown.contains(" {column.name} ") and shown.contains(" {column.sql_type}")
      expect (shown.starts_with("1┤") or shown.ends_with("├1"))
        == (is_parent and row < table.key_size)
      expect (shown.starts_with("<┤") or shown.ends_with("├>")) == (column.line is not none)
    }
  }
}

test "a 1 is beside each key that's carried, and a crow's foot beside each carried field" {
  expect_marked_rows(samples.tangled_shop())
}

test "the screen of any diagram has its connectors at the right fields" (
  strokes: List<Stroke>,
  corners: List<(i8, i8)>,
) {
  expect_marked_rows(samples.scattered(strokes, corners))
}

test "a line that crosses three from another key isn't joined to them" {
  var picture = samples.drawn(
    ["a", "b", "over", "under", "c", "d"],
    [(0, 1, :required), (2, 3, :required), (0, 4, :required), (0, 5, :required)],
  )
  for at, (x, y) in [(0, 5), (55, 4), (25, 0), (25, 16), (55, 9), (55, 14)] {
    (picture.entities[at].x, picture.entities[at].y) = (x, y)
  }

  screen = painted(picture, Point { x: 0, y: 0 }, (80, 20))
  expect screen.contains("─│─") and not screen.contains("┼")
}
