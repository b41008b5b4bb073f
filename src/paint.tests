import unicode
import ./defaults { Words }
import ./drawing { Drawing, Field }
import ./layout { Direction }
import ./samples { Rule, Stroke, placed_shop }

fn painted(picture: Drawing, corner: Point, size: (Int, Int)) -> Text {
  var frame = Frame.new(size)
  diagram(edit frame, Design.of(picture), Scene { corner })
  frame.text()
}

test "boxes, lines, a linking table, a key of two fields and a loop" {
  expect painted(placed_shop(), Point { x: -2, y: 0 }, (80, 20)).trim_end() == """
      ┌─ customer ────────────── 1 ┐          ┌─ order ────────────── 2 ┐
      │ PK id              integer ├1╮     ╭─1┤ PK id           integer │
      │    email      varchar(80)? │ ├─────│─<┤ FK customer_id  integer │
      │ FK parent_id      integer? ├>╯     │  └─────────────────────────┘
      └────────────────────────────┘       │
                                           │
                                           │
      ┌─ product ─── 3 ┐                   │  ┌─ line ─────────────── 6 ┐
    ╭1┤ PK id  integer ├1─────────────────╮╰─<┤ PF order_id     integer ├1┬─╮
    │ └────────────────┘                  │   │ PK number      smallint ├1╯ │
    │                                     │   │    quantity     integer │   │
    │                                     ╰──<┤ FK product_id  integer? │   │
    │ ╭┄ product_tag ┄┄┄┄┄┄┄ 5 ╮              └─────────────────────────┘   │
    ╰<┤ PF product_id  integer │                                            │
    ╭<┤ PF tag_id      integer │                                            │
    │ ╰┄┄┄┄┄┄┄┄┄┄┄┄┄┄┄┄┄┄┄┄┄┄┄┄╯              ┌─ refund ────────────── 7 ┐  │
    │                                         │ PK id            integer │  │
    │ ┌─ tag ─────── 4 ┐                      │ FK order_id      integer ├>┬╯
    ╰1┤ PK id  integer │                      │ FK line_number  smallint ├>╯
      └────────────────┘                      └──────────────────────────┘
    """
}

test "a row shows its sets, its default and its delete rule" {
  expect painted(samples.ruled_orders(), Point { x: 0, y: 0 }, (100, 8)).trim_end() == """
    ┌─ coupon ──────────── 1 ┐            ┌─ order ──────────────────────────────────────── 2 ┐
    │ PK id  integer  = auto ├1────────╮  │ PK id          integer                            ├1─╮
    └────────────────────────┘         │  │    note           text  U2 = 'it''s <né> & far t… │  │
                                       ╰─1┤ FK coupon_id  integer?  U1 U2 set null            │  │
                                          │ FK parent_id   integer  cascade                   ├>─╯
                                          └───────────────────────────────────────────────────┘
    """
}

// Returns the box of a table that has this default, and what's drawn for it.
fn painted_default(words: Words) -> (Rect, Text) {
  var picture = samples.drawn(["a"])
  picture.entities[0].fields.push(Field { ..samples.field("f", "text"), default: :text(words) })
  (Design.of(picture).boxes[0], painted(picture, Point { x: 0, y: 0 }, (60, 4)))
}

fn expect_straight_side(words: Words) {
  (box, screen) = painted_default(words)
  expect box.width <= 42 and screen.lines().all(line => tui.display_width(line) == box.width)
  expect screen.lines()[2].ends_with("' │") or screen.lines()[2].ends_with("… │")
}

test "a box's right side stays straight beside wide, joined and invisible characters" {
  piece: Text =
    each("it's <né>", "日本", "e\u{301}", "👩‍👩‍👧", "❤\u{fe0f}", "\u{202e}", "\u{2028}", "\u{600}")
  expect_straight_side(piece.repeat(each(1, 2, 9, 10, 50)))
}

test "a box's right side stays straight beside any default" (words: Words) {
  expect_straight_side(words)
}

test "a small window shows just its part of the whole picture" (x: u8, y: u8) {
  (left, top) = (Int(x % 60), Int(y % 15))
  whole = painted(placed_shop(), Point { x: 0, y: 0 }, (80, 20))
    .lines()
    .map(line => line.pad_end(80).char_list())
  part = painted(placed_shop(), Point { x: left, y: top }, (20, 5))
  for row, line in part.lines() {
    expect line.pad_end(20).char_list() == whole[top + row][left..left + 20]
  }
}

// A default's character can take two cells, of which the second is then empty, or none.
fn cells_in(line: Str, columns: Size) -> List<Text> {
  var cells = List<Text>()
  for grapheme in unicode.graphemes(line) {
    for at in 0..tui.display_width(grapheme) {
      cells.push(if at == 0 { grapheme } else { "" })
    }
  }

  cells.grow_to(columns, " ")
  cells
}

// Reads each row off the screen, with the cell on each side of its box.
fn expect_marked_rows(picture: Drawing) {
  made = Design.of(picture)
  area = layout.bounds(made.boxes).grown(1, 0)
  screen = painted(picture, area.at(0, 0), (area.width, area.height))
    .lines()
    .map(line => cells_in(line, area.width))
  for at, box in made.boxes {
    table = made.schema.tables[at]
    is_parent = picture.entities.any(entity => entity.lines.any(line => line.parent == at))
    for row, column in table.columns {
      cells = screen[box.y - area.y + 1 + row][box.x - area.x - 1..box.x - area.x + box.width + 1]
      shown = cells.join("")
      expect shown.contains(" {column.name} ") and shown.contains(" {column.sql_type}")
      is_key_end = is_parent and row < table.key_size
      is_single =
        column.line is some(position) and samples.is_one_to_one(picture.entities[at], position)
      ones = [shown.starts_with("1┤"), shown.ends_with("├1")].count(is_there => is_there)
      expect (ones > 0) == (is_key_end or is_single)
      if is_key_end and is_single { expect ones == 2 }
      expect (shown.starts_with("<┤") or shown.ends_with("├>"))
        == (column.line is not none and not is_single)
    }
  }
}

test "a 1 is beside each key that's carried, and a crow's foot or a 1 beside each carried field" {
  expect_marked_rows(each(samples.tangled_shop(), samples.unique_shop()))
}

test "a line's end is beside a key whose default has a wide character" {
  picture = samples.scattered([:field(0, :a, :char(1), :key), :line(0, 0, :linking)], [(-2, 0)])
  expect_marked_rows(samples.ruled(picture, [:default(0, :text("日"))]))
}

test "the screen of any diagram has its connectors at the right fields" (
  strokes: List<Stroke>,
  corners: List<(i8, i8)>,
  rules: List<Rule>,
) {
  expect_marked_rows(samples.ruled(samples.scattered(strokes, corners), rules))
}

test "a line that crosses three from another key isn't joined to them" {
  var picture = samples.drawn(
    ["a", "b", "over", "under", "c", "d"],
    [(0, 1, :required), (2, 3, :required), (0, 4, :required), (0, 5, :required)],
  )
  for at, (x, y) in [(0, 5), (55, 4), (25, 0), (25, 16), (55, 9), (55, 14)] {
    (picture.entities[at].x, picture.entities[at].y) = (x, y)
  }

  screen = painted(picture, Point { x: 0, y: 0 }, (80, 20))
  expect screen.contains("─│─") and not screen.contains("┼")
}

table leads(glyph: Char) -> List<Direction> {
  '─'  => [:left, :right]
  '│'  => [:up, :down]
  '╭'  => [:right, :down]
  '╮'  => [:left, :down]
  '╰'  => [:right, :up]
  '╯'  => [:left, :up]
  '├'  => [:up, :down, :right]
  '┤'  => [:up, :down, :left]
  '┬'  => [:left, :right, :down]
  '┴'  => [:left, :right, :up]
  '┼'  => [:left, :right, :up, :down]
  else => []
}

// Follows a line from a crow's foot as a reader would, along every branch and under upright lines,
// and returns the cell beyond each 1 that it comes to, which is on the side of a box.
fn followed(frame: Frame, foot: Point, outward: Direction) -> List<Point> {
  screen = frame.text().lines().map(line => line.pad_end(frame.columns).char_list())
  var waiting: List<(Point, Direction)> = [(foot, outward)]
  var seen = Set<(Point, Direction)>(), found = List<Point>()
  while waiting.pop() is some((from, heading)) {
    here = from.cell().at(heading.dx, heading.dy)
    if seen.has((here, heading)) { continue }
    seen.add((here, heading))

    glyph = screen[here.y][here.x]
    if glyph == '1' {
      found.push(here.cell().at(heading.dx, 0))
    } else if glyph == '│' {
      waiting.push((here, heading))
    } else if glyph is not '<' | '>' {
      expect leads(glyph).any(way => (way.dx, way.dy) == (-heading.dx, -heading.dy))
      for way in leads(glyph) {
        if (way.dx, way.dy) != (-heading.dx, -heading.dy) { waiting.push((here, way)) }
      }
    }
  }

  found
}

test "on a crowded screen, each crow's foot leads to its own parent and to no other table" {
  set_time_limit(120s)
  for seed in 0..200 {
    made = Design.of(samples.crowded(u64(seed)))
    area = layout.bounds(made.boxes).grown(7, 4)
    var frame = Frame.new((area.width, area.height))
    cursor = Cursor { entity: seed % 8, row: made.schema.tables[seed % 8].columns.size - 1 }
    diagram(edit frame, made, Scene { corner: area.at(0, 0), cursor })

    for child, entity in made.drawing.entities {
      for position, line in entity.lines {
        end = made.connectors[child][position].many
        foot = Point { x: end.beside(0, 1).x - area.x, y: end.y - area.y }
        sides = followed(frame, foot, if end.side is :left { :left } else { :right })
        parent = made.boxes[line.parent]
        expect not sides.is_empty() and sides.all(side => {
          (area.x + side.x == parent.x or area.x + side.x == parent.right())
            and parent.y < area.y + side.y < parent.bottom()
        })
      }
    }
  }
}
