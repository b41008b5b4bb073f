import ./drawing { Drawing }
import ./samples { Rule, Stroke }

test "the picture has every table, field and line" {
  text = picture(Design.of(samples.shop()))
  expect text.starts_with(heading) and text.ends_with("</svg>\n")
  expect text.contains(each(">product_tag<", ">order_id<", ">varchar(80)?<", ">PF<"))
  expect text.count("<path") == 5
}

test "a connector runs between the middles of its rows, and a circular one has its own color" {
  var drawn = samples.drawn(["a", "b"], [(0, 1, :identifying)])
  drawn.entities[1].x = 40
  expect picture(Design.of(drawn)).contains("M157 33 L175 33 L346 33 L364 33")
  expect not picture(Design.of(drawn)).contains(put_off_color)

  _ = drawn.add_line(1, 0, :optional)
  expect picture(Design.of(drawn)).count(put_off_color) == 1
}

test "each line has the color of its own kind" {
  var drawn = samples.drawn(["a", "b"], [(0, 1, :identifying), (0, 1, :required)])
  _ = drawn.add_line(1, 1, :optional)
  paths = picture(Design.of(drawn)).lines().filter(tag => tag.contains("<path"))
  expect paths.map(tag => attribute(tag, "stroke"))
    == [identifying_color, muted_color, put_off_color]
}

test "an empty diagram is a blank picture" {
  expect picture(Design.empty()).contains(`width="18" height="44"`)
}

// A reader of the picture, which knows only where its shapes and words are, in pixels.
data Label { x: Int, y: Int, text: Text }
data Frame { x: Int, y: Int, width: Int, height: Int }
data Wire { ends: List<Point> = [], bars: List<Point> = [], feet: List<(Point, Int)> = [] }
data Seen { labels: List<Label> = [], frames: List<Frame> = [], wires: List<Wire> = [] }

fn number(text: Str) -> Int { text.to_int() else panic("{text} isn't a number") }

fn attribute(tag: Str, name: Str) -> Str {
  (tag.cut_text(" {name}=\"").1 else panic("{tag} has no {name}")).cut('"').0
}

fn pixel(text: Str) -> Point {
  numbers = text.words().map(word => number(word))
  Point { x: numbers[0], y: numbers[1] }
}

// A foot is the point between its toes, and how far across from there its heel is.
fn read_wire(path: Str) -> Wire {
  var wire = Wire {}
  for run in path.split('M').list()[1..] {
    if run.cut('v') is (top, some(length)) {
      wire.bars.push(Point { ..pixel(top), y: pixel(top).y + number(length.trim()) / 2 })
    } else if run.split('l').map(part => part) is [toe, out, back] {
      expect pixel(back) == Point { x: -pixel(out).x, y: pixel(out).y }
      wire.feet.push((Point { ..pixel(toe), y: pixel(toe).y + pixel(out).y }, pixel(out).x))
    } else {
      points = run.split('L').map(point => pixel(point))
      wire.ends.extend([points[0], points[points.size - 1]])
    }
  }

  wire
}

// XML has no way to write some characters, and has to escape others.
fn unescaped(text: Str) -> Text {
  expect text.chars.all(char => char >= ' ' and Int(char) is not 0xfffe | 0xffff)
  escapes = [("&lt;", "<"), ("&gt;", ">"), ("&quot;", "\""), ("&#39;", "'"), ("&amp;", "&")]
  expect text.count("&") == escapes.sum(((escape, _)) => text.count(escape))

  var plain: Text = text
  for (escape, char) in escapes { plain = plain.replace(escape, char) }
  plain
}

fn look_at(text: Str) -> Seen {
  var seen = Seen {}
  for tag in text.lines().map(line => line.trim()) {
    if tag.starts_with("<path") { seen.wires.push(read_wire(attribute(tag, "d"))) }
    if not (tag.starts_with("<text") or tag.starts_with("<rect")) { continue }

    (x, y) = (number(attribute(tag, "x")), number(attribute(tag, "y")))
    if tag.starts_with("<text") {
      seen.labels.push(Label { x, y, text: unescaped((tag.cut('>').1 else "").cut('<').0) })
    } else if tag.contains("stroke=") {
      (width, height) = (number(attribute(tag, "width")), number(attribute(tag, "height")))
      seen.frames.push(Frame { x, y, width, height })
    }
  }

  seen
}

// Returns the words inside a frame whose letters, which are 12 pixels tall, are at the height `y`.
fn Seen.words_at(self, frame: Frame, y: Int) -> Text {
  @labels
    .filter(label => frame.x < label.x < frame.x + frame.width and label.y - 12 <= y <= label.y)
    .filter(label => frame.y < label.y < frame.y + frame.height and not label.text.is_empty())
    .sorted_by(label => label.x)
    .map(label => label.text)
    .join(" ")
}

// Returns what a frame says, from top to bottom.
fn Seen.rows(self, frame: Frame) -> List<Text> {
  var rows = List<Text>.filled_by(frame.height, down => @words_at(frame, frame.y + down))
  rows.dedup()
  rows.filter(row => not row.is_empty())
}

// Returns the title and the row of the frame whose side is `across` pixels from a point.
fn Seen.row_beside(self, point: Point, across: Int = 0) -> Text? {
  frame = try @frames.first_where(each => {
    each.y <= point.y <= each.y + each.height
      and (point.x == each.x - across or point.x == each.x + each.width + across)
  })

  "{@words_at(frame, frame.y + 12)}: {@words_at(frame, point.y)}"
}

fn title_text(made: Design, at: Size) -> Text {
  place = made.plan.creations.map(step => step.entity).find(at) else panic("it isn't created")
  "{made.schema.tables[at].name} {place + 1}"
}

fn row_text(made: Design, at: Size, row: Size) -> Text {
  column = made.schema.tables[at].columns[row]
  badge = match (row < made.schema.tables[at].key_size, column.line) {
    (true, none) => "PK "
    (true, _) => "PF "
    (false, none) => ""
    (false, _) => "FK "
  }

  rules = layout.rule_labels(made.drawing.entities[at], made.schema.tables[at])[row]
  "{badge}{column.name} {column.sql_type}{if column.is_optional { "?" } else { "" }} {rules}".trim_end()
}

fn expect_true_picture(drawn: Drawing) {
  made = Design.of(drawn)
  seen = look_at(picture(made))
  expect seen.frames.size == drawn.entities.size
  for at, table in made.schema.tables {
    rows = List<Text>.filled_by(table.columns.size, row => row_text(made, at, row))
    expect seen.rows(seen.frames[at]) == [title_text(made, at)] + rows
  }

  var wires = seen.wires.reversed()
  for child, entity in drawn.entities {
    for position, line in entity.lines {
      ones = List<Text>.filled_by(made.schema.tables[line.parent].key_size, row => {
        "{title_text(made, line.parent)}: {row_text(made, line.parent, row)}"
      })

      var manys = List<Text>()
      for row, column in made.schema.tables[child].columns {
        if column.line == position {
          manys.push("{title_text(made, child)}: {row_text(made, child, row)}")
        }
      }

      wire = wires.pop() else panic("a line isn't drawn")
      expect wire.ends.filter_map(end => seen.row_beside(end)).sorted() == (ones + manys).sorted()
      barred = wire.bars.map(point => seen.row_beside(point, across: 9) else "")
      footed = wire.feet.map(((toes, _)) => seen.row_beside(toes) else "")
      if samples.is_one_to_one(entity, position) {
        expect barred.sorted() == (ones + manys).sorted() and footed == []
      } else {
        expect barred == ones and footed == manys
      }

      for (toes, reach) in wire.feet {
        heel = Point { ..toes, x: toes.x + reach }
        expect seen.row_beside(heel, across: 12) == seen.row_beside(toes)
      }
    }
  }

  expect wires.is_empty()
}

test "a line has a bar beside each field of its key, and a foot or a bar on each that it carries" {
  expect_true_picture(each(samples.tangled_shop(), samples.unique_shop()))
}

test "the picture of any diagram has its connectors at the right fields" (
  strokes: List<Stroke>,
  corners: List<(i8, i8)>,
  rules: List<Rule>,
) {
  expect_true_picture(samples.ruled(samples.scattered(strokes, corners), rules))
}

test "a row shows its sets, its default and its delete rule" {
  seen = look_at(picture(Design.of(samples.ruled_orders())))
  expect seen.rows(seen.frames[0])[1..] == ["PK id integer = auto"]
  expect seen.rows(seen.frames[1])[2..] == [
    "note text U2 = 'it''s <né> & far t…",
    "FK coupon_id integer? U1 U2 set null",
    "FK parent_id integer cascade",
  ]
}

test "a default can't break the picture's markup" {
  var drawn = samples.ruled_orders()
  drawn.entities[1].fields[1].default = :text(each("</text>]]>", "\"&amp;", "\u{fffe}\u{ffff}"))
  expect_true_picture(drawn)
}
