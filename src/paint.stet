// Draws the diagram on the terminal's cells.
import extra/tui { Frame, Style }
import ./connectors { Connector }
import ./design { Design, LineLook }
import ./drawing { LineId }
import ./layout { Point, Rect }
import ./schema { Column }
import ./selection { Cursor }

// `corner` is the point of the sheet at the frame's top left. `target` is the box that a new line
// would go to.
pub data Scene { corner: Point, cursor: Cursor? = none, target: Size? = none }

const muted = Style { dim: true }
const selected = Style { color: :cyan, bold: true }

// The directions that a connector leaves a cell in, as bits, and the character for each set of
// them.
const up_arm = 1
const down_arm = 2
const left_arm = 4
const right_arm = 8

const wire_glyphs: [Str; 16] = [
  " ", "│", "│", "│", "─", "╯", "╮", "┤", "─", "╰", "╭", "├", "─", "┴", "┬", "┼",
]

// What passes through a cell. Lines from one key join, so `arms` has an entry for each parent.
type Wire { arms: Map<Size, Int>, style: Style }

pub fn diagram(edit frame: Frame, source: Design, scene: Scene) {
  for at in 0..source.boxes.size { draw_box(edit frame, source, scene, at) }

  // The selected line goes last, so that it shows where it runs along with others.
  var lines = source.drawing.line_ids()
  chosen = selected_line(source, scene)
  lines.sort_by(id => id == chosen)

  visible = Rect { x: scene.corner.x, y: scene.corner.y, width: frame.columns, height: frame.rows }
  var wires = Map<Point, Wire>()
  for id in lines {
    style = if id == chosen { selected } else { line_style(source.look_of(id)) }
    parent = source.drawing.line(id).parent
    for cell, arms in arms_of(source.connector(id).strokes(), visible) {
      edit wire = wires.get_or_insert(cell, Wire { arms: Map(), style })
      wire.arms.get_or_insert(parent, 0) |= arms
      wire.style = style
    }
  }

  for cell, wire in wires { put(edit frame, scene, cell, wire.glyph(), wire.style) }

  for id in lines {
    is_one_to_one = source.schema.is_one_to_one(id.child, id.position)
    draw_ends(edit frame, scene, source.connector(id), is_one_to_one, wires)
  }
}

fn put(edit frame: Frame, scene: Scene, at: Point, text: Str, style: Style) {
  frame.put(at.x - scene.corner.x, at.y - scene.corner.y, text, style)
}

fn selected_column(source: Design, scene: Scene) -> Column? {
  cursor = try scene.cursor
  source.schema.tables[cursor.entity].columns[try cursor.row]
}

fn selected_line(source: Design, scene: Scene) -> LineId? { (try scene.cursor).line(source) }

table line_style(look: LineLook) -> Style {
  :plain       => Style {}
  :identifying => Style { color: :yellow }
  :put_off     => Style { color: :magenta }
}

// Returns the arms of each visible cell that the strokes pass through.
fn arms_of(strokes: [List<Point>], visible: Rect) -> Map<Point, Int> {
  var cells = Map<Point, Int>()
  for stroke in strokes {
    for at in 1..stroke.size {
      piece = layout.bounds([stroke[at - 1].cell(), stroke[at].cell()])
      for y in max(piece.y, visible.y)..=min(piece.bottom(), visible.bottom()) {
        for x in max(piece.x, visible.x)..=min(piece.right(), visible.right()) {
          edit arms = cells.get_or_insert(Point { x, y }, 0)
          if y > piece.y { arms |= up_arm }
          if y < piece.bottom() { arms |= down_arm }
          if x > piece.x { arms |= left_arm }
          if x < piece.right() { arms |= right_arm }
        }
      }
    }
  }

  cells
}

// Where lines from different keys cross, the upright one passes over, so as not to look joined.
fn Wire.glyph(self) -> Str {
  if @arms.values().sorted() == [up_arm | down_arm, left_arm | right_arm] { return "│" }

  var joined = 0
  for _, arms in @arms { joined |= arms }
  wire_glyphs[joined]
}

fn draw_ends(
  edit frame: Frame,
  scene: Scene,
  connector: Connector,
  is_one_to_one: Bool,
  wires: Map<Point, Wire>,
) {
  foot = if is_one_to_one { "1" } else if connector.many.side is :left { "<" } else { ">" }
  for (end, mark) in [(connector.one, "1"), (connector.many, foot)] {
    for row in 0..end.rows {
      (border, outside) = (end.beside(row, 0), end.beside(row, 1))
      if wires.get(border) is some(wire) {
        put(edit frame, scene, border, if end.side is :left { "┤" } else { "├" }, wire.style)
      }

      if wires.get(outside) is some(wire) { put(edit frame, scene, outside, mark, wire.style) }
    }
  }
}

// Returns a box's corners, from left to right and top to bottom, and then its edge across.
fn outline(source: Design, scene: Scene, at: Size) -> [Str; 5] {
  if (scene.target else scene.cursor?.entity) == at { return ["╒", "╕", "╘", "╛", "═"] }
  if source.drawing.entities[at].is_linking() {
    ["╭", "╮", "╰", "╯", "┄"]
  } else {
    ["┌", "┐", "└", "┘", "─"]
  }
}

fn draw_box(edit frame: Frame, source: Design, scene: Scene, at: Size) {
  (box, table) = (source.boxes[at], source.schema.tables[at])
  [top_left, top_right, bottom_left, bottom_right, across] = outline(source, scene, at)
  border = if scene.target == at {
    Style { color: :green, bold: true }
  } else if scene.cursor?.entity == at {
    selected
  } else {
    muted
  }

  edge = across.repeat(box.width - 2)
  number = " {source.creation_number(at)} "
  title = Style { bold: true, reverse: scene.cursor == Cursor { entity: at } }
  put(edit frame, scene, box.at(0, 0), "{top_left}{edge}{top_right}", border)
  put(edit frame, scene, box.at(2, 0), " {table.name} ", title)
  put(edit frame, scene, box.at(box.width - 1 - number.size, 0), number, muted)
  put(edit frame, scene, box.at(0, box.height - 1), "{bottom_left}{edge}{bottom_right}", border)

  // Every field that shares its origin with the selected one is lit, to show how far a key reaches.
  origin = selected_column(source, scene)?.origin
  rules = layout.rule_labels(source.drawing.entities[at], table)
  rules_width = layout.rules_width(rules)
  for row, column in table.columns {
    is_current = scene.cursor == Cursor { entity: at, row }
    is_lit = column.origin == origin
    base = if is_lit { Style { ..selected, reverse: is_current } } else { Style {} }
    label = layout.type_label(column)
    put(edit frame, scene, box.at(0, 1 + row), "│", border)
    frame.append(
      " {layout.badge(table, row)} ",
      if is_lit { base } else { Style { color: :yellow } },
    )
    frame.append(column.name.pad_end(box.width - 7 - rules_width - label.size), base)
    frame.append(label.pad_end(label.size + rules_width + 1), if is_lit { base } else { muted })
    frame.append("│", border)

    // A default's characters can have any width, so nothing is placed by where they end.
    rules_start = box.at(box.width - 2 - rules_width + layout.rules_gap, 1 + row)
    put(
      edit frame,
      scene,
      rules_start,
      rules[row],
      if is_lit { base } else { Style { color: :green } },
    )
  }
}
