// Draws the diagram as an SVG picture, with the same layout as the screen.
import markup
import ./connectors { Connector, End }
import ./design { Design, LineLook }
import ./layout { Point }

pub const heading =
  "<!-- Exported by erd. Change the diagram, since the next export replaces this file. -->"

// A cell's size in pixels, which suits a 15-pixel monospace font.
const cell_width = 9
const cell_height = 22

const text_color = "#1f2937"
const muted_color = "#6b7280"
const key_color = "#b45309"
const rule_color = "#15803d"
const identifying_color = "#2563eb"
const put_off_color = "#c026d3"

pub fn picture(source: Design) -> Text {
  var shapes = List<Html>(), extent = source.boxes.map(box => box.grown(3, 1))
  for id in source.drawing.line_ids() {
    connector = source.connector(id)
    is_one_to_one = source.schema.is_one_to_one(id.child, id.position)
    shapes.push(draw_connector(connector, is_one_to_one, line_color(source.look_of(id))))
    extent.append(connector.path.map(point => point.cell()))
  }

  for at in 0..source.boxes.size { shapes.push(draw_box(source, at)) }

  area = layout.bounds(extent).grown(1, 1)
  (x, y) = (area.x * cell_width, area.y * cell_height)
  (width, height) = (area.width * cell_width, area.height * cell_height)
  document: Html = """
    <svg xmlns="http://www.w3.org/2000/svg" width="{width}" height="{height}" viewBox="{x} {y} {width} {height}" font-family="monospace" font-size="15">
    <rect x="{x}" y="{y}" width="{width}" height="{height}" fill="white"/>
    {shapes}</svg>
    """
  "{heading}\n{document.text()}\n"
}

table line_color(look: LineLook) -> Str {
  :plain       => muted_color
  :identifying => identifying_color
  :put_off     => put_off_color
}

// Returns the pixel at the middle of a cell.
fn middle(cell: Point) -> (Int, Int) {
  (cell.x * cell_width + cell_width / 2, cell.y * cell_height + cell_height / 2)
}

fn draw_connector(connector: Connector, is_one_to_one: Bool, color: Str) -> Html {
  var steps = List<Text>()
  for stroke in connector.strokes() {
    for at, point in stroke {
      (x, y) = middle(point)
      steps.push("{if at == 0 { "M" } else { "L" }}{x} {y}")
    }
  }

  for row in 0..connector.one.rows {
    steps.push(bar(connector.one, row))
    steps.push(
      if is_one_to_one { bar(connector.many, row) } else { crows_foot(connector.many, row) }
    )
  }

  """
    <path d="{steps.join(" ")}" fill="none" stroke="{color}" stroke-width="1.5" stroke-linejoin="round"/>

    """
}

// A bar is the 1 of a line's end.
fn bar(end: End, row: Size) -> Text {
  (x, y) = middle(end.beside(row, 1))
  "M{x} {y - 6}v12"
}

fn crows_foot(end: End, row: Size) -> Text {
  (x, y) = middle(end.beside(row, 0))
  reach = 12 * end.side.outward
  "M{x} {y - 6}l{reach} 6l{-reach} 6"
}

fn draw_box(source: Design, at: Size) -> Html {
  (box, table) = (source.boxes[at], source.schema.tables[at])
  (left, top) = (box.x * cell_width + cell_width / 2, box.y * cell_height - 4)
  width = (box.width - 1) * cell_width
  (start, end) = (left + 12, left + width - 12)
  header_color = if source.drawing.entities[at].is_linking() { "#0f766e" } else { "#334155" }

  rules = layout.rule_labels(source.drawing.entities[at], table)
  types_end = end - layout.rules_width(rules) * cell_width

  var rows = List<Html>()
  for row, column in table.columns {
    y = box.row_of(row) * cell_height + 16
    color = if row < table.key_size { key_color } else { muted_color }
    rows.push("""
      <text x="{start}" y="{y}" fill="{color}" font-size="12">{layout.badge(table, row).trim()}</text>
      <text x="{start + 3 * cell_width}" y="{y}" fill="{text_color}">{column.name}</text>
      <text x="{types_end}" y="{y}" fill="{muted_color}" text-anchor="end">{layout.type_label(column)}</text>

      """)

    if rules[row].is_empty() { continue }
    rows.push("""
      <text x="{types_end + layout.rules_gap * cell_width}" y="{y}" fill="{rule_color}" xml:space="preserve">{rules[row]}</text>

      """)
  }

  """
    <rect x="{left}" y="{top}" width="{width}" height="{(box.height - 1) * cell_height + 10}" fill="#f8fafc" stroke="{header_color}"/>
    <rect x="{left}" y="{top}" width="{width}" height="{cell_height + 2}" fill="{header_color}"/>
    <text x="{start}" y="{top + 17}" fill="white" font-weight="bold">{table.name}</text>
    <text x="{end}" y="{top + 17}" fill="#cbd5e1" font-size="12" text-anchor="end">{source.creation_number(at)}</text>
    {rows}
    """
}
