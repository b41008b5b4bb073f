// What the last rows of the screen say until the next key: the words, and how they're laid out.
import extra/term_ui as ui
import extra/tui { Style }
import ./captions
import ./changes { Change, Version }
import ./design { Design }
import ./renames { Rename }

pub table Tone | style: Style {
  hint         | Style { dim: true }
  done         | Style { color: :green }
  warning      | Style { color: :yellow, bold: true }
  refusal      | Style { color: :red, bold: true }
}

// `renamed` is listed under the text.
pub data Notice { tone: Tone, text: Text, may_grow: Bool = false, renamed: List<Rename> = [] }

// A notice has this many rows, unless it may grow and needs more.
const usual_rows = 2

// Says what can be done, when there's nothing else to say.
pub fn hint(text: Str) -> Notice { Notice { tone: :hint, text } }

pub fn refused(reason: Str) -> Notice {
  Notice { tone: :refusal, text: "Can't do that: {reason}." }
}

pub fn refused_line(line: Str, reason: Str) -> Notice {
  quoted = line.trim().replace("\t", " ")
  Notice { ..refused("\"{quoted}\": {reason}"), may_grow: true }
}

pub fn exported(source: Design, sql_name: Str, svg_name: Str) -> Notice {
  text = "Exported {sql_name} and {svg_name}."
  count = captions.overlap_count(source) else return Notice { tone: :done, text }
  Notice { tone: :warning, text: "{text} {count}." }
}

pub fn unsaved_copies(found: [Text]) -> Notice? {
  if found.is_empty() { return none }
  count = found.size.with_noun("unsaved copy", "unsaved copies")
  Notice { tone: :warning, text: "This folder has {count} of the diagram: {found.join(", ")}." }
}

pub fn copies_unknown(reason: Str) -> Notice {
  Notice { tone: :warning, text: "Can't look for unsaved copies: {reason}." }
}

// Returns what there is to tell of a change that was made to `start`, and led to `after`.
pub fn of_change(start: Version, change: Change, after: Design) -> Notice? {
  renamed = renames.passed(start, change, after.schema)

  // A list of fields, whether taken over or renamed, gets as many rows as it needs.
  (text, lists_fields) = match change {
    :on_selected(:delete) => (deleted(start.design, after), false)
    :on_selected(:connect(child, _)) => (taken_over(start.design, child, after), true)
    else => (Text(""), false)
  }

  if text.is_empty() and renamed.is_empty() { return none }
  Notice { tone: :done, text, may_grow: lists_fields or not renamed.is_empty(), renamed }
}

fn deleted(before: Design, after: Design) -> Text {
  tables = before.boxes.size - after.boxes.size
  what = if tables == 0 { "Deleted" } else { "Deleted {tables.with_noun("table", "tables")}" }
  sets = before.drawing.unique_set_count() - after.drawing.unique_set_count()
  also = if sets == 0 {
    ""
  } else {
    ", and {sets.with_noun("unique set", "unique sets")} went too"
  }

  "{what}{also}. Press u to undo."
}

// Names the child's typed fields that are now carried. It's empty if there are none.
fn taken_over(before: Design, child: Size, after: Design) -> Text {
  typed = before.drawing.entities[child].fields
  taken = after.schema.tables[child].columns.filter_map(column => {
    if column.line is none { return none }
    field = try typed.first_where(each => each.name == column.name)
    was = if field.sql_type == column.sql_type { "" } else { " (was {field.sql_type})" }
    "{field.name}{was}"
  })

  if taken.is_empty() { "" } else { "Took over {taken.join(", ")}. Press u to undo." }
}

// Lists the first `shown` renames, table by table, and counts the rest.
fn listed(all: [Rename], shown: Size) -> Text {
  var sentences = List<Text>()
  for group in all[..shown].chunks_by(each => each.table) {
    var parts = group.map(each => "{each.old_name} is now {each.new_name}")
    if parts.size > 1 { parts[parts.size - 1].insert(0, "and ") }
    sentences.push("In {group[0].table}, {parts.join(", ")}.")
  }

  if shown < all.size {
    more = if shown > 0 { "more " } else { "" }
    count = (all.size - shown).with_noun("{more}field was", "{more}fields were")
    sentences.push("{count} renamed.")
  }

  sentences.join(" ")
}

// If the screen is short of rows, fewer renames are listed, and then the text is cut short to leave
// room for their count.
pub fn Notice.show(self, columns: Size) {
  text_rows = if @may_grow { row_count(@text, columns) } else { usual_rows }
  needed = text_rows + row_count(listed(@renamed, @renamed.size), columns)
  ui.column(height: :fixed(max(needed, usual_rows)), () => ui.with_size((_, rows) => {
    below = listed(@renamed, fitting_count(@renamed, columns, rows - text_rows))
    room = max(rows - row_count(below, columns), 0)
    ui.column(height: :fixed(min(text_rows, room)), () => ui.text(@text, style: @tone.style))
    if not below.is_empty() { ui.text(below, style: Tone.warning.style) }
  }))
}

// Returns how many renames can be listed in this much room, along with the count of the rest.
fn fitting_count(all: [Rename], columns: Size, rows: Int) -> Size {
  if row_count(listed(all, all.size), columns) <= rows { return all.size }
  List
    .filled_by(all.size, at => at + 1)
    .partition_point(shown => row_count(listed(all, shown), columns) <= rows)
}

fn row_count(text: Str, columns: Size) -> Size {
  if text.is_empty() { 0 } else { tui.wrap([tui.Run { text }], columns).size }
}
