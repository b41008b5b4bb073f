// What the screen shows, and what each key does outside a prompt.
import extra/term_ui as ui
import extra/tui { Key, Style }
import ./app { App }
import ./captions
import ./drawing { LineKind }
import ./layout { Direction }
import ./notices { Tone }
import ./paint { Scene }
import ./prompt { Prompt }
import ./questions { Wording }
import ./sql

const help: Str = embed "help.txt"
const max_rule_rows = 3
const prompt_style = Style { color: :green, bold: true }

// Each direction has an arrow and vi's letter. With Shift, they move the box.
const direction_keys: [(Direction, Key, Char); 4] = [
  (:left, :left, 'h'),
  (:down, :down, 'j'),
  (:up, :up, 'k'),
  (:right, :right, 'l'),
]

// This runs again after every key or timer, so it changes the diagram only inside a handler.
pub fn show(edit state: App, edit prompt: Prompt, title: Str) {
  ui.intercept_keys(event => {
    state.notice = none
    prompt.take_event(edit state, event)
  })

  header(state, title)
  if prompt.asked() is some(asked) { return ask(edit state, prompt, asked.wording) }
  match state.mode {
    :browsing => browse(edit state, edit prompt)
    :picking(kind, target) => pick(edit state, kind, target)
    :reading(text) => if page(text) { state.cancel() }
  }
}

fn header(state: App, title: Str) {
  if state.save_failure is some(failure) {
    kept = failure.kept_in.map(name => ", kept in {name}") else ""
    return ui.label(" NOT SAVED{kept}: {failure.reason}", style: Style {
      color: :red,
      reverse: true,
    })
  }

  ui.row(gap: 2, padding: (1, 0), style: Style { reverse: true }, () => {
    ui.label(title, style: Style { bold: true }, width: :fill)
    if captions.overlap_count(state.design()) is some(count) {
      ui.label(count, style: Tone.warning.style)
    }

    ui.label(state.design().boxes.size.with_noun("table", "tables"))
    ui.label(if state.is_saved() { " saved" } else { "saving" })
  })
}

fn sheet(edit state: App) {
  ui.with_size((columns, rows) => {
    state.fit_window(columns, rows)
    if state.cursor() is none {
      ui.column(padding: (4, 1), () => ui.text("The sheet is empty. Press n to add a table."))
    } else {
      target: Size? = if state.mode is :picking(_, picked) { picked } else { none }
      scene = Scene { corner: state.window.at(0, 0), cursor: state.cursor(), target }
      ui.canvas((edit frame) => paint.diagram(edit frame, state.design(), scene))
    }
  })

  ui.separator()
}

// Returns true when the page is closed.
fn page(text: Str) -> Bool {
  lines = text.lines()
  ui.scroll_list("page", lines.size, at => ui.text(" {lines[at]}"))
  ui.separator()
  ui.label("Up, Down, Page Up and Page Down scroll. Esc goes back.", style: Tone.hint.style)
  if ui.is_pressed(:char('j')) { ui.scroll_by("page", 1) }
  if ui.is_pressed(:char('k')) { ui.scroll_by("page", -1) }
  ui.is_pressed(:escape) or ui.is_pressed(:char('q'))
}

// The last rows have the notice if there is one, and otherwise say what can be done.
fn hints(state: App, usual: Str) {
  match state.notice {
    some(notice) => notice.show(state.window.width)
    none => notices.hint(usual).show(state.window.width)
  }
}

fn pick(edit state: App, kind: LineKind, target: Size) {
  sheet(edit state)
  cursor = state.cursor() else panic("a line starts at the selected table")
  ui.label(captions.new_line(state.design(), cursor, kind, target), style: prompt_style)
  hints(state, "Arrows or Tab pick the other table. Enter draws the line, and Esc cancels.")

  selection_keys(edit state)
  if ui.is_pressed(:enter) { state.finish_line() }
  if ui.is_pressed(:escape) { state.cancel() }
}

fn ask(edit state: App, prompt: Prompt, wording: Wording) {
  sheet(edit state)
  ui.row(gap: 1, () => {
    // A label has names in it, which could otherwise leave no room for the answer.
    ui.label(wording.label, style: prompt_style, width: :at_most(state.window.width * 2 / 3))
    prompt.show_answer()
  })

  hints(state, wording.help)
}

fn selection_keys(edit state: App) {
  for (direction, arrow, letter) in direction_keys {
    if ui.is_pressed(arrow) or ui.is_pressed(:char(letter)) { state.step(direction) }
  }

  if ui.is_pressed(:tab) { state.cycle(1) }
  if ui.is_pressed(:tab, mods: :shift) { state.cycle(-1) }
}

fn caption(state: App) {
  text = captions.selected(state.design(), state.cursor())
  rules = captions.selected_rules(state.design(), state.cursor())
  warning = captions.selected_overlap(state.design(), state.cursor()) else ""
  room = max(state.window.width - warning.size, 0)
  whole = if rules.is_empty() { text } else { "{text}; {rules}" }
  fits = tui.display_width(whole) <= room
  ui.row(() => {
    // Long names are cut short, so that they can't push the warning off the screen.
    ui.label(if fits { whole } else { text }, width: :at_most(room))
    ui.label(warning, style: Tone.warning.style)
  })

  if not (fits or rules.is_empty()) { rule_rows(rules, state.window.width) }
}

// Rules that don't fit beside their caption go under it. The last row is cut short if need be.
fn rule_rows(rules: Str, columns: Size) {
  rows = wrapped(rules, columns)
  for row in rows.first_items(max_rule_rows - 1) { ui.label(row.trim_end()) }
  if rows.size >= max_rule_rows { ui.label(rows[max_rule_rows - 1..].join("")) }
}

fn wrapped(text: Str, columns: Size) -> List<Text> {
  tui.wrap([tui.Run { text, style: Style {} }], columns)
    .map(runs => runs.map(run => run.text).join(""))
}

fn browse(edit state: App, edit prompt: Prompt) {
  sheet(edit state)
  caption(state)
  hints(state, """
    n table  a field  1 one-to-many  i identifying  m many-to-many  HJKL move box
    r rename  t type  p key  d delete  u undo  s SQL  e export  ? all keys  q quit
    """)

  selection_keys(edit state)
  for (direction, arrow, letter) in direction_keys {
    if ui.is_pressed(arrow, mods: :shift) or ui.is_pressed(:char(letter.upper_ascii())) {
      state.change(:move_box(direction))
    }
  }

  if ui.is_pressed(:char('n')) { prompt.ask(edit state, :new_table) }
  if ui.is_pressed(:char('a')) { prompt.ask(edit state, :new_field) }
  if ui.is_pressed(:char('r')) { prompt.ask(edit state, :new_name) }
  if ui.is_pressed(:char('t')) { prompt.ask(edit state, :new_type) }
  if ui.is_pressed(:char('!')) { prompt.ask(edit state, :unique_set) }
  if ui.is_pressed(:char('=')) { prompt.ask(edit state, :new_default) }
  if ui.is_pressed(:char('1')) { state.begin_line(:required) }
  if ui.is_pressed(:char('i')) { state.begin_line(:identifying) }
  if ui.is_pressed(:char('m')) { state.begin_line(:linking) }
  if ui.is_pressed(:char('p')) { state.change(:toggle_key) }
  if ui.is_pressed(:char('o')) { state.change(:toggle_optional) }
  if ui.is_pressed(:char('x')) { state.change(:step_delete_rule) }
  if ui.is_pressed(:char('[')) { state.change(:move_field(:up)) }
  if ui.is_pressed(:char(']')) { state.change(:move_field(:down)) }
  if ui.is_pressed(:char('d')) or ui.is_pressed(:delete) { state.change(:delete) }
  if ui.is_pressed(:char('u')) { state.undo() }
  if ui.is_pressed(:char('U')) { state.redo() }
  if ui.is_pressed(:char('c')) { state.center_window() }
  if ui.is_pressed(:char('?')) { state.open_page(help) }
  if ui.is_pressed(:char('s')) {
    state.open_page(sql.script(state.design().schema, state.design().plan))
  }

  if ui.is_pressed(:char('e')) { state.wants_export = true }
  if ui.is_pressed(:char('q')) { ui.quit() }
}
