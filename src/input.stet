// The line that a person types in a prompt.
//
// A ui.text_input won't do, since it only gets Alt if the whole screen does. Here Alt arrives as
// Esc and then the key, and is put together again.
import extra/term_ui as ui
import extra/tui { Editor, Event, Key, Mods, Style }

// Returns whether an event was sent together with the Esc that came `gap` before it. Keys that are
// read together have the same time, but a last Esc is held for 50 ms in case more follows.
pub fn came_with_escape(event: Event, gap: Duration) -> Bool {
  gap == 0s or (event is :key(:escape, :plain) and gap < 75ms)
}

// Returns what an event means when it's sent together with Esc.
pub fn with_alt(event: Event) -> Event {
  match event {
    :key(key, :plain) => :key(key, :alt)
    :key(:char('h'), :ctrl) => :key(:backspace, :alt)  // Some terminals send this for Backspace.
    :key(key, mods) => :key(key, if mods.has_ctrl { :ctrl_alt } else { :alt_shift })
    else => event
  }
}

// Returns the lines of a paste that aren't blank, if there are several.
pub fn pasted_list(text: Str) -> List<Str>? {
  lines = text.split_in(ascii_set("\r\n")).filter(line => not line.is_blank())
  if lines.size > 1 { lines } else { none }
}

// Edits with readline's keys, apart from those that start another line or move to one.
pub fn apply(edit line: Editor, event: Event) {
  // Even a key that the editor doesn't handle would end its undo step, so this works on a copy.
  var edited = copy line
  is_handled = match event {
    :key(:enter | :up | :down, _) | :key(:char('j' | 'n' | 'p'), :ctrl) => false
    :paste(text) => edited.handle_event(:paste(on_one_line(text)))
    else => edited.handle_event(event)
  }

  if is_handled { line = edited }
}

// Line breaks become spaces, and any at the end are dropped.
fn on_one_line(text: Str) -> Text {
  var lines = text.replace("\r\n", "\n").replace("\r", "\n")
  while lines.ends_with("\n") { _ = lines.pop() }
  lines.replace("\n", " ")
}

// A line that's too long is scrolled to keep the cursor in view.
pub fn show(line: Editor) {
  ui.canvas(height: :fixed(1), (edit frame) => {
    cursor = tui.display_width(line.before_cursor)
    hidden = max(cursor + 1 - frame.columns, 0)
    frame.put(-hidden, 0, line.text(), Style {})
    frame.cursor = (cursor - hidden, 0)
  })
}
