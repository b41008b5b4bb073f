// The line where a person answers a question, and all that a key or a paste does there.
//
// Esc closes a prompt at once. But many terminals send Alt as Esc and then the key, so if the next
// key turns out to have come with that Esc, the prompt opens again and gets the key with Alt. A
// ui.text_input won't do, since it only gets Alt if the whole screen does.
import extra/term_ui as ui
import extra/tui { Editor, Event, Style }
import ./app { App }
import ./changes
import ./notices
import ./questions { Question, Wording }

pub data Asked { question: Question, wording: Wording }

type Status =
  | closed
  | open(Asked)
  | escaped(Asked, Duration)  // Esc closed it at this time, and no key has come since.

pub type Prompt { status: Status = :closed, typed: Editor = Editor.new([]) }

pub fn Prompt.new() -> Prompt { Prompt {} }

// Returns none unless the prompt is open.
pub fn Prompt.asked(self) -> Asked? {
  if @status is :open(asked) { asked } else { none }
}

// Leaves a notice instead, if the question makes no sense for what's selected.
pub fn Prompt.ask(edit self, edit state: App, question: Question) {
  wording = question.wording(state.design(), state.cursor()) catch e { return state.refuse("{e}") }
  @typed = Editor.with_text(wording.offered, [])
  @status = :open(Asked { question, wording })
}

// Has to see every key and paste first, even while the prompt is closed. Returns false if the event
// is for the rest of the screen.
pub fn Prompt.take_event(edit self, edit state: App, sent: Event) -> Bool {
  event = @join_with_escape(sent)
  :open(asked) = @status else return false
  match event {
    :key(:enter, :plain) => @submit(edit state, asked.question)
    :key(:escape, :plain) => @status = :escaped(asked, ui.elapsed())
    :paste(text) if pasted_list(text) is some(lines) => add_list(edit state, asked.question, lines)
    else => edit_line(edit @typed, event)
  }

  // The library acts on these, to stop, suspend or redraw.
  sent is not :key(:char('c' | 'z' | 'l'), :ctrl)
}

// Settles whether an Esc that has just closed the prompt stood for Alt, and returns what `sent`
// then means.
fn Prompt.join_with_escape(edit self, sent: Event) -> Event {
  :escaped(asked, at) = @status else return sent
  if came_with_escape(sent, ui.elapsed() - at) {
    @status = :open(asked)
    with_alt(sent)
  } else {
    @status = :closed
    sent
  }
}

// Returns whether an event was sent together with the Esc that came `gap` before it. Keys that are
// read together have the same time, but a last Esc is held for 50 ms in case more follows.
fn came_with_escape(event: Event, gap: Duration) -> Bool {
  gap == 0s or (event is :key(:escape, :plain) and gap < 75ms)
}

// Returns what an event means when it's sent together with Esc.
fn with_alt(event: Event) -> Event {
  match event {
    :key(key, :plain) => :key(key, :alt)
    :key(:char('h'), :ctrl) => :key(:backspace, :alt)  // Some terminals send this for Backspace.
    :key(key, mods) => :key(key, if mods.has_ctrl { :ctrl_alt } else { :alt_shift })
    else => event
  }
}

// If the answer is refused, it stays in the prompt, to be corrected.
fn Prompt.submit(edit self, edit state: App, question: Question) {
  answer = @typed.text()
  if answer.is_blank() and not question.takes_blank {
    @status = :closed
    return
  }

  change = question.read(answer, state.design(), state.cursor(), state.window) catch e {
    return state.refuse("{e}")
  }

  if not state.try_change(change) { return }

  // Fields are usually listed several at a time, and a new table needs some.
  if question is :new_table | :new_field { @ask(edit state, :new_field) } else { @status = :closed }
}

// Returns the lines of a paste that aren't blank, if there are several.
fn pasted_list(text: Str) -> List<Str>? {
  lines = text.split_in(ascii_set("\r\n")).filter(line => not line.is_blank())
  if lines.size > 1 { lines } else { none }
}

// Adds a field for each line, or none if any is refused. The prompt stays as it was.
fn add_list(edit state: App, question: Question, lines: [Str]) {
  if question is not :new_field {
    return state.refuse("this takes one line, and that paste has several")
  }

  change = questions.read_fields(lines) catch _ { return refuse_first_bad(edit state, lines) }
  if not state.try_change(change) { refuse_first_bad(edit state, lines) }
}

// Later lines can't make up for one that's refused, so a binary search finds it.
fn refuse_first_bad(edit state: App, lines: [Str]) {
  at = List
    .filled_by(lines.size - 1, at => at)
    .partition_point(at => refusal(state, lines[..at + 1]) is none)
  reason = refusal(state, lines[..at + 1]) else panic("the whole list was refused")
  state.notice = notices.refused_line(lines[at], reason)
}

// Returns why these fields couldn't be added.
fn refusal(state: App, lines: [Str]) -> Text? {
  _ = changes.applied(state.history.now, questions.read_fields(lines)) catch e { return "{e}" }
  none
}

// Edits with readline's keys, apart from those that start another line or move to one.
fn edit_line(edit line: Editor, event: Event) {
  // Even a key that the editor doesn't handle would end its undo step, so this works on a copy.
  var edited = copy line
  is_handled = match event {
    :key(:enter | :up | :down, _) | :key(:char('j' | 'n' | 'p'), :ctrl) => false
    :paste(text) => edited.handle_event(:paste(on_one_line(text)))
    else => edited.handle_event(event)
  }

  if is_handled { line = edited }
}

// Line breaks become spaces, and any at the end are dropped.
fn on_one_line(text: Str) -> Text {
  var lines = text.replace("\r\n", "\n").replace("\r", "\n")
  while lines.ends_with("\n") { _ = lines.pop() }
  lines.replace("\n", " ")
}

pub fn Prompt.show_answer(self) { show_line(@typed) }

// A line that's too long is scrolled to keep the cursor in view.
fn show_line(line: Editor) {
  ui.canvas(height: :fixed(1), (edit frame) => {
    cursor = tui.display_width(line.before_cursor)
    hidden = max(cursor + 1 - frame.columns, 0)
    frame.put(-hidden, 0, line.text(), Style {})
    frame.cursor = (cursor - hidden, 0)
  })
}
