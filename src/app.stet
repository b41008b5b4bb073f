// The state of the editor, and what a person can do to it. It knows nothing about keys.
import extra/tui { Editor }
import ./changes { Change, Edit, Misuse }
import ./design { Design }
import ./drawing { LineKind, Member }
import ./history { History }
import ./layout { Direction, Rect }
import ./notices { Notice }
import ./questions { Question }
import ./schema { Table }
import ./selection { Cursor }
import ./viewport

pub type Mode =
  | browsing
  | asking(Question)
  | picking(LineKind, Size)  // A line from the selected table is being drawn to this one.
  | reading(Text)            // A page of text covers the diagram.

// `kept_in` names the copy that got the drawing instead, unless that failed too.
pub data SaveFailure { reason: Text, kept_in: Text? }

pub type App {
  pub readonly history: History,
  pub readonly window: Rect,
  pub readonly mode: Mode = :browsing,
  pub typed: Editor = Editor.new([]),
  pub escaped: (Question, Duration)? = none,  // What Esc closed, and when, until the next key.
  pub notice: Notice? = none,                 // This lasts until the next key.
  pub wants_export: Bool = false,
  pub save_failure: SaveFailure? = none,
  saved_revision: Size = 0,
}
  claim @saved_revision <= @history.revision

  // Once the design has changed, it doesn't count as saved until it's marked so.
  claim every method except [mark_saved] {
    if @saved_revision == @history.revision {
      old @saved_revision == old @history.revision
        and identical(@history.now.design, old @history.now.design)
    }
  }

pub fn App.new(take first: Design) -> App {
  window = viewport.onto(first.boxes)
  App { history: History.new(first), window }
}

pub fn App.design(self) -> read Design { @history.now.design.value }
pub fn App.cursor(self) -> Cursor? { @history.now.cursor }

pub fn App.is_saved(self) -> Bool { @saved_revision == @history.revision }

pub fn App.mark_saved(edit self) {
  @saved_revision = @history.revision
  @save_failure = none
}

// Any edit since opening then has to be saved again.
pub fn App.forget_saves(edit self) { @saved_revision = 0 }

// Gives the window the screen's size, and scrolls it to what's selected or being picked.
pub fn App.fit_window(edit self, width: Size, height: Size) {
  @window = Rect { ..@window, width, height }
  cursor = if @mode is :picking(_, target) {
    Cursor { entity: target }
  } else {
    @cursor() else return
  }

  box = @design().boxes[cursor.entity]
  @window = viewport.following(@window, box, cursor.row.map(row => box.row_of(row)) else box.y)
}

pub fn App.center_window(edit self) {
  if @cursor() is some(cursor) {
    @window = viewport.centered(@window, @design().boxes[cursor.entity])
  }
}

pub fn App.step(edit self, direction: Direction) {
  if @mode is :picking(kind, target) {
    @mode = :picking(kind, selection.neighbor(@design().boxes, target, direction) else target)
  } else if @cursor() is some(cursor) {
    @history.select(cursor.stepped(@design(), direction))
  }
}

// Goes through the tables in the order that they were added.
pub fn App.cycle(edit self, offset: Int) {
  count = @design().boxes.size
  if @mode is :picking(kind, target) {
    @mode = :picking(kind, (target + offset).floor_mod(count))
  } else if @cursor() is some(cursor) {
    @history.select(Cursor { entity: (cursor.entity + offset).floor_mod(count) })
  }
}

pub fn App.change(edit self, wanted: Edit) { _ = @try_change(:on_selected(wanted)) }

// Returns false if the change is refused. Either way, it leaves a notice of what there is to tell.
fn App.try_change(edit self, change: Change) -> Bool {
  start = copy @history.now
  @history.apply(change) catch e {
    @refuse("{e}")
    return false
  }

  @notice = notices.of_change(start, change, @design())
  true
}

pub fn App.refuse(edit self, reason: Str) { @notice = notices.refused(reason) }

pub fn App.undo(edit self) {
  if not @history.undo() { @refuse("there's nothing to undo") }
}

pub fn App.redo(edit self) {
  if not @history.redo() { @refuse("there's nothing to redo") }
}

pub fn App.begin_line(edit self, kind: LineKind) {
  cursor = @cursor() else return @refuse(Misuse.no_table.message)
  @mode = :picking(kind, cursor.entity)
}

pub fn App.ask(edit self, question: Question) {
  wording = question.wording(@design(), @cursor()) catch e { return @refuse("{e}") }
  @typed = Editor.with_text(wording.offered, [])
  @mode = :asking(question)
}

// Goes back to a question that was canceled, with what had been typed.
pub fn App.resume(edit self, question: Question) { @mode = :asking(question) }

pub fn App.open_page(edit self, take text: Text) { @mode = :reading(text) }
pub fn App.cancel(edit self) { @mode = :browsing }

// Finishes the line or answers the question. If that's refused, the person can try again.
pub fn App.confirm(edit self) {
  change: Change = match @mode {
    :browsing | :reading(_) => return
    :picking(kind, target) => :on_selected(:connect(target, kind))
    :asking(question) if @typed.text().is_blank() and not question.takes_blank => return @cancel()
    :asking(question) => question.read(@typed.text(), @design(), @cursor(), @window) catch e {
      return @refuse("{e}")
    }
  }

  if not @try_change(change) { return }

  // Fields are usually listed several at a time, and a new table needs some.
  if @mode is :asking(:new_table | :new_field) { @ask(:new_field) } else { @cancel() }
}

// Adds a field for each line, or none if any is refused. The question stays as it was.
pub fn App.answer_with_list(edit self, lines: [Str]) {
  if @mode is not :asking(:new_field) {
    return @refuse("this takes one line, and that paste has several")
  }

  change = questions.read_fields(lines) catch _ { return @refuse_first_bad(lines) }
  if not @try_change(change) { @refuse_first_bad(lines) }
}

// Later lines can't make up for one that's refused, so a binary search finds it.
fn App.refuse_first_bad(edit self, lines: [Str]) {
  at = List
    .filled_by(lines.size - 1, at => at)
    .partition_point(at => @refusal(lines[..at + 1]) is none)
  reason = @refusal(lines[..at + 1]) else panic("the whole list was refused")
  @notice = notices.refused_line(lines[at], reason)
}

// Returns why these fields couldn't be added.
fn App.refusal(self, lines: [Str]) -> Text? {
  _ = changes.applied(@history.now, questions.read_fields(lines)) catch e { return "{e}" }
  none
}
