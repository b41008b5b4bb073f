// The state of the editor, and what a person can do to it. It knows nothing about keys or
// prompts.
import ./changes { Change, Edit, Misuse }
import ./design { Design }
import ./drawing { LineKind }
import ./history { History }
import ./layout { Direction, Rect }
import ./notices { Notice }
import ./selection { Cursor }
import ./viewport

pub type Mode =
  | browsing
  | picking(LineKind, Size)  // A line from the selected table is being drawn to this one.
  | reading(Text)            // A page of text covers the diagram.

// `kept_in` names the copy that got the drawing instead, unless that failed too.
pub data SaveFailure { reason: Text, kept_in: Text? }

pub type App {
  pub readonly history: History,
  pub readonly window: Rect,
  pub readonly mode: Mode = :browsing,
  pub notice: Notice? = none,  // This lasts until the next key.
  pub wants_export: Bool = false,
  pub save_failure: SaveFailure? = none,
  saved_revision: Size = 0,
}
  claim @saved_revision <= @history.revision

  // Once the design has changed, it doesn't count as saved until it's marked so.
  claim every method except [mark_saved] {
    if @saved_revision == @history.revision {
      old @saved_revision == old @history.revision
        and identical(@history.now.design, old @history.now.design)
    }
  }

pub fn App.new(take first: Design) -> App {
  window = viewport.onto(first.boxes)
  App { history: History.new(first), window }
}

pub fn App.design(self) -> read Design { @history.now.design.value }
pub fn App.cursor(self) -> Cursor? { @history.now.cursor }

pub fn App.is_saved(self) -> Bool { @saved_revision == @history.revision }

pub fn App.mark_saved(edit self) {
  @saved_revision = @history.revision
  @save_failure = none
}

// Any edit since opening then has to be saved again.
pub fn App.forget_saves(edit self) { @saved_revision = 0 }

// Gives the window the screen's size, and scrolls it to what's selected or being picked.
pub fn App.fit_window(edit self, width: Size, height: Size) {
  @window = Rect { ..@window, width, height }
  cursor = if @mode is :picking(_, target) {
    Cursor { entity: target }
  } else {
    @cursor() else return
  }

  box = @design().boxes[cursor.entity]
  @window = viewport.following(@window, box, cursor.row.map(row => box.row_of(row)) else box.y)
}

pub fn App.center_window(edit self) {
  if @cursor() is some(cursor) {
    @window = viewport.centered(@window, @design().boxes[cursor.entity])
  }
}

pub fn App.step(edit self, direction: Direction) {
  if @mode is :picking(kind, target) {
    @mode = :picking(kind, selection.neighbor(@design().boxes, target, direction) else target)
  } else if @cursor() is some(cursor) {
    @history.select(cursor.stepped(@design(), direction))
  }
}

// Goes through the tables in the order that they were added.
pub fn App.cycle(edit self, offset: Int) {
  count = @design().boxes.size
  if @mode is :picking(kind, target) {
    @mode = :picking(kind, (target + offset).floor_mod(count))
  } else if @cursor() is some(cursor) {
    @history.select(Cursor { entity: (cursor.entity + offset).floor_mod(count) })
  }
}

pub fn App.change(edit self, wanted: Edit) { _ = @try_change(:on_selected(wanted)) }

// Returns false if the change is refused. Either way, it leaves a notice of what there is to tell.
pub fn App.try_change(edit self, change: Change) -> Bool {
  start = copy @history.now
  @history.apply(change) catch e {
    @refuse("{e}")
    return false
  }

  @notice = notices.of_change(start, change, @design())
  true
}

pub fn App.refuse(edit self, reason: Str) { @notice = notices.refused(reason) }

pub fn App.undo(edit self) {
  if not @history.undo() { @refuse("there's nothing to undo") }
}

pub fn App.redo(edit self) {
  if not @history.redo() { @refuse("there's nothing to redo") }
}

pub fn App.begin_line(edit self, kind: LineKind) {
  cursor = @cursor() else return @refuse(Misuse.no_table.message)
  @mode = :picking(kind, cursor.entity)
}

// If the line is refused, the person can pick another table.
pub fn App.finish_line(edit self) {
  :picking(kind, target) = @mode else return
  if @try_change(:on_selected(:connect(target, kind))) { @cancel() }
}

pub fn App.open_page(edit self, take text: Text) { @mode = :reading(text) }
pub fn App.cancel(edit self) { @mode = :browsing }
