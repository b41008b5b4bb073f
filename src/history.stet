// The current version of the diagram, and those that undo and redo lead to.
import ./changes { Change, Version }
import ./design { Design }
import ./selection { Cursor }

// `revision` goes up whenever the design is replaced. `is_moving` says that the last thing done was
// to move the selected box.
pub type History {
  pub readonly now: Version,
  pub readonly revision: Size = 0,
  past: List<Version> = [],
  future: List<Version> = [],
  is_moving: Bool = false,
}

pub fn History.new(take first: Design) -> History {
  cursor: Cursor? = if first.boxes.is_empty() { none } else { Cursor { entity: 0 } }
  History { now: Version { design: Frozen.of(first), cursor } }
}

pub fn History.select(edit self, cursor: Cursor) {
  require cursor.entity < @now.design.boxes.size

  @now.cursor = cursor
  @is_moving = false
}

// A run of moves is undone as one, and a change that leaves the drawing as it was isn't recorded.
pub fn History.apply(edit self, change: Change) {
  claim if fails { identical(self, old self) }
  claim identical(self, old self)
    or identical(@past, old @past + [old @now])
    or (old @is_moving and change is :on_selected(:move_box(_)) and identical(@past, old @past))

  next = changes.applied(@now, change)
  if next.design.drawing == @now.design.drawing { return }

  is_move = change is :on_selected(:move_box(_))
  if not (is_move and @is_moving) { @past.push(@now) }
  @future.clear()
  @replace_now(next)
  @is_moving = is_move
}

// Returns false if there's nothing to undo.
pub fn History.undo(edit self) -> Bool {
  claim result == (old @past.size > 0)
  claim if result {
    identical(@past + [@now], old @past) and identical(@future, old @future + [old @now])
  }

  previous = @past.pop() else return false
  @future.push(@now)
  @replace_now(previous)
  true
}

// Returns false if there's nothing to redo.
pub fn History.redo(edit self) -> Bool {
  claim result == (old @future.size > 0)
  claim if result {
    identical(@future + [@now], old @future) and identical(@past, old @past + [old @now])
  }

  next = @future.pop() else return false
  @past.push(@now)
  @replace_now(next)
  true
}

fn History.replace_now(edit self, take next: Version) {
  @now = next
  @revision += 1
  @is_moving = false
}
