// The current version of the diagram, and those that undo and redo lead to.
import ./changes { Change, Version }
import ./design { Design }
import ./selection { Cursor }

// `revision` goes up whenever the design is replaced. `is_moving` says that the last thing done was
// to move the selected box.
pub type History {
  pub readonly now: Version,
  pub readonly revision: Size = 0,
  past: List<Version> = [],
  future: List<Version> = [],
  is_moving: Bool = false,
}
  // Saving goes by the revision, so a new design that kept the old number would never be saved.
  claim every method {
    identical(@now.design, old @now.design) or @revision > old @revision
  }
  claim every method { @revision >= old @revision }

  // A move that isn't recorded can still be undone, with the one that began its run.
  claim if @is_moving { @past.size > 0 }

pub fn History.new(take first: Design) -> History {
  cursor: Cursor? = if first.boxes.is_empty() { none } else { Cursor { entity: 0 } }
  History { now: Version { design: Frozen.of(first), cursor } }
}

pub fn History.select(edit self, cursor: Cursor) {
  require cursor.entity < @now.design.boxes.size
  claim @now.cursor == cursor and identical(@now.design, old @now.design) and not @is_moving
  claim identical(@past, old @past) and identical(@future, old @future)

  @now.cursor = cursor
  @is_moving = false
}

// A run of moves is undone as one, and a change that leaves the drawing as it was isn't recorded.
pub fn History.apply(edit self, change: Change) {
  claim fails == (changes.applied(old @now, change) fails _)
  claim if fails { identical(self, old self) }
  claim if changes.applied(old @now, change) returns next {
    if next.design.drawing == old @now.design.drawing {
      identical(self, old self)
    } else {
      identical(@now, next)
        and @future.is_empty()
        and @is_moving == (change is :on_selected(:move_box(_)))
        and if @is_moving and old @is_moving {
          identical(@past, old @past)
        } else {
          identical(@past, old @past + [old @now])
        }
    }
  }

  next = changes.applied(@now, change)
  if next.design.drawing == @now.design.drawing { return }

  is_move = change is :on_selected(:move_box(_))
  if not (is_move and @is_moving) { @past.push(@now) }
  @future.clear()
  @replace_now(next)
  @is_moving = is_move
}

// Returns false if there's nothing to undo.
pub fn History.undo(edit self) -> Bool {
  claim result == (old @past.size > 0)
  claim if result {
    identical(@past + [@now], old @past)
      and identical(@future, old @future + [old @now])
      and not @is_moving
  } else {
    identical(self, old self)
  }

  previous = @past.pop() else return false
  @is_moving = false
  @future.push(@now)
  @replace_now(previous)
  true
}

// Returns false if there's nothing to redo.
pub fn History.redo(edit self) -> Bool {
  claim result == (old @future.size > 0)
  claim if result {
    identical(@future + [@now], old @future)
      and identical(@past, old @past + [old @now])
      and not @is_moving
  } else {
    identical(self, old self)
  }

  next = @future.pop() else return false
  @is_moving = false
  @past.push(@now)
  @replace_now(next)
  true
}

fn History.replace_now(edit self, take next: Version) {
  @now = next
  @revision += 1
}
