// The part of the sheet that's on the screen.
import ./layout { Point, Rect }

// New tables go on a grid of these, which leaves each one room to grow.
const slot_width = 38
const slot_height = 8

// Room around a box, for the lines that reach it.
const side_margin = 4
const end_margin = 1

// Returns a window with the top left of these boxes in its own.
pub fn onto(boxes: [Rect]) -> Rect { layout.bounds(boxes).grown(side_margin, end_margin) }

// Scrolls as little as it can to show a box. If it's too large, its left and the row at `y` show.
pub fn following(window: Rect, box: Rect, y: Int) -> Rect {
  claim if window.height > 0 { result.y <= y < result.y + window.height }

  wanted = box.grown(side_margin, end_margin)
  left = min(max(window.x, wanted.right() + 1 - window.width), wanted.x)
  top = min(max(window.y, wanted.bottom() + 1 - window.height), wanted.y)
  Rect { ..window, x: left, y: min(max(top, y + 1 - window.height), y) }
}

pub fn centered(window: Rect, box: Rect) -> Rect {
  Rect { ..window, x: box.center().x - window.width / 2, y: box.center().y - window.height / 2 }
}

// Returns the first place for a new table, in reading order, in the window or else below it.
pub fn free_corner(window: Rect, boxes: [Rect]) -> Point {
  var top = end_margin
  loop {
    for column in 0..max(window.width / slot_width, 1) {
      corner = window.at(side_margin + column * slot_width, top)
      slot = Rect { x: corner.x, y: corner.y, width: 28, height: slot_height - 2 }
      if layout.slide(slot, :down, boxes) == slot { return corner }
    }

    top += slot_height
  }
}
