const screen = Rect { x: 0, y: 0, width: 80, height: 20 }

fn box_at(corner: Point, height: Size = 3) -> Rect {
  Rect { x: corner.x, y: corner.y, width: 20, height }
}

test "the window only scrolls as far as it has to" {
  expect following(screen, box_at(Point { x: 30, y: 5 }), 5) == screen
  expect following(screen, box_at(Point { x: 60, y: 18 }), 18).at(0, 0) == Point { x: 4, y: 2 }
  expect following(screen, box_at(Point { x: -9, y: -9 }), -9).at(0, 0) == Point { x: -13, y: -10 }
}

test "in a box that's taller than the window, it follows the row" {
  tall = box_at(Point { x: 10, y: 1 }, height: 100)
  expect following(screen, tall, 1).y == 0 and following(screen, tall, 50).bottom() == 50
}

test "new tables fill the window in reading order, and go on below it" {
  var boxes = List<Rect>()
  for _ in 0..7 { boxes.push(box_at(free_corner(screen, boxes))) }
  expect boxes.map(box => (box.x, box.y))
    == [(4, 1), (42, 1), (4, 9), (42, 9), (4, 17), (42, 17), (4, 25)]
}
