fn at(x: Int, y: Int) -> Point { Point { x, y } }
fn box(x: Int, y: Int) -> Rect { Rect { x, y, width: 10, height: 5 } }

test "a clear way is straight, however long" {
  var maze = Maze.new([box(0, 0), box(900_000, 0)])
  expect maze.find_path([at(-2, 1), at(11, 1)], [at(899_998, 1), at(900_011, 1)], 0)
    == [at(11, 1), at(899_998, 1)]
}

test "a path goes round a box by the shorter side" {
  var maze = Maze.new([box(0, 0), box(20, 0), box(40, 0)])
  path = maze.find_path([at(11, 1)], [at(38, 1)], 0)
  expect path.first() == at(11, 1) and path.last() == at(38, 1)
  expect path.map(point => point.y).min() == -1 and path.all(point => point.y <= 1)
}

test "a path keeps off another key's line, and shares its own key's" {
  var maze = Maze.new([box(0, 0), box(0, 20)])
  maze.occupy([at(12, 0), at(12, 24)], 7)
  maze.occupy([at(11, 2), at(11, 20)], 8)
  expect maze.find_path([at(11, 1)], [at(11, 21)], 7).any(point => point.x == 12)
  expect maze.find_path([at(11, 1)], [at(11, 21)], 9).any(point => point.x == 13)
}
