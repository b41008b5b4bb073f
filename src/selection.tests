import ./samples

test "the arrows go through a box's rows, and on to its neighbors" {
  made = Design.of(samples.placed_shop())
  var cursor = Cursor { entity: 0 }
  steps: List<Direction> = [:up, :left, :right, :down, :down, :down, :left, :up]
  visited = steps.map(direction => {
    cursor = cursor.stepped(made, direction)
    "{made.schema.tables[cursor.entity].name}{cursor.row else -1}"
  })

  expect visited.join(" ")
    == "customer-1 customer-1 order-1 order0 order1 line-1 product-1 customer-1"
}

test "a row stands for a field or a line, wherever the key has put it" {
  made = Design.of(samples.shop())
  members: List<Member> = [:line(0), :field(1), :field(0), :line(1)]
  for row, member in members {
    expect Cursor { entity: 2, row }.member(made) == member
    expect cursor_at(made, 2, member) == Cursor { entity: 2, row }
  }
}
