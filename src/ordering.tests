test "parents come first, and other items keep their order" {
  expect parents_first([[], [3], [], [0]]) is :sorted(order) and order.items == [0, 2, 3, 1]
  expect parents_first([]) is :sorted(empty) and empty.items.is_empty()
}

test "a loop is reported without the items that only lead to it" {
  expect parents_first([[1], [2], [3], [1]]) is :looped([1, 2, 3, 1])
  expect parents_first([[], [0, 1]]) is :looped([1, 1])
}

test "every graph of three items gets an order or a loop" {
  for edges in 0..512 {
    parents = List<List<Size>>.filled_by(3, item => {
      List<Size>
        .filled_by(3, parent => parent)
        .filter(parent => (edges >> (3 * item + parent)) % 2 == 1)
    })

    match parents_first(parents) {
      :sorted(order) => expect order.items.sorted() == [0, 1, 2]
      :looped(path) => expect path.first() == path.last()
    }
  }
}
