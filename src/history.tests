import ./changes { Edit }
import ./samples

fn shop_history() -> History { History.new(Design.of(samples.placed_shop())) }

test "a run of moves is one step, until something else is selected" {
  var history = shop_history()
  for _ in 0..3 { history.apply(:on_selected(:move_box(:up))) }
  history.select(Cursor { entity: 1 })
  for _ in 0..2 { history.apply(:on_selected(:move_box(:up))) }

  expect history.undo() and history.now.design.boxes[..2].map(box => box.y) == [-3, 0]
  expect history.undo() and history.now.design.drawing == samples.placed_shop()
  expect not history.undo()
}

test "a new change ends what can be redone, and one that's refused or does nothing doesn't" {
  var history = shop_history()
  history.apply(:on_selected(:delete))
  expect history.undo()
  expect history.apply(:on_selected(:rename("order"))) fails _
  history.apply(:on_selected(:rename("customer")))
  expect history.redo() and history.undo()

  history.apply(:on_selected(:rename("client")))
  expect not history.redo()
}

test "any edits can be undone back to the start, and redone" (steps: List<(u8, u8, Edit)>) {
  var history = shop_history()
  for (entity, row, wanted) in steps.first_items(12) {
    tables = history.now.design.schema.tables
    if tables.is_empty() { break }

    at = entity % tables.size
    history.select(Cursor { entity: at, row: Size.of(row % (tables[at].columns.size + 1) - 1) })
    possible: Edit = if wanted is :connect(other, kind) {
      :connect(other % tables.size, kind)
    } else {
      wanted
    }

    history.apply(:on_selected(possible)) catch _ {}
  }

  last = history.now.design.drawing
  while history.undo() {}
  expect history.now.design.drawing == samples.placed_shop()
  while history.redo() {}
  expect history.now.design.drawing == last
}
