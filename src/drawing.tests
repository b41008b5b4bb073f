import ./samples { drawn }

test "a many-to-many line adds a linking table" {
  picture = drawn(["post", "tag"], [(0, 1, :linking)])
  expect picture.entities.map(entity => entity.linked()) == [[], [], [0, 1]]
  expect are_connected(picture.entities) and are_well_linked(picture.entities)
}

test "removing an entity removes its lines, and the others still join the same boxes" {
  var picture = drawn(["a", "b", "c"], [(0, 2, :required), (1, 2, :optional), (2, 1, :required)])
  picture.remove_entity(0)
  expect picture == drawn(["b", "c"], [(0, 1, :optional), (1, 0, :required)])
}

test "a linking table goes with either end, and so does one that links it" {
  var picture = drawn(["a", "b", "c"], [(0, 1, :linking), (3, 2, :linking), (3, 2, :required)])
  picture.remove_entity(each(0, 1))
  expect picture.entities.size == 2 and picture.entities.all(entity => entity.lines.is_empty())
}

test "a line from nowhere, a nameless box and half a linking table are noticed" {
  expect not are_connected([Entity { name: "a", lines: [Line { parent: 1, kind: :required }] }])
  expect not are_well_linked([Entity { name: none }])

  var picture = drawn(["a", "b"], [(0, 1, :linking)])
  picture.entities[2].lines.truncate(1)
  expect not are_well_linked(picture.entities)
}
