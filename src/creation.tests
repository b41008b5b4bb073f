import ./drawing { Drawing }
import ./samples { drawn }

// Returns the order of the tables, and each (child, parent) whose reference is put off.
fn planned(picture: Drawing) -> (List<Size>, List<(Size, Size)>) {
  found = plan(schema.derive(picture.entities))
  late = found.additions.flat_map(step => {
    step.lines.map(position => (step.entity, picture.entities[step.entity].lines[position].parent))
  })

  (found.creations.map(step => step.entity), late)
}

test "parents are created first, whatever order they were drawn in" {
  picture = drawn(["a", "b", "c"], [(1, 0, :optional), (2, 1, :identifying), (0, 2, :linking)])
  expect planned(picture) == ([2, 1, 0, 3], [])
}

test "a loop is broken at its optional line" {
  expect planned(drawn(["a", "b"], [(0, 1, :required), (1, 0, :optional)])) == ([0, 1], [(0, 1)])
  expect planned(drawn(["a", "b"], [(0, 1, :optional), (1, 0, :required)])) == ([1, 0], [(1, 0)])
}

test "a loop is never broken at an identifying line" {
  picture = drawn(["a", "b"], [(0, 1, :required), (1, 0, :identifying)])
  expect planned(picture) == ([1, 0], [(1, 0)])
}

test "a table's reference to itself is a separate step" {
  expect planned(drawn(["a"], [(0, 0, :optional)])) == ([0], [(0, 0)])
}

test "a line that only joins two loops isn't put off" {
  picture = drawn(
    ["a", "b", "c", "d"],
    [(0, 1, :required), (1, 0, :optional), (2, 3, :required), (3, 2, :optional), (3, 0, :optional)],
  )
  expect planned(picture) == ([2, 3, 0, 1], [(2, 3), (0, 1)])
}
