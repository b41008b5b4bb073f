import ./drawing { Drawing }
import ./samples { Stroke, drawn }

// Returns the order of the tables, and each (child, parent) whose reference is put off.
fn planned(picture: Drawing) -> (List<Size>, List<(Size, Size)>) {
  found = plan(schema.derive(picture.entities))
  late = found.additions.flat_map(step => {
    step.lines.map(position => (step.entity, picture.entities[step.entity].lines[position].parent))
  })

  (found.creations.map(step => step.entity), late)
}

test "parents are created first, whatever order they were drawn in" {
  picture = drawn(["a", "b", "c"], [(1, 0, :optional), (2, 1, :identifying), (0, 2, :linking)])
  expect planned(picture) == ([2, 1, 0, 3], [])
}

test "a loop is broken at its optional line" {
  expect planned(drawn(["a", "b"], [(0, 1, :required), (1, 0, :optional)])) == ([0, 1], [(0, 1)])
  expect planned(drawn(["a", "b"], [(0, 1, :optional), (1, 0, :required)])) == ([1, 0], [(1, 0)])
}

test "a loop is never broken at an identifying line" {
  picture = drawn(["a", "b"], [(0, 1, :required), (1, 0, :identifying)])
  expect planned(picture) == ([1, 0], [(1, 0)])
}

test "a table's reference to itself is a separate step" {
  expect planned(drawn(["a"], [(0, 0, :optional)])) == ([0], [(0, 0)])
}

test "a line that only joins two loops isn't put off" {
  picture = drawn(
    ["a", "b", "c", "d"],
    [(0, 1, :required), (1, 0, :optional), (2, 3, :required), (3, 2, :optional), (3, 0, :optional)],
  )
  expect planned(picture) == ([2, 3, 0, 1], [(2, 3), (0, 1)])
}

// The proof covers a plan that's returned, so these also show that there always is one.
fn expect_fairly_put_off(picture: Drawing) {
  for step in plan(schema.derive(picture.entities)).additions {
    for position in step.lines {
      line = picture.entities[step.entity].lines[position]
      expect line.kind is :required | :optional
      expect samples.leads_to(picture, step.entity, line.parent, kind => {
        line.kind is :optional or kind is not :optional
      })
    }
  }
}

test "however three tables are joined, a line is put off only on a loop with no weaker one" {
  pairs: [(Size, Size); 6] = [(0, 1), (1, 0), (0, 2), (2, 0), (1, 2), (2, 1)]
  kinds: [LineKind?; 4] = [none, :optional, :required, :identifying]
  for choice in 0..4.pow(6) {
    var picture = drawn(["a", "b", "c"])
    for at, (parent, child) in pairs {
      if kinds[choice / 4.pow(at) % 4] is some(kind) { _ = picture.add_line(parent, child, kind) }
    }

    expect_fairly_put_off(picture) catch :identity_loop(_) {}
  }
}

test "in any diagram, a line is put off only on a loop with no weaker one" (strokes: List<Stroke>) {
  expect_fairly_put_off(samples.generated(strokes))
}
