import ./samples

fn rect(x: Int, y: Int, width: Size = 20, height: Size = 4) -> Rect { Rect { x, y, width, height } }

test "a box fits its longest name and type" {
  shop = schema.derive(samples.shop().entities)
  expect box_for(shop.entities[0], shop.tables[0], Point { x: 3, y: 4 })
    == rect(3, 4, "│    email  varchar(80)? │".char_count(), 4)
}

test "a box slides past all that's in its way, and no further" {
  others = [rect(0, 0), rect(0, 6)]
  expect slide(rect(0, 1), :down, others) == rect(0, 11)
  expect slide(rect(0, 1), :up, others) == rect(0, -5)
  expect slide(rect(0, 1), :left, others) == rect(-27, 1)
  expect slide(rect(27, 1), :right, others) == rect(27, 1)
}

test "a gap on the diagonal is found" {
  others = [rect(0, 0), rect(27, 0), rect(0, 5), rect(0, 10), rect(0, -5)]
  expect nearest_gap(rect(14, 2), others) == rect(27, 5)
}

test "a box that grows nudges its neighbors along" {
  expect separate([rect(0, 10), rect(0, 5), rect(0, 0, height: 5)])
    == [rect(0, 11), rect(0, 6), rect(0, 0, height: 5)]
  expect separate([rect(0, 0, width: 22), rect(27, 0)]) == [rect(0, 0, width: 22), rect(29, 0)]
}

test "boxes end up with room between them, and then stay where they are" (corners: List<(i8, i8)>) {
  boxes = separate(corners.map(((x, y)) => rect(x, y / 8)))
  for at, box in boxes { expect boxes[..at].all(other => not box.crowds(other)) }
  expect separate(boxes) == boxes
}
