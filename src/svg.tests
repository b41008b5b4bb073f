import ./samples

test "the picture has every table, field and line" {
  text = picture(Design.of(samples.shop()))
  expect text.starts_with(heading) and text.ends_with("</svg>\n")
  expect text.contains(each(">product_tag<", ">order_id<", ">varchar(80)?<", ">PF<"))
  expect text.count("<path") == 5
}

test "a connector runs between the middles of its rows, and a circular one has its own color" {
  var drawn = samples.drawn(["a", "b"], [(0, 1, :identifying)])
  drawn.entities[1].x = 40
  expect picture(Design.of(drawn)).contains("M157 33 L175 33 L346 33 L364 33")
  expect not picture(Design.of(drawn)).contains(put_off_color)

  _ = drawn.add_line(1, 0, :optional)
  expect picture(Design.of(drawn)).count(put_off_color) == 1
}

test "an empty diagram is a blank picture" {
  expect picture(Design.empty()).contains(`width="18" height="44"`)
}
