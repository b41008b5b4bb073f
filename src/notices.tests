import ./drawing { Drawing }
import ./driver { Driver, caption_rows, line_to_second, style_of, unwrapped }
import ./names { Name }
import ./samples

// Returns a table with the widest key, and one with a typed field for each part of that key.
fn typed_for_widest_key(parent: Name) -> Drawing {
  var picture = samples.drawn([parent, "child"])
  picture.entities[0].fields = List.filled_by(32, at => samples.field("k{at}", "int", :key))
  for at in 0..32 {
    picture.entities[1].fields.push(samples.field("{parent}_k{at}", "char(2)"))
  }

  picture
}

test "the notice grows to name every field of the widest key, until the next key" {
  var driver = Driver.of(typed_for_widest_key("customer"))
  words = unwrapped(driver.press("1\t\r"))
  for at in 0..32 { expect words.contains("customer_k{at} (was char(2))") }
  expect words.ends_with("Press u to undo.")
  expect caption_rows(driver.press("c")) == ["customer_k0: derived from customer.k0"]
}

test "a notice that's taller than the screen is cut short" {
  screen = Driver.of(typed_for_widest_key("c".repeat(59))).press("1\t\r")
  expect screen.lines()[0].contains("2 tables") and screen.contains("Took over")
  expect screen.trim_end().ends_with("…")
}

test "a takeover's notice that fills the screen leaves room to count renames" {
  var picture = typed_for_widest_key("c".repeat(59))
  picture.entities[0].fields.truncate(30)
  order = picture.add_entity("order")
  _ = picture.add_line(order, 0, :identifying)
  _ = picture.add_line(order, 1, :required)
  screen = Driver.of(picture).press("i\t\r")
  expect screen.contains("Took over") and screen.trim_end().ends_with("…\n1 field was renamed.")
}

test "a notice has its own color, and lasts with its renames until the next key" {
  var driver = Driver.new()
  driver.press("ncustomer\r\rnorder\r\r{line_to_second}{line_to_second}k")
  (deleted, renamed) = ("Deleted. Press u to undo.", "In order, customer_id_2 is now customer_id.")
  frame = driver.frame_after("d")
  expect frame.text().lines()[22..] == [deleted, renamed]
  expect style_of(frame, deleted) == Style { color: :green }
  expect style_of(frame, renamed) == Style { color: :yellow, bold: true }

  hints = driver.press("j").lines()[22..].map(line => Text(line))
  expect hints[0].starts_with("n table") and hints[1].ends_with("q quit")
  expect style_of(driver.frame_after("U"), "Can't do that: there's nothing to redo.")
    == Style { color: :red, bold: true }
}
