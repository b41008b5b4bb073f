// What the last rows of the screen say, and how they're laid out.
import ./drawing { Drawing }
import ./driver { Driver, caption_rows, unwrapped }
import ./names { Name }
import ./samples

// Returns a table with the widest key, and one with a typed field for each part of that key.
fn typed_for_widest_key(parent: Name) -> Drawing {
  var picture = samples.drawn([parent, "child"])
  picture.entities[0].fields = List.filled_by(32, at => samples.field("k{at}", "int", :key))
  for at in 0..32 {
    picture.entities[1].fields.push(samples.field("{parent}_k{at}", "char(2)"))
  }

  picture
}

test "the notice grows to name every field of the widest key, until the next key" {
  var driver = Driver.of(typed_for_widest_key("customer"))
  words = unwrapped(driver.press("1\t\r"))
  for at in 0..32 { expect words.contains("customer_k{at} (was char(2))") }
  expect words.ends_with("Press u to undo.")
  expect caption_rows(driver.press("c")) == ["customer_k0: derived from customer.k0"]
}

test "a notice that's taller than the screen is cut short" {
  screen = Driver.of(typed_for_widest_key("c".repeat(59))).press("1\t\r")
  expect screen.lines()[0].contains("2 tables") and screen.contains("Took over")
  expect screen.trim_end().ends_with("…")
}

test "a takeover's notice that fills the screen leaves room to count renames" {
  var picture = typed_for_widest_key("c".repeat(59))
  picture.entities[0].fields.truncate(30)
  order = picture.add_entity("order")
  _ = picture.add_line(order, 0, :identifying)
  _ = picture.add_line(order, 1, :required)
  screen = Driver.of(picture).press("i\t\r")
  expect screen.contains("Took over") and screen.trim_end().ends_with("…\n1 field was renamed.")
}
