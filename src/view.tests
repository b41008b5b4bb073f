// A Session runs the view with no terminal.
import ./design { Design }

type Driver { state: App, session: ui.Session }

fn Driver.new(size: (Int, Int) = (80, 24)) -> Driver {
  Driver { state: App.new(Design.empty()), session: ui.Session.new(size) }
}

// Types the keys, and returns the text on the screen.
fn Driver.press(edit self, keys: Str) -> ignorable Text {
  @session.send_keys(keys, uses_alt: false)
  @session
    .render((edit provider) => with ui.View = edit provider { show(edit @state, "shop") })
    .text()
}

// Adds customer and order, with a line between them, and selects order's customer_id.
const two_tables = "ncustomer\remail varchar(80)\r\rnorder\r\r\t1\t\r"

test "two tables are drawn and joined" {
  var driver = Driver.new()
  expect driver.press("").contains("Press n to add a table")
  screen = driver.press(two_tables)
  expect screen.contains("""
        ┌─ customer ───────── 1 ┐             ╒═ order ══════════════ 2 ╕
        │ PK id         integer ├1─────────╮  │ PK id           integer │
        │    email  varchar(80) │          ╰─<┤ FK customer_id  integer │
    """)
  expect screen.contains("customer_id: derived from customer.id")
}

test "a connector follows a box that's moved by letters or by Shift and arrows" {
  var driver = Driver.new()
  driver.press(two_tables)
  lines = driver.press(each("JJJ", "\x1b[1;2B".repeat(3))).lines().map(line => Text(line))
  expect lines[3].contains("integer ├1") and lines[7].contains("<┤ FK customer_id")
}

test "a type that's changed on a carried field changes its key, and can be undone" {
  var driver = Driver.new()
  expect driver.press(two_tables + "t").contains("Type of customer.id:")
  expect driver.press("uuid\r").count("uuid") == 2
  expect driver.press("u").count("uuid") == 0 and driver.press("U").count("uuid") == 2
}

test "a many-to-many line adds a linking table" {
  var driver = Driver.new()
  expect driver.press(two_tables + "mh").contains("Many order to many customer")
  screen = driver.press("\r")
  expect screen.contains("order_customer: linking table, number 3 of 3")
  expect screen.contains("PF order_id") and screen.contains("PF customer_id")
}

test "a loop of identity is refused, and another loop is put off" {
  var driver = Driver.new()
  expect driver.press(two_tables + "pih\r").contains("inherit its own identity: customer → order")
  expect driver.press("\x1b1h\r").contains("derived from customer.id, circular, so added later")
}

test "a mistyped answer stays, to be corrected" {
  var driver = Driver.new()
  expect driver.press("n2nd\r").contains("a name is a letter")
  expect driver.press("\x15Person\rfirst name txt\r").contains("name txt isn't one of the types")
  screen = driver.press("\x7f\x7fext\rnote\rprice numeric(8, 2)\r")
  expect screen.contains(each("person", "first_name", "note", "numeric(8,2)"))
  expect not screen.contains("Can't")
}

test "the selected row stays on a small screen" {
  var driver = Driver.new((30, 9))
  expect driver.press(two_tables).contains("FK customer_id")
  expect driver.press("\tjj").contains("│    email")
}

test "the SQL and the help can be read to their ends" {
  var driver = Driver.new((80, 12))
  expect driver.press(two_tables + "s").contains(`CREATE TABLE "customer"`)
  expect driver.press("j".repeat(20)).contains(`REFERENCES "customer" ("id")`)
  expect driver.press("q").contains("FK customer_id") and not driver.session.has_quit()

  expect driver.press("?").contains("Getting around")
  expect driver.press("\x1b[F").contains("third to be created")
}

test "no keys break the editor, at any size" (choices: List<u8>, columns: u8, rows: u8) {
  keys = "nnaart1im\r\r\r\r\t\t\x1bpo[]duUcs?hjklHJKL".char_list()
  var driver = Driver.new((columns % 100, rows % 30))
  driver.press(each("", two_tables))
  for choice in choices.first_items(40) { driver.press("{keys[choice % keys.size]}") }
  driver.press("\x1b")
  driver.press("q")
  expect driver.session.has_quit()
}
