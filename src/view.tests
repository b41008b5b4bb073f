import ./changes { Edit }
import ./driver { Driver, style_of, two_tables }

test "two tables are drawn and joined" {
  var driver = Driver.new()
  expect driver.press("").contains("Press n to add a table")
  screen = driver.press(two_tables)
  expect screen.contains("""
        ┌─ customer ───────── 1 ┐             ╒═ order ══════════════ 2 ╕
        │ PK id         integer ├1─────────╮  │ PK id           integer │
        │    email  varchar(80) │          ╰─<┤ FK customer_id  integer │
    """)
  expect screen.contains("customer_id: derived from customer.id")
}

test "a connector follows a box that's moved by letters or by Shift and arrows" {
  var driver = Driver.new()
  driver.press(two_tables)
  lines = driver.press(each("JJJ", "\x1b[1;2B".repeat(3))).lines().map(line => Text(line))
  expect lines[3].contains("integer ├1") and lines[7].contains("<┤ FK customer_id")
}

test "a type that's changed on a carried field changes its key, and can be undone" {
  var driver = Driver.new()
  expect driver.press(two_tables + "t").contains("Type of customer.id:")
  expect driver.press("uuid\r").count("uuid") == 2
  expect driver.press("u").count("uuid") == 0 and driver.press("U").count("uuid") == 2
}

test "each key makes the change that the help says, and u takes it back" {
  (keys, wanted): (Str, Edit) = each(
    ("anote\r\r", :add_fields([("note", :simple(:text))])),
    ("r\x15mass\r", :rename("mass")),
    ("tuuid\r", :retype(:simple(:uuid))),
    ("p", :toggle_key),
    ("o", :toggle_optional),
    ("[", :move_field(:up)),
    ("d", :delete),
    ("\x1b[3~", :delete),
    ("1\t\r", :connect(4, :required)),
    ("i\t\r", :connect(4, :identifying)),
    ("m\t\r", :connect(4, :linking)),
    ("H", :move_box(:left)),
    ("J", :move_box(:down)),
    ("K", :move_box(:up)),
    ("L", :move_box(:right)),
  )
  var driver = Driver.at(3, 3)
  before = copy driver.state.history.now
  driver.press(keys)
  expect driver.drawing() == changes.applied(before, :on_selected(wanted)).design.drawing
  expect driver.drawing() != before.design.drawing

  driver.press("u")
  expect driver.drawing() == before.design.drawing
}

test "] moves a field down" {
  var driver = Driver.at(3, 2)
  driver.press("]")
  expect driver.drawing().entities[3].fields.map(field => field.name)
    == ["weight", "id", "title", "size"]
}

test "a many-to-many line adds a linking table" {
  var driver = Driver.new()
  expect driver.press(two_tables + "mh").contains("Many order to many customer")
  screen = driver.press("\r")
  expect screen.contains("order_customer: linking table, number 3 of 3")
  expect screen.contains("PF order_id") and screen.contains("PF customer_id")
}

test "a loop of identity is refused, and another loop is put off" {
  var driver = Driver.new()
  expect driver.press(two_tables + "pih\r").contains("inherit its own identity: customer → order")
  expect driver.press("\x1b1h\r").contains("derived from customer.id, circular, so added later")
}

test "x steps an optional line through cascade and set null, and a required one skips set null" {
  var driver = Driver.new()
  driver.press("ncoupon\r\rnorder\r\r\t1\t\ro")
  driver.press("xx")
  expect driver.script().contains(`REFERENCES "coupon" ("id") ON DELETE SET NULL`)
  expect driver.refuses(each("o", "p")).contains("from coupon to order has to be optional")
  driver.press("x")
  expect not driver.script().contains("ON DELETE")

  driver.press("oxx")
  expect not driver.script().contains("ON DELETE")
  driver.press("u")
  expect driver.script().contains(`REFERENCES "coupon" ("id") ON DELETE CASCADE`)
}

// Leaves product selected.
const three_tables = "ncustomer\r\rnorder\r\rnproduct\r\r"

test "Tab and Shift-Tab go round the tables, and t needs a field" {
  var driver = Driver.new()
  expect driver.press(three_tables).contains("product: table")
  expect driver.press("\t").contains("customer: table")
  expect driver.press("\x1b[Z").contains("product: table")
  expect driver.press("\x1b[Z").contains("order: table")
  expect driver.press("t").lines()[21..]
    == ["order: table, number 2 of 3 to be created", "Can't do that: select a field first."]
}

test "Shift-Tab picks the other end of a line, and Esc draws none" {
  var driver = Driver.new()
  driver.press(three_tables + "\x1b[Z")
  before = copy driver.drawing()
  expect driver.press("i\x1b[Z").lines()[21]
    == "One order to many customer, as part of the key of customer"
  expect driver.press("\x1b").contains("order: table") and driver.drawing() == before
  expect driver.press("j!").lines()[21] == "Unique together in order: id"
}

test "c puts the box in the middle of the screen, and is no edit" {
  var driver = Driver.new()
  expect driver.press("ncustomer\r\r").lines()[2].starts_with("{" ".repeat(4)}╒")
  before = copy driver.state.history
  expect driver.press("c").lines()[9].starts_with("{" ".repeat(31)}╒")
  expect driver.drawing() == before.now.design.drawing
  expect driver.state.history.revision == before.revision
  expect driver.press("u").contains("The sheet is empty")
}

test "an identifying line is yellow, and one that's put off is magenta" {
  var driver = Driver.new((120, 24))
  frame = driver.frame_after("ncustomer\r\rnorder\r\rnitem\r\r\t1\t\ri\t\r1\r\t")
  expect frame.text().contains("customer: table")
  expect style_of(frame, "╰─<┤") == Style {}
  expect style_of(frame, "├1─────────<┤") == Style { color: :yellow }
  expect style_of(frame, "├>┬╯") == Style { color: :magenta }
}

test "the selected row stays on a small screen" {
  var driver = Driver.new((30, 9))
  expect driver.press(two_tables).contains("FK customer_id")
  expect driver.press("\tjj").contains("│    email")
}

test "the SQL and the help can be read to their ends" {
  var driver = Driver.new((80, 12))
  expect driver.press(two_tables + "s").contains(`CREATE TABLE "customer"`)
  expect driver.press("j".repeat(20)).contains(`REFERENCES "customer" ("id")`)
  expect driver.press("q").contains("FK customer_id") and not driver.session.has_quit()

  expect driver.press("?").contains("Getting around")
  expect driver.press("j".repeat(16)).contains("takes over the fields that you typed for it")
  expect driver.press("\x1b[F").contains("third to be created")
}

test "no keys break the editor, at any size" (choices: List<u8>, columns: u8, rows: u8) {
  keys = "nnaart1im\r\r\r\r\t\t\x1bpox=![]duUcs?hjklHJKL".char_list()
  var driver = Driver.new((columns % 100, rows % 30))
  driver.press(each("", two_tables, two_tables + "x!\r"))
  for choice in choices.first_items(40) { driver.press("{keys[choice % keys.size]}") }
  driver.press("\x1b")
  driver.press("q")
  expect driver.session.has_quit()
}
