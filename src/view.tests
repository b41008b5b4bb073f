import random
import ./changes { Edit, Version }
import ./drawing { Drawing, FieldKind, Line }
import ./driver { Driver, caption_rows, line_to_second, pasted, prompt_keys, two_tables, unwrapped }
import ./names { Name }
import ./samples
import ./sql_type { SqlType }

test "two tables are drawn and joined" {
  var driver = Driver.new()
  expect driver.press("").contains("Press n to add a table")
  screen = driver.press(two_tables)
  expect screen.contains("""
        ┌─ customer ───────── 1 ┐             ╒═ order ══════════════ 2 ╕
        │ PK id         integer ├1─────────╮  │ PK id           integer │
        │    email  varchar(80) │          ╰─<┤ FK customer_id  integer │
    """)
  expect screen.contains("customer_id: derived from customer.id")
}

test "a connector follows a box that's moved by letters or by Shift and arrows" {
  var driver = Driver.new()
  driver.press(two_tables)
  lines = driver.press(each("JJJ", "\x1b[1;2B".repeat(3))).lines().map(line => Text(line))
  expect lines[3].contains("integer ├1") and lines[7].contains("<┤ FK customer_id")
}

test "a type that's changed on a carried field changes its key, and can be undone" {
  var driver = Driver.new()
  expect driver.press(two_tables + "t").contains("Type of customer.id:")
  expect driver.press("uuid\r").count("uuid") == 2
  expect driver.press("u").count("uuid") == 0 and driver.press("U").count("uuid") == 2
}

test "each key makes the change that the help says, and u takes it back" {
  (keys, wanted): (Str, Edit) = each(
    ("anote\r\r", :add_fields([("note", :simple(:text))])),
    ("r\x15mass\r", :rename("mass")),
    ("tuuid\r", :retype(:simple(:uuid))),
    ("p", :toggle_key),
    ("o", :toggle_optional),
    ("[", :move_field(:up)),
    ("d", :delete),
    ("\x1b[3~", :delete),
    ("1\t\r", :connect(4, :required)),
    ("i\t\r", :connect(4, :identifying)),
    ("m\t\r", :connect(4, :linking)),
    ("H", :move_box(:left)),
    ("J", :move_box(:down)),
    ("K", :move_box(:up)),
    ("L", :move_box(:right)),
  )
  var driver = Driver.at(3, 3)
  before = copy driver.state.history.now
  driver.press(keys)
  expect driver.drawing() == changes.applied(before, :on_selected(wanted)).design.drawing
  expect driver.drawing() != before.design.drawing

  driver.press("u")
  expect driver.drawing() == before.design.drawing
}

test "] moves a field down" {
  var driver = Driver.at(3, 2)
  driver.press("]")
  expect driver.drawing().entities[3].fields.map(field => field.name)
    == ["weight", "id", "title", "size"]
}

test "a many-to-many line adds a linking table" {
  var driver = Driver.new()
  expect driver.press(two_tables + "mh").contains("Many order to many customer")
  screen = driver.press("\r")
  expect screen.contains("order_customer: linking table, number 3 of 3")
  expect screen.contains("PF order_id") and screen.contains("PF customer_id")
}

test "a loop of identity is refused, and another loop is put off" {
  var driver = Driver.new()
  expect driver.press(two_tables + "pih\r").contains("inherit its own identity: customer → order")
  expect driver.press("\x1b1h\r").contains("derived from customer.id, circular, so added later")
}

test "x steps an optional line through cascade and set null, and a required one skips set null" {
  var driver = Driver.new()
  driver.press("ncoupon\r\rnorder\r\r\t1\t\ro")
  driver.press("xx")
  expect driver.script().contains(`REFERENCES "coupon" ("id") ON DELETE SET NULL`)
  expect driver.refuses(each("o", "p")).contains("from coupon to order has to be optional")
  driver.press("x")
  expect not driver.script().contains("ON DELETE")

  driver.press("oxx")
  expect not driver.script().contains("ON DELETE")
  driver.press("u")
  expect driver.script().contains(`REFERENCES "coupon" ("id") ON DELETE CASCADE`)
}

// Returns a table with the widest key, and one with a typed field for each part of that key.
fn typed_for_widest_key(parent: Name) -> Drawing {
  var picture = samples.drawn([parent, "child"])
  picture.entities[0].fields = List.filled_by(32, at => samples.field("k{at}", "int", :key))
  for at in 0..32 {
    picture.entities[1].fields.push(samples.field("{parent}_k{at}", "char(2)"))
  }

  picture
}

test "the notice grows to name every field of the widest key, until the next key" {
  var driver = Driver.of(typed_for_widest_key("customer"))
  words = unwrapped(driver.press("1\t\r"))
  for at in 0..32 { expect words.contains("customer_k{at} (was char(2))") }
  expect words.ends_with("Press u to undo.")
  expect caption_rows(driver.press("c")) == ["customer_k0: derived from customer.k0"]
}

test "a notice that's taller than the screen is cut short" {
  screen = Driver.of(typed_for_widest_key("c".repeat(59))).press("1\t\r")
  expect screen.lines()[0].contains("2 tables") and screen.contains("Took over")
  expect screen.trim_end().ends_with("…")
}

test "a takeover's notice that fills the screen leaves room to count renames" {
  var picture = typed_for_widest_key("c".repeat(59))
  picture.entities[0].fields.truncate(30)
  order = picture.add_entity("order")
  _ = picture.add_line(order, 0, :identifying)
  _ = picture.add_line(order, 1, :required)
  screen = Driver.of(picture).press("i\t\r")
  expect screen.contains("Took over") and screen.trim_end().ends_with("…\n1 field was renamed.")
}

test "a pasted list adds a field for each line, as one undo step" {
  ending = each("\r", "\n", "\r\n")
  list = ["email text", "", "age integer"].join(ending) + each("", ending)
  var driver = Driver.new()
  expect driver.press("ncustomer\r\ra{pasted(list)}").contains("New field of customer:\n")
  expect driver.fields() == ["id integer", "email text", "age integer"]

  driver.press("\x1b")
  driver.press("u")
  expect driver.fields() == ["id integer"]
}

test "a pasted list with a line that's refused adds nothing, and the reason quotes that line" {
  (line, reason) = each(
    ("age intger", "intger isn't one of the types"),
    ("email text", "customer already has a field called email"),
  )
  var driver = Driver.new()
  screen = driver.press("ncustomer\rnote{pasted("email text\r{line}")}")
  expect unwrapped(screen).ends_with("customer: note Can't do that: \"{line}\": {reason}.")
  expect driver.fields() == ["id integer"]
}

test "a pasted list can fill a table, and the first line too many is quoted in full" {
  name = "t".repeat(63)
  lines = List.filled_by(1601, at => "{"f".repeat(58)}{at} timestamptz")
  var driver = Driver.new()
  screen = driver.press("n{name}\r{pasted(lines.join("\n"))}")
  expect unwrapped(screen).ends_with("\"{lines[1599]}\": {name} would have more than 1600 fields.")
  driver.press(pasted(lines[..1599].join("\n")))
  expect driver.fields() == [Text("id integer")] + lines[..1599]
}

test "another prompt refuses a pasted list" {
  screen = Driver.new().press("n{pasted("order\ritem")}")
  expect screen.contains("New table:\nCan't do that") and screen.contains("0 tables")
}

test "one pasted line just fills the prompt" {
  var driver = Driver.new()
  screen = driver.press("ncustomer\r{pasted("email text{each("", "\r", "\r\n", "\n \n")}")}")
  expect screen.contains("New field of customer: email text\n") and driver.fields().size == 1
}

table PastedLine | text: Str {
  email          | "email text"
  age            | " Age  integer "
  price          | "unit price numeric(8, 2)"
  bare           | "note"
  carried        | "customer_id"
  empty          | ""
  spaces         | " \t"
  mistyped       | "age intger"
  existing       | "id uuid"
  reserved       | "xmin"
}

test "a pasted list does all that entering each line would, or nothing, in any prompt" (
  generated: List<PastedLine>,
) {
  set_time_limit(120s)
  lines = ["first"] + generated.first_items(4).map(line => line.text) + ["last"]
  opening = prompt_keys[each(0..prompt_keys.size)]
  var typist = Driver.new(), refused: Text? = none
  typist.press(two_tables + "a")
  for line in lines.filter(line => not line.is_blank()) {
    if typist.press("{line}\r").contains("Can't do that") {
      refused = line.trim()
      break
    }
  }

  var driver = Driver.new()
  driver.press("{two_tables}{opening}\x15kept\x02")
  before = copy driver.state
  screen = driver.press(pasted(lines.join("\r")))
  if opening == "a" and refused is none {
    expect driver.script() == typist.script() and not screen.contains("Can't do that")
    expect screen.contains("customer_id is now customer_id_2") == lines.has("customer_id")
    expect driver.state.history.revision == before.history.revision + 1
  } else {
    expect screen.contains("Can't do that") and driver.state.history.now == before.history.now
    if opening == "a" and refused is some(line) { expect screen.contains("\"{line}\"") }
  }

  expect driver.press("|").contains(": kep|t\n") and driver.state.mode == before.mode
}

test "rows pasted from a spreadsheet add their names and types, as one undo step" {
  var driver = Driver.new()
  driver.press("ncustomer\r\ra{pasted("age\tinteger\r\nborn\tdate\r\n")}")
  expect driver.fields() == ["id integer", "age integer", "born date"]
  expect driver.script().contains(each(`"age" integer`, `"born" date`))

  driver.press("\x1b")
  driver.press("u")
  expect driver.fields() == ["id integer"]
}

test "one pasted row adds its name and type at Enter" {
  var driver = Driver.new()
  driver.press("ncustomer\r\ra{pasted("born\tdate")}")
  expect driver.fields() == ["id integer"]
  driver.press("\r")
  expect driver.fields() == ["id integer", "born date"]
}

test "a pasted row's cells may have spaces in them, or be empty" {
  (rows, added): (List<Text>, List<Text>) = each(
    (
      [
        "first name\tvarchar(80)",
        "price\tnumeric(8, 2)",
        "weight\tdouble precision",
        "\tcount\t\tint\t",
      ],
      ["first_name varchar(80)", "price numeric(8,2)", "weight double precision", "count integer"],
    ),
    (["note\t", "\t", "paid\tbool"], ["note text", "paid boolean"]),
  )
  var driver = Driver.new()
  driver.press("ncustomer\r\ra{pasted(rows.join("\r\n"))}")
  expect driver.fields() == [Text("id integer")] + added
}

test "a pasted row whose other cells aren't a type is refused, with its list" {
  (row, reason) = each(
    ("age\tintger", `"age intger": intger isn't one of the types`),
    ("age\tinteger\tnot null", `"age integer not null": integer not null isn't one of the types`),
  )
  var driver = Driver.new()
  screen = driver.press("ncustomer\r\ra{pasted("born\tdate\r\n{row}")}")
  expect unwrapped(screen).ends_with("Can't do that: {reason}.")
  expect driver.fields() == ["id integer"]
}

test "a new type may have a tab or two spaces between its words" {
  var driver = Driver.new()
  driver.press(
    "ncustomer\rweight real\r\rt{each(pasted("double\tprecision"), "double  precision")}\r"
  )
  expect driver.fields() == ["id integer", "weight double precision"]
}

test "a tab that's pasted in a table's name becomes _, and the Tab key does nothing" {
  var driver = Driver.new()
  driver.press("ncustomer\r\rn{pasted("order\tline")}\rno\tte\r")
  expect driver.script().contains(each(`CREATE TABLE "order_line"`, `"note" text`))
}

// Puts one to three spaces and tabs between the words, and up to two at each end.
fn scattered(words: [Str], edit rng: random.Rng) -> Text {
  var line = ""
  for at in 0..=words.size {
    least = if 0 < at < words.size { 1 } else { 0 }
    for _ in 0..least + rng.below(3) { line.add([" ", "\t"][rng.below(2)]) }
    if at < words.size { line.add(words[at]) }
  }

  line
}

type Delivery = in_list | pasted_alone | typed

// Returns the keys that enter a line. The Tab key does nothing, so a typist uses spaces.
fn Delivery.keys(self, line: Str) -> Text {
  match self {
    :in_list => pasted("before\r\n{line}\r\n")
    :pasted_alone => "{pasted(line)}\r"
    :typed => "{line.replace("\t", " ")}\r"
  }
}

test "a field gets its name and type, whatever spaces and tabs are around their words" (
  wanted: SqlType,
  seed: u64,
) {
  set_time_limit(120s)
  var rng = random.new(seed)
  name = ["age", "first name", "due date", "a double"][rng.below(4)]
  spelling = "{wanted}".replace("(", " ( ").replace(",", " , ").replace(")", " )")
  (opening, line, delivery): (Str, Text, Delivery) = each(
    ("", "{name} {spelling}", each(Delivery.all)),
    ("{name} text\r\rt", spelling, each(:pasted_alone, :typed)),
  )
  var driver = Driver.new()
  driver.press("ncustomer\r{opening}{delivery.keys(scattered(line.words().list(), edit rng))}")
  expect driver.fields().last() == "{name.replace(" ", "_")} {wanted}"
}

test "any line does what it would with single spaces, as a field or as a type" (seed: u64) {
  set_time_limit(120s)
  var rng = random.new(seed)
  known = "age id xmin 2nd é date int intger double precision numeric(8, 2) char (3)".words().list()
  words = List.filled_by(rng.below(5), _ => known[rng.below(known.size)])
  (opening, delivery) = (each("ncustomer\r", "ncustomer\rnote\r\rt"), each(Delivery.all))

  var plain = Driver.new(), driver = Driver.new()
  plain.press(opening + delivery.keys(words.join(" ")))
  driver.press(opening + delivery.keys(scattered(words, edit rng)))
  expect driver.fields() == plain.fields() and driver.state.mode == plain.state.mode
  match plain.state.notice {
    // The quoted line has a space for each tab.
    some(:refused_line(reason)) => expect driver.state.notice is some(:refused_line(given))
      and unwrapped(given) == reason
      and not given.has('\t')
    else => expect driver.state.notice == plain.state.notice
  }
}

test "the selected row stays on a small screen" {
  var driver = Driver.new((30, 9))
  expect driver.press(two_tables).contains("FK customer_id")
  expect driver.press("\tjj").contains("│    email")
}

test "the SQL and the help can be read to their ends" {
  var driver = Driver.new((80, 12))
  expect driver.press(two_tables + "s").contains(`CREATE TABLE "customer"`)
  expect driver.press("j".repeat(20)).contains(`REFERENCES "customer" ("id")`)
  expect driver.press("q").contains("FK customer_id") and not driver.session.has_quit()

  expect driver.press("?").contains("Getting around")
  expect driver.press("j".repeat(16)).contains("takes over the fields that you typed for it")
  expect driver.press("\x1b[F").contains("third to be created")
}

test "no keys break the editor, at any size" (choices: List<u8>, columns: u8, rows: u8) {
  keys = "nnaart1im\r\r\r\r\t\t\x1bpox=![]duUcs?hjklHJKL".char_list()
  var driver = Driver.new((columns % 100, rows % 30))
  driver.press(each("", two_tables, two_tables + "x!\r"))
  for choice in choices.first_items(40) { driver.press("{keys[choice % keys.size]}") }
  driver.press("\x1b")
  driver.press("q")
  expect driver.session.has_quit()
}
