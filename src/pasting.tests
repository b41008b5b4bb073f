// Lists and rows that are pasted in a prompt.
import random
import ./driver { Driver, pasted, prompt_keys, two_tables, unwrapped }
import ./notices { Notice }
import ./sql_type { SqlType }

test "a pasted list adds a field for each line, as one undo step" {
  ending = each("\r", "\n", "\r\n")
  list = ["email text", "", "age integer"].join(ending) + each("", ending)
  var driver = Driver.new()
  expect driver.press("ncustomer\r\ra{pasted(list)}").contains("New field of customer:\n")
  expect driver.fields() == ["id integer", "email text", "age integer"]

  driver.press("\x1b")
  driver.press("u")
  expect driver.fields() == ["id integer"]
}

test "a pasted list with a line that's refused adds nothing, and the reason quotes that line" {
  (line, reason) = each(
    ("age intger", "intger isn't one of the types"),
    ("email text", "customer already has a field called email"),
  )
  var driver = Driver.new()
  screen = driver.press("ncustomer\rnote{pasted("email text\r{line}")}")
  expect unwrapped(screen).ends_with("customer: note Can't do that: \"{line}\": {reason}.")
  expect driver.fields() == ["id integer"]
}

test "a pasted list can fill a table, and the first line too many is quoted in full" {
  name = "t".repeat(63)
  lines = List.filled_by(1601, at => "{"f".repeat(58)}{at} timestamptz")
  var driver = Driver.new()
  screen = driver.press("n{name}\r{pasted(lines.join("\n"))}")
  expect unwrapped(screen).ends_with("\"{lines[1599]}\": {name} would have more than 1600 fields.")
  driver.press(pasted(lines[..1599].join("\n")))
  expect driver.fields() == [Text("id integer")] + lines[..1599]
}

test "another prompt refuses a pasted list" {
  screen = Driver.new().press("n{pasted("order\ritem")}")
  expect screen.contains("New table:\nCan't do that") and screen.contains("0 tables")
}

test "one pasted line just fills the prompt" {
  var driver = Driver.new()
  screen = driver.press("ncustomer\r{pasted("email text{each("", "\r", "\r\n", "\n \n")}")}")
  expect screen.contains("New field of customer: email text\n") and driver.fields().size == 1
}

table PastedLine | text: Str {
  email          | "email text"
  age            | " Age  integer "
  price          | "unit price numeric(8, 2)"
  bare           | "note"
  carried        | "customer_id"
  empty          | ""
  spaces         | " \t"
  mistyped       | "age intger"
  existing       | "id uuid"
  reserved       | "xmin"
}

test "a pasted list does all that entering each line would, or nothing, in any prompt" (
  generated: List<PastedLine>,
) {
  set_time_limit(120s)
  lines = ["first"] + generated.first_items(4).map(line => line.text) + ["last"]
  opening = prompt_keys[each(0..prompt_keys.size)]
  var typist = Driver.new(), refused: Text? = none
  typist.press(two_tables + "a")
  for line in lines.filter(line => not line.is_blank()) {
    if typist.press("{line}\r").contains("Can't do that") {
      refused = line.trim()
      break
    }
  }

  var driver = Driver.new()
  driver.press("{two_tables}{opening}\x15kept\x02")
  (before, asked) = (copy driver.state, driver.prompt.asked())
  screen = driver.press(pasted(lines.join("\r")))
  if opening == "a" and refused is none {
    expect driver.script() == typist.script() and not screen.contains("Can't do that")
    expect screen.contains("customer_id is now customer_id_2") == lines.has("customer_id")
    expect driver.state.history.revision == before.history.revision + 1
  } else {
    expect screen.contains("Can't do that") and driver.state.history.now == before.history.now
    if opening == "a" and refused is some(line) { expect screen.contains("\"{line}\"") }
  }

  expect driver.press("|").contains(": kep|t\n") and driver.state.mode == before.mode
  expect driver.prompt.asked() == asked
}

test "rows pasted from a spreadsheet add their names and types, as one undo step" {
  var driver = Driver.new()
  driver.press("ncustomer\r\ra{pasted("age\tinteger\r\nborn\tdate\r\n")}")
  expect driver.fields() == ["id integer", "age integer", "born date"]
  expect driver.script().contains(each(`"age" integer`, `"born" date`))

  driver.press("\x1b")
  driver.press("u")
  expect driver.fields() == ["id integer"]
}

test "one pasted row adds its name and type at Enter" {
  var driver = Driver.new()
  driver.press("ncustomer\r\ra{pasted("born\tdate")}")
  expect driver.fields() == ["id integer"]
  driver.press("\r")
  expect driver.fields() == ["id integer", "born date"]
}

test "a pasted row's cells may have spaces in them, or be empty" {
  (rows, added): (List<Text>, List<Text>) = each(
    (
      [
        "first name\tvarchar(80)",
        "price\tnumeric(8, 2)",
        "weight\tdouble precision",
        "\tcount\t\tint\t",
      ],
      ["first_name varchar(80)", "price numeric(8,2)", "weight double precision", "count integer"],
    ),
    (["note\t", "\t", "paid\tbool"], ["note text", "paid boolean"]),
  )
  var driver = Driver.new()
  driver.press("ncustomer\r\ra{pasted(rows.join("\r\n"))}")
  expect driver.fields() == [Text("id integer")] + added
}

test "a pasted row with an empty type is read as if it had been typed" {
  var driver = Driver.new()
  driver.press("ncustomer\r\ra{pasted("due date\t\npaid\tbool")}")
  expect driver.fields() == ["id integer", "due date", "paid boolean"]
  expect driver.press(pasted("first name\t\nx\tint"))
    .lines()
    .has(`Can't do that: "first name": name isn't one of the types.`)
  expect driver.fields().size == 3
}

test "a pasted row whose other cells aren't a type is refused, with its list" {
  (row, reason) = each(
    ("age\tintger", `"age intger": intger isn't one of the types`),
    ("age\tinteger\tnot null", `"age integer not null": integer not null isn't one of the types`),
  )
  var driver = Driver.new()
  screen = driver.press("ncustomer\r\ra{pasted("born\tdate\r\n{row}")}")
  expect unwrapped(screen).ends_with("Can't do that: {reason}.")
  expect driver.fields() == ["id integer"]
}

test "a new type may have a tab or two spaces between its words" {
  var driver = Driver.new()
  driver.press(
    "ncustomer\rweight real\r\rt{each(pasted("double\tprecision"), "double  precision")}\r"
  )
  expect driver.fields() == ["id integer", "weight double precision"]
}

test "a tab that's pasted in a table's name becomes _, and the Tab key does nothing" {
  var driver = Driver.new()
  driver.press("ncustomer\r\rn{pasted("order\tline")}\rno\tte\r")
  expect driver.script().contains(each(`CREATE TABLE "order_line"`, `"note" text`))
}

// Puts one to three spaces and tabs between the words, and up to two at each end.
fn randomly_spaced(words: [Str], edit rng: random.Rng) -> Text {
  var line = ""
  for at in 0..=words.size {
    least = if 0 < at < words.size { 1 } else { 0 }
    for _ in 0..least + rng.below(3) { line.add([" ", "\t"][rng.below(2)]) }
    if at < words.size { line.add(words[at]) }
  }

  line
}

type Delivery = in_list | pasted_alone | typed

// Returns the keys that enter a line. The Tab key does nothing, so a typist uses spaces.
fn Delivery.keys(self, line: Str) -> Text {
  match self {
    :in_list => pasted("before\r\n{line}\r\n")
    :pasted_alone => "{pasted(line)}\r"
    :typed => "{line.replace("\t", " ")}\r"
  }
}

test "a field gets its name and type, whatever spaces and tabs are around their words" (
  wanted: SqlType,
  seed: u64,
) {
  set_time_limit(120s)
  var rng = random.new(seed)
  name = ["age", "first name", "due date", "a double"][rng.below(4)]
  spelling = "{wanted}".replace("(", " ( ").replace(",", " , ").replace(")", " )")
  (opening, line, delivery): (Str, Text, Delivery) = each(
    ("", "{name} {spelling}", each(Delivery.all)),
    ("{name} text\r\rt", spelling, each(:pasted_alone, :typed)),
  )
  var driver = Driver.new()
  driver.press(
    "ncustomer\r{opening}{delivery.keys(randomly_spaced(line.words().list(), edit rng))}"
  )
  expect driver.fields().last() == "{name.replace(" ", "_")} {wanted}"
}

test "any line does what it would with single spaces, as a field or as a type" (seed: u64) {
  set_time_limit(120s)
  var rng = random.new(seed)
  known = "age id xmin 2nd é date int intger double precision numeric(8, 2) char (3)".words().list()
  words = List.filled_by(rng.below(5), _ => known[rng.below(known.size)])
  (opening, delivery) = (each("ncustomer\r", "ncustomer\rnote\r\rt"), each(Delivery.all))

  var plain = Driver.new(), driver = Driver.new()
  plain.press(opening + delivery.keys(words.join(" ")))
  driver.press(opening + delivery.keys(randomly_spaced(words, edit rng)))
  expect driver.fields() == plain.fields() and driver.state.mode == plain.state.mode
  expect driver.prompt.asked() == plain.prompt.asked()
  match plain.state.notice {
    // The quoted line has a space for each tab.
    some(wanted) if wanted.text.starts_with(`Can't do that: "`) => expect driver.state.notice
        is some(given)
      and Notice { ..given, text: unwrapped(given.text) } == wanted
      and not given.text.has('\t')
    else => expect driver.state.notice == plain.state.notice
  }
}
