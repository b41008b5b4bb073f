import ./driver { Driver, pasted, two_tables }

fn takes(spelling: Str, typed: Str) -> Bool {
  chosen = sql_type.parse(spelling) else panic("no such type")
  parse(typed) is some(value) and value.fits(chosen)
}

test "each kind of default is taken by its own types, and no others" {
  (typed, expected) = each(
    ("auto", "integer bigint smallint uuid"),
    (" NOW ", "date time timestamp timestamptz"),
    ("true", "boolean"),
    ("false", "boolean"),
    ("-3", "integer bigint smallint real double numeric(10,2)"),
    ("3.00", "integer bigint smallint real double numeric(10,2)"),
    ("9.50", "real double numeric(10,2)"),
    ("'1'", "text varchar(80) char(2)"),
    ("''", "text varchar(80) char(2)"),
  )
  expect sql_type.choices().words().filter(word => takes(word, typed)).join(" ") == expected
}

test "nothing else is a default" {
  expect parse(each("", "null", "now()", "yes", "0; drop table x", "\"a\"")) is none
}

test "a number has to be plain" {
  expect parse(each("-", "--1", "+3", ".5", "5.", "1.2.3", "1e3", "1,000", "1 0", "NaN", "٣"))
    is none
}

test "text has to be closed, with its quotes doubled and no control characters" {
  expect parse("'it''s'") == :text("it's") and parse("''''") == :text("'")
  expect parse(
    each("'", "'a", "'''", "'it's'", "'a'''b'", "'a' || 'b'", "'\t'", "'\x7f'", "'\u{85}'")
  ) is none
}

test "a type takes what's at its limit, and refuses what's past it" {
  (spelling, last, past) = each(
    ("smallint", "32767", "32768"),
    ("smallint", "-32768", "-32769"),
    ("integer", "2147483647", "2147483648"),
    ("integer", "-0002147483648", "-2147483649"),
    ("bigint", "9223372036854775807", "9223372036854775808"),
    ("bigint", "-9223372036854775808", "-9223372036854775809"),
    ("bigint", "1.0", "1.01"),
    ("numeric(4,2)", "99.99", "100"),
    ("numeric(4,2)", "1.000", "1.005"),
    ("numeric(2,2)", "-0.99", "-1"),
    ("real", "-999999999999999", "1000000000000000"),
    ("double", "0.00000000000001", "0.000000000000001"),
    ("varchar(9)", "'it''s <né>'", "'it''s <née>'"),
    ("char(2)", "'日本'", "'ab '"),
  )
  expect takes(spelling, last) and not takes(spelling, past)
}

test "a number can be as long as PostgreSQL allows" {
  expect takes("numeric(1000,0)", "9".repeat(1000))
    and not takes("numeric(1000,0)", "9".repeat(1001))
  expect takes("int", "1." + "0".repeat(16_383)) and not takes("int", "1." + "0".repeat(16_384))
}

type Few = Int where 0 <= it <= 5

test "a numeric takes a number just if it's a whole count of its steps, and in range" (
  units: i16,
  places: Few,
  whole_digits: Few,
  scale: Few,
) {
  precision = max(whole_digits + scale, 1)
  (size, one) = (Int(units).abs(), Int(10).pow(places))
  fraction = if places == 0 { "" } else { ".{(size % one).zero_pad(places)}" }
  scaled = size * Int(10).pow(scale)
  expect takes(
    "numeric({precision},{scale})",
    "{if units < 0 { "-" } else { "" }}{size / one}{fraction}",
  ) == (scaled % one == 0 and scaled / one < Int(10).pow(precision))
}

test "a default reads back as it's written" (value: Default) { expect parse("{value}") == value }

// The rest give their defaults in the editor.

test "auto stays with the key that has it, and goes on through a change of type or refuses it" {
  var driver = Driver.new()
  driver.press(two_tables + "\tj=auto\r")
  expect driver.script().contains(`"id" integer NOT NULL GENERATED BY DEFAULT AS IDENTITY,`)
  expect driver.script().contains(`"customer_id" integer NOT NULL,`)

  driver.press("\tjjtuuid\r")
  expect driver.script().contains(`"id" uuid NOT NULL DEFAULT gen_random_uuid(),`)
  expect driver.script().contains(`"customer_id" uuid NOT NULL,`)
  expect driver.refuses("ttext\r").contains("customer.id, as text, can't have the default auto")
  expect driver.refuses("=").contains("a carried field can't have a default")
  expect driver.refuses("\t=").contains("select a field first")
}

test "= starts with the present default, and blank removes it" {
  var driver = Driver.new()
  driver.press("nitem\rnote varchar(9)\r\r='it''s <né>'\r")
  expect driver.script().contains(`"note" varchar(9) NOT NULL DEFAULT 'it''s <né>',`)
  driver.refuses("tvarchar(8)\r")

  expect driver.press("=").contains("Default of item.note: 'it''s <né>'")
  driver.press("\x15\r")
  expect not driver.script().contains("DEFAULT")
  driver.press("u")
  expect driver.script().contains("DEFAULT 'it''s <né>'")
}

test "a default that its field can't hold is refused" {
  (field, taken, refused, exported) = each(
    ("price numeric(4,2)", "99.99", each("100", "1.005"), "numeric(4,2) NOT NULL DEFAULT 99.99,"),
    ("count smallint", "-32768", each("32768", "0; drop table x"), "NOT NULL DEFAULT -32768,"),
    ("placed_at timestamptz", "now", "auto", "timestamptz NOT NULL DEFAULT CURRENT_TIMESTAMP,"),
  )
  var driver = Driver.new()
  driver.press("nitem\r{field}\r\r={taken}\r")
  driver.refuses("=\x15{refused}\r")
  expect driver.script().contains(exported)
}

test "a field can't be optional and auto, whichever comes first" {
  (first, second) = each(("=auto\r", "o"), ("o", "=auto\r"))
  var driver = Driver.new()
  driver.press("nitem\rnumber integer\r\r{first}")
  expect driver.refuses(second).contains("item.number can't both be optional")
}

test "a text default keeps each of its spaces, and is refused if it has a tab" {
  var driver = Driver.new()
  expect driver.press("ncustomer\rnote text\r\r={pasted("'a\tb'")}\r").contains("Can't do that")
  expect not driver.script().contains("DEFAULT")
  driver.press("\x15{pasted("'a  b'")}\r")
  expect driver.script().contains("DEFAULT 'a  b'")
}
