// The types that a field can have. There's a fixed list, so that a typo can't reach the export.

// These are PostgreSQL's limits.
pub type Length = Int where 1 <= it <= 10_485_760
pub type Precision = Int where 1 <= it <= 1000
pub data Digits { precision: Precision, scale: Size } where scale <= precision

pub type SqlType = simple(Simple) | varchar(Length) | char(Length) | numeric(Digits)

pub table Simple | spelling: Str      | alias: Str? {
  integer        | "integer"          | "int"
  bigint         | "bigint"           | none
  smallint       | "smallint"         | none
  text           | "text"             | none
  boolean        | "boolean"          | "bool"
  uuid           | "uuid"             | none
  date           | "date"             | none
  time           | "time"             | none
  timestamp      | "timestamp"        | none
  timestamptz    | "timestamptz"      | none
  real           | "real"             | none
  double         | "double precision" | "double"
  bytea          | "bytea"            | none
}

pub SqlType is Shown {
  fn text(self) -> Text {
    match self {
      :simple(simple) => simple.spelling
      :varchar(length) => "varchar({length})"
      :char(length) => "char({length})"
      :numeric(digits) => "numeric({digits.precision},{digits.scale})"
    }
  }
}

pub SqlType is FromText {
  misfit = "must be a type such as integer, text or varchar(80)"
  fn read(text: Str) -> SqlType? { parse(text) }
}

// Reads a type such as "int" or "NUMERIC(10, 2)".
pub fn parse(typed: Str) -> SqlType? {
  lowered = typed.lower_ascii()
  (before, after) = lowered.trim().cut('(')
  word = before.trim()
  rest = after else return :simple(
    try Simple.all.first_where(each => each.spelling == word or each.alias == word)
  )

  sizes = try rest.strip_suffix(")")
  match word {
    "varchar" => :varchar(try Length.of(try parse_number(sizes)))
    "char" => :char(try Length.of(try parse_number(sizes)))
    "numeric" | "decimal" => :numeric(try parse_digits(sizes))
    else => none
  }
}

fn parse_digits(sizes: Str) -> Digits? {
  (first, second) = sizes.cut(',')
  precision = try Precision.of(try parse_number(first))
  scale = if second is some(text) { try parse_number(text) } else { 0 }
  if scale <= precision { Digits { precision, scale } } else { none }
}

fn parse_number(text: Str) -> Size? { Size.of(try text.trim().parse_digits(10)) }

// Lists the types for a person to choose from.
pub fn choices() -> Text {
  Simple.all.map(simple => simple.name).join(" ") + " varchar(80) char(2) numeric(10,2)"
}
