// The defaults that a field can have, and which types take which.
import ./sql_type { SqlType }

// PostgreSQL can't read a number with more digits than this after its point, even if they're zeros.
const max_places = 16_383

// A number of this many digits is never too large or too small for a real.
const max_float_digits = 15

// A number is kept as it was typed, so nothing rounds it on its way to the export.
pub type Numeral = Text where is_numeral(it)
pub type Words = Text where has_no_controls(it)

pub type Default = auto | now | boolean(Bool) | number(Numeral) | text(Words)

fn is_numeral(text: Str) -> Bool {
  (whole, fraction) = text.trim_prefix("-").cut('.')
  places = fraction else return are_digits(whole)
  are_digits(whole) and are_digits(places) and places.size <= max_places
}

fn are_digits(text: Str) -> Bool {
  not text.is_empty() and text.bytes.all(byte => byte.is_digit())
}

fn has_no_controls(text: Str) -> Bool {
  text.chars.all(char => Int(char) is not 0..=0x1f | 0x7f..=0x9f)
}

// This is how a default is typed and saved. Apart from auto and now, it's also its SQL.
pub Default is Shown {
  fn text(self) -> Text {
    match self {
      :auto => "auto"
      :now => "now"
      :boolean(value) => "{value}"
      :number(numeral) => numeral
      :text(words) => "'{words.replace("'", "''")}'"
    }
  }
}

pub const forms = "auto, now, true, false, a plain number, or 'text' with no control characters"

pub Default is FromText {
  misfit = "must be {forms}"
  fn read(text: Str) -> Default? { parse(text) }
}

pub fn parse(typed: Str) -> Default? {
  trimmed = typed.trim()
  if trimmed.strip_prefix("'") is some(rest) {
    inside = try rest.strip_suffix("'")
    if inside.replace("''", "").contains("'") { return none }
    return :text(try Words.of(inside.replace("''", "'")))
  }

  match trimmed.lower_ascii() {
    "auto" => :auto
    "now" => :now
    "true" => :boolean(true)
    "false" => :boolean(false)
    else => :number(try Numeral.of(trimmed))
  }
}

pub fn Default.fits(self, sql_type: SqlType) -> Bool {
  match self {
    :auto => sql_type is :simple(:smallint | :integer | :bigint | :uuid)
    :now => sql_type is :simple(:date | :time | :timestamp | :timestamptz)
    :boolean(_) => sql_type is :simple(:boolean)
    :number(numeral) => holds_number(sql_type, numeral)
    :text(words) => match sql_type {
      :varchar(length) | :char(length) => words.char_count() <= length
      else => sql_type is :simple(:text)
    }
  }
}

fn holds_number(sql_type: SqlType, numeral: Numeral) -> Bool {
  (signed, after) = numeral.cut('.')
  (whole, fraction) = (signed.trim_prefix("-"), after else "")

  // Zeros in front of the whole part, or at the end of the fraction, need no room.
  whole_size = whole.size - whole.skip(0, "0")
  places = fraction.bytes.find_last_where(digit => digit != '0').map(at => at + 1) else 0
  integer = if places == 0 { signed.to_int() } else { none }
  match sql_type {
    :simple(:smallint) => integer is some(value) and i16.of(value) is not none
    :simple(:integer) => integer is some(value) and i32.of(value) is not none
    :simple(:bigint) => integer is not none
    :simple(:real | :double) => whole.size + fraction.size <= max_float_digits
    :numeric(digits) => places <= digits.scale and whole_size <= digits.precision - digits.scale
    else => false
  }
}
