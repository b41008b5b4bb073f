// The names of tables and fields.

// PostgreSQL cuts longer names short, which could make two of them the same.
pub const max_size = 63

// A name needs no escaping in SQL, and each of its bytes takes one column on the screen.
pub type Name = Text where is_name(it), "must be up to 63 of a-z, 0-9 and _, with a letter first"

pub fn is_name(text: Str) -> Bool {
  1 <= text.size <= max_size
    and text[0] is 'a'..='z'
    and text.bytes.all(byte => byte is 'a'..='z' | '0'..='9' | '_')
}

// Reads a name as a person types it, so that "Order Line" is order_line.
pub fn parse(typed: Str) -> Name? { Name.of(typed.lower_ascii().words().list().join("_")) }

// Returns `name` with `prefix` in front, unless it's there already.
pub fn qualified(prefix: Name, name: Name) -> Text {
  if name.starts_with("{prefix}_") { name } else { "{prefix}_{name}" }
}

// Returns `wanted`, shortened to fit, and numbered if that name is in `taken`. Adds it to `taken`.
pub fn reserve(wanted: Str, edit taken: Set<Text>) -> Name {
  claim not (old taken).has(result) and taken.has(result)
  claim every name in old taken { taken.has(name) }

  var name: Text = wanted.first_bytes(max_size), number = 1
  while taken.has(name) {
    number += 1
    suffix = "_{number}"
    name = "{wanted.first_bytes(max_size - suffix.size)}{suffix}"
  }

  taken.add(name)
  name
}

// Returns PostgreSQL's first choice of a name for an index or a sequence, such as user_api_key. To
// make it fit, PostgreSQL shortens whichever is longer of the table's part and the columns' part.
pub fn implicit(table: Name, columns: [Name], label: Str) -> Text {
  joined = columns.join("_")
  var table_size = table.size, columns_size = joined.size
  while table_size + columns_size + label.size + 2 > max_size {
    if table_size > columns_size { table_size -= 1 } else { columns_size -= 1 }
  }

  "{table[..table_size]}_{joined[..columns_size]}_{label}"
}

// PostgreSQL's catalog begins with pg_, its keys' indexes are named TABLE_pkey, and SQLite's own
// tables begin with sqlite_.
pub fn is_reserved_for_tables(name: Str) -> Bool {
  name.starts_with("pg_") or name.starts_with("sqlite_") or name.contains("_pkey")
}

// PostgreSQL adds these columns to every table.
pub fn is_reserved_for_fields(name: Str) -> Bool {
  name is "tableoid" | "xmin" | "xmax" | "cmin" | "cmax" | "ctid"
}
