// Why a drawing can't be made into tables.
import ./defaults { Default }
import ./sql_type { SqlType }

pub type Problem =
  | identity_loop(List<Text>)  // Each table identifies the next, and the first is repeated last.
  | no_key(Text)
  | wide_key(Text, Size)
  | wide_table(Text, Size)
  | duplicate_table(Text)
  | duplicate_field(Text, Text)
  | reserved_name(Text)
  | wide_set(Text, Size)
  | malformed_set(Text)
  | duplicate_set(Text)
  | unfit_default(Text, SqlType, Default)  // This and the next name a field as table.field.
  | optional_auto(Text)
  | required_set_null(Text, Text)  // A line's parent and its child.
  | dangling_line
  | malformed_link
  | off_sheet

pub Problem is Shown {
  fn text(self) -> Text {
    match self {
      :identity_loop(path) => "{path[0]} would inherit its own identity: {path.join(" → ")}"
      :no_key(table) => "{table} would have no key"
      :wide_key(table, limit) => "the key of {table} would have more than {limit} fields"
      :wide_table(table, limit) => "{table} would have more than {limit} fields"
      :duplicate_table(table) => "there's already a table called {table}"
      :duplicate_field(table, field) => "{table} already has a field called {field}"
      :reserved_name(name) => "databases keep the name {name} for themselves"
      :wide_set(table, limit) => "a unique set of {table} would have more than {limit} fields"
      :malformed_set(table) =>
        "a unique set of {table} has to list some of its fields or lines, once each"
      :duplicate_set(table) => "{table} has the same unique set twice"
      :unfit_default(field, sql_type, value) =>
        "{field}, as {sql_type}, can't have the default {value}"
      :optional_auto(field) => "{field} can't both be optional and have the default auto"
      :required_set_null(parent, child) =>
        "the line from {parent} to {child} has to be optional while its delete rule is set null"
      :dangling_line => "a line begins at a table that isn't there"
      :off_sheet => "a box would be past the edge of the sheet"
      :malformed_link =>
        "a table has to have a name and no linking lines, or link two earlier tables"
    }
  }
}
