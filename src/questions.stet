// What each prompt asks, and the change that its answer stands for.
import ./captions
import ./changes { Change, Misuse }
import ./defaults { Default }
import ./design { Design }
import ./drawing { Member }
import ./layout { Rect }
import ./names { Name }
import ./schema { Table }
import ./selection { Cursor }
import ./sql_type { SqlType }
import ./viewport

// A blank answer closes the prompt, unless it `takes_blank`.
pub table Question | takes_blank: Bool {
  new_table        | false
  new_field        | false
  new_name         | true
  new_type         | false
  new_default      | true
  unique_set       | false
}

// `label` goes before the answer, which starts as `offered`, and `help` goes under it.
pub data Wording { label: Text, help: Text, offered: Text = "" }

// Fails if the question makes no sense for what's selected.
pub fn Question.wording(self, source: Design, cursor: Cursor?) -> Wording {
  match (self, cursor) {
    (:new_table, _) => Wording {
      label: "New table:",
      help: "Type its name and press Enter. Esc cancels.",
    }
    (_, none) => fail Misuse.no_table
    (:new_field, some(selected)) => field_wording(source, selected)
    (:new_name, some(selected)) => name_wording(source, selected)
    (:new_type, some(selected)) => type_wording(source, selected)
    (:new_default, some(selected)) => default_wording(source, selected)
    (:unique_set, some(selected)) => set_wording(source, selected)
  }
}

fn field_wording(source: Design, cursor: Cursor) -> Wording {
  Wording {
    label: "New field of {source.schema.tables[cursor.entity].name}:",
    help: "NAME TYPE, or Esc. {sql_type.choices()}",
  }
}

fn name_wording(source: Design, cursor: Cursor) -> Wording {
  (entity, table) = (source.drawing.entities[cursor.entity], source.schema.tables[cursor.entity])
  help = "Ctrl-U clears the name. Enter renames it, and Esc cancels."
  match cursor.member(source) {
    none => Wording { label: "Rename {table.name}:", help, offered: entity.name else "" }
    some(:field(at)) => {
      name = entity.fields[at].name
      Wording { label: "Rename {name}:", help, offered: name }
    }
    some(:line(at)) => Wording {
      label: "Role of this line:",
      help: "The role manager carries id as manager_id. Leave it blank for no role.",
      offered: entity.lines[at].role else "",
    }
  }
}

fn type_wording(source: Design, cursor: Cursor) -> Wording {
  column = source.schema.tables[cursor.entity].columns[cursor.row else fail Misuse.no_field]
  Wording {
    label: "Type of {captions.origin_name(source, column.origin)}:",
    help: sql_type.choices(),
  }
}

fn default_wording(source: Design, cursor: Cursor) -> Wording {
  at = changes.field_for_default(cursor.member(source))
  field = source.drawing.entities[cursor.entity].fields[at]
  Wording {
    label: "Default of {source.schema.tables[cursor.entity].name}.{field.name}:",
    help: "One of {defaults.forms}. Leave it blank for no default.",
    offered: field.default.map(value => "{value}") else "",
  }
}

fn set_wording(source: Design, cursor: Cursor) -> Wording {
  table = source.schema.tables[cursor.entity]
  help = "List fields, with commas or spaces between. A carried field stands for its whole line."
  Wording {
    label: "Unique together in {table.name}:",
    help: "{help} List an existing set to remove it.",
    offered: if cursor.row is some(row) { table.columns[row].name } else { "" },
  }
}

pub data Mistyped { message: Text }

pub Mistyped is Shown {
  fn text(self) -> Text { @message }
}

// A new table goes in `window`, if there's room.
pub fn Question.read(self, typed: Str, source: Design, cursor: Cursor?, window: Rect) -> Change {
  match self {
    :new_table => :add_table(read_name(typed), viewport.free_corner(window, source.boxes))
    :new_field => read_fields([typed])
    :new_name => :on_selected(:rename(if typed.is_blank() { none } else { read_name(typed) }))
    :new_type => :on_selected(:retype(read_type(typed)))
    :new_default =>
      :on_selected(:set_default(if typed.is_blank() { none } else { read_default(typed) }))
    :unique_set => {
      selected = cursor else panic("a set is only asked for in the selected table")
      :on_selected(:toggle_unique(read_members(source.schema.tables[selected.entity], typed)))
    }
  }
}

// Any run of spaces and tabs counts as one space. A spreadsheet puts tabs between a row's cells.
fn single_spaced(typed: Str) -> Text { typed.words().list().join(" ") }

fn read_name(typed: Str) -> Name {
  names.parse(typed) else fail Mistyped {
    message: "a name is a letter, then a-z, 0-9 or _, up to {names.max_size} in all",
  }
}

fn read_type(typed: Str) -> SqlType {
  spelling = single_spaced(typed)
  sql_type.parse(spelling) else fail Mistyped { message: "{spelling} isn't one of the types" }
}

fn read_default(typed: Str) -> Default {
  defaults.parse(typed) else fail Mistyped { message: "a default is {defaults.forms}" }
}

// Reads the names of a table's columns, with commas or spaces between them.
fn read_members(table: Table, typed: Str) -> List<Member> {
  typed.lower_ascii().replace(",", " ").words().map(word => {
    column = table.columns.first_where(each => each.name == word)
      else fail Mistyped { message: "{table.name} has no field called {word}" }
    column.member()
  })
}

pub fn read_fields(lines: [Str]) -> Change {
  :on_selected(:add_fields(lines.map(line => read_field(line))))
}

// Reads a name and then a type. One word is the name of a text field.
fn read_field(typed: Str) -> (Name, SqlType) {
  line = single_spaced(typed)
  for at, byte in line.bytes {
    if byte == ' ' and sql_type.parse(line[at..]) is some(found) {
      return (read_name(line[..at]), found)
    }
  }

  (name, rest) = line.cut(' ')
  (read_name(name), read_type(rest else "text"))
}
