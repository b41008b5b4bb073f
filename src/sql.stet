// Writes the table definitions. Every name is quoted, since order and user are words of SQL.
import ./creation { Plan, Step }
import ./drawing { DeleteRule }
import ./names { Name }
import ./schema { Column, Schema, Table }

pub const heading =
  "-- Exported by erd. Change the diagram, since the next export replaces this file."

pub fn script(source: Schema, plan: Plan) -> Text {
  // Tables, indexes and sequences can't share a name.
  var out = "{heading}\n", taken = Set<Text>()
  for table in source.tables { taken.add(table.name) }
  for step in plan.creations { out.add("\n{create_table(source, step, edit taken)}\n") }

  if plan.additions.any(step => not step.lines.is_empty()) {
    out.add("\n-- Circular references, which can be added now that their tables exist.\n")
  }

  for step in plan.additions {
    for position in step.lines {
      // A required reference can't be left empty until its parent has a row, so its check waits.
      is_required = source.entities[step.entity].lines[position].kind is :required
      timing = if is_required { " DEFERRABLE INITIALLY DEFERRED" } else { "" }
      out.add("ALTER TABLE {quoted(source.tables[step.entity].name)}\n")
      out.add("  ADD {foreign_key(source, step.entity, position)}{timing};\n")
    }
  }

  out
}

fn create_table(source: Schema, step: Step, edit taken: Set<Text>) -> Text {
  table = source.tables[step.entity]
  var clauses = table.columns.map(column => definition(table, column, edit taken))
  clauses.push("PRIMARY KEY ({name_list(table.key())})")
  for rows in table.unique_sets {
    clauses.push(unique(table, rows.map(row => table.columns[row]), edit taken))
  }

  for position in step.lines { clauses.push(foreign_key(source, step.entity, position)) }
  "CREATE TABLE {quoted(table.name)} (\n  {clauses.join(",\n  ")}\n);"
}

// Takes a name for an index or a sequence, and returns it unless it's the one that PostgreSQL would
// choose. A numbered name ends as none of PostgreSQL's do, so its first choices all stay free.
fn other_name(table: Table, columns: [Column], label: Str, edit taken: Set<Text>) -> Name? {
  usual = names.implicit(table.name, columns.map(column => column.name), label)
  name = names.reserve(usual, edit taken)
  if name == usual { none } else { name }
}

fn unique(table: Table, columns: [Column], edit taken: Set<Text>) -> Text {
  clause = "UNIQUE ({name_list(columns)})"
  name = other_name(table, columns, "key", edit taken) else return clause
  "CONSTRAINT {quoted(name)} {clause}"
}

fn identity(table: Table, column: Column, edit taken: Set<Text>) -> Text {
  clause = " GENERATED BY DEFAULT AS IDENTITY"
  name = other_name(table, [column], "seq", edit taken) else return clause
  "{clause} (SEQUENCE NAME {quoted(name)})"
}

fn definition(table: Table, column: Column, edit taken: Set<Text>) -> Text {
  required = if column.is_optional { "" } else { " NOT NULL" }
  "{quoted(column.name)} {column.sql_type}{required}{default_clause(table, column, edit taken)}"
}

fn default_clause(table: Table, column: Column, edit taken: Set<Text>) -> Text {
  value = column.default else return ""
  match (value, column.sql_type) {
    (:auto, :simple(:uuid)) => " DEFAULT gen_random_uuid()"
    (:auto, _) => identity(table, column, edit taken)
    (:now, :simple(:date)) => " DEFAULT CURRENT_DATE"
    (:now, :simple(:time)) => " DEFAULT CURRENT_TIME"
    (:now, _) => " DEFAULT CURRENT_TIMESTAMP"
    (:boolean(_) | :number(_) | :text(_), _) => " DEFAULT {value}"
  }
}

fn foreign_key(source: Schema, child: Size, position: Size) -> Text {
  line = source.entities[child].lines[position]
  parent = source.tables[line.parent]
  carried = name_list(source.carried(child, position))
  target = "{quoted(parent.name)} ({name_list(parent.key())})"
  "FOREIGN KEY ({carried}) REFERENCES {target}{delete_clause(line.on_delete)}"
}

table delete_clause(rule: DeleteRule) -> Str {
  :refuse   => ""
  :cascade  => " ON DELETE CASCADE"
  :set_null => " ON DELETE SET NULL"
}

fn name_list(columns: [Column]) -> Text { columns.map(column => quoted(column.name)).join(", ") }

fn quoted(name: Str) -> Text { "\"{name}\"" }
