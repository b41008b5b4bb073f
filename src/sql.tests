import ./defaults
import ./drawing { Drawing, Field }
import ./samples { Rule, Stroke, drawn }

fn script_for(picture: Drawing) -> Text {
  source = schema.derive(picture.entities)
  script(source, creation.plan(source))
}

test "a composite key is declared and referred to whole" {
  var picture = samples.shop()
  _ = picture.add_line(2, picture.add_entity("refund"), :optional)
  expect script_for(picture).contains("""
    CREATE TABLE "refund" (
      "id" integer NOT NULL,
      "order_id" integer,
      "line_number" smallint,
      PRIMARY KEY ("id"),
      FOREIGN KEY ("order_id", "line_number") REFERENCES "line" ("order_id", "number")
    );
    """)
  expect not script_for(picture).contains("Circular")
}

test "a circular reference comes after both tables" {
  expect script_for(drawn(["user", "team"], [(0, 1, :optional), (1, 0, :required)])) == """
    {heading}

    CREATE TABLE "team" (
      "id" integer NOT NULL,
      "user_id" integer,
      PRIMARY KEY ("id")
    );

    CREATE TABLE "user" (
      "id" integer NOT NULL,
      "team_id" integer NOT NULL,
      PRIMARY KEY ("id"),
      FOREIGN KEY ("team_id") REFERENCES "team" ("id")
    );

    -- Circular references, which can be added now that their tables exist.
    ALTER TABLE "team"
      ADD FOREIGN KEY ("user_id") REFERENCES "user" ("id");

    """
}

test "a required line's separate step is deferred, and an optional one's isn't" {
  var picture = drawn(["department", "employee"], [(1, 0, :required), (0, 1, :required)])
  expect script_for(picture).count(each("ALTER TABLE", "DEFERRABLE")) == 1
  expect script_for(picture).ends_with("""
    ALTER TABLE "employee"
      ADD FOREIGN KEY ("department_id") REFERENCES "department" ("id") DEFERRABLE INITIALLY DEFERRED;

    """)

  picture.entities[0].lines[0].kind = :optional
  expect not script_for(picture).contains("DEFERRABLE")
}

test "a required line from a table to itself is deferred" {
  expect script_for(drawn(["a"], [(0, 0, :required)]))
    .contains(`("parent_id") REFERENCES "a" ("id") DEFERRABLE INITIALLY DEFERRED;`)
}

test "each default has its own SQL" {
  (spelling, typed, expected) = each(
    ("bigint", "auto", "bigint GENERATED BY DEFAULT AS IDENTITY"),
    ("uuid", "auto", "uuid DEFAULT gen_random_uuid()"),
    ("date", "now", "date DEFAULT CURRENT_DATE"),
    ("time", "now", "time DEFAULT CURRENT_TIME"),
    ("timestamp", "now", "timestamp DEFAULT CURRENT_TIMESTAMP"),
    ("bool", "FALSE", "boolean DEFAULT false"),
    ("numeric(4,2)", "-9.50", "numeric(4,2) DEFAULT -9.50"),
    ("text", `'\''); --'`, `text DEFAULT '\''); --'`),
  )
  var picture = drawn(["a"])
  picture.entities[0].fields.push(Field {
    ..samples.field("f", spelling),
    default: defaults.parse(typed),
  })

  expect script_for(picture).replace(" NOT NULL", "").contains("\n  \"f\" {expected},\n")
}

// A strict database, which knows only what the script's text has told it.
data Created {
  types: Map<Text, Text> = Map(),
  defaults: Map<Text, Text> = Map(),
  nullable: Set<Text> = Set(),
  key: List<Text> = [],
  unique_sets: List<List<Text>> = [],
}

data Reference {
  child: Text,
  columns: List<Text>,
  parent: Text,
  on_delete: DeleteRule,
  is_late: Bool,
  is_deferred: Bool,
}

// `relations` has the names of the tables, indexes and sequences.
data Database {
  tables: Map<Text, Created> = Map(),
  references: List<Reference> = [],
  relations: Set<Text> = Set(),
}

fn Database.create(edit self, name: Str) {
  expect name.size <= 63 and not @relations.has(name)
  @relations.add(name)
}

// As PostgreSQL does, this numbers the label until the name is free, knowing nothing of what's
// next.
fn Database.choose_name(self, table: Str, columns: Str, label: Str) -> Text {
  var attempt = 0
  loop {
    suffix = if attempt == 0 { "{label}" } else { "{label}{attempt}" }
    room = 61 - suffix.size
    last = columns.first_bytes(max(room / 2, room - table.size))
    name = "{table.first_bytes(room - last.size)}_{last}_{suffix}"
    if not @relations.has(name) { return name }
    attempt += 1
  }
}

fn names_in(text: Str) -> List<Text> {
  var found = List<Text>()
  for at, piece in text.split('"').list() {
    if at % 2 == 1 { found.push(piece) }
  }

  found
}

fn run(text: Str) -> Database {
  var database = Database {}, current = "", table = Created {}

  // A table's sequences are all named before any is created. Its indexes come after the table.
  var sequences = List<Text>(), index_names = List<Text?>()
  for line in text.lines() {
    clause = line.trim().trim_suffix(",")
    quotes = names_in(clause)
    if clause.starts_with("CREATE TABLE") {
      expect not database.tables.has(quotes[0])
      (current, table) = (quotes[0], Created {})
    } else if clause.starts_with("ALTER TABLE") {
      (current, table) = (quotes[0], database.tables[quotes[0]])
    } else if clause.starts_with("\"") {
      expect not table.types.has(quotes[0])
      rest = clause[quotes[0].size + 3..]
      declared = rest.cut_text(" DEFAULT ").0.trim_suffix(" GENERATED BY")
      table.types[quotes[0]] = declared.trim_suffix(" NOT NULL")
      table.defaults[quotes[0]] = rest[declared.size..].trim()
      if table.defaults[quotes[0]].starts_with("GENERATED") {
        name = quotes.get(1) else database.choose_name(current, quotes[0], "seq")
        table.defaults[quotes[0]] =
          rest[declared.size..].trim().trim_suffix(" (SEQUENCE NAME \"{name}\")")
        sequences.push(name)
      }

      if not declared.ends_with(" NOT NULL") { table.nullable.add(quotes[0]) }
    } else if clause.starts_with("PRIMARY KEY") {
      expect not quotes.is_empty() and quotes.all(name => table.types.has(name))
      expect table.key.is_empty() and not quotes.any(name => table.nullable.has(name))
      table.key = quotes
    } else if clause.cut_text("UNIQUE (") is (before, some(list)) {
      (name, columns) = (names_in(before).pop(), names_in(list))
      expect before == (name.map(given => "CONSTRAINT \"{given}\" ") else "")
      expect 1 <= columns.size <= 32 and columns.all(column => table.types.has(column))
      expect Set.of(columns).size == columns.size
      table.unique_sets.push(columns)
      index_names.push(name)
    } else if clause.cut_text("REFERENCES") is (own, some(target)) {
      (parent_name, key) = (names_in(target)[0], names_in(target)[1..].map(name => name))
      parent = database.tables.get(parent_name) else panic("{parent_name} doesn't exist yet")
      expect key == parent.key
      columns = names_in(own)
      expect columns.map(name => table.types[name]) == key.map(name => parent.types[name])
      is_late = clause.starts_with("ADD")
      is_deferred = clause.trim_suffix(";").ends_with(" DEFERRABLE INITIALLY DEFERRED")
      action = (target.cut(')').1 else "").trim_suffix(";")
      on_delete: DeleteRule = match action.trim_suffix(" DEFERRABLE INITIALLY DEFERRED") {
        "" => :refuse
        " ON DELETE CASCADE" => :cascade
        " ON DELETE SET NULL" => :set_null
        else => panic("{action} can't follow a reference")
      }

      if on_delete is :set_null { expect columns.all(name => table.nullable.has(name)) }
      database.references.push(Reference {
        child: current,
        columns,
        parent: parent_name,
        on_delete,
        is_late,
        is_deferred,
      })
    } else if clause == ");" {
      for name in replace(edit sequences, []) + [current] { database.create(name) }
      for at, name in replace(edit index_names, []) {
        database.create(
          name else database.choose_name(current, table.unique_sets[at].join("_"), "key")
        )
      }

      database.tables[current] = table
    } else {
      expect clause.is_empty() or clause.starts_with("--")
    }
  }

  database
}

test "any script runs, has every reference, and puts off only circular ones" (
  strokes: List<Stroke>,
) {
  picture = samples.generated(strokes)
  table_names: List<Text> = schema.derive(picture.entities).tables.map(table => table.name)
  database = run(script_for(picture))
  expect database.tables.size == picture.entities.size

  var drawn_lines = List<(Size, Size)>(), declared = List<(Size, Size)>()
  for child, entity in picture.entities {
    for line in entity.lines { drawn_lines.push((child, line.parent)) }
  }

  for reference in database.references {
    child = table_names.find(reference.child) else panic("no such table")
    parent = table_names.find(reference.parent) else panic("no such table")
    declared.push((child, parent))
    if reference.is_late { expect samples.leads_to(picture, child, parent, _ => true) }
  }

  expect declared.sorted() == drawn_lines.sorted()
}

fn expected_default(field: Field) -> Text {
  spelling = "{field.sql_type}"
  match field.default else return "" {
    :auto if spelling == "uuid" => "DEFAULT gen_random_uuid()"
    :auto => "GENERATED BY DEFAULT AS IDENTITY"
    :now => "DEFAULT CURRENT_{spelling.trim_suffix("tz").upper_ascii()}"
    :boolean(value) => "DEFAULT {value}"
    :number(numeral) => "DEFAULT {numeral}"
    :text(words) => "DEFAULT '{words.split('\'').list().join("''")}'"
  }
}

// Compares the database with the drawing itself. Only the names that are derived come from
// `schema`.
fn expect_as_drawn(picture: Drawing) {
  tables = schema.derive(picture.entities).tables
  database = run(script_for(picture))
  for at, entity in picture.entities {
    created = database.tables[tables[at].name]
    var names = List<Text>()
    var nullable = Set<Text>()
    var key = Set<Text>()
    var by_line = List<List<Text>>()
    for field in entity.fields {
      expect created.types[field.name] == "{field.sql_type}"
      expect created.defaults[field.name] == expected_default(field)
      names.push(field.name)
      if field.kind is :optional { nullable.add(field.name) }
      if field.kind is :key { key.add(field.name) }
    }

    for position, line in entity.lines {
      carried: List<Text> =
        tables[at].columns.filter(column => column.line == position).map(column => column.name)
      declared = database.references.filter(
        reference => reference.child == tables[at].name and reference.columns == carried
      )
      expect declared.map(reference => reference.parent) == [tables[line.parent].name]
      expect declared[0].on_delete == line.on_delete
      expect carried.all(name => created.defaults[name] == "")
      names.extend(carried)
      by_line.push(carried)
      if line.kind is :optional { nullable.extend(carried) }
      if line.kind is :identifying | :linking { key.extend(carried) }
    }

    expect created.types.keys().sorted() == names.sorted()
    expect created.nullable == nullable and Set.of(created.key) == key
    expect created.unique_sets
      == entity.unique_sets.map(set => set.flat_map(member => match member {
        :field(position) => List<Text>.filled(1, entity.fields[position].name)
        :line(position) => copy by_line[position]
      }))
  }
}

test "a table has just the columns that were drawn, and only the optional ones may be null" {
  expect_as_drawn(each(samples.tangled_shop(), samples.unique_shop()))
}

test "any script creates the tables that were drawn" (strokes: List<Stroke>, rules: List<Rule>) {
  expect_as_drawn(samples.ruled(samples.generated(strokes), rules))
}

// Inserts a row into each table as they were created, in one transaction, with nulls where it may.
// A reference that's checked at once needs a row in its parent by then. By the end, all have one.
fn expect_fillable(picture: Drawing) {
  database = run(script_for(picture))
  var filled = Set<Text>()
  for name, table in database.tables {
    for reference in database.references.filter(each => each.child == name) {
      is_empty = reference.columns.all(column => table.nullable.has(column))
      would_fail = not is_empty and not filled.has(reference.parent)
      expect reference.is_deferred == would_fail
    }

    filled.add(name)
  }
}

test "any script's tables can be given a first row each, and no check is deferred needlessly" (
  strokes: List<Stroke>,
  rules: List<Rule>,
) {
  expect_fillable(samples.ruled(samples.generated(strokes), rules))
}

test "an index or a sequence gives way to a table that has its name" {
  var picture = drawn(["user", "user_api_key", "customer", "customer_id_seq"], [(0, 1, :required)])
  picture.entities[0].fields.push(samples.field("api", "text"))
  picture.entities[0].unique_sets = [[:field(1)], [:field(1), :field(0)]]
  for at in [0, 2] { picture.entities[at].fields[0].default = :auto }

  expect script_for(picture).contains(
    each(
      `  CONSTRAINT "user_api_key_2" UNIQUE ("api"),`,
      `  UNIQUE ("api", "id")`,
      `AS IDENTITY (SEQUENCE NAME "customer_id_seq_2"),`,
      `AS IDENTITY,`,
    )
  )
  expect_as_drawn(picture)
}

// Each table's fields are all unique and auto. Their names clash when joined, or when shortened.
fn with_clashing_names(table_names: [Name]) -> Drawing {
  var picture = drawn(table_names)
  for edit entity in picture.entities {
    field_names: List<Name> = ["c", "b_c", "{"c".repeat(62)}1", "{"c".repeat(62)}2"]
    for name in field_names {
      entity.unique_sets.push([:field(entity.fields.size)])
      entity.fields.push(Field { name, sql_type: :simple(:bigint), default: :auto })
    }
  }

  picture
}

test "no index or sequence takes the name of a table or of another, in any order" {
  (t, c) = ("t".repeat(63), "c".repeat(63))
  first: List<Name> = ["a", "a_b", t, t[..62]]
  made = run(script_for(with_clashing_names(first))).relations.keys()

  // A table is given each name that was made, and each that PostgreSQL might try next.
  other = each(made.flat_map(name => [name, "{name.first_bytes(62)}1"]) + ["a_{c[..56]}_key1"])
  if first.has(other) { return }
  all: List<Name> = first + [other]
  expect_as_drawn(with_clashing_names(each(all, all.reversed())))
}
