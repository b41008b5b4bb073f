// Derives the tables from a drawing, by carrying each key along the lines that leave its box.
part proofs/schema

import ./defaults { Default }
import ./drawing { Entity, Field, Line, LineKind, Member }
import ./names { Name }
import ./ordering { Order }
import ./problem { Problem }
import ./sql_type { SqlType }

// PostgreSQL can't create a table beyond these. Keys can double at each step down a chain of
// identifying lines, so the first also keeps a small drawing from filling the memory.
const max_key_size = 32
const max_set_size = 32
const max_columns = 1600

// The field that a person typed, and that a column is or is derived from.
pub data Origin { entity: Size, field: Size }

pub data Column {
  name: Name,
  sql_type: SqlType,
  origin: Origin,
  line: Size?,  // The line that carried it here. It's none for the entity's own field.
  is_optional: Bool,
  default: Default?,
}

pub data Table {
  name: Name,
  columns: List<Column> = [],
  key_size: Size = 0,  // The key's columns come first.
  line_starts: List<Size>,  // For each of the entity's lines, the first column that it carries.
  unique_sets: List<List<Size>> = [],  // For each of the entity's sets, the rows that it covers.
}

// There's a table for each entity, at the same position.
pub type Schema {
  pub readonly entities: List<Entity>,
  pub readonly tables: List<Table>,
  pub readonly identity_order: Order,
}
  claim @tables.size == @entities.size and has_parents(@entities)

  // Every table has a key, and every column has the type of the field that it's derived from.
  claim every at, table in @tables { table.key_size > 0 and is_sound(@entities, at, table) }

  // Every field that was typed is a column.
  claim every at, table in @tables { has_every_field(@entities[at], table) }

  // No two tables share a name, nor two columns of a table, and a name that was typed is kept.
  claim every at, table in @tables {
    has_distinct_names(table.columns)
      and (@entities[at].name else table.name) == table.name
      and every earlier in 0..at { @tables[earlier].name != table.name }
  }

  // Every line carries its parent's whole key, and an identifying one carries it into the key.
  claim every at, entity in @entities {
    every position, line in entity.lines {
      carries(@tables[at], position, line, @tables[line.parent])
    }
  }

  // A table has no carried column beyond those.
  claim every at, table in @tables { has_no_strays(@entities[at], table, @tables) }

  // A column is in the key, or may be null, just if its field or its line was drawn that way.
  claim every at, table in @tables { has_drawn_kinds(@entities[at], table) }

  // No part of a key may be null.
  claim every table in @tables {
    every row in 0..table.key_size { not table.columns[row].is_optional }
  }

  // A unique set covers every column of the fields and lines that were chosen, and no other.
  claim every at, table in @tables { has_drawn_sets(@entities[at], table) }

  // No column has a default that it can't hold, and none that's required is ever set to null.
  claim every table in @tables { holds_defaults(table) }
  claim every at, table in @tables { nulls_only_optional(@entities[at], table) }

  // Identity only flows forward in one order, so it can't come back round.
  claim is_identity_order(@entities, @identity_order.places)

// A column has its origin's type. One that wasn't carried here is the entity's field of that name,
// and only such a column has that field's default.
spec fn is_faithful(entities: [Entity], at: Size, column: Column) -> Bool {
  entity = entities.get(column.origin.entity) else return false
  field = entity.fields.get(column.origin.field) else return false
  column.sql_type == field.sql_type
    and column.default == (if column.line is none { field.default } else { none })
    and if column.line is none { column.origin.entity == at and column.name == field.name }
}

spec fn is_sound(entities: [Entity], at: Size, table: Table) -> Bool {
  at < entities.size
    and table.key_size <= table.columns.size
    and table.line_starts.size == entities[at].lines.size
    and every column in table.columns { is_faithful(entities, at, column) }
}

spec fn has_every_field(entity: Entity, table: Table) -> Bool {
  every position in 0..entity.fields.size { has_field(table.columns, position) }
}

spec fn has_field(columns: [Column], position: Size) -> Bool {
  any column in columns { column.line is none and column.origin.field == position }
}

spec fn has_distinct_names(columns: [Column]) -> Bool {
  every row, column in columns {
    every earlier in 0..row { columns[earlier].name != column.name }
  }
}

spec fn has_drawn_kinds(entity: Entity, table: Table) -> Bool {
  every row, column in table.columns { has_drawn_kind(entity, column, row < table.key_size) }
}

spec fn has_drawn_kind(entity: Entity, column: Column, is_key: Bool) -> Bool {
  if column.line is some(position) {
    line = entity.lines.get(position) else return false
    is_key == (line.kind is :identifying | :linking)
      and column.is_optional == (line.kind is :optional)
  } else {
    field = entity.fields.get(column.origin.field) else return false
    is_key == (field.kind is :key) and column.is_optional == (field.kind is :optional)
  }
}

spec fn has_no_strays(entity: Entity, table: Table, tables: [Table]) -> Bool {
  every row, column in table.columns {
    if column.line is some(position) {
      position < entity.lines.size
        and position < table.line_starts.size
        and entity.lines[position].parent < tables.size
        and 0 <= row - table.line_starts[position] < tables[entity.lines[position].parent].key_size
    }
  }
}

spec fn has_drawn_sets(entity: Entity, table: Table) -> Bool {
  table.unique_sets.size == entity.unique_sets.size and every at, rows in table.unique_sets {
    0 < rows.size <= 32 and covers(rows, table.columns, entity.unique_sets[at])
  }
}

spec fn covers(rows: [Size], columns: [Column], members: [Member]) -> Bool {
  every row in rows { row < columns.size }
    and every row, column in columns { rows.has(row) == is_chosen(column, members) }
}

spec fn is_chosen(column: Column, members: [Member]) -> Bool {
  any member in members {
    match member {
      :field(position) => column.line is none and column.origin.field == position
      :line(position) => column.line == position
    }
  }
}

spec fn holds_defaults(table: Table) -> Bool {
  every column in table.columns {
    if column.default is some(value) {
      value.fits(column.sql_type) and not (value is :auto and column.is_optional)
    }
  }
}

spec fn nulls_only_optional(entity: Entity, table: Table) -> Bool {
  every column in table.columns {
    if column.line is some(position) and entity.lines.get(position)?.on_delete == :set_null {
      column.is_optional
    }
  }
}

spec fn has_parents(entities: [Entity]) -> Bool {
  every entity in entities {
    every line in entity.lines { line.parent < entities.size }
  }
}

spec fn is_identity_order(entities: [Entity], places: [Size]) -> Bool {
  places.size == entities.size and every at, entity in entities {
    every line in entity.lines {
      line.parent < places.size and if line.kind.is_identifying { places[line.parent] < places[at] }
    }
  }
}

spec fn carries(child: Table, position: Size, line: Line, parent: Table) -> Bool {
  start = child.line_starts.get(position) else return false
  has_copy(child.columns, start, position, parent)
    and if line.kind.is_identifying { start + parent.key_size <= child.key_size }
}

spec fn has_copy(columns: [Column], start: Size, position: Size, parent: Table) -> Bool {
  parent.key_size <= parent.columns.size
    and start + parent.key_size <= columns.size
    and every at in 0..parent.key_size {
      is_copy(columns[start + at], position, parent.columns[at])
    }
}

spec fn is_copy(column: Column, position: Size, source: Column) -> Bool {
  column.origin == source.origin
    and column.sql_type == source.sql_type
    and column.line == position
    and column.default is none
}

pub spec fn has_identity_loop(entities: [Entity]) -> Bool {
  any child, entity in entities {
    any line in entity.lines {
      line.kind is :identifying | :linking and drawing.closes_loop(entities, child, line)
    }
  }
}

// No table inherits its own identity, through however many others.
pub proof fn has_no_identity_loop(source: Schema) {
  claim not has_identity_loop(source.entities)

  prove every child, entity in source.entities {
    every line in entity.lines {
      every steps: Size {
        if line.kind is :identifying | :linking {
          not drawing.descends_within(source.entities, line.parent, child, line.kind, steps)
        }
      }
    }
  } by {
    identity_flows_forward(
      source.entities, source.identity_order.places, line.parent, child, line.kind, steps,
    )
  }
}

pub fn Column.member(self) -> Member {
  if @line is some(position) { :line(position) } else { :field(@origin.field) }
}

pub fn Table.key(self) -> [Column] { @columns[..@key_size] }

// Returns the columns that one of an entity's lines carries into its table.
pub fn Schema.carried(self, child: Size, position: Size) -> [Column] {
  start = @tables[child].line_starts[position]
  parent = @entities[child].lines[position].parent
  @tables[child].columns[start..start + @tables[parent].key_size]
}

// Returns the names that a line's columns would have in the child's table if none took a number.
pub fn Schema.unnumbered_names(self, child: Size, line: Line) -> List<Text> {
  parent = @tables[line.parent]
  parent.key().map(column => {
    Text(carried_name(column, line, parent.name, @tables[child].name).first_bytes(names.max_size))
  })
}

// Returns whether a line alone makes up a unique set, or its table's whole key.
pub fn Schema.is_one_to_one(self, child: Size, position: Size) -> Bool {
  @tables[child].key().all(column => column.line == position)
    or @entities[child].unique_sets.any(set => set == [Member.line(position)])
}

pub fn derive(entities: [Entity]) -> Schema {
  claim if succeeds { result.entities == entities }

  // No other loop is refused as one of identity.
  claim if fails :identity_loop(_) { has_identity_loop(entities) }

  if not drawing.are_connected(entities) { fail Problem.dangling_line }
  if not drawing.are_well_linked(entities) { fail Problem.malformed_link }

  table_names = name_tables(entities)
  identity_order = match ordering.parents_first(
    entities.map(entity => identifying_parents(entity))
  ) {
    :sorted(order) => order
    :looped(path) => {
      proof path_is_identity_loop(entities, path)
      fail Problem.identity_loop(path.reversed().map(at => table_names[at]))
    }
  }

  // An ordinary line may come from any table, so all the keys are needed before the other columns.
  keyed = derive_keys(entities, table_names, identity_order)
  tables = finish_tables(entities, keyed)
  check_defaults(tables)
  check_delete_rules(entities, tables)
  Schema { entities, tables, identity_order }
}

fn check_defaults(tables: [Table]) {
  claim succeeds == every table in tables { holds_defaults(table) }
  claim never fails :identity_loop(_)

  for table in tables {
    for column in table.columns {
      value = column.default else continue
      field = "{table.name}.{column.name}"
      if not value.fits(column.sql_type) {
        fail Problem.unfit_default(field, column.sql_type, value)
      }

      if value is :auto and column.is_optional { fail Problem.optional_auto(field) }
    }
  }
}

fn check_delete_rules(entities: [Entity], tables: [Table]) {
  claim succeeds == every entity in entities {
    every line in entity.lines {
      if line.on_delete is :set_null { line.kind is :optional }
    }
  }

  claim never fails :identity_loop(_)

  for at, entity in entities {
    for line in entity.lines {
      if line.on_delete is :set_null and line.kind is not :optional {
        fail Problem.required_set_null(tables[line.parent].name, tables[at].name)
      }
    }
  }
}

fn identifying_parents(entity: Entity) -> List<Size> {
  claim every line in entity.lines {
    if line.kind.is_identifying { result.has(line.parent) }
  }

  claim every parent in result { drawing.has_line_from(entity, parent, :identifying) }

  entity.lines.filter(line => line.kind.is_identifying).map(line => line.parent)
}

// The names that a person chose are kept, and a linking table's gives way to them.
fn name_tables(entities: [Entity]) -> List<Name> {
  claim if succeeds { result.size == entities.size and are_named(entities, result) }

  var taken = Set<Text>(), chosen = List<Name>()
  for at, entity in entities {
    invariant every done in 0..at {
      if entities[done].name is some(typed) {
        taken.has(typed) and every earlier in 0..done { entities[earlier].name != typed }
      }
    }

    name = entity.name else continue
    if taken.has(name) { fail Problem.duplicate_table(name) }
    taken.add(name)
  }

  for at, entity in entities {
    invariant chosen.size == at and are_named(entities, chosen)
    invariant every each in entities {
      if each.name is some(typed) { taken.has(typed) }
    }

    invariant every given in chosen {
      taken.has(given) and every later in at..entities.size { entities[later].name != given }
    }

    name =
      entity.name else names.reserve(entity.linked().map(end => chosen[end]).join("_"), edit taken)
    if names.is_reserved_for_tables(name) { fail Problem.reserved_name(name) }
    chosen.push(name)
  }

  chosen
}

// Returns tables that have only their keys' columns.
fn derive_keys(entities: [Entity], table_names: [Name], order: Order) -> List<Table> {
  proved require table_names.size == entities.size, is_identity_order(entities, order.places)
  claim never fails :identity_loop(_)
  claim if succeeds { are_keyed(entities, result) }
  claim if succeeds {
    every at, table in result { table.name == table_names[at] }
  }

  var tables = table_names.map(name => Table { name, line_starts: [] })
  for place, next in order.items {
    invariant every at, table in tables {
      if order.places[at] < place { is_keyed(entities, at, table, tables) }
    }

    tables[next] = with_key(entities, next, tables)
  }

  tables
}

fn finish_tables(entities: [Entity], keyed: [Table]) -> List<Table> {
  proved require has_parents(entities), are_keyed(entities, keyed)
  claim never fails :identity_loop(_)
  claim if succeeds {
    result.size == keyed.size
      and every at, table in result { is_finished(entities, at, table, keyed) }
  }

  var tables = List<Table>()
  for next in 0..entities.size { tables.push(with_other_columns(entities, next, keyed)) }

  tables
}

fn with_key(entities: [Entity], at: Size, tables: [Table]) -> Table {
  proved require at < entities.size, tables.size == entities.size
  proved require every line in entities[at].lines {
    if line.kind.is_identifying {
      line.parent < tables.size and is_sound(entities, line.parent, tables[line.parent])
    }
  }

  claim if succeeds {
    is_keyed(entities, at, result, tables) and result.name == tables[at].name
  }

  entity = entities[at]
  var table = Table { name: tables[at].name, line_starts: List.filled(entity.lines.size, 0) }
  var taken = own_names(entity, table.name)
  for position, line in entity.lines {
    invariant has_no_strays(entity, table, tables)
    invariant are_taken(entity, table.columns, taken) and has_free_names(entity, table.columns)
    invariant every column in table.columns {
      column.line is some(done) and done < position and has_drawn_kind(entity, column, true)
    }

    invariant every done in 0..position {
      if entity.lines[done].kind.is_identifying {
        has_copy(table.columns, table.line_starts[done], done, tables[entity.lines[done].parent])
      }
    }

    if line.kind.is_identifying { table.carry(position, line, tables[line.parent], edit taken) }
  }

  table.add_own(entities, at, is_key: true)
  table.key_size = table.columns.size
  if table.key_size == 0 { fail Problem.no_key(table.name) }
  if table.key_size > max_key_size { fail Problem.wide_key(table.name, max_key_size) }
  table
}

fn with_other_columns(entities: [Entity], at: Size, keyed: [Table]) -> Table {
  proved require at < entities.size, has_parents(entities), are_keyed(entities, keyed)
  claim if succeeds { is_finished(entities, at, result, keyed) }

  entity = entities[at]
  var table = copy keyed[at], taken = own_names(entity, table.name)
  for row, column in table.columns {
    invariant are_taken(entity, table.columns[..row], taken)

    taken.add(column.name)
  }

  table.add_own(entities, at, is_key: false)
  for position, line in entity.lines {
    invariant has_no_strays(entity, table, keyed) and has_drawn_kinds(entity, table)
    invariant are_taken(entity, table.columns, taken) and has_distinct_names(table.columns)
    invariant every column in table.columns {
      if column.line is some(done) { done < position or entity.lines[done].kind.is_identifying }
    }

    invariant every other, each in entity.lines {
      if other < position or each.kind.is_identifying {
        carries(table, other, each, keyed[each.parent])
      }
    }

    if not line.kind.is_identifying { table.carry(position, line, keyed[line.parent], edit taken) }
  }

  if table.columns.size > max_columns { fail Problem.wide_table(table.name, max_columns) }
  table.unique_sets = derive_sets(entity, table)
  table
}

fn derive_sets(entity: Entity, table: Table) -> List<List<Size>> {
  claim if succeeds {
    has_drawn_sets(entity, Table { ..table, unique_sets: result })
  }

  claim never fails :identity_loop(_)

  var sets = List<List<Size>>(), seen = Set<List<Size>>()
  for members in entity.unique_sets {
    rows = covered_rows(table, members)
    sorted = rows.sorted()
    if seen.has(sorted) { fail Problem.duplicate_set(table.name) }
    seen.add(sorted)
    sets.push(rows)
  }

  sets
}

fn covered_rows(table: Table, members: [Member]) -> List<Size> {
  claim if succeeds {
    0 < result.size <= 32 and covers(result, table.columns, members)
  }

  if members.is_empty() { fail Problem.malformed_set(table.name) }

  var rows = List<Size>()
  for place, member in members {
    count = rows.size
    for row, column in table.columns {
      if column.member() == member { rows.push(row) }
    }

    if rows.size == count or members[..place].has(member) { fail Problem.malformed_set(table.name) }
    if rows.size > max_set_size { fail Problem.wide_set(table.name, max_set_size) }
  }

  rows
}

// The names that a person chose are kept, and a carried column's gives way to them.
fn own_names(entity: Entity, table_name: Name) -> Set<Text> {
  claim if succeeds {
    has_distinct_fields(entity.fields) and every field in entity.fields { result.has(field.name) }
  }

  var taken = Set<Text>()
  for field in entity.fields {
    if names.is_reserved_for_fields(field.name) { fail Problem.reserved_name(field.name) }
    if taken.has(field.name) { fail Problem.duplicate_field(table_name, field.name) }
    taken.add(field.name)
  }

  taken
}

// Adds the entity's own fields that are in its key, or else those that aren't.
fn Table.add_own(edit self, entities: [Entity], at: Size, is_key: Bool) {
  proved require is_sound(entities, at, self) and has_distinct_fields(entities[at].fields)
  proved require has_free_names(entities[at], @columns)
  proved require every column in @columns {
    if column.line is none { has_drawn_kind(entities[at], column, not is_key) }
  }

  claim has_free_names(entities[at], @columns) and @name == old @name
  claim every position, field in entities[at].fields {
    if (field.kind is :key) == is_key { has_field(@columns, position) }
  }

  claim is_sound(entities, at, self) and begins_with(@columns, old @columns)
  claim @key_size == old @key_size and @line_starts == old @line_starts
  claim every row in old @columns.size..@columns.size {
    @columns[row].line is none and has_drawn_kind(entities[at], @columns[row], is_key)
  }

  for position, field in entities[at].fields {
    invariant every column in @columns {
      if column.line is none {
        column.origin.field < position or has_drawn_kind(entities[at], column, not is_key)
      }
    }

    if (field.kind is :key) != is_key { continue }
    @columns.push(Column {
      name: field.name,
      sql_type: field.sql_type,
      origin: Origin { entity: at, field: position },
      line: none,
      is_optional: field.kind is :optional,
      default: field.default,
    })
  }
}

fn Table.carry(edit self, position: Size, line: Line, parent: Table, edit taken: Set<Text>) {
  claim begins_with(@columns, old @columns) and @key_size == old @key_size
  claim @columns.size == old @columns.size + parent.key_size
  claim has_copy(@columns, old @columns.size, position, parent)
  claim every at in old @columns.size..@columns.size {
    is_copy(@columns[at], position, parent.columns[at - old @columns.size])
      and @columns[at].is_optional == (line.kind is :optional)
  }

  claim @name == old @name and every name in old taken { taken.has(name) }
  claim has_new_names(@columns, old @columns.size, old taken, taken)
  claim @line_starts.size == old @line_starts.size and every other, start in @line_starts {
    start == if other == position { old @columns.size } else { (old @line_starts)[other] }
  }

  @line_starts[position] = @columns.size
  for column in parent.key() {
    name = names.reserve(carried_name(column, line, parent.name, @name), edit taken)
    @columns.push(Column {
      ..column,
      name,
      line: position,
      is_optional: line.kind is :optional,
      default: none,
    })
  }
}

// A column that the parent inherited already says where it's from, so order_id stays order_id.
fn carried_name(column: Column, line: Line, parent: Name, child: Name) -> Text {
  if line.role is some(role) { return names.qualified(role, column.name) }
  if parent == child { return names.qualified("parent", column.name) }
  if column.line is none { names.qualified(parent, column.name) } else { column.name }
}
