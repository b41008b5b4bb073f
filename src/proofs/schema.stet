// What holds between the stages of `derive`.
part of schema

// Says that a table's key is finished, given its parents' keys in `tables`.
spec fn is_keyed(entities: [Entity], at: Size, table: Table, tables: [Table]) -> Bool {
  table.key_size > 0
    and table.key_size == table.columns.size
    and is_sound(entities, at, table)
    and has_no_strays(entities[at], table, tables)
    and has_drawn_kinds(entities[at], table)
    and every position, line in entities[at].lines {
      if line.kind.is_identifying {
        line.parent < tables.size and carries(table, position, line, tables[line.parent])
      }
    }
}

spec fn are_keyed(entities: [Entity], tables: [Table]) -> Bool {
  tables.size == entities.size
    and every at, table in tables { is_keyed(entities, at, table, tables) }
}

spec fn is_finished(entities: [Entity], at: Size, table: Table, keyed: [Table]) -> Bool {
  is_sound(entities, at, table)
    and has_no_strays(entities[at], table, keyed)
    and has_drawn_kinds(entities[at], table)
    and at < keyed.size
    and table.key_size == keyed[at].key_size
    and begins_with(table.columns, keyed[at].columns)
    and every position, line in entities[at].lines {
      line.parent < keyed.size and carries(table, position, line, keyed[line.parent])
    }
}

spec fn begins_with(columns: [Column], first: [Column]) -> Bool {
  first.size <= columns.size and every at, column in first { columns[at] == column }
}
