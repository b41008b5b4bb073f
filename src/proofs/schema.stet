// What holds between the stages of `derive`.
part of schema

// Says that a table's key is finished, given its parents' keys in `tables`.
spec fn is_keyed(entities: [Entity], at: Size, table: Table, tables: [Table]) -> Bool {
  table.key_size > 0
    and table.key_size == table.columns.size
    and is_sound(entities, at, table)
    and has_no_strays(entities[at], table, tables)
    and has_free_names(entities[at], table.columns)
    and every position, field in entities[at].fields {
      if field.kind is :key { has_field(table.columns, position) }
    }
    and has_drawn_kinds(entities[at], table)
    and every position, line in entities[at].lines {
      if line.kind.is_identifying {
        line.parent < tables.size and carries(table, position, line, tables[line.parent])
      }
    }
}

spec fn are_keyed(entities: [Entity], tables: [Table]) -> Bool {
  tables.size == entities.size
    and every at, table in tables { is_keyed(entities, at, table, tables) }
}

spec fn is_finished(entities: [Entity], at: Size, table: Table, keyed: [Table]) -> Bool {
  is_sound(entities, at, table)
    and has_no_strays(entities[at], table, keyed)
    and has_drawn_kinds(entities[at], table)
    and has_every_field(entities[at], table)
    and has_distinct_names(table.columns)
    and has_drawn_sets(entities[at], table)
    and at < keyed.size
    and table.name == keyed[at].name
    and table.key_size == keyed[at].key_size
    and begins_with(table.columns, keyed[at].columns)
    and every position, line in entities[at].lines {
      line.parent < keyed.size and carries(table, position, line, keyed[line.parent])
    }
}

spec fn begins_with(columns: [Column], first: [Column]) -> Bool {
  first.size <= columns.size and every at, column in first { columns[at] == column }
}

// Says that the first entities have these names, which are different, and are any that were typed.
spec fn are_named(entities: [Entity], chosen: [Name]) -> Bool {
  chosen.size <= entities.size and every at, name in chosen {
    (entities[at].name else name) == name and every earlier in 0..at { chosen[earlier] != name }
  }
}

spec fn has_distinct_fields(fields: [Field]) -> Bool {
  every at, field in fields {
    every earlier in 0..at { fields[earlier].name != field.name }
  }
}

pub proof fn fields_are_distinct(source: Schema, at: Size) {
  require at < source.entities.size
  claim has_distinct_fields(source.entities[at].fields)
}

// Says that the columns' names are different, and leave the typed fields' names free for them.
spec fn has_free_names(entity: Entity, columns: [Column]) -> Bool {
  has_distinct_names(columns) and every column in columns {
    column.line is none or every field in entity.fields { field.name != column.name }
  }
}

spec fn are_taken(entity: Entity, columns: [Column], taken: Set<Text>) -> Bool {
  every field in entity.fields { taken.has(field.name) }
    and every column in columns { taken.has(column.name) }
}

// Says that the columns from `first` on have different names, which have been taken since `before`.
spec fn has_new_names(columns: [Column], first: Size, before: Set<Text>, after: Set<Text>) -> Bool {
  every row in first..columns.size {
    not before.has(columns[row].name)
      and after.has(columns[row].name)
      and every earlier in first..row { columns[earlier].name != columns[row].name }
  }
}

proof fn identity_flows_forward(
  entities: [Entity],
  places: [Size],
  child: Size,
  ancestor: Size,
  kind: LineKind,
  steps: Size,
) {
  require is_identity_order(entities, places), kind.is_identifying
  require child < places.size, ancestor < places.size
  claim if drawing.descends_within(entities, child, ancestor, kind, steps) {
    places[ancestor] <= places[child]
  }

  if steps > 0 {
    prove every next in 0..entities.size {
      if drawing.descends_within(entities, child, next, kind, steps - 1) {
        places[next] <= places[child]
      }
    } by {
      identity_flows_forward(entities, places, child, next, kind, steps - 1)
    }
  }
}

// Says that each entity of the path is identified by the next.
spec fn is_identity_path(entities: [Entity], path: [Size]) -> Bool {
  0 < path.size and every at in 1..path.size {
    path[at - 1] < entities.size
      and drawing.has_line_from(entities[path[at - 1]], path[at], :identifying)
  }
}

proof fn path_is_identity_loop(entities: [Entity], path: [Size]) {
  require is_identity_path(entities, path), path.size >= 2, path[0] == path[path.size - 1]
  claim has_identity_loop(entities)

  path_descends(entities, path[1..], :identifying)
  path_descends(entities, path[1..], :linking)
}

proof fn path_descends(entities: [Entity], path: [Size], kind: LineKind) {
  require is_identity_path(entities, path)
  claim drawing.descends_within(entities, path[0], path[path.size - 1], kind, path.size)

  if path.size > 1 { path_descends(entities, path[..path.size - 1], kind) }
}
