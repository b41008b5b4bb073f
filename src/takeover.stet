// A new line takes over the fields that were typed for it. The drawing keeps no trace of that: the
// typed field goes, and the line's column is derived with the name that it left free.
import ./drawing { Drawing, Entity, Field, LineKind, Member }
import ./names { Name }
import ./schema { Schema, Table }

// Says that each of the child's fields in `before` is still typed, or else wasn't in the key, had
// no default, and has its name on a column that the child's new line carries.
pub spec fn keeps_fields(before: Entity, child: Size, after: Schema) -> Bool {
  entity = after.entities.get(child) else return false
  table = after.tables.get(child) else return false
  every field in before.fields {
    entity.fields.has(field)
      or (field.kind is not :key
        and field.default is none
        and is_carried(table, before.lines.size, field.name))
  }
}

spec fn is_carried(table: Table, position: Size, name: Name) -> Bool {
  any column in table.columns { column.line == position and column.name == name }
}

// Says that none of the fields with these names is in the key or has a default.
spec fn are_spare(fields: [Field], taken: [Name]) -> Bool {
  every field in fields {
    if taken.has(field.name) { field.kind is not :key and field.default is none }
  }
}

// Says that the child has one more line, which is from `parent`, and that no other entity changed.
pub spec fn has_new_line(before: [Entity], parent: Size, child: Size, after: [Entity]) -> Bool {
  entity = after.get(child) else return false
  line = entity.lines.last() else return false
  child < before.size
    and drawing.have_same_content(after, before.with_item_at(child, entity))
    and entity.lines == before[child].lines + [line]
    and line.parent == parent
}

// Adds a one-to-many line to `drawn`, whose tables are `source`, and returns its position among the
// child's lines.
pub fn draw_line(
  edit drawn: Drawing,
  source: Schema,
  parent: Size,
  child: Size,
  kind: LineKind,
) -> Size {
  proved require drawing.have_same_content(drawn.entities, source.entities)
  claim if succeeds {
    has_new_line((old drawn).entities, parent, child, drawn.entities)
  }

  claim if succeeds and schema.derive(drawn.entities) returns after {
    keeps_fields((old drawn).entities[child], child, after)
  }

  position = drawn.add_line(parent, child, kind)
  entity = copy drawn.entities[child]
  wanted = source.unnumbered_names(child, entity.lines[position])
  var taken = candidates(source, child, wanted)

  // A name that's set free, such as customer_id_2, could go to an earlier column as its numbered
  // name. So each takeover is tried out, and only stands if the right column gets the name.
  loop {
    invariant are_spare(entity.fields, taken)

    taken = sparing_sets(entity, taken, wanted.size)
    drawn.entities[child] = with_taken_over(entity, position, taken)
    if taken.is_empty() { return position }

    tried = schema.derive(drawn.entities)
    carried = tried.carried(child, position)
    kept = taken.filter(name => wanted.find(name) is some(row) and carried[row].name == name)
    if kept.size == taken.size { return position }
    taken = kept
  }
}

// Returns those of the `wanted` names that belong to typed fields that may be taken over.
fn candidates(source: Schema, child: Size, wanted: [Text]) -> List<Name> {
  claim are_spare(source.entities[child].fields, result)

  entity = source.entities[child]
  proof schema.fields_are_distinct(source, child)
  contested = entity.lines.flat_map(line => source.unnumbered_names(child, line))
  entity.fields
    .filter(field => wanted.has(field.name) and not contested.has(field.name))
    .filter(field => field.kind is not :key and field.default is none)
    .map(field => field.name)
}

// A carried field stands for its whole line, so a set with only some of the line's `width` columns
// would gain the others. If there's such a set, this leaves out every field that's in any set.
fn sparing_sets(entity: Entity, taken: [Name], width: Size) -> List<Name> {
  claim every name in result { taken.has(name) }

  shares = entity.unique_sets.map(set => typed_names(entity, set).filter(name => taken.has(name)))
  are_whole = shares.all(share => share.is_empty() or share.size == width)
  taken.filter(name => are_whole or not shares.any(share => share.has(name)))
}

fn typed_names(entity: Entity, set: [Member]) -> List<Name> {
  set.filter_map(member => if member is :field(at) { entity.fields[at].name } else { none })
}

// Returns the entity once its line at `position` has taken over the fields with these names.
fn with_taken_over(take entity: Entity, position: Size, taken: [Name]) -> Entity {
  claim every field in (old entity).fields { taken.has(field.name) or result.fields.has(field) }
  claim result.lines.get(position) is some(line)
    and line.parent == (old entity).lines[position].parent
    and result.lines == (old entity).lines.with_item_at(position, line)

  are_optional = entity.fields.all(field => field.kind is :optional or not taken.has(field.name))
  if entity.lines[position].kind is :required and are_optional and not taken.is_empty() {
    entity.lines[position].kind = :optional
  }

  for at in reverse 0..entity.fields.size {
    if taken.has(entity.fields[at].name) { entity.merge_into_line(at, position) }
  }

  entity
}
