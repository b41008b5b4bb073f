// A new line takes over the fields that were typed for it. The drawing keeps no trace of that: the
// typed field goes, and the line's column is derived with the name that it left free.
import ./drawing { Drawing, Entity, LineKind, Member }
import ./names { Name }
import ./schema { Schema }

// Adds a one-to-many line to `drawn`, whose tables are `source`, and returns its position among the
// child's lines.
pub fn draw_line(
  edit drawn: Drawing,
  source: Schema,
  parent: Size,
  child: Size,
  kind: LineKind,
) -> Size {
  position = drawn.add_line(parent, child, kind)
  entity = copy drawn.entities[child]
  wanted = source.unnumbered_names(child, entity.lines[position])
  var taken = candidates(source, child, wanted)

  // A name that's set free, such as customer_id_2, could go to an earlier column as its numbered
  // name. So each takeover is tried out, and only stands if the right column gets the name.
  loop {
    taken = sparing_sets(entity, taken, wanted.size)
    drawn.entities[child] = with_taken_over(entity, position, taken)
    if taken.is_empty() { return position }

    tried = schema.derive(drawn.entities)
    carried = tried.carried(child, position)
    kept = taken.filter(name => wanted.find(name) is some(row) and carried[row].name == name)
    if kept.size == taken.size { return position }
    taken = kept
  }
}

// Returns those of the `wanted` names that belong to typed fields that may be taken over.
fn candidates(source: Schema, child: Size, wanted: [Text]) -> List<Name> {
  entity = source.entities[child]
  contested = entity.lines.flat_map(line => source.unnumbered_names(child, line))
  entity.fields
    .filter(field => wanted.has(field.name) and not contested.has(field.name))
    .filter(field => field.kind is not :key and field.default is none)
    .map(field => field.name)
}

// A carried field stands for its whole line, so a set with only some of the line's `width` columns
// would gain the others. If there's such a set, this leaves out every field that's in any set.
fn sparing_sets(entity: Entity, taken: [Name], width: Size) -> List<Name> {
  shares = entity.unique_sets.map(set => typed_names(entity, set).filter(name => taken.has(name)))
  are_whole = shares.all(share => share.is_empty() or share.size == width)
  taken.filter(name => are_whole or not shares.any(share => share.has(name)))
}

fn typed_names(entity: Entity, set: [Member]) -> List<Name> {
  set.filter_map(member => if member is :field(at) { entity.fields[at].name } else { none })
}

// Returns the entity once its line at `position` has taken over the fields with these names.
fn with_taken_over(take entity: Entity, position: Size, taken: [Name]) -> Entity {
  are_optional = entity.fields.all(field => field.kind is :optional or not taken.has(field.name))
  if entity.lines[position].kind is :required and are_optional and not taken.is_empty() {
    entity.lines[position].kind = :optional
  }

  for at in reverse 0..entity.fields.size {
    if taken.has(entity.fields[at].name) { entity.merge_into_line(at, position) }
  }

  entity
}
