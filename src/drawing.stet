// What the person drew: boxes, their own fields, and the lines between them. Nothing that can be
// derived is kept here, so nothing derived can be out of date.
import json { Json }
import ./defaults { Default }
import ./names { Name }
import ./sql_type { SqlType }

// A position on the sheet, in character cells.
pub type Coordinate = Int where -1_000_000 <= it <= 1_000_000

pub type FieldKind = key | required | optional

pub data Field {
  name: Name,
  sql_type: SqlType,
  kind: FieldKind = :required,
  default: Default? = none,
}

// An identifying line makes the parent's key part of the child's own. A many-to-many line is a
// linking table with two `linking` halves.
pub table LineKind | is_identifying: Bool {
  required         | false
  optional         | false
  identifying      | true
  linking          | true
}

// What deleting a parent's row does to the rows that refer to it.
pub table DeleteRule | label: Str? {
  refuse             | none
  cascade            | "cascade"
  set_null           | "set null"
}

// A line from one `parent`, which is a position in `Drawing.entities`, to the many of the entity
// that holds the line. `role` replaces the parent's name in the fields that it carries.
pub data Line { parent: Size, kind: LineKind, role: Name? = none, on_delete: DeleteRule = :refuse }

// Says which line is meant, by the entity that holds it and its position among that entity's lines.
pub data LineId { child: Size, position: Size }

// One of an entity's own fields or lines, by its position. A line stands for all that it carries.
pub type Member = field(Size) | line(Size)

// Sets go by position, so only `remove` and `swap_fields` may move a field or a line.
pub data Entity {
  name: Name?,  // A linking table with no name is called after its two ends.
  x: Coordinate = 0,
  y: Coordinate = 0,
  fields: List<Field> = [],
  lines: List<Line> = [],
  unique_sets: List<List<Member>> = [],
}

pub data Drawing { entities: List<Entity> }

pub Drawing is Json { is_saved = true }
Field is Json { sql_type as "type" }

// Returns the two ends of a linking table, and nothing for any other entity.
pub fn Entity.linked(self) -> List<Size> {
  @lines.filter(line => line.kind is :linking).map(line => line.parent)
}

pub fn Entity.is_linking(self) -> Bool { @lines.any(line => line.kind is :linking) }

// Makes these members unique together, or removes the set that has just them, in any order.
pub fn Entity.toggle_unique(edit self, listed: [Member]) {
  chosen = distinct(listed)
  match @unique_sets.find_where(set => have_same_members(set, chosen)) {
    some(at) => _ = @unique_sets.remove(at)
    none => @unique_sets.push(chosen)
  }
}

// A member counts once, where it's first listed.
fn distinct(listed: [Member]) -> List<Member> {
  var members = List<Member>()
  for member in listed { members.push_unique(member) }
  members
}

fn have_same_members(first: [Member], second: [Member]) -> Bool {
  first.all(member => second.has(member)) and second.all(member => first.has(member))
}

// Removes a field or a line, and the unique sets that it's in.
pub fn Entity.remove(edit self, removed: Member) {
  claim is_without(old self, removed, self)

  match removed {
    :field(at) => _ = @fields.remove(at)
    :line(at) => _ = @lines.remove(at)
  }

  kept = @unique_sets.filter(set => not set.has(removed))
  @unique_sets = kept.map(set => set.map(member => member.after_removing(removed)))
}

// Removes a field, and has a line stand for it in the unique sets that it was in.
pub fn Entity.merge_into_line(edit self, field: Size, line: Size) {
  claim field < old @fields.size
    and @fields == (old @fields).without(field)
    and @lines == old @lines

  for edit set in @unique_sets {
    if not set.has(:field(field)) { continue }
    set = distinct(set.map(member => if member == :field(field) {
      Member.line(line)
    } else {
      member
    }))
  }

  @remove(:field(field))
}

fn Member.after_removing(self, removed: Member) -> Member {
  match (self, removed) {
    (:field(at), :field(gone)) if at > gone => :field(at - 1)
    (:line(at), :line(gone)) if at > gone => :line(at - 1)
    else => self
  }
}

pub fn Entity.swap_fields(edit self, first: Size, second: Size) {
  claim is_reordered(old self, self)

  @fields.swap(first, second)
  @unique_sets = @unique_sets.map(set => set.map(member => member.after_swapping(first, second)))
}

fn Member.after_swapping(self, first: Size, second: Size) -> Member {
  match self {
    :field(at) if at == first => :field(second)
    :field(at) if at == second => :field(first)
    else => self
  }
}

// Says that one field or line has gone, along with just the sets that it was in.
pub spec fn is_without(before: Entity, removed: Member, after: Entity) -> Bool {
  is_gone = match removed {
    :field(at) => at < before.fields.size
      and after.fields == before.fields.without(at)
      and after.lines == before.lines
    :line(at) => at < before.lines.size
      and after.lines == before.lines.without(at)
      and after.fields == before.fields
  }

  kept = before.unique_sets.filter(set => not set.has(removed))
  is_gone and after.name == before.name and are_same_sets(before, kept, after, removed)
}

// Says that the sets and the lines are as they were, wherever the fields now are.
pub spec fn is_reordered(before: Entity, after: Entity) -> Bool {
  after.lines == before.lines and are_same_sets(before, before.unique_sets, after, none)
}

// Says that the sets of `after` have the fields and lines that `sets` had in `before`, in order.
// Two lines can be just alike, so they're also told apart by their positions.
spec fn are_same_sets(
  before: Entity,
  sets: [List<Member>],
  after: Entity,
  removed: Member?,
) -> Bool {
  after.unique_sets.size == sets.size and every at, set in sets {
    after.unique_sets[at].size == set.size and every place, member in set {
      match (member, after.unique_sets[at][place]) {
        (:field(was), :field(now)) => before.fields.get(was) == after.fields.get(now)
        (:line(was), :line(now)) => before.lines.get(was) == after.lines.get(now)
          and now == if removed is some(:line(gone)) and gone < was { was - 1 } else { was }
        else => false
      }
    }
  }
}

// Says that two lists of entities differ only in where the boxes are.
pub spec fn have_same_content(first: [Entity], second: [Entity]) -> Bool {
  first.size == second.size and every at, entity in first {
    Entity { ..entity, x: 0, y: 0 } == Entity { ..second[at], x: 0, y: 0 }
  }
}

// Says that lines lead down from `ancestor` to `child`, in no steps or more, and that none of them
// is weaker than `weakest`.
pub spec fn descends(entities: [Entity], child: Size, ancestor: Size, weakest: LineKind) -> Bool {
  any steps: Size { descends_within(entities, child, ancestor, weakest, steps) }
}

pub spec fn descends_within(
  entities: [Entity],
  child: Size,
  ancestor: Size,
  weakest: LineKind,
  steps: Size,
) -> Bool {
  child == ancestor
    or (steps > 0 and any next, entity in entities {
      has_line_from(entity, ancestor, weakest)
        and descends_within(entities, child, next, weakest, steps - 1)
    })
}

pub spec fn has_line_from(entity: Entity, parent: Size, weakest: LineKind) -> Bool {
  any line in entity.lines {
    line.parent == parent and strength(line.kind) >= strength(weakest)
  }
}

pub spec fn strength(kind: LineKind) -> Int {
  match kind {
    :optional => 0
    :required => 1
    :identifying | :linking => 2
  }
}

// Says that one of a child's lines is on a loop that has no weaker line.
pub spec fn closes_loop(entities: [Entity], child: Size, line: Line) -> Bool {
  descends(entities, line.parent, child, line.kind)
}

// Returns whether every line begins at an entity. Only a file that was edited can break this.
pub fn are_connected(entities: [Entity]) -> Bool {
  entities.all(entity => entity.lines.all(line => line.parent < entities.size))
}

// Returns whether each entity either has a name and links nothing, or links two earlier entities.
pub fn are_well_linked(entities: [Entity]) -> Bool {
  for at, entity in entities {
    ends = entity.linked()
    is_plain = ends.is_empty() and entity.name is not none
    if not (is_plain or (ends.size == 2 and ends.all(end => end < at))) { return false }
  }

  true
}

pub fn Drawing.line(self, id: LineId) -> read Line { @entities[id.child].lines[id.position] }

// Lists every line, entity by entity.
pub fn Drawing.line_ids(self) -> List<LineId> {
  var ids = List<LineId>()
  for child, entity in @entities {
    for position in 0..entity.lines.size { ids.push(LineId { child, position }) }
  }

  ids
}

pub fn Drawing.unique_set_count(self) -> Int { @entities.sum(entity => entity.unique_sets.size) }

// Adds an entity whose key is an integer called id, and returns its position.
pub fn Drawing.add_entity(edit self, name: Name) -> Size {
  id = Field { name: "id", sql_type: :simple(:integer), kind: :key }
  @entities.push(Entity { name, fields: [id] })
  @entities.size - 1
}

// Adds a one-to-many line, and returns its position among the child's lines.
pub fn Drawing.add_line(edit self, parent: Size, child: Size, kind: LineKind) -> Size {
  require parent < @entities.size, child < @entities.size, kind is not :linking

  edit lines = @entities[child].lines
  lines.push(Line { parent, kind })
  lines.size - 1
}

// Adds a many-to-many line, and returns the position of its linking table.
pub fn Drawing.add_many_to_many(edit self, first: Size, second: Size) -> Size {
  require first < @entities.size, second < @entities.size

  role: Name? = if first == second { "other" } else { none }
  lines = [Line { parent: first, kind: :linking }, Line { parent: second, kind: :linking, role }]
  @entities.push(Entity { name: none, lines })
  @entities.size - 1
}

// Returns where each entity would be once one is removed, with none for those that would go.
pub fn Drawing.places_without(self, removed: Size) -> List<Size?> {
  // A linking table comes after its ends, so one pass also finds those that link linking tables.
  var places = List<Size?>(), count: Size = 0
  for at, entity in @entities {
    if at == removed or entity.linked().any(end => places[end] is none) {
      places.push(none)
    } else {
      places.push(count)
      count += 1
    }
  }

  places
}

// Removes an entity, its lines, and the linking tables that it was an end of.
pub fn Drawing.remove_entity(edit self, removed: Size) {
  require removed < @entities.size

  moved_to = @places_without(removed)
  var kept = List<Entity>()
  for at, entity in @entities {
    if moved_to[at] is not none { kept.push(entity) }
  }

  for edit entity in kept {
    for position in reverse 0..entity.lines.size {
      match moved_to[entity.lines[position].parent] {
        some(parent) => entity.lines[position].parent = parent
        none => entity.remove(:line(position))
      }
    }
  }

  @entities = kept
}
