// Finds where a change has passed a name from one field of a table to another. Carried names are
// derived afresh each time, so this follows each field from before the change to after it.
import ./changes { Change, Version }
import ./drawing { Member }
import ./names { Name }
import ./schema { Schema }

pub data Rename { table: Name, old_name: Name, new_name: Name }

// `places` says where each entity went, unless it was deleted. `selected` is the entity and the
// member, if any, that `change` was made to.
type Step {
  before: read Schema,
  after: read Schema,
  change: read Change,
  selected: (Size, Member?)?,
  places: List<Size?>,
}

// Returns the renamed fields that gave their name to another field or took another's, in the order
// that `after` has them.
pub fn passed(start: Version, change: Change, after: Schema) -> List<Rename> {
  before = start.design.schema
  selected = start.cursor.map(cursor => (cursor.entity, cursor.member(start.design)))
  places = if after.tables.size < before.tables.size and selected is some((deleted, _)) {
    start.design.drawing.places_without(deleted)
  } else {
    List<Size?>.filled_by(before.tables.size, at => at)
  }

  // An ordinary line may come from any table, so all the keys are followed first.
  step = Step { before, after, change, selected, places }
  var keys = List.filled(before.tables.size, List<Name?>())
  for at in before.identity_order.items {
    keys[at] = step.new_names(at, before.tables[at].key_size, keys)
  }

  var found = List<Rename>()
  for at, was in before.tables {
    now = after.tables[step.places[at] else continue]
    var old_names = Map<Name, Name>()
    for row, name in step.new_names(at, was.columns.size, keys) {
      if name is some(new_name) and new_name != was.columns[row].name {
        old_names[new_name] = was.columns[row].name
      }
    }

    if old_names.is_empty() { continue }
    used_before = Set.of(was.columns.map(column => column.name))
    used_now = Set.of(now.columns.map(column => column.name))
    for column in now.columns {
      old_name = old_names.get(column.name) else continue
      if used_now.has(old_name) or used_before.has(column.name) {
        found.push(Rename { table: now.name, old_name, new_name: column.name })
      }
    }
  }

  found
}

// Returns what a table's first `count` columns are now called, with none for one that has gone.
// `keys` has the same for the keys that they're carried from.
fn Step.new_names(self, at: Size, count: Size, keys: [List<Name?>]) -> List<Name?> {
  (table, positions) = (@before.tables[at], @line_positions(at))
  List<Name?>.filled_by(count, row => {
    column = table.columns[row]
    place = try @places[at]
    position = column.line else return @typed_name(at, column.origin.field)
    parent = @before.entities[at].lines[position].parent
    key_name = try keys[parent][row - table.line_starts[position]]
    key_row = try @after.tables[try @places[parent]].key().find_where(each => each.name == key_name)
    @after.carried(place, try positions[position])[key_row].name
  })
}

fn Step.is_selected(self, at: Size, member: Member) -> Bool { @selected == (at, some(member)) }

// A field that's taken over keeps its name, so it counts as the same field.
fn Step.typed_name(self, at: Size, field: Size) -> Name? {
  match @change {
    :on_selected(:delete) if @is_selected(at, :field(field)) => none
    :on_selected(:rename(name)) if @is_selected(at, :field(field)) => name
    else => @before.entities[at].fields[field].name
  }
}

// Returns where each of an entity's lines went, unless it or its parent was deleted.
fn Step.line_positions(self, at: Size) -> List<Size?> {
  var positions = List<Size?>(), kept: Size = 0
  for position, line in @before.entities[at].lines {
    is_deleted = @change is :on_selected(:delete) and @is_selected(at, :line(position))
    if is_deleted or @places[line.parent] is none {
      positions.push(none)
    } else {
      positions.push(kept)
      kept += 1
    }
  }

  positions
}
