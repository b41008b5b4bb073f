// The changes that a person can make to what's selected.
import ./defaults { Default }
import ./design { Design }
import ./drawing { Drawing, Entity, Field, Line, LineKind, Member }
import ./layout { Direction, Point, Rect }
import ./names { Name }
import ./schema { Column }
import ./selection { Cursor }
import ./sql_type { SqlType }
import ./takeover

pub type Change = add_table(Name, Point) | on_selected(Edit)

pub type NewFields = List<(Name, SqlType)> where it.size > 0

pub type Edit =
  | add_fields(NewFields)
  | rename(Name?)    // On a carried field, this names its line's role.
  | retype(SqlType)  // On a carried field, this changes the key that it's derived from.
  | toggle_key
  | toggle_optional
  | toggle_unique(List<Member>)
  | set_default(Default?)
  | step_delete_rule
  | connect(Size, LineKind)  // From the selected table, as the parent, to this one.
  | delete
  | move_box(Direction)
  | move_field(Direction)

// A change that makes no sense for what's selected.
pub table Misuse  | message: Str {
  no_table        | "there's no table yet, so press n to add one"
  no_field        | "select a field first"
  no_name         | "a name can't be blank"
  optional_key    | "a key can't be optional"
  linking_key     | "a linking table's key always has both its ends"
  carried_field   | "a carried field goes where its line puts it"
  carried_default | "a carried field can't have a default"
  no_line         | "a delete rule belongs to a line, so select a carried field first"
}

pub Misuse is Shown {
  fn text(self) -> Text { @message }
}

// `cursor` is none only if there are no tables.
pub data Version { design: Frozen<Design>, cursor: Cursor? }

// Room for a new table and the lines that reach it, around its middle.
const new_box = Rect { x: -16, y: -3, width: 32, height: 6 }

spec fn selected_column(source: Design, cursor: Cursor) -> Column? {
  (try source.schema.tables.get(cursor.entity)).columns.get(try cursor.row)
}

// Says that `after` is `before` with one entity replaced, apart from where the boxes are.
spec fn differs_only_at(before: [Entity], after: [Entity], at: Size, entity: Entity) -> Bool {
  at < before.size and drawing.have_same_content(after, before.with_item_at(at, entity))
}

// A new type goes to the field that the selected row comes from, and nothing else changes.
spec fn is_retyped(source: Design, cursor: Cursor, sql_type: SqlType, after: [Entity]) -> Bool {
  origin = selected_column(source, cursor)?.origin else return false
  entity = source.drawing.entities.get(origin.entity) else return false
  field = entity.fields.get(origin.field) else return false
  fields = entity.fields.with_item_at(origin.field, Field { ..field, sql_type })
  differs_only_at(source.drawing.entities, after, origin.entity, Entity { ..entity, fields })
}

// On a carried field, a role goes to that field's line, and a deletion takes it and its unique
// sets. Nothing else changes. Deleting half of a many-to-many line is left to the tests.
spec fn is_line_edited(source: Design, cursor: Cursor, wanted: Edit, after: [Entity]) -> Bool {
  position = selected_column(source, cursor)?.line else return true
  entity = source.drawing.entities.get(cursor.entity) else return false
  line = entity.lines.get(position) else return false
  match wanted {
    :rename(role) => {
      lines = entity.lines.with_item_at(position, Line { ..line, role })
      differs_only_at(source.drawing.entities, after, cursor.entity, Entity { ..entity, lines })
    }
    :delete if line.kind is not :linking =>
      is_removed(source, cursor.entity, :line(position), after)
    else => true
  }
}

spec fn is_removed(source: Design, at: Size, member: Member, after: [Entity]) -> Bool {
  entity = after.get(at) else return false
  differs_only_at(source.drawing.entities, after, at, entity)
    and drawing.is_without(source.drawing.entities[at], member, entity)
}

// On a typed field, a deletion takes it and its unique sets, and a move keeps every set as it was.
spec fn is_field_edited(source: Design, cursor: Cursor, wanted: Edit, after: [Entity]) -> Bool {
  column = selected_column(source, cursor) else return true
  match wanted {
    :delete if column.line is none =>
      is_removed(source, cursor.entity, :field(column.origin.field), after)
    :move_field(_) => after.get(cursor.entity) is some(entity)
      and differs_only_at(source.drawing.entities, after, cursor.entity, entity)
      and drawing.is_reordered(source.drawing.entities[cursor.entity], entity)
    else => true
  }
}

// A many-to-many line adds one table, which has a linking line from each end.
spec fn is_linked(source: Design, first: Size, second: Size, after: [Entity]) -> Bool {
  added = after.last() else return false
  drawing.have_same_content(after[..after.size - 1], source.drawing.entities)
    and added.lines is [one, other]
    and (one.parent, one.kind, other.parent, other.kind) == (first, :linking, second, :linking)
}

spec fn is_made(source: Design, cursor: Cursor, wanted: Edit, after: [Entity]) -> Bool {
  match wanted {
    :retype(sql_type) => is_retyped(source, cursor, sql_type, after)
    :connect(other, :linking) => is_linked(source, cursor.entity, other, after)
    :connect(child, _) =>
      takeover.has_new_line(source.drawing.entities, cursor.entity, child, after)
    else => is_line_edited(source, cursor, wanted, after)
      and is_field_edited(source, cursor, wanted, after)
  }
}

pub fn applied(before: Version, change: Change) -> Version {
  claim if succeeds and change is :on_selected(wanted) {
    before.cursor is some(cursor)
      and is_made(before.design, cursor, wanted, result.design.drawing.entities)
  }

  // A new type reaches every column that comes from the same field as the selected one.
  claim if succeeds and change is :on_selected(:retype(sql_type)) {
    before.cursor is some(cursor)
      and selected_column(before.design, cursor) is some(selected)
      and every table in result.design.schema.tables {
        every column in table.columns {
          if column.origin == selected.origin { column.sql_type == sql_type }
        }
      }
  }

  // Drawing a line never costs a field.
  claim if succeeds and change is :on_selected(:connect(child, kind)) and kind is not :linking {
    before.design.drawing.entities.get(child) is some(entity)
      and takeover.keeps_fields(entity, child, result.design.schema)
  }

  var drawn = copy before.design.drawing
  selected: (Size, Member?)? = match change {
    :add_table(name, corner) => {
      added = drawn.add_entity(name)
      design.place(edit drawn, added, corner)
      (added, none)
    }
    :on_selected(wanted) =>
      make(edit drawn, before.design, before.cursor else fail Misuse.no_table, wanted)
  }

  after = Design.of(drawn)
  cursor = selected.map(((entity, member)) => selection.cursor_at(after, entity, member))
  Version { design: Frozen.of(after), cursor }
}

// Changes `drawn`, which starts as the drawing of `source`, and returns the entity to select, with
// its member unless that's the title.
fn make(edit drawn: Drawing, source: Design, cursor: Cursor, wanted: Edit) -> (Size, Member?)? {
  proved require drawn == source.drawing
  claim if succeeds { is_made(source, cursor, wanted, drawn.entities) }
  claim if succeeds
      and wanted is :connect(child, kind)
      and kind is not :linking
      and schema.derive(drawn.entities) returns after {
    source.drawing.entities.get(child) is some(entity)
      and takeover.keeps_fields(entity, child, after)
  }

  (at, member) = (cursor.entity, cursor.member(source))
  match wanted {
    :add_fields(added) => {
      for (name, sql_type) in added { drawn.entities[at].fields.push(Field { name, sql_type }) }
      return (at, :field(drawn.entities[at].fields.size - 1))
    }
    :rename(name) => rename(edit drawn.entities[at], member, name)
    :retype(sql_type) => {
      origin = source.schema.tables[at].columns[cursor.row else fail Misuse.no_field].origin
      drawn.entities[origin.entity].fields[origin.field].sql_type = sql_type
    }
    :toggle_key => toggle_key(edit drawn.entities[at], row_member(member))
    :toggle_optional => toggle_optional(edit drawn.entities[at], row_member(member))
    :toggle_unique(members) => drawn.entities[at].toggle_unique(members)
    :set_default(value) => drawn.entities[at].fields[field_for_default(member)].default = value
    :step_delete_rule => step_delete_rule(edit drawn.entities[at], member)
    :connect(other, :linking) => return (link(edit drawn, source.boxes, at, other), none)
    :connect(child, kind) => {
      // The first row of a table that refers to itself has nothing to refer to.
      usable: LineKind = if child == at and kind is :required { :optional } else { kind }
      return (child, :line(takeover.draw_line(edit drawn, source.schema, at, child, usable)))
    }
    :delete => return delete(edit drawn, at, member)
    :move_box(direction) => design.place(edit drawn, at, moved_corner(source.boxes, at, direction))
    :move_field(direction) =>
      return (at, move_field(edit drawn.entities[at], row_member(member), direction))
  }

  (at, member)
}

// Refuses an edit that makes no sense on a title.
fn row_member(selected: Member?) -> Member { selected else fail Misuse.no_field }

fn rename(edit entity: Entity, member: Member?, name: Name?) {
  match member {
    none if name is none and not entity.is_linking() => fail Misuse.no_name
    none => entity.name = name
    some(:field(at)) => entity.fields[at].name = name else fail Misuse.no_name
    some(:line(at)) => entity.lines[at].role = name
  }
}

fn toggle_key(edit entity: Entity, member: Member) {
  match member {
    :field(at) => entity.fields[at].kind = if entity.fields[at].kind is :key {
      :required
    } else {
      :key
    }
    :line(at) => entity.lines[at].kind = match entity.lines[at].kind {
      :linking => fail Misuse.linking_key
      :identifying => :required
      :required | :optional => :identifying
    }
  }
}

fn toggle_optional(edit entity: Entity, member: Member) {
  match member {
    :field(at) => entity.fields[at].kind = match entity.fields[at].kind {
      :key => fail Misuse.optional_key
      :required => :optional
      :optional => :required
    }
    :line(at) => entity.lines[at].kind = match entity.lines[at].kind {
      :linking | :identifying => fail Misuse.optional_key
      :required => :optional
      :optional => :required
    }
  }
}

// Returns the position of the selected field, if it's one that can have a default.
pub fn field_for_default(member: Member?) -> Size {
  match row_member(member) {
    :field(at) => at
    :line(_) => fail Misuse.carried_default
  }
}

fn step_delete_rule(edit entity: Entity, member: Member?) {
  some(:line(at)) = member else fail Misuse.no_line
  edit line = entity.lines[at]
  line.on_delete = match line.on_delete {
    :refuse => :cascade
    :cascade if line.kind is :optional => :set_null
    :cascade | :set_null => :refuse
  }
}

// Adds a linking table, as near as it fits to halfway between its ends.
fn link(edit drawn: Drawing, boxes: [Rect], first: Size, second: Size) -> Size {
  (a, b) = (boxes[first].center(), boxes[second].center())
  wanted = Rect { ..new_box, x: new_box.x + (a.x + b.x) / 2, y: new_box.y + (a.y + b.y) / 2 }
  added = drawn.add_many_to_many(first, second)
  design.place(edit drawn, added, layout.nearest_gap(wanted, boxes).at(2, 1))
  added
}

// Deleting a carried field deletes its line, and for a many-to-many line that's the linking table.
fn delete(edit drawn: Drawing, at: Size, member: Member?) -> (Size, Member?)? {
  match member {
    some(:field(position)) => drawn.entities[at].remove(:field(position))
    some(:line(position)) if drawn.entities[at].lines[position].kind is not :linking => {
      drawn.entities[at].remove(:line(position))
    }
    none | some(:line(_)) => {
      drawn.remove_entity(at)
      return if drawn.entities.is_empty() { none } else { (max(at - 1, 0), none) }
    }
  }

  (at, none)
}

// A box that meets others jumps over them.
fn moved_corner(boxes: [Rect], at: Size, direction: Direction) -> Point {
  box = boxes[at]
  stepped = Rect { ..box, x: box.x + layout.row_weight * direction.dx, y: box.y + direction.dy }
  layout.slide(stepped, direction, boxes.filter(other => other != box)).at(0, 0)
}

// Swaps a field with the next one that way. Keys are listed first, so they only swap with keys.
fn move_field(edit entity: Entity, member: Member, direction: Direction) -> Member {
  :field(at) = member else fail Misuse.carried_field
  is_key = entity.fields[at].kind is :key
  other = if direction is :up {
    entity.fields[..at].find_last_where(field => (field.kind is :key) == is_key)
  } else {
    entity.fields[at + 1..].find_where(field => (field.kind is :key) == is_key).map(n => at + 1 + n)
  }

  to = other else return member
  entity.swap_fields(at, to)
  :field(to)
}
