import random
import ./drawing { DeleteRule, Line, Member }
import ./problem { Problem }
import ./samples { Rule, Stroke }
import ./schema

// The shop, with a column selected, or the table's title if `column` is "".
fn shop_at(table: Str, column: Str = "") -> Version {
  made = Design.of(samples.placed_shop())
  entity = made.schema.tables.find_where(each => each.name == table) else panic("no such table")
  row = made.schema.tables[entity].columns.find_where(each => each.name == column)
  Version { design: Frozen.of(made), cursor: Cursor { entity, row } }
}

fn Version.after(self, wanted: Edit) -> Version { applied(self, :on_selected(wanted)) }
fn Version.table_names(self) -> Text { @design.schema.tables.map(table => table.name).join(" ") }

// Describes the selected table, with the selected row in brackets.
fn Version.shown(self) -> Text {
  cursor = @cursor else return ""
  table = @design.schema.tables[cursor.entity]
  rows = List<Text>.filled_by(table.columns.size, at => {
    column = table.columns[at]
    row = "{layout.badge(table, at)} {column.name} {layout.type_label(column)}"
    if cursor.row == at { "[{row.trim()}]" } else { "{row.trim()}" }
  })

  "{table.name}: {rows.join(", ")}"
}

test "a key's type is changed from its own row or from any that it's carried to" {
  before = each(shop_at("order", "id"), shop_at("line", "order_id"), shop_at("refund", "order_id"))
  tables = before.after(:retype(:simple(:uuid))).design.schema.tables
  counts = tables.map(table => table.columns.count(column => column.sql_type == :simple(:uuid)))
  expect counts == [0, 1, 1, 0, 0, 0, 1]
}

test "a field that joins the key stays selected, and is carried on" {
  after = shop_at("order", "customer_id").after(:toggle_key)
  expect after.shown() == "order: [PF customer_id integer], PK id integer"
  expect after.design.schema.tables[6].columns.any(column => column.name == "customer_id")
  expect after.after(:toggle_key).shown() == shop_at("order", "customer_id").shown()
}

test "a line that's made identifying can't close a loop either" {
  looped = shop_at("line").after(:connect(1, :required))
  expect looped.after(:toggle_key) fails Problem.identity_loop(_)
  expect shop_at("line").after(:connect(1, :identifying)) fails Problem.identity_loop(_)
}

test "a line from a table to itself starts optional, and can be given a role" {
  after = shop_at("tag").after(:connect(4, :required)).after(:rename("broader"))
  expect after.shown() == "tag: PK id integer, [FK broader_id integer?]"
  expect after.after(:toggle_optional).shown() == "tag: PK id integer, [FK broader_id integer]"
}

test "a linking table is added without moving the others, and can have fields" {
  before = shop_at("customer")
  after = before.after(:connect(3, :linking)).after(:add_fields([("liked", :simple(:date))]))
  expect after.shown()
    == "customer_product: PF customer_id integer, PF product_id integer, [liked date]"
  expect after.design.boxes[..7] == before.design.boxes
}

test "a linking table is called after its ends unless it has been named" {
  expect shop_at("tag").after(:rename("label")).table_names().contains("product_label")

  named = shop_at("product_tag").after(:rename("tagging"))
  expect named.shown().starts_with("tagging:")
  expect named.after(:rename(none)).shown().starts_with("product_tag:")
}

test "deleting takes a field, a line or a table, by what's selected" {
  expect shop_at("line", "quantity").after(:delete).shown()
    == "line: PF order_id integer, PK number smallint, FK product_id integer?"
  expect shop_at("refund", "line_number").after(:delete).shown() == "refund: PK id integer"
  expect shop_at("product_tag", "tag_id").after(:delete).table_names()
    == "customer order line product tag refund"
  expect shop_at("tag").after(:delete).table_names() == "customer order line product refund"
}

test "a box moves a step, or jumps over one in its way" {
  expect shop_at("order").after(:move_box(:right)).design.boxes[1].x == 42
  expect shop_at("product_tag").after(:move_box(:down)).design.boxes[5].y == 21
}

test "a field moves among those of its own kind" {
  added = shop_at("line").after(:add_fields([("note", :simple(:text))]))
  moved = added.after(:move_field(:up))
  expect moved.shown().contains("PK number smallint, [note text], quantity integer")
  expect moved.after(:move_field(:up)).shown() == moved.shown()
  expect moved.after(:move_field(:down)).shown() == added.shown()
}

test "each half of a many-to-many line has its own delete rule" {
  after = shop_at("product_tag", "tag_id").after(:step_delete_rule)
  expect after.design.drawing.entities[5].lines.map(line => line.on_delete) == [:refuse, :cascade]
}

test "what makes no sense is refused" {
  expect shop_at("tag", "id").after(each(:delete, :toggle_key)) fails Problem.no_key("tag")
  expect shop_at("tag").after(each(:toggle_key, :retype(:char(1)))) fails Misuse.no_field
  expect shop_at("tag", each("", "id")).after(:rename(none)) fails Misuse.no_name
  expect shop_at("line", each("order_id", "number"))
    .after(:toggle_optional) fails Misuse.optional_key
  expect shop_at("product_tag", "tag_id").after(:toggle_key) fails Misuse.linking_key
  expect shop_at("tag", each("", "id")).after(:step_delete_rule) fails Misuse.no_line
}

// A plain model of the edits, written from help.txt. It finds what a row stands for by its name and
// its place, and doesn't use `Cursor.member` or a column's origin.

fn without_places(picture: Drawing) -> List<Entity> {
  picture.entities.map(entity => Entity { ..entity, x: 0, y: 0 })
}

// Follows a row back along its lines, to the entity and the field that a person typed.
fn typed_field(made: Design, at: Size, row: Size) -> (Size, Size) {
  (entity, columns) = (made.drawing.entities[at], made.schema.tables[at].columns)
  if columns[row].line is some(position) {
    key_row = columns[..row].count(column => column.line == position)
    return typed_field(made, entity.lines[position].parent, key_row)
  }

  (at, entity.fields.find_where(field => field.name == columns[row].name) else panic("no field"))
}

fn goes_with(picture: Drawing, at: Size, deleted: Size) -> Bool {
  at == deleted or picture.entities[at].lines.any(line => {
    line.kind is :linking and goes_with(picture, line.parent, deleted)
  })
}

// `origins` says what each of an entity's fields and lines was, when its sets were chosen.
fn with_sets_following(entity: Entity, origins: [Member]) -> Entity {
  now = samples.members_of(entity)
  unique_sets = entity.unique_sets
    .filter(set => set.all(member => origins.has(member)))
    .map(set => set.filter_map(member => now[try origins.find(member)]))
  Entity { ..entity, unique_sets }
}

// After a deletion or a move, a field is known by its name.
fn origins_of(before: Entity, after: Entity, deleted_line: Size?) -> List<Member> {
  fields: List<Member> = after.fields.filter_map(field => {
    :field(try before.fields.find_where(each => each.name == field.name))
  })

  fields + samples.members_of(before).filter(member => member is :line(at) and at != deleted_line)
}

fn without_table(picture: Drawing, deleted: Size) -> Drawing {
  kept = List<Size>
    .filled_by(picture.entities.size, at => at)
    .filter(at => not goes_with(picture, at, deleted))
  Drawing {
    entities: kept.map(at => {
      entity = picture.entities[at]
      lines = entity.lines.filter_map(line => Line { ..line, parent: try kept.find(line.parent) })
      left = samples.members_of(entity).filter(member => {
        if member is :line(position) { kept.has(entity.lines[position].parent) } else { true }
      })

      with_sets_following(Entity { ..entity, lines }, left)
    }),
  }
}

// Returns the names of a line's fields before any number is added. The samples' typed names are
// short.
fn plain_names(made: Design, child: Size, line: Line) -> List<Text> {
  parent = made.schema.tables[line.parent]
  prefix = line.role else if line.parent == child { "parent" } else { parent.name }
  parent.key().map(column => {
    is_inherited = column.line is not none and line.role is none and line.parent != child
    is_kept = is_inherited or column.name.starts_with("{prefix}_")
    if is_kept { "{column.name}" } else { "{prefix}_{column.name}" }
  })
}

// Names the carried fields one by one, the key's first, and returns the typed fields that a new
// line takes over, apart from those in `spared`. One that an earlier field had to avoid stays
// typed.
fn taken_over(made: Design, child: Size, new_line: Line, spared: [Member]) -> List<Member> {
  entity = made.drawing.entities[child]
  var used = Set.of(entity.fields.map(field => "{field.name}"))
  var avoided = Set.of(entity.lines.flat_map(line => plain_names(made, child, line)))
  var taken = List<Member>()
  earlier = entity.lines
    .sorted_by(line => not line.kind.is_identifying)
    .filter(line => line.kind.is_identifying or not new_line.kind.is_identifying)
  for turn, line in earlier + [new_line] {
    for name in plain_names(made, child, line) {
      if turn == earlier.size
          and entity.fields.find_where(field => field.name == name) is some(at)
          and entity.fields[at].kind is not :key
          and entity.fields[at].default is none
          and not (avoided.has(name) or spared.has(:field(at))) {
        taken.push(:field(at))
        avoided.add(name)
        continue
      }

      var given = copy name, number = 1
      while used.has(given) {
        avoided.add(given)
        number += 1
        given = "{name}_{number}"
      }

      used.add(given)
    }
  }

  taken
}

fn with_new_line(made: Design, child: Size, take line: Line) -> Entity {
  before = made.drawing.entities[child]
  width = made.schema.tables[line.parent].key_size
  var taken = taken_over(made, child, line, [])
  if before.unique_sets.any(set => 0 < taken.count(member => set.has(member)) < width) {
    taken = taken_over(made, child, line, before.unique_sets.flat_map(set => set))
  }

  kinds =
    taken.filter_map(member => if member is :field(at) { before.fields[at].kind } else { none })
  if line.kind is :required and Set.of(kinds).keys() == [:optional] { line.kind = :optional }

  added = Member.line(before.lines.size)
  left = samples.members_of(before).filter(member => not taken.has(member))
  after = Entity {
    ..before,
    fields: left.filter_map(member => if member is :field(at) { before.fields[at] } else { none }),
    lines: before.lines + [line],
    unique_sets: before.unique_sets.map(set => {
      Set.of(set.map(member => if taken.has(member) { added } else { member })).keys()
    }),
  }

  with_sets_following(after, left + [added])
}

// Returns the drawing after an edit, or none if the edit makes no sense for what's selected.
fn modeled(made: Design, cursor: Cursor, wanted: Edit) -> Drawing? {
  var picture = copy made.drawing
  at = cursor.entity
  line: Size? = if cursor.row is some(row) {
    made.schema.tables[at].columns[row].line
  } else {
    none
  }

  is_half_of_link = line is some(position) and picture.entities[at].lines[position].kind is :linking
  match wanted {
    :add_fields(added) =>
      picture.entities[at].fields += added.map(((name, sql_type)) => Field { name, sql_type })
    :retype(sql_type) => {
      (entity, field) = typed_field(made, at, try cursor.row)
      picture.entities[entity].fields[field].sql_type = sql_type
    }
    :connect(other, :linking) => {
      role: Name? = if other == at { "other" } else { none }
      lines = [Line { parent: at, kind: :linking }, Line { parent: other, kind: :linking, role }]
      picture.entities.push(Entity { name: none, lines })
    }
    :connect(other, :required) if other == at =>
      picture.entities[at] = with_new_line(made, at, Line { parent: at, kind: :optional })
    :connect(other, kind) =>
      picture.entities[other] = with_new_line(made, other, Line { parent: at, kind })
    :move_box(_) => {}
    :toggle_unique(members) => {
      (sets, chosen) = (made.drawing.entities[at].unique_sets, Set.of(members))
      others = sets.filter(set => Set.of(set) != chosen)
      picture.entities[at].unique_sets = if others == sets {
        sets + [chosen.keys()]
      } else {
        others
      }
    }
    :delete if cursor.row is none or is_half_of_link => return without_table(picture, at)
    :rename(name) if cursor.row is none => {
      if name is none and picture.entities[at].linked().is_empty() { return none }
      picture.entities[at].name = name
    }
    else => if line is some(position) {
      picture.entities[at].lines = try modeled_lines(picture.entities[at].lines, position, wanted)
    } else {
      (_, position) = typed_field(made, at, try cursor.row)
      picture.entities[at].fields =
        try modeled_fields(picture.entities[at].fields, position, wanted)
    }
  }

  if wanted is :delete | :move_field(_) {
    origins = origins_of(made.drawing.entities[at], picture.entities[at], line)
    picture.entities[at] = with_sets_following(picture.entities[at], origins)
  }

  picture
}

fn modeled_lines(take lines: List<Line>, at: Size, wanted: Edit) -> List<Line>? {
  match (wanted, lines[at].kind) {
    (:rename(role), _) => lines[at].role = role
    (:delete, _) => _ = lines.remove(at)
    (:toggle_key, :required | :optional) => lines[at].kind = :identifying
    (:toggle_key, :identifying) | (:toggle_optional, :optional) => lines[at].kind = :required
    (:toggle_optional, :required) => lines[at].kind = :optional
    (:step_delete_rule, kind) => {
      var cycle: List<DeleteRule> = [:refuse, :cascade]
      if kind is :optional { cycle.push(:set_null) }
      lines[at].on_delete = cycle[(1 + try cycle.find(lines[at].on_delete)) % cycle.size]
    }
    else => return none
  }

  lines
}

fn modeled_fields(take fields: List<Field>, at: Size, wanted: Edit) -> List<Field>? {
  match (wanted, fields[at].kind) {
    (:rename(some(name)), _) => fields[at].name = name
    (:delete, _) => _ = fields.remove(at)
    (:toggle_key, :required | :optional) => fields[at].kind = :key
    (:toggle_key, :key) | (:toggle_optional, :optional) => fields[at].kind = :required
    (:toggle_optional, :required) => fields[at].kind = :optional
    (:set_default(value), _) => fields[at].default = value
    (:move_field(direction), kind) => {
      peers = List<Size>
        .filled_by(fields.size, other => other)
        .filter(other => (fields[other].kind is :key) == (kind is :key))
      next = peers.count(other => other < at) + if direction is :up { -1 } else { 1 }
      fields.swap(at, peers.get(next) else at)
    }
    else => return none
  }

  fields
}

fn expect_as_modeled(made: Design, cursor: Cursor, wanted: Edit) {
  before = Version { design: Frozen.of(made), cursor }
  expected = modeled(made, cursor, wanted) else {
    expect before.after(wanted) fails Misuse(_)
    return
  }

  _ = schema.derive(expected.entities) catch problem {
    expect before.after(wanted) fails Problem(reason) and reason == problem
    return
  }

  expect without_places(before.after(wanted).design.drawing) == without_places(expected)
}

test "each edit changes what's selected and nothing else, on every row of a tangled diagram" {
  made = Design.of(each(samples.tangled_shop(), samples.unique_shop()))
  wanted: Edit = each(
    :retype(:simple(:uuid)),
    :rename("renamed"),
    :rename(none),
    :delete,
    :toggle_key,
    :toggle_optional,
    :toggle_unique([:field(0), :field(1), :field(0)]),
    :toggle_unique([:line(0), :field(0)]),
    :set_default(:auto),
    :step_delete_rule,
    :move_field(:up),
    :move_field(:down),
  )
  for entity, table in made.schema.tables {
    for row in -1..table.columns.size {
      expect_as_modeled(made, Cursor { entity, row: Size.of(row) }, wanted)
    }
  }
}

test "any edit of any diagram does what the model does" (
  strokes: List<Stroke>,
  rules: List<Rule>,
  table: u8,
  row: u8,
  wanted: Edit,
) {
  made = Design.of(samples.ruled(samples.generated(strokes), rules))
  tables = made.schema.tables
  entity = table % tables.size
  cursor = Cursor { entity, row: Size.of(row % (tables[entity].columns.size + 1) - 1) }
  expect_as_modeled(
    made,
    cursor,
    if wanted is :connect(other, kind) { :connect(other % tables.size, kind) } else { wanted },
  )
}

// Lists the typed fields that a set has, or the columns that they've become, by name.
fn typed_in_set(table: schema.Table, at: Size, typed: [Field]) -> Set<Name> {
  covered = table.unique_sets[at].map(row => table.columns[row].name)
  Set.of(covered.filter(name => typed.any(field => field.name == name)))
}

// Returns how many fields the line took over.
fn expect_no_harm(made: Design, parent: Size, child: Size, kind: LineKind) -> Size {
  before = Version { design: Frozen.of(made), cursor: Cursor { entity: parent } }
  after = (before.after(:connect(child, kind)) catch _ { return 0 }).design
  (typed, left) = (made.drawing.entities[child].fields, after.drawing.entities[child].fields)
  carried = after.schema.carried(child, made.drawing.entities[child].lines.size)
  expect typed.all(field => left.has(field) or carried.any(column => column.name == field.name))

  (was, now) = (made.schema.tables[child], after.schema.tables[child])
  expect now.unique_sets.size == was.unique_sets.size
  for at in 0..was.unique_sets.size {
    expect typed_in_set(now, at, typed) == typed_in_set(was, at, typed)

    // An identifying line changes a key, which other lines may then carry back.
    if kind is :required { expect now.unique_sets[at].size == was.unique_sets[at].size }
  }

  if kind is :required {
    expect was.columns.all(
      column => column.line is none
        or now.columns.any(other => (other.name, other.line) == (column.name, column.line))
    )
  }

  typed.size - left.size
}

test "where names clash, a line takes over what the model does, and harms no field or set" {
  set_time_limit(120s)
  var counts = List<Size>()
  for seed in 0..200 {
    var rng = random.new(u64(seed))
    made = Design.of(samples.clashing_fields(edit rng))
    for pair in 0..9 {
      for kind in [LineKind.required, LineKind.identifying] {
        expect_as_modeled(made, Cursor { entity: pair / 3 }, :connect(pair % 3, kind))
        counts.push(expect_no_harm(made, pair / 3, pair % 3, kind))
      }
    }
  }

  expect counts.count(count => count == 1) > 300 and counts.count(count => count > 1) > 30
}
