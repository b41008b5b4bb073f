// Drawings that several modules' tests share.
import random
import ./defaults { Default }
import ./drawing { DeleteRule, Drawing, Entity, Field, FieldKind, Line, LineKind, Member }
import ./names { Name }
import ./schema
import ./sql_type { SqlType }

pub fn field(name: Name, spelling: Str, kind: FieldKind = :required) -> Field {
  Field { name, sql_type: sql_type.parse(spelling) else panic("no such type"), kind }
}

// Returns entities with these names, and a line for each (parent, child, kind).
pub fn drawn(entity_names: [Name], lines: [(Size, Size, LineKind)] = []) -> Drawing {
  var result = Drawing { entities: [] }
  for name in entity_names { _ = result.add_entity(name) }
  for (parent, child, kind) in lines {
    if kind is :linking {
      _ = result.add_many_to_many(parent, child)
    } else {
      _ = result.add_line(parent, child, kind)
    }
  }

  result
}

// Customers place orders, whose numbered lines are each for a product. Products have tags.
pub fn shop() -> Drawing {
  var result = drawn(
    ["customer", "order", "line", "product", "tag"],
    [(0, 1, :required), (1, 2, :identifying), (3, 2, :optional), (3, 4, :linking)],
  )
  result.entities[0].fields.push(field("email", "varchar(80)", :optional))
  result.entities[2].fields = [field("quantity", "integer"), field("number", "smallint", :key)]
  result
}

// Few entities and few names, so that generated lines often form loops and names often clash.
pub type Pick = Int where 0 <= it < 6
pub type Word = a | b | id | a_id | b_id | a_b
pub type Stroke = line(Pick, Pick, LineKind) | field(Pick, Word, SqlType, FieldKind)

pub fn five_entities() -> Drawing { drawn(["a", "b", "a_b", "order", "e"]) }

// Returns the drawing with one more line or field, whether or not that's allowed.
pub fn with_stroke(before: Drawing, stroke: Stroke) -> Drawing {
  var after = copy before
  count = before.entities.size
  match stroke {
    :line(first, second, :linking) => _ = after.add_many_to_many(first % count, second % count)
    :line(parent, child, kind) => _ = after.add_line(parent % count, child % count, kind)
    :field(at, word, chosen, kind) => {
      after.entities[at % count].fields.push(Field { name: word.name, sql_type: chosen, kind })
    }
  }

  after
}

fn is_valid(picture: Drawing) -> Bool {
  _ = schema.derive(picture.entities) catch _ { return false }
  true
}

// Returns a valid drawing, by leaving out the strokes that are refused.
pub fn generated(strokes: [Stroke]) -> Drawing {
  var result = five_entities()
  for stroke in strokes.first_items(25) {
    next = with_stroke(result, stroke)
    if is_valid(next) { result = next }
  }

  result
}

// A default goes to the last of a table's fields that takes it, since few do.
pub type Rule =
  | unique(Pick, Pick, List<Pick>)
  | default(Pick, Default)
  | on_delete(Pick, Pick, DeleteRule)

pub fn members_of(entity: Entity) -> List<Member> {
  List<Member>.filled_by(entity.fields.size, at => :field(at))
    + List<Member>.filled_by(entity.lines.size, at => :line(at))
}

fn with_rule(before: Drawing, rule: Rule) -> Drawing? {
  var after = copy before
  match rule {
    :unique(at, first, more) => {
      edit entity = after.entities[at % after.entities.size]
      all = members_of(entity)
      picks = [first] + more.first_items(2)
      entity.unique_sets.push(Set.of(picks.map(pick => all[pick % all.size])).keys())
    }
    :default(at, value) => {
      edit fields = after.entities[at % after.entities.size].fields
      fields[try fields.find_last_where(each => value.fits(each.sql_type))].default = value
    }
    :on_delete(at, position, chosen) => {
      edit lines = after.entities[at % after.entities.size].lines
      if lines.is_empty() { return none }
      lines[position % lines.size].on_delete = chosen
    }
  }

  after
}

// Returns a valid drawing, by leaving out the rules that are refused.
pub fn ruled(take picture: Drawing, rules: [Rule]) -> Drawing {
  for rule in rules.first_items(25) {
    next = with_rule(picture, rule) else continue
    if is_valid(next) { picture = next }
  }

  picture
}

// Like `generated`, with the first boxes at these corners.
pub fn scattered(strokes: [Stroke], corners: [(i8, i8)]) -> Drawing {
  var result = generated(strokes)
  for at, (x, y) in corners.first_items(result.entities.size) {
    (result.entities[at].x, result.entities[at].y) = (x, y / 4)
  }

  result
}

// Eight tables, pushed together on one screen, with lines between them at random.
pub fn crowded(seed: u64, line_count: Size = 11) -> Drawing {
  var rng = random.new(seed), picture = drawn(List<Name>.filled_by(8, at => "t{at}"))
  for edit entity in picture.entities {
    (entity.x, entity.y) = (rng.below(70), rng.below(14))
    for number in 0..rng.below(4) { entity.fields.push(field("f{number}", "text")) }
  }

  for _ in 0..line_count {
    (parent, child) = (rng.below(8), rng.below(8))
    is_identifying = parent < child and rng.chance(0.3)
    _ = picture.add_line(parent, child, if is_identifying { :identifying } else { :required })
  }

  picture
}

// Returns the tables a, b and c after `count` calls of `add`, leaving out what's refused.
fn grown(count: Size, add: fn(edit Drawing, Size)) -> Drawing {
  var picture = drawn(["a", "b", "c"])
  for step in 0..count {
    var next = copy picture
    add(edit next, step)
    if is_valid(next) { picture = next }
  }

  picture
}

// Mostly typed fields, whose names clash with those that a new line would carry.
pub fn clashing_fields(edit rng: random.Rng) -> Drawing {
  pool: List<Name> = [
    "a_id", "a_id", "b_id", "b_id", "c_id", "a_id_2", "b_id_2", "id_2", "parent_id",
  ]
  kinds: List<FieldKind> = [:key, :required, :required, :optional, :optional, :optional]
  count = rng.below(30)
  grown(count, (edit next, _) => {
    edit entity = next.entities[rng.below(3)]
    members = members_of(entity)
    match rng.below(8) {
      0 => entity.lines.push(Line { parent: rng.below(3), kind: LineKind.all[rng.below(3)] })
      1 => entity.toggle_unique(List.filled_by(2, _ => members[rng.below(members.size)]))
      else => entity.fields.push(Field {
        ..field(pool[rng.below(pool.size)], "text", kinds[rng.below(kinds.size)]),
        default: if rng.chance(0.1) { :text("x") } else { none },
      })
    }
  })
}

pub fn clashing_name(edit rng: random.Rng) -> Name {
  pool: List<Name> = ["a", "b", "id", "a_id", "a_id_2", "b_id", "b_id_2", "c_id"]
  pool[rng.below(pool.size)]
}

// Mostly lines, whose carried names clash with each other. Each typed field has a type of its own.
pub fn clashing_lines(edit rng: random.Rng) -> Drawing {
  count = rng.below(16)
  grown(count, (edit next, step) => {
    (parent, child) = (rng.below(next.entities.size), rng.below(next.entities.size))
    name = clashing_name(edit rng)
    match rng.below(8) {
      0 => _ = next.add_many_to_many(parent, child)
      1 => next.entities[child].lines.push(Line { parent, kind: :required, role: name })
      2 | 3 => next.entities[child].fields.push(
        field(name, "char({step + 1})", FieldKind.all[rng.below(3)])
      )
      else => _ = next.add_line(parent, child, LineKind.all[rng.below(3)])
    }
  })
}

// Four tables side by side, with more lines than there's room for if they're close.
pub fn four_in_a_row(xs: [Int]) -> Drawing {
  var picture = drawn(
    ["a", "b", "c", "d"],
    [
      (3, 0, :required),
      (1, 0, :required),
      (2, 0, :identifying),
      (0, 1, :identifying),
      (0, 1, :required),
      (0, 1, :required),
      (2, 1, :identifying),
    ],
  )
  for at, x in xs { picture.entities[at].x = x }
  picture
}

// Returns whether lines that pass `follows` lead from a parent, `from`, down to `to`, in no steps
// or more. It's slow and plain, to check the program's own searches.
pub fn leads_to(picture: Drawing, from: Size, to: Size, follows: fn(LineKind) -> Bool) -> Bool {
  var reached = Set.of([from])
  for _ in picture.entities {
    for child, entity in picture.entities {
      if entity.lines.any(line => follows(line.kind) and reached.has(line.parent)) {
        reached.add(child)
      }
    }
  }

  reached.has(to)
}

// Says from the drawing alone whether a line is all of a unique set, or all of its table's key.
pub fn is_one_to_one(entity: Entity, position: Size) -> Bool {
  key = members_of(entity).filter(member => match member {
    :field(at) => entity.fields[at].kind is :key
    :line(at) => entity.lines[at].kind is :identifying | :linking
  })

  (entity.unique_sets + [key]).any(set => set is [:line(only)] and only == position)
}

// The shop in two columns, with refunds of its lines, and customers who refer each other.
pub fn placed_shop() -> Drawing {
  var picture = shop()
  _ = picture.add_line(2, picture.add_entity("refund"), :required)
  _ = picture.add_line(0, 0, :optional)
  for at, (x, y) in [(0, 0), (40, 0), (40, 7), (0, 7), (0, 17), (0, 12), (40, 15)] {
    (picture.entities[at].x, picture.entities[at].y) = (x, y)
  }

  picture
}

// The shop, where no rule can get by with a table's first field or line: keys come after other
// fields, and tables have several lines, some from the same parent and some on loops.
pub fn tangled_shop() -> Drawing {
  var picture = placed_shop()
  picture.entities[3].fields.insert(0, field("title", "text"))
  picture.entities[3].fields.push(field("weight", "real", :optional))
  picture.entities[3].fields.push(field("size", "char(2)", :key))
  _ = picture.add_line(0, 1, :optional)
  _ = picture.add_line(1, 0, :required)
  _ = picture.add_line(0, 5, :required)
  _ = picture.add_many_to_many(5, 6)
  picture.entities[1].lines[1].role = "payer"
  picture
}

// The tangled shop, where each field and line is unique both alone and with the next of its table.
pub fn unique_shop() -> Drawing {
  var picture = tangled_shop()
  for edit entity in picture.entities {
    members = members_of(entity)
    for at, member in members {
      entity.unique_sets.push([member])
      if members.get(at + 1) is some(next) { entity.unique_sets.push([next, member]) }
    }
  }

  picture
}

// Orders with every kind of rule, and some rows that have several.
pub fn ruled_orders() -> Drawing {
  var picture = drawn(["coupon", "order"], [(0, 1, :optional), (1, 1, :required)])
  picture.entities[0].fields[0].default = :auto
  edit order = picture.entities[1]
  order.x = 38
  order.fields.push(Field {
    ..field("note", "text"),
    default: :text("it's <né> & far too long to show"),
  })

  (order.lines[0].on_delete, order.lines[1].on_delete) = (:set_null, :cascade)
  order.unique_sets = [[:line(0)], [:field(1), :line(0)]]
  picture
}

// Lists a table's columns, with a ? after an optional one, and a carried one in brackets.
pub fn columns(picture: Drawing, at: Size) -> Text {
  schema.derive(picture.entities).tables[at].columns
    .map(column => {
      name = if column.is_optional { "{column.name}?" } else { "{column.name}" }
      if column.line is none { name } else { "[{name}]" }
    })
    .join(" ")
}
