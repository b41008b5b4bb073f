import ./drawing { Drawing }
import ./samples { drawn, field, shop }

// Describes each table, with a * after a key's column and a ? after an optional one.
fn described(picture: Drawing) -> List<Text> {
  derive(picture.entities).tables.map(table => {
    columns = List.filled_by(table.columns.size, at => {
      column = table.columns[at]
      "{column.name}{if at < table.key_size { "*" } else if column.is_optional { "?" } else { "" }}"
    })

    "{table.name}: {columns.join(" ")}"
  })
}

test "keys are carried along the lines, and into a linking table" {
  expect described(shop()) == [
    "customer: id* email?",
    "order: id* customer_id",
    "line: order_id* number* quantity product_id?",
    "product: id*",
    "tag: id*",
    "product_tag: product_id* tag_id*",
  ]
}

test "a key's type reaches the end of a long chain, drawn in either direction" {
  is_forward = each(true, false)
  var picture = drawn(List<Name>.filled_by(200, at => "t{at}"))
  for at in 1..200 {
    (parent, child) = if is_forward { (at - 1, at) } else { (200 - at, 199 - at) }
    _ = picture.add_line(parent, child, :identifying)
    picture.entities[child].fields.clear()
  }

  picture.entities[if is_forward { 0 } else { 199 }].fields = [field("code", "uuid", :key)]
  for table in derive(picture.entities).tables {
    expect table.columns.map(column => "{column.sql_type}") == ["uuid"]
  }
}

test "an ordinary line carries a whole inherited key, and passes none of it on" {
  picture =
    drawn(["a", "b", "c", "d"], [(0, 1, :identifying), (1, 2, :required), (2, 3, :required)])
  expect described(picture)[2..] == ["c: id* a_id b_id", "d: id* c_id"]
}

test "a loop of identifying lines is refused, and named in the direction of its lines" {
  ring = drawn(["a", "b", "c"], [(0, 1, :identifying), (1, 2, :identifying), (2, 0, :identifying)])
  expect derive(ring.entities) fails Problem.identity_loop(["a", "b", "c", "a"])
  expect derive(drawn(["a"], [(0, 0, :identifying)]).entities) fails Problem.identity_loop([
    "a", "a",
  ])

  through_link = drawn(["a", "b"], [(0, 1, :linking), (2, 0, :identifying)])
  expect derive(through_link.entities) fails Problem.identity_loop(["a", "a_b", "a"])
}

test "other loops are allowed" {
  picture = drawn(["a", "b"], [(0, 1, :identifying), (1, 0, :optional), (0, 0, :optional)])
  expect described(picture) == ["a: id* a_id? b_id? parent_id?", "b: a_id* id*"]
}

test "a carried name gives way to a typed one, and a role replaces the parent's name" {
  var picture = drawn(["city", "trip"], [(0, 1, :required), (0, 1, :required), (0, 0, :linking)])
  picture.entities[1].fields.push(field("city_id", "text"))
  picture.entities[1].lines[1].role = "destination"
  expect described(picture)[1..]
    == ["trip: id* city_id city_id_2 destination_id", "city_city: city_id* other_id*"]
}

test "a linking table's name gives way to a typed one" {
  var picture = drawn(["a", "b"], [(0, 1, :linking)])
  _ = picture.add_entity("a_b")
  expect described(picture)[2..] == ["a_b_2: a_id* b_id*", "a_b: id*"]
}

test "what a database couldn't create is refused" {
  expect derive(drawn(["a", "a"]).entities) fails Problem.duplicate_table("a")
  expect derive(
    drawn([each("pg_class", "sqlite_master", "a_pkey")]).entities
  ) fails Problem.reserved_name(_)

  var picture = drawn(["a"])
  picture.entities[0].fields.push(field("id", "text"))
  expect derive(picture.entities) fails Problem.duplicate_field("a", "id")
  for kept in ["tableoid", "xmin", "xmax", "cmin", "cmax", "ctid"] {
    picture.entities[0].fields = [field(kept, "real", :key)]
    expect derive(picture.entities) fails Problem.reserved_name(name) and name == kept
  }

  picture.entities[0].fields = [field("note", "text")]
  expect derive(picture.entities) fails Problem.no_key("a")
}

test "a linking table isn't given a name that databases keep" {
  picture = drawn(each(["pg", "a"], ["a", "pkey"]), [(0, 1, :linking)])
  expect derive(picture.entities) fails Problem.reserved_name(_)
}

test "a key that doubles at each step is stopped as soon as it's too wide" {
  var picture = drawn(List<Name>.filled_by(100, at => "t{at}"))
  for at in 1..100 {
    picture.entities[at].fields.clear()
    for _ in 0..2 { _ = picture.add_line(at - 1, at, :identifying) }
  }

  expect derive(picture.entities[..6]).tables[5].key_size == 32
  expect derive(picture.entities) fails Problem.wide_key("t6", 32)
}

test "a table can have 1,600 columns, counting those that are carried" {
  var picture = drawn(["a"])
  for at in 1..1600 { picture.entities[0].fields.push(field("f{at}", "text")) }
  expect derive(picture.entities).tables[0].columns.size == 1600

  _ = picture.add_line(0, 0, :optional)
  expect derive(picture.entities) fails Problem.wide_table("a", 1600)
}

test "a unique set can have 32 columns, however it would get more" {
  var picture = drawn(["a", "b"], [(0, 1, :required)])
  for at in 1..31 {
    picture.entities[0].fields.push(field("f{at}", "text", :key))
  }

  picture.entities[1].fields.push(field("note", "text"))
  picture.entities[1].unique_sets = [[:line(0), :field(0)]]
  expect derive(picture.entities).tables[1].unique_sets[0].size == 32

  if each(true, false) {
    picture.entities[0].fields.push(field("more", "text", :key))
  } else {
    picture.entities[1].unique_sets[0].push(:field(1))
  }

  expect derive(picture.entities) fails Problem.wide_set("b", 32)
}

test "a line is refused for a loop just when it would close a loop of identity" (
  strokes: List<samples.Stroke>,
  first: samples.Pick,
  second: samples.Pick,
  is_identifying: Bool,
) {
  var picture = samples.generated(strokes)
  (parent, child) = (first % picture.entities.size, second % picture.entities.size)
  closes_loop = is_identifying
    and samples.leads_to(picture, child, parent, kind => kind is :identifying | :linking)

  _ = picture.add_line(parent, child, if is_identifying { :identifying } else { :required })
  _ = derive(picture.entities) catch e {
    expect if closes_loop { e is :identity_loop(_) } else { e is :wide_key(_, _) }
    return
  }

  expect not closes_loop
}

test "every typed field is a column, and is in the key if it's marked so" (
  strokes: List<samples.Stroke>,
) {
  picture = samples.generated(strokes)
  for at, table in derive(picture.entities).tables {
    for own in picture.entities[at].fields {
      position = table.columns.find_where(column => column.name == own.name) else panic("it's lost")
      expect table.columns[position].sql_type == own.sql_type
      expect (position < table.key_size) == (own.kind is :key)
      expect table.columns[position].is_optional == (own.kind is :optional)
    }
  }
}
