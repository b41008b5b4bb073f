import ./drawing { Field }
import ./driver { Driver, line_to_second }
import ./samples { columns, drawn, field }

fn Drawing.with_fields(take self, at: Size, fields: [Field]) -> Drawing {
  @entities[at].fields.extend(fields)
  self
}

fn Drawing.with_line(take self, parent: Size, child: Size, kind: LineKind = :required) -> Drawing {
  source = schema.derive(@entities)
  _ = draw_line(edit self, source, parent, child, kind)
  self
}

fn orders(fields: [Field]) -> Drawing { drawn(["customer", "order"]).with_fields(1, fields) }

// An item's key is order_id and id.
fn refunds(fields: [Field]) -> Drawing {
  drawn(["order", "item", "refund"], [(0, 1, :identifying)]).with_fields(2, fields)
}

test "a line starts optional just if it takes over something, and all of that was optional" {
  (order_id, item_id) = (field("order_id", "int", :optional), field("item_id", "int", :optional))
  (fields, expected): (List<Field>, Str) = each(
    ([field("note", "text", :optional)], "id note? [order_id] [item_id]"),
    ([item_id, field("note", "text")], "id note [order_id?] [item_id?]"),
    ([item_id, order_id], "id [order_id?] [item_id?]"),
    ([item_id, Field { ..order_id, kind: :required }], "id [order_id] [item_id]"),
    ([Field { ..item_id, default: :number("0") }], "id item_id? [order_id] [item_id_2]"),
    ([item_id, Field { ..order_id, kind: :key }], "id order_id [order_id_2?] [item_id?]"),
  )
  expect columns(refunds(fields).with_line(1, 2), 2) == expected
}

test "a field that made a line from another table take a number stays typed" {
  before =
    refunds([]).with_line(0, 2).with_fields(2, [field("order_id", "int"), field("item_id", "int")])
  expect columns(before.with_line(1, 2), 2) == "id order_id [order_id_2] [order_id_3] [item_id]"
  expect columns(before.with_line(1, 2, :identifying), 2)
    == "[order_id_2] [item_id] id order_id [order_id_3]"
}

test "a numbered name isn't the carried field's name" {
  before = orders([]).with_line(0, 1).with_fields(1, [field("customer_id_2", "int")])
  expect columns(before.with_line(0, 1), 1) == "id customer_id_2 [customer_id] [customer_id_3]"
}

test "a field stays typed if an earlier line would get its name" {
  var before = drawn(["customer", "order", "buyer"], [(0, 1, :required), (0, 1, :required)])
  before.entities[0].fields[0].name = "customer_id"
  before.entities[2].fields.clear()
  for _ in 0..2 { _ = before.add_line(0, 2, :identifying) }
  expect columns(
    before.with_fields(1, [field("customer_id_2", "text", :optional)]).with_line(2, 1),
    1,
  ) == "id customer_id_2? [customer_id] [customer_id_3] [customer_id_4] [customer_id_2_2]"
}

test "of two columns with one name, the first takes over, and the second gets nobody's name" {
  key = [field("customer_id", "int", :key), field("id_2", "uuid", :key)]
  before = orders([field("customer_id", "int"), field("customer_id_2", "uuid")]).with_fields(0, key)
  expect columns(before.with_line(0, 1), 1)
    == "id customer_id_2 [customer_id] [customer_id_3] [customer_id_2_2]"
}

test "a long name is taken over as it's cut short" {
  name = "{"c".repeat(61)}_i"
  before = drawn(["c".repeat(61), "order"]).with_fields(1, [field(name, "int")])
  expect columns(before.with_line(0, 1), 1) == "id [{name}]"
}

test "a linking table's field is taken over too" {
  before = drawn(["a", "b", "c"], [(0, 1, :linking)]).with_fields(3, [field("c_id", "int")])
  expect columns(before.with_line(2, 3), 3) == "[a_id] [b_id] [c_id]"
}

test "a changed key takes over nothing, even if a new line changed it" {
  before = drawn(["order", "item", "refund"], [(1, 2, :required)])
    .with_fields(1, [field("order_id", "int")])
    .with_fields(2, [field("order_id", "int")])
  expect columns(before.with_line(0, 1, :identifying), 2) == "id order_id [order_id_2] [item_id]"
}

test "a table that's full has room for a line that takes over" {
  others = List<Field>.filled_by(1598, at => field("f{at}", "text"))
  after = orders([field("customer_id", "int")] + others).with_line(0, 1)
  expect columns(after, 1).ends_with("f1597 [customer_id]")
}

// Lists the names of the columns in each of a table's unique sets.
fn Drawing.sets(self, at: Size) -> List<Text> {
  table = schema.derive(@entities).tables[at]
  table.unique_sets.map(rows => rows.map(row => table.columns[row].name).join(" "))
}

test "a unique field is still unique once it's taken over, and the other sets keep their fields" {
  var before = orders([field("customer_id", "int"), field("code", "text")])
  before.entities[1].unique_sets = [[:field(1)], [:field(2)], [:field(2), :field(1), :field(0)]]
  after = before.with_line(0, 1, each(:required, :identifying))
  expect columns(after, 1).contains("[customer_id]")
  expect after.sets(1) == ["customer_id", "code", "code customer_id id"]
  expect schema.derive(after.entities).is_one_to_one(1, 0)
}

test "a set never gains a column, so a field stays typed unless its sets have the whole line" {
  (order_id, item_id, id) = (Member.field(1), Member.field(2), Member.field(0))
  (sets, listed, covered): (List<List<Member>>, Str, List<Text>) = each(
    ([[item_id, id, order_id]], "id [order_id] [item_id]", ["order_id item_id id"]),
    ([[order_id]], "id order_id [order_id_2] [item_id]", ["order_id"]),
    (
      [[order_id, item_id], [item_id]],
      "id order_id item_id [order_id_2] [item_id_2]",
      ["order_id item_id", "item_id"],
    ),
  )
  var before = refunds([field("order_id", "int"), field("item_id", "int")])
  before.entities[2].unique_sets = sets
  after = before.with_line(1, 2)
  expect columns(after, 2) == listed and after.sets(2) == covered
}

test "a field stays typed if the other in its set has to" {
  var before = refunds([field("order_id", "int", :key), field("item_id", "int")])
  before.entities[2].unique_sets = [[:field(1), :field(2)]]
  expect columns(before.with_line(1, 2), 2) == "id order_id item_id [order_id_2] [item_id_2]"
}

// The rest draw their lines in the editor.

test "a line takes over the field that was typed for it, in one undo step" {
  var driver = Driver.new()
  driver.press("ncustomer\r\rnorder\rcustomer_id integer\rtotal numeric(8,2)\r\r")
  before = driver.script()
  expect driver.press(line_to_second).contains("Took over customer_id. Press u to undo.")
  after = driver.script()
  expect columns(driver.drawing(), 1) == "id total [customer_id]"
  expect after.contains(`"customer_id" integer NOT NULL`)
  expect after.contains(`FOREIGN KEY ("customer_id") REFERENCES "customer" ("id")`)

  driver.press("u")
  expect columns(driver.drawing(), 1) == "id customer_id total" and driver.script() == before
  driver.press("U")
  expect driver.script() == after
}

test "an optional field makes its line optional, and then follows its key's type" {
  var driver = Driver.new()
  driver.press("ncustomer\r\rjtuuid\rnorder\rcustomer_id text\r\ro")
  expect driver.press(line_to_second).contains("Took over customer_id (was text).")
  expect driver.drawing().entities[1].lines[0].kind is :optional
  expect driver.script().contains(`"customer_id" uuid,`)
  driver.press("\tjtbigint\r")
  expect driver.script().contains(`"customer_id" bigint,`)
}

test "a line with two columns takes over either or both, and is required if one of them was" {
  (fields, listed, taken) = each(
    ("order_id integer\rreason text\r\r", "id reason [order_id] [item_id]", "order_id"),
    ("order_id integer\ritem_id integer\r\ro", "id [order_id] [item_id]", "order_id, item_id"),
  )
  var driver = Driver.new()
  driver.press("norder\r\rnitem\r\r\ti\t\rnrefund\r{fields}")
  expect driver.press("\t\t1\t\r").contains("Took over {taken}.")
  expect columns(driver.drawing(), 2) == listed
  expect driver.drawing().entities[2].lines[0].kind is :required
  expect driver.script()
    .contains(`FOREIGN KEY ("order_id", "item_id") REFERENCES "item" ("order_id", "id")`)
}

test "a line to its own table takes over a required field, and still starts optional" {
  var driver = Driver.new()
  driver.press("ncategory\rparent_id integer\r\r1\r")
  expect columns(driver.drawing(), 0) == "id [parent_id?]"
    and driver.script().contains(`"parent_id" integer,`)
}

test "an identifying line takes an optional field into the key, and a refused one takes nothing" {
  var driver = Driver.new()
  driver.press("norder\ritem_id integer\r\rnitem\rorder_id integer\r\ro\ti\t\r")
  expect columns(driver.drawing(), 1) == "[order_id] id"
  expect driver.script()
    .contains(each(`"order_id" integer NOT NULL`, `PRIMARY KEY ("order_id", "id")`))
  expect driver.refuses("i\t\r").contains("inherit its own identity")
  expect columns(driver.drawing(), 0) == "id item_id"
}

test "a field stays typed if it has a default, or has made another line's field take a number" {
  var driver = Driver.new()
  driver.press("ncustomer\r\rnorder\rcustomer_id integer\r\r=0\r" + line_to_second)
  expect columns(driver.drawing(), 1) == "id customer_id [customer_id_2]"
  expect driver.script().contains(`"customer_id" integer NOT NULL DEFAULT 0,`)

  driver.press("k=\x15\r" + line_to_second)
  expect not driver.script().contains("DEFAULT")
  expect columns(driver.drawing(), 1) == "id customer_id [customer_id_2] [customer_id_3]"
}

test "a field in the key stays typed" {
  var driver = Driver.new()
  driver.press("ncustomer\r\rnorder\rcustomer_id integer\r\rp" + line_to_second)
  expect columns(driver.drawing(), 1) == "id customer_id [customer_id_2]"
    and driver.state.notice is none
}

test "a many-to-many line takes over nothing" {
  var driver = Driver.new()
  driver.press("ncustomer\r\rnorder\rcustomer_id integer\r\r\tm\t\r")
  expect columns(driver.drawing(), 1) == "id customer_id" and driver.state.notice is none
}

test "a new field or a rename takes over nothing" {
  (keys, listed) = each(
    ("acustomer_id integer\r\r", "id buyer_id customer_id [customer_id_2]"),
    ("kr\x15customer_id\r", "id customer_id [customer_id_2]"),
    ("\tr\x15buyer\r", "id buyer_id [buyer_id_2]"),
  )
  var driver = Driver.new()
  driver.press("ncustomer\r\rnorder\rbuyer_id integer\r\r" + line_to_second + keys)
  expect columns(driver.drawing(), 1) == listed
}
