import ./problem { Problem }
import ./samples

// The shop, with a column selected, or the table's title if `column` is "".
fn shop_at(table: Str, column: Str = "") -> Version {
  made = Design.of(samples.placed_shop())
  entity = made.schema.tables.find_where(each => each.name == table) else panic("no such table")
  row = made.schema.tables[entity].columns.find_where(each => each.name == column)
  Version { design: Frozen.of(made), cursor: Cursor { entity, row } }
}

fn Version.after(self, wanted: Edit) -> Version { applied(self, :on_selected(wanted)) }
fn Version.table_names(self) -> Text { @design.schema.tables.map(table => table.name).join(" ") }

// Describes the selected table, with the selected row in brackets.
fn Version.shown(self) -> Text {
  cursor = @cursor else return ""
  table = @design.schema.tables[cursor.entity]
  rows = List<Text>.filled_by(table.columns.size, at => {
    column = table.columns[at]
    row = "{layout.badge(table, at)} {column.name} {layout.type_label(column)}"
    if cursor.row == at { "[{row.trim()}]" } else { "{row.trim()}" }
  })

  "{table.name}: {rows.join(", ")}"
}

test "a key's type is changed from its own row or from any that it's carried to" {
  before = each(shop_at("order", "id"), shop_at("line", "order_id"), shop_at("refund", "order_id"))
  tables = before.after(:retype(:simple(:uuid))).design.schema.tables
  counts = tables.map(table => table.columns.count(column => column.sql_type == :simple(:uuid)))
  expect counts == [0, 1, 1, 0, 0, 0, 1]
}

test "a field that joins the key stays selected, and is carried on" {
  after = shop_at("order", "customer_id").after(:toggle_key)
  expect after.shown() == "order: [PF customer_id integer], PK id integer"
  expect after.design.schema.tables[6].columns.any(column => column.name == "customer_id")
  expect after.after(:toggle_key).shown() == shop_at("order", "customer_id").shown()
}

test "a line that's made identifying can't close a loop either" {
  looped = shop_at("line").after(:connect(1, :required))
  expect looped.after(:toggle_key) fails Problem.identity_loop(_)
  expect shop_at("line").after(:connect(1, :identifying)) fails Problem.identity_loop(_)
}

test "a line from a table to itself starts optional, and can be given a role" {
  after = shop_at("tag").after(:connect(4, :required)).after(:rename("broader"))
  expect after.shown() == "tag: PK id integer, [FK broader_id integer?]"
  expect after.after(:toggle_optional).shown() == "tag: PK id integer, [FK broader_id integer]"
}

test "a linking table is added without moving the others, and can have fields" {
  before = shop_at("customer")
  after = before.after(:connect(3, :linking)).after(:add_field("liked", :simple(:date)))
  expect after.shown()
    == "customer_product: PF customer_id integer, PF product_id integer, [liked date]"
  expect after.design.boxes[..7] == before.design.boxes
}

test "a linking table is called after its ends unless it has been named" {
  expect shop_at("tag").after(:rename("label")).table_names().contains("product_label")

  named = shop_at("product_tag").after(:rename("tagging"))
  expect named.shown().starts_with("tagging:")
  expect named.after(:rename(none)).shown().starts_with("product_tag:")
}

test "deleting takes a field, a line or a table, by what's selected" {
  expect shop_at("line", "quantity").after(:delete).shown()
    == "line: PF order_id integer, PK number smallint, FK product_id integer?"
  expect shop_at("refund", "line_number").after(:delete).shown() == "refund: PK id integer"
  expect shop_at("product_tag", "tag_id").after(:delete).table_names()
    == "customer order line product tag refund"
  expect shop_at("tag").after(:delete).table_names() == "customer order line product refund"
}

test "a box moves a step, or jumps over one in its way" {
  expect shop_at("order").after(:move_box(:right)).design.boxes[1].x == 42
  expect shop_at("product_tag").after(:move_box(:down)).design.boxes[5].y == 21
}

test "a field moves among those of its own kind" {
  added = shop_at("line").after(:add_field("note", :simple(:text)))
  moved = added.after(:move_field(:up))
  expect moved.shown().contains("PK number smallint, [note text], quantity integer")
  expect moved.after(:move_field(:up)).shown() == moved.shown()
  expect moved.after(:move_field(:down)).shown() == added.shown()
}

test "what makes no sense is refused" {
  expect shop_at("tag", "id").after(each(:delete, :toggle_key)) fails Problem.no_key("tag")
  expect shop_at("tag").after(each(:toggle_key, :retype(:char(1)))) fails Misuse.no_field
  expect shop_at("tag", each("", "id")).after(:rename(none)) fails Misuse.no_name
  expect shop_at("line", each("order_id", "number"))
    .after(:toggle_optional) fails Misuse.optional_key
  expect shop_at("product_tag", "tag_id").after(:toggle_key) fails Misuse.linking_key
}
