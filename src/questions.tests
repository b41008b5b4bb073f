import ./driver { Driver }

test "a question is about the selected row" {
  (table, row, key, shown) = each(
    (3, -1, "r", "Rename product: product"),
    (3, 3, "r", "Rename weight: weight"),
    (1, 2, "r", "Role of this line: payer"),
    (2, 4, "t", "Type of product.size:"),
  )
  var driver = Driver.at(table, row)
  expect driver.press(key).contains(shown)
}

test "a field can be seen as it's typed into a table with the longest name" {
  var driver = Driver.new()
  expect driver.press("n{"a".repeat(63)}\rnickname").contains("nickname")
}

type NameSize = Int where 1 <= it <= 63
type Columns = Int where 60 <= it <= 160

test "every question leaves room for its answer, whatever the names" (
  table_size: NameSize,
  field_size: NameSize,
  columns: Columns,
) {
  set_time_limit(120s)
  var driver = Driver.new((columns, 24))
  driver.press("n{"t".repeat(table_size)}\r{"f".repeat(field_size)}\r\r")
  (keys, prompt) = each(
    ("n", "New table"),
    ("a", "New field"),
    ("r", "Rename f"),
    ("kkr", "Rename t"),
    ("t", "Type"),
    ("=", "Default"),
    ("!", "Unique"),
  )
  screen = driver.press("{keys}\x15price numeric(8,2)")
  expect screen.lines()
    .any(line => line.starts_with(prompt) and line.contains("price numeric(8,2)"))
}
