test "a type is read as people write it" {
  expect parse(" INT ") == :simple(:integer)
  expect parse("varchar ( 80 )") == :varchar(80)
  expect parse("Decimal(10, 2)") == :numeric(Digits { precision: 10, scale: 2 })
  expect parse("numeric(5)") == :numeric(Digits { precision: 5, scale: 0 })
}

test "a type that couldn't be created is refused" {
  expect parse(each("", "integr", "int(3)", "varchar", "varchar(0)", "char(-1)", "char(1")) is none
  expect parse(each("varchar(10485761)", "numeric(2,3)", "numeric(1001)", "text; drop")) is none
}

test "every type reads back from its text" (sql_type: SqlType) {
  expect parse("{sql_type}") == sql_type
}
