test "a typed name is tidied" {
  expect parse("  Order  Line ") == "order_line"
  expect parse("a".repeat(63)) == "a".repeat(63)
}

test "what SQL would need escaped or cut short isn't a name" {
  expect parse(each("", " ", "2nd", "_a", `a"b`, "a;b", "café", "a".repeat(64))) is none
}

test "a prefix isn't doubled" {
  expect qualified("customer", "id") == "customer_id"
  expect qualified("customer", "customer_id") == "customer_id"
  expect qualified("custom", "customer_id") == "custom_customer_id"
}

test "a name that's taken is numbered" {
  var taken = Set<Text>()
  expect [1, 2, 3].map(_ => reserve("id", edit taken)) == ["id", "id_2", "id_3"]
}

test "long names stay different when they're shortened" {
  var taken = Set<Text>()
  expect reserve("a".repeat(70), edit taken) == "a".repeat(63)
  expect reserve("a".repeat(80), edit taken) == "a".repeat(61) + "_2"
}

test "an implicit name is shortened where it's longest, as PostgreSQL does" {
  (t, c) = ("t".repeat(63), "c".repeat(63))
  expect implicit("review", ["customer_id", "product_id"], "key")
    == "review_customer_id_product_id_key"
  expect implicit(t, ["id"], "seq") == "{t[..56]}_id_seq"
  expect implicit("a", ["b", c], "key") == "a_b_{c[..55]}_key"
  expect implicit(t, [c, c], "key") == "{t[..29]}_{c[..29]}_key"
}
