import ./driver { Driver, caption_rows }
import ./samples

test "only a line that's put off is called circular" {
  (table, row, is_circular) = each((0, 2, true), (0, 3, false), (1, 1, true), (2, 3, false))
  var driver = Driver.at(table, row)
  screen = driver.press("")
  expect screen.contains("derived from") and screen.contains("circular") == is_circular
}

test "the caption spells out a row's rules, under it if they don't fit" {
  (keys, expected): (Str, List<Text>) = each(
    ("j", ["id: key field of coupon, carried into 1 field; default auto"]),
    ("\tj", ["id: key field of order, carried into 1 field"]),
    (
      "\tjj",
      [
        "note: required field of order",
        "U2 unique (note, coupon_id), default 'it''s <né> & far too long to show'",
      ],
    ),
    (
      "\tjjj",
      [
        "coupon_id: derived from coupon.id",
        "one-to-one, on delete set null, U1 unique (coupon_id), U2 unique (note,",
        "coupon_id)",
      ],
    ),
    ("\tjjjj", ["parent_id: derived from order.id, circular, so added later; on delete cascade"]),
  )
  expect caption_rows(Driver.of(samples.ruled_orders()).press(keys)) == expected
}

test "a very long default leaves room for the sheet" {
  screen = Driver.new().press("nitem\rnote\r\r='{"long ".repeat(200)}'\r")
  expect screen.contains("note     text  = 'long long long lon… │")
  expect caption_rows(screen).size == 4 and caption_rows(screen)[3].ends_with("…")
}
