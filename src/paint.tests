import ./drawing { Drawing }
import ./samples { placed_shop }

fn painted(picture: Drawing, corner: Point, size: (Int, Int)) -> Text {
  var frame = Frame.new(size)
  diagram(edit frame, Design.of(picture), Scene { corner })
  frame.text()
}

test "boxes, lines, a linking table, a key of two fields and a loop" {
  expect painted(placed_shop(), Point { x: -2, y: 0 }, (80, 20)).trim_end() == """
      ┌─ customer ────────────── 1 ┐          ┌─ order ────────────── 2 ┐
      │ PK id              integer ├1╮     ╭─1┤ PK id           integer │
      │    email      varchar(80)? │ ├─────│─<┤ FK customer_id  integer │
      │ FK parent_id      integer? ├>╯     │  └─────────────────────────┘
      └────────────────────────────┘       │
                                           │
                                           │
      ┌─ product ─── 3 ┐                   │  ┌─ line ─────────────── 6 ┐
    ╭1┤ PK id  integer ├1─────────────────╮╰─<┤ PF order_id     integer ├1┬─╮
    │ └────────────────┘                  │   │ PK number      smallint ├1╯ │
    │                                     │   │    quantity     integer │   │
    │                                     ╰──<┤ FK product_id  integer? │   │
    │ ╭┄ product_tag ┄┄┄┄┄┄┄ 5 ╮              └─────────────────────────┘   │
    ╰<┤ PF product_id  integer │                                            │
    ╭<┤ PF tag_id      integer │                                            │
    │ ╰┄┄┄┄┄┄┄┄┄┄┄┄┄┄┄┄┄┄┄┄┄┄┄┄╯              ┌─ refund ────────────── 7 ┐  │
    │                                         │ PK id            integer │  │
    │ ┌─ tag ─────── 4 ┐                      │ FK order_id      integer ├>┬╯
    ╰1┤ PK id  integer │                      │ FK line_number  smallint ├>╯
      └────────────────┘                      └──────────────────────────┘
    """
}

test "a small window shows just its part of the whole picture" (x: u8, y: u8) {
  (left, top) = (Int(x % 60), Int(y % 15))
  whole = painted(placed_shop(), Point { x: 0, y: 0 }, (80, 20))
    .lines()
    .map(line => line.pad_end(80).char_list())
  part = painted(placed_shop(), Point { x: left, y: top }, (20, 5))
  for row, line in part.lines() {
    expect line.pad_end(20).char_list() == whole[top + row][left..left + 20]
  }
}
