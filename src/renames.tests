import random
import ./changes { Edit }
import ./design { Design }
import ./drawing { Drawing }
import ./driver { Driver, line_to_second, two_tables, unwrapped }
import ./samples { columns }
import ./selection { Cursor }

fn told_renames(screen: Str) -> List<Text> {
  words = screen.words().map(word => word.trim_chars(ascii_set(",.")))
  var told = List<Text>(), table = ""
  for at, word in words {
    if word == "In" { table = words[at + 1] }
    if word == "now" { told.push("{table}: {words[at - 2]} {words[at + 1]}") }
  }

  told.sorted()
}

test "the notice says when two lines' fields trade names, or one gets the other's" {
  var driver = Driver.new()
  expect not driver.press("ncustomer\r\rnorder\r\r" + line_to_second).contains("is now")
  expect not driver.press(line_to_second).contains("is now")
  expect unwrapped(driver.press("p"))
    .ends_with("In order, customer_id_2 is now customer_id, and customer_id is now customer_id_2.")
  for key in ["u", "U", "u"] { expect not driver.press(key).contains("is now") }

  expect unwrapped(driver.press("kd"))
    .ends_with("Deleted. Press u to undo. In order, customer_id_2 is now customer_id.")
  expect not driver.press("\tr\x15client\r").contains("is now")
  expect columns(driver.drawing(), 1) == "id [client_id]"
}

test "the notice says when a new line takes a carried field's name" {
  var driver = Driver.new()
  driver.press("norder\r\rnitem\r\r\ti\t\rnrefund\rorder_id integer\r\ro\t1\t\t\r")
  expect columns(driver.drawing(), 2) == "id [order_id?]"
  expect unwrapped(driver.press("\t\ti\t\r")).ends_with("In refund, order_id is now order_id_2.")
}

test "the notice says when a new field takes a carried field's name" {
  var driver = Driver.new()
  expect unwrapped(driver.press(two_tables + "acustomer_id text\r"))
    .ends_with("New field of order: In order, customer_id is now customer_id_2.")
}

test "the notice says when a new table moves linking tables' names, and so their fields'" {
  var picture = samples.drawn(["a", "b", "c"], [(0, 1, :linking), (0, 1, :linking)])
  for link in [3, 4] {
    picture.entities[link].fields.push(samples.field("k", "int", :key))
    _ = picture.add_line(link, 2, :required)
  }

  expect told_renames(Driver.of(picture).press("na_b\r"))
    == ["c: a_b_2_k a_b_3_k", "c: a_b_k a_b_2_k"]
}

test "renames that don't all fit on the screen are counted" {
  (columns, rows) = each((80, 24), (40, 8), (30, 5), (200, 60))
  var picture = samples.drawn(["customer", "order"], List.filled(100, (0, 1, :required)))
  var driver = Driver.of(picture, (columns, rows))
  screen = driver.press("\tjjd")
  listed = told_renames(screen).size
  expect screen.contains("Deleted") and (listed == 99) == (rows == 60)
  expect unwrapped(screen).ends_with(match listed {
    0 => "99 fields were renamed."
    99 => "and customer_id_100 is now customer_id_99."
    else => "{99 - listed} more fields were renamed."
  })
}

// Gives every table, field and line a name of its own. A carried field's name then spells out where
// it comes from, and stays the same through any edit but a rename.
fn labeled(take picture: Drawing) -> Drawing {
  for at, edit entity in picture.entities {
    entity.name = "t{at}"
    for position, edit field in entity.fields { field.name = "f{at}x{position}" }
    for position, edit line in entity.lines { line.role = "l{at}x{position}" }
  }

  picture
}

// Returns the names of each table's fields. A typed field is known by its type, and a table or a
// carried field by its name in the labeled `twin`.
fn names_by_label(made: Design, twin: Design) -> Map<Name, (Name, Map<Text, Name>)> {
  var tables = Map<Name, (Name, Map<Text, Name>)>()
  for at, table in made.schema.tables {
    var fields = Map<Text, Name>()
    for row, column in table.columns {
      label = match column.line {
        some(line) => "{twin.schema.carried(at, line)[row - table.line_starts[line]].name}"
        none => "{column.sql_type}"
      }

      fields[label] = column.name
    }

    tables[twin.schema.tables[at].name] = (table.name, fields)
  }

  tables
}

// Wherever one field has the name that another had, lists whichever of the two were renamed.
fn passed_names(
  before: Map<Name, (Name, Map<Text, Name>)>,
  after: Map<Name, (Name, Map<Text, Name>)>,
) -> List<Text> {
  var passed = List<Text>()
  for label, (table, now) in after {
    (_, was) = before.get(label) else continue
    for giver, name in was {
      for taker, other in now {
        if giver == taker or name != other { continue }
        for field in [giver, taker] {
          if was.has(field) and now.has(field) {
            passed.push_unique("{table}: {was[field]} {now[field]}")
          }
        }
      }
    }
  }

  passed.sorted()
}

// Makes any edit, and returns how many renames it had to tell of.
fn expect_renames_told(seed: u64) -> Size {
  var rng = random.new(seed)
  picture = samples.clashing_lines(edit rng)
  (made, twin) = (Design.of(picture), Design.of(labeled(picture)))
  count = picture.entities.size
  (entity, other) = (rng.below(count), rng.below(count))
  row = rng.below(made.schema.tables[entity].columns.size + 1) - 1
  name = samples.clashing_name(edit rng)
  pick = "{"\t".repeat((other - entity).floor_mod(count))}\r"
  edits: List<(Text, Edit?)> = [
    ("p", :toggle_key),
    ("d", :delete),
    ("[", :move_field(:up)),
    ("]", :move_field(:down)),
    ("1{pick}", :connect(other, :required)),
    ("i{pick}", :connect(other, :identifying)),
    ("m{pick}", :connect(other, :linking)),
    ("r\x15{name}\r", none),
    ("r\x15\r", none),
    ("a{name}\r", none),
  ]
  (keys, same_edit) = edits[rng.below(edits.size)]

  var driver = Driver.of(picture, (80, 50))
  screen = driver.press("\t".repeat(entity) + "j".repeat(row + 1) + keys)
  var edited = Version { design: Frozen.of(twin), cursor: Cursor { entity, row: Size.of(row) } }
  if same_edit is some(wanted) and driver.state.history.revision > 0 {
    edited = changes.applied(edited, :on_selected(wanted))
  }

  expected =
    passed_names(names_by_label(made, twin), names_by_label(driver.state.design(), edited.design))
  expect told_renames(screen) == expected
  expected.size
}

test "after any edit, the notice has just the renames that passed a name, in every table" {
  set_time_limit(120s)
  counts = List.filled_by(2000, seed => expect_renames_told(u64(seed)))
  expect counts.count(count => count == 1) > 50 and counts.count(count => count > 1) > 50
}
