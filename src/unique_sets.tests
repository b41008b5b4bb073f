// Unique sets, as they're made in the editor, and the lines that they make one-to-one.
import ./driver { Driver }
import ./samples
import ./svg

// Adds review, with lines from customer and product that are unique together, and selects customer.
const reviews =
  "ncustomer\r\rnproduct\r\rnreview\r\r\t1\t\t\r\t\t1\t\r!\x15customer_id, product_id\r\t"

// Counts the 1s and the crow's feet, which have to be the same on the screen and in the SVG.
fn Driver.line_ends(edit self) -> (Int, Int) {
  (screen, picture) = (@press(""), svg.picture(@state.design()))
  ends = (screen.count("├1") + screen.count("1┤"), screen.count("├>") + screen.count("<┤"))
  expect (picture.count("v12"), picture.count(" 6l")) == ends
  ends
}

test "a unique field follows its name, and listing it again removes the set" {
  var driver = Driver.new()
  expect driver.press("ncustomer\remail varchar(80)\r\r!").contains("in customer: email")
  expect driver.press("\r").contains("email  varchar(80)  U1 │")
  expect driver.script().contains(`  UNIQUE ("email")`)
  driver.press("r\x15login\r")
  expect driver.script().contains(`  UNIQUE ("login")`)
  driver.press("!\r")
  expect not driver.script().contains("UNIQUE")
  driver.press("u")
  expect driver.script().contains(`  UNIQUE ("login")`)
  expect driver.refuses("!, nope\r").contains("customer has no field called nope")
  driver.refuses("!\x15,\r")
}

test "a set of lines grows with a parent's key, and goes with a parent" {
  var driver = Driver.new()
  driver.press(reviews + "aregion text\r\rp")
  before = driver.script()
  expect before.contains(`UNIQUE ("customer_id", "customer_region", "product_id")`)
  expect driver.press("\td").contains("Deleted 1 table, and 1 unique set went too.")
  expect not driver.script().contains("UNIQUE")
  driver.press("u")
  expect driver.script() == before
}

test "a set is in the order that it's listed, where a line or a repeat counts once" {
  var driver = Driver.new()
  driver.press(reviews + "aregion text\r\rp\t\t! Customer_Region,id customer_id ,, id\r")
  expect driver.script().contains(`UNIQUE ("customer_id", "customer_region", "id")`)
  driver.press("!product_id customer_region\r")
  expect driver.script().count("UNIQUE") == 1
    and driver.script().contains(`"customer_region", "id")`)
}

test "the notice counts the sets that go with a field, a line or a linking table" {
  (table, row, notice) = each(
    (3, 3, "Deleted, and 3 unique sets went too."),
    (2, 3, "Deleted, and 2 unique sets went too."),
    (4, -1, "Deleted 3 tables, and 9 unique sets went too."),  // tag has 1, and its links 5 and 3.
  )
  var driver = Driver.of(samples.unique_shop())
  expect driver.press("\t".repeat(table) + "j".repeat(row + 1) + "d").contains(notice)
  expect Driver.at(table, row).press("d").contains("Deleted")
    and not Driver.at(table, row).press("d").contains("unique")
}

test "a line that's unique by itself has 1 at both ends" {
  var driver = Driver.new()
  driver.press("ncustomer\r\rnprofile\r\r\t1\t\r")
  expect driver.line_ends() == (1, 1)
  driver.press("!\r")
  expect driver.script().contains(`UNIQUE ("customer_id")`) and driver.line_ends() == (2, 0)
}

test "a line that's its table's whole key has 1 at both ends" {
  var driver = Driver.new()
  driver.press("ncustomer\r\rnsettings\r\r\ti\t\r")
  expect driver.line_ends() == (1, 1)
  driver.press("jd")
  expect not driver.script().contains("UNIQUE") and driver.line_ends() == (2, 0)
}

test "lines that are only unique together keep their crow's feet" {
  var driver = Driver.new((160, 50))
  driver.press(reviews)
  expect driver.script().contains("UNIQUE") and driver.line_ends() == (2, 2)
}
