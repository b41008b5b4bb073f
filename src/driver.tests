// Runs the editor with no terminal, for the tests that press its keys and read its screen.
import extra/term_ui as ui
import extra/tui { Frame, Style }
import ./app { App }
import ./design { Design }
import ./drawing { Drawing }
import ./prompt { Prompt }
import ./samples
import ./sql
import ./view

pub data Driver {
  state: App,
  prompt: Prompt = Prompt.new(),
  session: ui.Session,
  title: Text = "shop",
}

pub fn Driver.new(size: (Int, Int) = (80, 24)) -> Driver { Driver.of(samples.drawn([]), size) }

pub fn Driver.of(picture: Drawing, size: (Int, Int) = (80, 24)) -> Driver {
  Driver { state: App.new(Design.of(picture)), session: ui.Session.new(size) }
}

// Opens the tangled shop, and goes to a row of a table, counting its title as -1.
pub fn Driver.at(table: Size, row: Int) -> Driver {
  var driver = Driver.of(samples.tangled_shop(), (120, 40))
  driver.press("\t".repeat(table) + "j".repeat(row + 1))
  driver
}

// Pauses, types the keys all at once, and returns the screen's cells.
pub fn Driver.frame_after(edit self, keys: Str) -> Frame {
  @session.advance(1s)
  @session.send_keys(keys, uses_alt: false)
  @session.render((edit provider) => with ui.View = edit provider {
    view.show(edit @state, edit @prompt, @title)
  })
}

// The same, but returns just the text on the screen.
pub fn Driver.press(edit self, keys: Str) -> ignorable Text { @frame_after(keys).text() }

// Types keys that have to be refused, and returns the screen that says so.
pub fn Driver.refuses(edit self, keys: Str) -> ignorable Text {
  before = @state.history.revision
  screen = @press(keys)
  expect screen.contains("Can't do that") and @state.history.revision == before
  @press("\x1b")
  screen
}

pub fn Driver.drawing(self) -> read Drawing { @state.design().drawing }

pub fn Driver.script(self) -> Text { sql.script(@state.design().schema, @state.design().plan) }

// Lists the fields that were typed in the first table.
pub fn Driver.fields(self) -> List<Text> {
  @state.design().drawing.entities[0].fields.map(field => "{field.name} {field.sql_type}")
}

// Returns the rows between the sheet and the hints.
pub fn caption_rows(screen: Str) -> List<Text> {
  lines = screen.lines()
  top = lines.find_last_where(line => line.starts_with("────")) else panic("there's no separator")
  lines[top + 1..lines.size - 2].map(line => line)
}

// Returns the screen's words, so that it doesn't matter where a notice wraps.
pub fn unwrapped(screen: Str) -> Text { screen.words().list().join(" ") }

// Returns the style of the first run of cells that has this text.
pub fn style_of(frame: Frame, text: Str) -> Style? {
  frame.runs().flat_map(row => row).first_where(run => run.text.contains(text))?.style
}

pub fn pasted(text: Str) -> Text { "\x1b[200~{text}\x1b[201~" }

// Adds customer and order, with a line between them, and selects order's customer_id.
pub const two_tables = "ncustomer\remail varchar(80)\r\rnorder\r\r\t1\t\r"

// Draws a line with `1` from the first of two tables to the second, which is selected.
pub const line_to_second = "\t1\t\r"

// With two_tables, each of these opens a prompt.
pub const prompt_keys: List<Text> = ["n", "a", "r", "t", "!", "k="]
