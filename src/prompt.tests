import ./driver { Driver, pasted, prompt_keys, two_tables }
import ./samples

// Returns what terminals send for every key but Esc, and Ctrl-C and Ctrl-Z, which stop a Session.
fn every_key() -> List<Text> {
  ascii = List<Text>.filled_by(128, code => "{Char(u8(code))}")
  ascii.filter(key => key is not "\x1b" | "\x03" | "\x1a")
    + ["é", "\x1b[A", "\x1b[B", "\x1b[C", "\x1bOD", "\x1b[H", "\x1b[3~", "\x1b[Z", "\x1bOP"]
}

test "a mistyped answer stays, to be corrected" {
  var driver = Driver.new()
  expect driver.press("n2nd\r").contains("a name is a letter")
  expect driver.press("\x15Person\rfirst name txt\r").contains("name txt isn't one of the types")
  screen = driver.press("\x7f\x7fext\rnote\rprice numeric(8, 2)\r")
  expect screen.contains(each("person", "first_name", "note", "numeric(8,2)"))
  expect not screen.contains("Can't")
}

test "whatever is typed or pasted stays in its prompt, until Enter or Esc alone" {
  var driver = Driver.new()
  driver.press(two_tables + prompt_keys[each(0..prompt_keys.size)])
  before = copy driver.state
  asked = driver.prompt.asked()
  expect asked is not none

  inputs = every_key().filter(key => key != "\r")
    + every_key().map(key => "\x1b{key}")
    + ["\x1b\x1b", "\x1b[1;3D", "\x1b[13;3u", "\x1b[27;3u", pasted("\x1bdq\r")]
  for input in inputs {
    driver.press(input)
    expect driver.press("\x15dq").contains(": dq")
    expect driver.prompt.asked() == asked
      and driver.state.mode == before.mode
      and not driver.session.has_quit()
    expect driver.state.history.now == before.history.now
  }

  driver.press("\x1b")
  driver.press("q")
  expect driver.session.has_quit()
}

test "Alt moves and deletes by words, however the terminal sends it" {
  (keys, expected) = each(
    (each("\x1b\x7f", "\x1b\x08", "\x1b[127;3u"), "unit old_price |"),
    (each("\x1bb", "\x1b\x1b[D", "\x1b[1;3D"), "unit old_price |real"),
    ("\x01\x1bf", "unit| old_price real"),
    ("\x01\x1bf\x1bd", "unit| real"),
  )
  expect Driver.new().press("nitem\runit old_price real{keys}|").contains("item: {expected}\n")
}

test "a key that does nothing in a prompt doesn't end a step of its undo" {
  key = each("\x1b[A", "\x1b[B", "\x10", "\x0e", "\x04", "\t")
  expect Driver.new().press("na{key}b\x1f").contains("New table:\n")
}

test "outside a prompt, Esc and a quick key do what they would with a pause between them" {
  set_time_limit(120s)
  opening = each("", "1", "?")

  // After Esc, these two begin the code of another key.
  for key in every_key().filter(key => key != "[" and key != "O") {
    var quick = Driver.of(samples.ruled_orders()), slow = Driver.of(samples.ruled_orders())
    slow.press("\tjj{opening}\x1b")
    expect quick.press("\tjj{opening}\x1b{key}") == slow.press(key)
    expect quick.session.has_quit() == slow.session.has_quit()
  }
}

test "Esc with a key code that the editor doesn't know closes the prompt" {
  var driver = Driver.new()
  expect driver.press("nitem").contains("New table: item")
  expect not driver.press("\x1b\x1b[E").contains("New table:")
}

test "keys and pastes do what they would in the library's input" (choices: List<u8>) {
  controls = "abdefhijknprstuwy_".bytes.map(letter => "{Char(letter & 31)}")
  others = """
    a|old_qty |é|日本|\x7f|\x1b[A|\x1b[B|\x1b[C|\x1b[D|\x1b[3~|\x1b[13;2u|\x1b\r|\x1bb|\x1bf|\x1bd
    """
  keys = controls + others.split('|').map(key => Text(key)) + ["\x1b[200~\r\n x\t\n \r\x1b[201~"]

  var theirs = ui.Session.new((20, 1)), text = ""
  var ours = ui.Session.new((20, 1)), line = Editor.new([])
  for choice in choices.first_items(40) {
    theirs.send_keys(keys[choice % keys.size])
    expected = theirs.render((edit provider) => with ui.View = edit provider {
      _ = ui.text_input("line", edit text)
    })

    ours.send_keys(keys[choice % keys.size])
    shown = ours.render((edit provider) => with ui.View = edit provider {
      ui.intercept_keys(event => {
        edit_line(edit line, event)
        true
      })

      show_line(line)
    })

    expect line.text() == text and shown.text() == expected.text()
    expect shown.cursor == expected.cursor
  }
}
