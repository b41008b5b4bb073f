test "keys and pastes do what they would in the library's input" (choices: List<u8>) {
  controls = "abdefhijknprstuwy_".bytes.map(letter => "{Char(letter & 31)}")
  others = """
    a|old_qty |é|日本|\x7f|\x1b[A|\x1b[B|\x1b[C|\x1b[D|\x1b[3~|\x1b[13;2u|\x1b\r|\x1bb|\x1bf|\x1bd
    """
  keys = controls + others.split('|').map(key => Text(key)) + ["\x1b[200~\r\n x\t\n \r\x1b[201~"]

  var theirs = ui.Session.new((20, 1)), text = ""
  var ours = ui.Session.new((20, 1)), line = Editor.new([])
  for choice in choices.first_items(40) {
    theirs.send_keys(keys[choice % keys.size])
    expected = theirs.render((edit provider) => with ui.View = edit provider {
      _ = ui.text_input("line", edit text)
    })

    ours.send_keys(keys[choice % keys.size])
    shown = ours.render((edit provider) => with ui.View = edit provider {
      ui.intercept_keys(event => {
        apply(edit line, event)
        true
      })

      show(line)
    })

    expect line.text() == text and shown.text() == expected.text()
    expect shown.cursor == expected.cursor
  }
}
