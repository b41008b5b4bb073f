#!/usr/bin/env python3
"""Types Alt in the built editor's prompt, as Esc and a key, and then closes it with Esc alone."""
import json
import signal

from editor import Editor

signal.alarm(60)

editor = Editor()
editor.press("norder\rqty\x1b\x7fqty integer\x1bb\x1bbold_\r", until="PK")
editor.press("\x1b", until="required")
editor.press("q")
assert editor.wait_for_exit() == 0

with open("shop/diagram.json") as file:
    [order] = json.load(file)["entities"]
fields = [f"{field['name']} {field['type']}" for field in order["fields"]]
assert fields == ["id integer", "old_qty integer"], fields
