#!/usr/bin/env python3
"""Types Alt in the built editor's prompt, as Esc and a key, and then closes it with Esc alone."""
import contextlib
import json
import os
import pty
import signal
import termios

signal.alarm(60)

pid, terminal = pty.fork()
if pid == 0:
    termios.tcsetwinsize(0, (24, 80))
    os.execv(os.environ["PROGRAM"], ["erd", "shop"])


def press(keys, until):
    os.write(terminal, keys.encode())
    shown = b""
    while until.encode() not in shown:
        shown += os.read(terminal, 4096)


press("", until="table")
press("norder\rqty\x1b\x7fqty integer\x1bb\x1bbold_\r", until="PK")
press("\x1b", until="required")
os.write(terminal, b"q")

# Read to the end, since it can't quit while the terminal's buffer is full.
with contextlib.suppress(OSError):
    while os.read(terminal, 4096):
        pass
assert os.waitpid(pid, 0)[1] == 0

with open("shop/diagram.json") as file:
    [order] = json.load(file)["entities"]
fields = [f"{field['name']} {field['type']}" for field in order["fields"]]
assert fields == ["id integer", "old_qty integer"], fields
