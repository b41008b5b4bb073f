#!/usr/bin/env python3
"""Opens one folder in two built editors, and closes the terminal of the one that can't save."""
import json
import os
import pty
import signal
import termios

signal.alarm(50)


class Editor:
    def __init__(self):
        self.pid, self.terminal = pty.fork()
        if self.pid == 0:
            termios.tcsetwinsize(0, (24, 80))
            os.execv(os.environ["PROGRAM"], ["erd", "shop"])
        self.press("", until="empty")

    def press(self, keys, until):
        os.write(self.terminal, keys.encode())
        shown = b""
        while until.encode() not in shown:
            shown += os.read(self.terminal, 4096)

    def close_terminal(self):
        os.close(self.terminal)
        os.waitpid(self.pid, 0)


def tables_in(name):
    with open(f"shop/{name}") as file:
        return [entity["name"] for entity in json.load(file)["entities"]]


first, second = Editor(), Editor()
second.press("nproduct\r\r", until="PK")
second.close_terminal()
first.press("ninvoice\r\r", until="unsaved-1.json")
first.press("npayment\r", until="PK")
first.close_terminal()

left = {name: tables_in(name) for name in os.listdir("shop")}
assert left == {"diagram.json": ["product"], "unsaved-1.json": ["invoice", "payment"]}, left
