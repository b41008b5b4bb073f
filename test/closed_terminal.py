#!/usr/bin/env python3
"""Closes the terminal of a built editor that can't save, has lost its folder, is quitting or is busy."""
import json
import os
import random
import shutil
import signal
import time

from editor import Editor

signal.alarm(120)


def tables_in(name):
    with open(f"shop/{name}") as file:
        return [entity["name"] for entity in json.load(file)["entities"]]


first, second = Editor(), Editor()
second.press("nproduct\r\r", until="PK")
second.close_terminal()
first.press("ninvoice\r\r", until="unsaved-1.json")
first.press("npayment\r", until="PK")
first.close_terminal()

left = {name: tables_in(name) for name in os.listdir("shop")}
assert left == {"diagram.json": ["product"], "unsaved-1.json": ["invoice", "payment"]}, left

third = Editor()
third.press("nrefund\r\r", until=" saved")
shutil.rmtree("shop")
third.close_terminal()
assert os.listdir("shop") == ["diagram.json"] and tables_in("diagram.json") == ["product", "refund"]

# This much takes a moment to save, which happens after the screen has been left.
fields = [{"name": f"f{at}", "type": "integer", "kind": "required" if at else "key"} for at in range(1500)]
with open("shop/diagram.json", "w") as file:
    json.dump({"entities": [{"name": f"t{at}", "x": at * 40, "fields": fields} for at in range(30)]}, file)

quitting = Editor()
quitting.press("nlast\r\r", until=" saved")
os.remove("shop/diagram.json")
quitting.press("q", until="\x1b[?1049l")
time.sleep(0.005)
os.kill(quitting.pid, signal.SIGINT)
quitting.close_terminal()
assert os.listdir("shop") == ["diagram.json"] and tables_in("diagram.json")[-1] == "last"

# Each edit routes the lines, as opening does, so these moves keep the editor busy for about 10 s.
rng = random.Random(1)
key = {"name": "id", "type": "integer", "kind": "key"}
entities = []
for at in range(300):
    lines = [{"parent": rng.randrange(300), "kind": "required"} for _ in range(2)]
    entities.append(
        {"name": f"t{at}", "x": at % 20 * 50, "y": at // 20 * 12, "fields": [key], "lines": lines}
    )
with open("shop/diagram.json", "w") as file:
    json.dump({"entities": entities}, file)

started = time.monotonic()
busy = Editor()
moves = "K" * int(10 / (time.monotonic() - started))
busy.press(moves + "nlatest\r")
time.sleep(1)
busy.close_terminal()
assert tables_in("diagram.json")[-1] == "latest"
