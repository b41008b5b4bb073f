#!/usr/bin/env python3
"""Draws a line in the built editor, from the widest key to the widest table, and tries its SQL in SQLite."""
import json
import os
import signal
import sqlite3

from editor import Editor

signal.alarm(60)

# Every set of the child has all 32 of the fields that were typed for the line, or none of them.
key = [{"name": f"k{at}", "type": "integer", "kind": "key"} for at in range(32)]
typed = [{"name": f"parent_k{at}", "type": "text"} for at in range(32)]
others = [{"name": f"f{at}", "type": "integer", "kind": "optional"} for at in range(1567)]
sets = [[{"field": at} for at in range(32)]]
sets += [[{"field": 32 + (at + step) % 1567} for step in range(32)] for at in range(1567)]
child = {"name": "child", "x": 60, "fields": typed + others + key[:1], "unique_sets": sets}
os.mkdir("shop")
with open("shop/diagram.json", "w") as file:
    json.dump({"entities": [{"name": "parent", "fields": key}, child]}, file)

editor = Editor()
editor.press("1\t\req")
assert editor.wait_for_exit() == 0

database = sqlite3.connect(":memory:")
with open("shop/schema.sql") as file:
    database.executescript(file.read())

carried = [field["name"] for field in typed]
columns = database.execute("SELECT name, upper(type) FROM pragma_table_info('child')").fetchall()
assert len(columns) == 1600 and columns[-32:] == [(name, "INTEGER") for name in carried], columns[-32:]
assert [row[3] for row in database.execute("PRAGMA foreign_key_list(child)")] == carried

indexes = database.execute("SELECT name FROM pragma_index_list('child') WHERE origin = 'u'").fetchall()
covered = {tuple(row[2] for row in database.execute(f"PRAGMA index_info({name})")) for (name,) in indexes}
assert covered == {tuple(child["fields"][member["field"]]["name"] for member in each) for each in sets}
