#!/usr/bin/env python3
"""Exports a large, tangled diagram with the built program, and gives the result to SQLite."""
import json
import os
import random
import re
import sqlite3
import subprocess
from xml.etree import ElementTree

COUNT = 300
TYPES = ["integer", "uuid", "varchar(8)", "numeric(10,2)"]

# Each table has two ordinary lines from anywhere, and is identified by the next, in chains of five.
rng = random.Random(1)
entities = []
for at in range(COUNT):
    lines = [{"parent": rng.randrange(COUNT), "kind": kind} for kind in ["required", "optional"]]
    if at % 5 != 4:
        lines.append({"parent": at + 1, "kind": "identifying"})
    key = {"name": "id", "type": rng.choice(TYPES), "kind": "key"}
    entities.append(
        {"name": f"t{at}", "x": at % 20 * 50, "y": at // 20 * 22, "fields": [key], "lines": lines}
    )

os.mkdir("large")
with open("large/diagram.json", "w") as file:
    json.dump({"entities": entities}, file)
subprocess.run([os.environ["PROGRAM"], "--export", "large"], check=True, timeout=50)

database = sqlite3.connect(":memory:")


def types(table, columns):
    found = {row[1]: row[2] for row in database.execute(f"PRAGMA table_info({table})")}
    return [found[name] for name in re.findall(r'"(\w+)"', columns)]


def nullable(table):
    return {row[1] for row in database.execute(f"PRAGMA table_info({table})") if not row[3]}


# SQLite accepts a reference to a missing table, and can't add one later, so those are checked here.
with open("large/schema.sql") as file:
    statements = re.sub(r"--.*", "", file.read()).split(";")[:-1]
created, reference_count, optional_parents = set(), 0, {}
for statement in statements:
    verb, table = re.match(r'\s*(CREATE|ALTER) TABLE ("\w+")', statement).groups()
    if verb == "CREATE":
        database.execute(statement)
    for own, parent, key in re.findall(r'FOREIGN KEY (\(.*?\)) REFERENCES ("\w+") (\(.*?\))', statement):
        assert parent in created, statement
        assert types(table, own) == types(parent, key), statement
        reference_count += 1
        columns = set(re.findall(r'"(\w+)"', own))
        if columns & nullable(table):
            assert columns == nullable(table), statement
            optional_parents.setdefault(table, []).append(parent)
    created.add(table)

line_count = sum(len(entity["lines"]) for entity in entities)
assert len(created) == COUNT and reference_count == line_count
assert optional_parents == {
    f'"{entity["name"]}"': [f'"t{entity["lines"][1]["parent"]}"'] for entity in entities
}
assert database.execute("PRAGMA foreign_key_check").fetchall() == []

# With each separate step moved into its table, SQLite checks the references of a first row in each.
definitions = {}
for statement in statements:
    verb, table, rest = re.match(r'\s*(\w+) TABLE ("\w+")\s+(.*)', statement, re.DOTALL).groups()
    definitions.setdefault(table, []).append(rest[1:-1] if verb == "CREATE" else rest[len("ADD"):])
filled = sqlite3.connect(":memory:", isolation_level=None)
filled.execute("PRAGMA foreign_keys = ON")
for table, clauses in definitions.items():
    filled.execute(f"CREATE TABLE {table} ({','.join(clauses)})")
filled.execute("BEGIN")
for table in definitions:
    values = ["1" if row[3] else "NULL" for row in filled.execute(f"PRAGMA table_info({table})")]
    filled.execute(f"INSERT INTO {table} VALUES ({','.join(values)})")
filled.execute("COMMIT")

picture = ElementTree.parse("large/diagram.svg")
assert len(picture.findall("{http://www.w3.org/2000/svg}path")) == line_count
