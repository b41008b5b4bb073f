#!/usr/bin/env python3
"""Exports unique sets, defaults and delete rules with the built program, and tries them in SQLite."""
import json
import os
import sqlite3
import subprocess
from xml.etree import ElementTree


def export(folder, entities):
    os.mkdir(folder)
    with open(f"{folder}/diagram.json", "w") as file:
        json.dump({"entities": entities}, file)
    subprocess.run([os.environ["PROGRAM"], "--export", folder], check=True, timeout=50)

    database = sqlite3.connect(":memory:", isolation_level=None)
    database.execute("PRAGMA foreign_keys = ON")
    with open(f"{folder}/schema.sql", encoding="utf-8") as file:
        database.executescript(file.read())
    picture = ElementTree.parse(f"{folder}/diagram.svg")
    return database, [label.text for label in picture.findall("{http://www.w3.org/2000/svg}text")]


def is_refused(database, statement):
    try:
        database.execute(statement)
    except sqlite3.IntegrityError:
        return True
    return False


def table(name, fields=(), lines=(), unique_sets=()):
    key = {"name": "id", "type": "integer", "kind": "key"}
    return {"name": name, "fields": [key, *fields], "lines": lines, "unique_sets": unique_sets}


# SQLite has nothing like auto, so that's left to the other tests.
NOTE = "it's <né> & \"\\\uffff'); --"
fields = [
    {"name": "note", "type": f"varchar({len(NOTE)})", "default": "'" + NOTE.replace("'", "''") + "'"},
    {"name": "price", "type": "numeric(4,2)", "default": "-9.50"},
    {"name": "paid", "type": "boolean", "default": "true"},
    {"name": "placed_at", "type": "timestamptz", "default": "now"},
]
lines = [
    {"parent": 0, "kind": "required", "on_delete": "cascade"},
    {"parent": 1, "kind": "optional", "on_delete": "set_null"},
    {"parent": 2, "kind": "required"},
]
order = table("order", fields, lines, [[{"line": 0}, {"field": 1}]])
shop, labels = export("shop", [table("customer"), table("coupon"), table("order_customer_id_note_key"), order])
assert "U1 = 'it''s <né> & \"\\?''…" in labels and "U1 cascade" in labels, labels

for parent in ["customer", "coupon", "order_customer_id_note_key"]:
    shop.execute(f"INSERT INTO {parent} VALUES (1)")
insert = 'INSERT INTO "order" (id, customer_id, coupon_id, order_customer_id_note_key_id) VALUES ({}, 1, 1, 1)'
shop.execute(insert.format(1))
assert is_refused(shop, insert.format(2))
assert is_refused(shop, "DELETE FROM order_customer_id_note_key")
shop.execute("DELETE FROM coupon")
select = 'SELECT note, price, paid, date(placed_at) IS NOT NULL, coupon_id FROM "order"'
assert shop.execute(select).fetchall() == [(NOTE, -9.5, 1, 1, None)]
shop.execute("DELETE FROM customer")
assert shop.execute(select).fetchall() == []

# The widest table, with a default for each field, a set of 32 from each, and the longest varchar.
fields = [{"name": f"f{at}", "type": "integer", "default": str(at)} for at in range(1, 1599)]
fields.append({"name": "long", "type": "varchar(10485760)", "default": "'" + "é" * 10485760 + "'"})
sets = [[{"field": (at + step) % 1599} for step in range(32)] for at in range(1599)]
wide, labels = export("wide", [table("wide", fields, [], sets)])
assert len(wide.execute("PRAGMA index_list(wide)").fetchall()) == 1599
wide.execute("INSERT INTO wide (id) VALUES (1)")
assert wide.execute("SELECT f1598, length(long) FROM wide").fetchall() == [(1598, 10485760)]
assert labels[-1] == "= '" + "é" * 18 + "…"
