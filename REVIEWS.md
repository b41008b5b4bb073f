# Reviews

## 2027-01-07, at f5531d0
**No bug found.**

All of this was tried in the built program, through a terminal:
- 1,830 random sessions of up to 120 edits, with names that clash or are cut to 63, and over 1,000
  takeovers among sets, defaults, roles, deletions, undo and redo. Each export had the columns, keys,
  sets and references of a separately written model, and was the same after reopening.
- Text defaults with quotes, markup, emoji and invisible characters, typed and pasted. They came
  through saving and editing again, the SVG parsed, and SQLite ran the SQL.
- Terminals from 1 by 1 to 1,000 by 500, resizing, and Ctrl-C in a prompt.
- diagram.json cut short at every byte, edited by hand, linked, replaced or removed while open, and
  shared by two editors.
- Diagrams of 300 to 1,000 tables in seven shapes, 1,500 lines into one table, and boxes at the
  sheet's corners. The slowest took about 1.6 s for each change.

Not tried: running the SQL on PostgreSQL, which won't start as this session's user.

### For the owner to decide
Each of these was seen, and none clearly breaks a rule as it's written. In 2 and 3, item has an
identifying line from order, so its key is order_id and id.

1. **Quitting can leave no drawing on disk, with no warning.** Add a table, wait for `saved`, remove
   diagram.json from outside (as `git stash -u` would), and press `q`. The editor exits with 0 and
   the folder is empty. The same goes if the file is replaced, which NOTES.md allows, but rule 8
   reads as if the drawing would be kept. Should it be checked again at exit?
2. **A unique field can be left beside its numbered twin, with no reason given.** refund has a unique
   `order_id integer` and `item_id integer`. Draw `1` from item to refund. item_id is taken over, but
   the reference is on (order_id_2, item_id), and `UNIQUE ("order_id")` is on a column that refers to
   nothing. This is the open question in NOTES.md, and an exception that the ticket doesn't have.
3. **A later `i` line can take the name of a field that was taken over.** refund has an optional
   `order_id integer`, which a `1` line from order takes over. Then draw `i` from item to refund.
   order_id is now a required part of the key, from item, and the field that was typed is exported as
   order_id_2. Nothing says so. It's how any carried field behaves, but the user chose this name.
4. **A pasted list of fields becomes one field.** At `a`, paste the two lines `email text` and
   `age integer`, and press Enter. The table gets `email_text_age integer`, since the lines are joined
   and spaces become _.
