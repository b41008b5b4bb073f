# Reviews

Of the cases for the owner below, only 8 is still open. The owner has settled 2 as it stands, and the
others have been fixed.

## 2027-01-07, at f5531d0
**No bug found.**

All of this was tried in the built program, through a terminal:
- 1,830 random sessions of up to 120 edits, with names that clash or are cut to 63, and over 1,000
  takeovers among sets, defaults, roles, deletions, undo and redo. Each export had the columns, keys,
  sets and references of a separately written model, and was the same after reopening.
- Text defaults with quotes, markup, emoji and invisible characters, typed and pasted. They came
  through saving and editing again, the SVG parsed, and SQLite ran the SQL.
- Terminals from 1 by 1 to 1,000 by 500, resizing, and Ctrl-C in a prompt.
- diagram.json cut short at every byte, edited by hand, linked, replaced or removed while open, and
  shared by two editors.
- Diagrams of 300 to 1,000 tables in seven shapes, 1,500 lines into one table, and boxes at the
  sheet's corners. The slowest took about 1.6 s for each change.

Not tried: running the SQL on PostgreSQL, which won't start as this session's user.

### For the owner to decide
Each of these was seen, and none clearly breaks a rule as it's written. In 2 and 3, item has an
identifying line from order, so its key is order_id and id.

1. **Quitting can leave no drawing on disk, with no warning.** Add a table, wait for `saved`, remove
   diagram.json from outside (as `git stash -u` would), and press `q`. The editor exits with 0 and
   the folder is empty. The same goes if the file is replaced, which NOTES.md allows, but rule 8
   reads as if the drawing would be kept. Should it be checked again at exit?
2. **A unique field can be left beside its numbered twin, with no reason given.** refund has a unique
   `order_id integer` and `item_id integer`. Draw `1` from item to refund. item_id is taken over, but
   the reference is on (order_id_2, item_id), and `UNIQUE ("order_id")` is on a column that refers to
   nothing. This is the open question in NOTES.md, and an exception that the ticket doesn't have.
3. **A later `i` line can take the name of a field that was taken over.** refund has an optional
   `order_id integer`, which a `1` line from order takes over. Then draw `i` from item to refund.
   order_id is now a required part of the key, from item, and the field that was typed is exported as
   order_id_2. Nothing says so. It's how any carried field behaves, but the user chose this name.
4. **A pasted list of fields becomes one field.** At `a`, paste the two lines `email text` and
   `age integer`, and press Enter. The table gets `email_text_age integer`, since the lines are joined
   and spaces become _.

## 2027-01-07, at c651bf1
**No bug found.** This looked where the review above didn't, all in the built program:
- The SVGs of 5,000 random diagrams, read back by a separate script (21 were refused for too wide a
  key). Each line's ends were at the rows of its FOREIGN KEY, no line went through a box or off the
  picture, and the count of overlaps was exact, in the 67 that had any.
- 600 small, scrolled screens, some with wide characters. Each matched its part of one large screen.
- 1,000 diagrams each against builds of 63ee159 and c235690. The SQL was the same.
- Ctrl-Z with an unsaved edit, and then `fg`, `bg`, `kill`, `exit` or closing the terminal. The edit
  was saved each time. 150 SIGKILLs around a save and an export left a whole diagram and no stray file.
- The folder removed, renamed, replaced or relinked while open, odd paths, a limit on file size, links
  and pipes in place of the exports, 40 exports at once, and a 74 MB diagram saved and opened again.
- Other terminals' key codes, Alt, mouse and focus reports, NO_COLOR, and having no terminal.
- Defaults at each type's limits, `--3`, files with unknown or repeated names, and the longest lines at `s`.

Not tried: PostgreSQL, for the same reason as above, and how the SVG looks in a viewer.

### For the owner to decide
Each of these was seen, and none breaks a rule as it's written.

5. **Alt in a prompt closes it, and the next letters run as commands.** In README.md's diagram, select
   order, press `a` and type `qty`. Press Alt-Backspace, or Alt-B (a Mac's Option-Left), and type
   `old_qty`. The `d` deletes order and its linking table, `_` clears the notice, and `q` saves and
   exits with 0, so there's no undo. Alt is read as Esc and a key on purpose, so that a quick Esc
   works. Is that worth it in a prompt, where people edit by words from habit?
6. **Two lines can swap their fields' names, with no notice.** Draw `1` twice from customer to order,
   and press `x` on customer_id_2 to make it cascade. Press `p` there: that line is now customer_id, and
   the other is customer_id_2. Deleting the first line instead also leaves a customer_id that cascades.
   It's like 3, but needs no takeover. Roles avoid it.
7. **A refused export can be half done.** Put your own diagram.svg in the folder, and press `e`. It says
   `Can't do that: diagram.svg isn't an earlier export, so it was left alone`, but schema.sql has been
   replaced. `--export` also writes schema.sql, and exits with 1.
8. **Undo's memory has no limit.** With 100 tables of 12 fields, each edit keeps about 230 KB. After
   2,970 edits the editor had grown from 6 MB to about 690 MB.
