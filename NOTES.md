# Notes

## Rules that must always hold
1. When I change a key's type, every field derived from it changes too, however far away.
2. Every line carries its parent's whole key into the table that needs it, and every many-to-many
   line has a linking table.
3. No table inherits its own identity through a loop. No other loop is refused.
4. The exported SQL runs from top to bottom: each table is created once, nothing is referred to
   before it exists, no reference is left out, and no two tables or fields share a name.
5. Only circular references are put off to separate steps.
6. A connector stays attached to its field rows wherever I move the boxes.
7. I don't lose work: a refused change changes nothing, any change can be undone, and a save never
   damages the diagram or replaces somebody else's file.
8. If I've edited and the folder can be written, closing the editor or its terminal leaves my latest
   drawing in a file there, whatever happened to diagram.json, and costs nobody else theirs.
9. I can insert a first row into every table, one at a time in the order of creation, in one
   transaction, leaving optional references empty.
10. The count of overlapping lines is exact, so no warning means that none overlap.
11. A unique set covers just the fields and lines that I chose, with every column that those lines
    carry, whatever I change afterward.
12. No export has a default that its field can't hold, or sets a required field to null.
13. Drawing a line never costs me a field: each one that I typed is still typed, or is now carried by
    that line under the same name.
14. A field that's taken over follows its key's type, as any carried field does.
15. Nothing that I type or paste in a prompt runs as a command, until Enter or Esc alone has closed it.
16. No edit gives one field's name to another field of its table without telling me.
17. A field's line adds the same field, or is refused just the same, whether it has tabs or spaces between
    its words.

## Other rules
- The SQL is PostgreSQL's, with its types and limits.
- A table's reference to itself is a separate step.
- One key that reaches a table along two lines gives two fields.
- A name is up to 63 of a-z, 0-9 and _, with a letter first. Capitals are lowered and spaces become _.
- Names that PostgreSQL or SQLite keep are refused: tables with pg_ or sqlite_ in front or with
  _pkey in them, and fields such as xmin. So is a change that would give a linking table such a
  name, as a many-to-many line from a table called pg would. Drawing it from the other end usually
  works.
- A type comes from a fixed list. A field that's given none is text, and a new field is required.
- A key has at most 32 fields and a table 1,600, as in PostgreSQL. The sheet ends a million cells out.
- A change that would leave any table with no key is refused, so mark the new key before you unmark
  or delete the old one.
- A carried field is called after its parent (customer_id), or its line's role (buyer_id). One that
  the parent inherited keeps its name. A table's line to itself gives parent_id, and starts optional.
- A derived name gives way to a typed one, by taking a number (customer_id_2), unless its line takes
  that field over as it's drawn with `1` or `i`. A field that's in the key, has a default, or has already
  made another line's field take a number isn't taken over.
- A line drawn with `1` starts optional if it takes over something, and all of that was optional.
- A takeover goes by the carried name once it's cut to 63. If two of a line's fields have the same name,
  the first takes over. A typed name such as customer_id_2 isn't taken over if it would then go to an
  earlier carried field as its numbered name.
- A field in unique sets is taken over only if the line takes over a field for each of its columns, and
  every set has all of those or none, since no set may gain a column. The line then stands in each set
  where the first of them did.
- The notice of a takeover names each field, and its old type if that changed. It takes as many rows as
  it needs, if the screen has them.
- Renames are listed under the rest of the notice, in the order of the tables and their rows, on as many
  rows as the screen has. A long notice of a takeover is cut short to leave room for their count. A
  field that's taken over is still the same field, so that's no rename.
- A linking table is called after its two ends until it's renamed. It can have fields and lines of
  its own, and is deleted, with those, when either end or either half of its line is.
- A required line is put off only if it closes a loop that has no optional line. An identifying line
  never is.
- A required line's separate step, even to its own table, is `DEFERRABLE INITIALLY DEFERRED`. No other
  reference is. A separate step keeps its line's delete rule.
- In a unique set's list, capitals are lowered, an unknown name is refused, and a field or a line counts
  once, where it's first named. A line's columns are in the order of its parent's key. On a table's
  title, the list starts empty.
- A unique set follows renames, reordered fields and changes to a parent's key. When one goes, the
  later ones are numbered down. The notice of a deletion counts every set that went, even with its table.
- A default's words may be in capitals. A number is digits, with an optional minus before them and an
  optional point between them, so +3, .5 and 1e3 are refused. It's exported as typed, and zeros at its
  end need no rounding, so an integer takes 3.0.
- Every written digit counts toward the 15 of a real or double precision default, so 0.123456789012345
  is one too many.
- When a change of type is refused for a default, the reason names the field and its default.
- Where PostgreSQL would give a set's index or an auto field's sequence the name of a table, or of
  another index or sequence, the export gives it that name with a number (user_api_key_2). The others
  are left for PostgreSQL to name.
- A file is refused on opening, with the reason, if it has a default, a delete rule or a unique set that
  the editor wouldn't have made, such as an empty or a repeated set.
- Boxes keep 7 columns or 1 row apart. One that's moved jumps over others, and one that grows nudges
  them aside.
- A line overlaps if any of it, brackets included, shares a cell with a line from another table's key,
  other than by crossing straight over it. Nothing is moved for that. The top row counts such lines,
  unless it says NOT SAVED, and so do `e` and `--export`, which still succeed. The caption of a field
  that one carries says so. A long folder name or caption is cut short to leave room for the warning.
- A row shows 20 columns of its default, with ? for a character that the screen or the SVG can't
  safely show. Rules that don't fit beside their caption go under it, and are cut short after three rows.
- A box that's wider than the screen shows only its left part.
- Deleting a field or a line selects its table, so a second `d` deletes the table.
- In a prompt, a word is a run of letters, digits and _. Esc twice at once is Alt-Esc, which does nothing.
  Ctrl-C, Ctrl-Z and Ctrl-L work even straight after Esc.
- A pasted line ends in CR, LF or both, and is read as if it had been entered by itself. The reason
  quotes the first line that's refused, with a space for each tab, on as many rows as it needs. The last
  new field is selected.
- Undo goes back to when the editor was opened. A run of moves is one step.
- If another program changes diagram.json while it's open, the editor doesn't save over it. When a
  save fails for any reason, the top row says so, and the diagram is printed at exit, with code 1
  unless a signal ended it.
- A drawing whose save fails is kept as unsaved-N.json, with the lowest N from 1 that's free. An editor
  has one such copy, writes it at each failed save, and removes it once a save succeeds. The top row and
  the message at exit name it only if its last write worked.
- Closing checks diagram.json after any edit, even one that was undone. It compares bytes, so a file
  that was only reformatted, or can't be read, is a failed save too.
- A copy is its editor's only while it holds what that editor wrote. If somebody changes, protects or
  removes it, the editor takes the lowest free N again.
- After a signal or a closed terminal, the editor finishes the keys that it has read, and then saves.
  It has 10 minutes for that. A signal that comes during the save at closing is ignored.
- The folder may be a link, but diagram.json may not: it can't be saved through one.
- An export only replaces a file that begins with an earlier export's first line. If either name has
  anything else, even a link or a file that can't be read, it writes neither. If it's stopped after
  schema.sql, the message says that that was written.
- `e` first tries to save. It and `--export` are refused while diagram.json holds another program's
  change or can't be read, even with no edits here. That's checked again as each file is written.
  `s` still shows the editor's own SQL.
