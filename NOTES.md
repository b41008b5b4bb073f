# Notes

## Rules that must always hold
1. When I change a key's type, every field derived from it changes too, however far away, even one that
   was taken over.
2. Every line carries its parent's whole key into the table that needs it, and every many-to-many
   line has a linking table.
3. No table inherits its own identity through a loop. No other loop is refused.
4. The exported SQL runs from top to bottom: each table is created once, nothing is referred to
   before it exists, no reference is left out, and no two tables or fields share a name. Only circular
   references are put off to separate steps.
5. I can insert a first row into every table, one at a time in the order of creation, in one
   transaction, leaving optional references empty.
6. No export has a default that its field can't hold, or sets a required field to null.
7. A unique set covers just the fields and lines that I chose, with every column that those lines
   carry, whatever I change afterward.
8. A connector stays attached to its field rows wherever I move the boxes.
9. The count of overlapping lines is exact, so no warning means that none overlap.
10. A refused change changes nothing, and any change can be undone.
11. If I've edited and the folder can be written, closing the editor or its terminal leaves my latest
    drawing in a file there, whatever happened to diagram.json. Neither that nor any other save damages
    the diagram, or costs somebody else their file.
12. Drawing a line never costs me a field: each one that I typed is still typed, or is now carried by
    that line under the same name.
13. No edit gives one field's name to another field of its table without telling me.
14. Nothing that I type or paste in a prompt runs as a command, until Enter or Esc alone has closed it.
15. A field's line adds the same field, or is refused just the same, whether it has tabs or spaces between
    its words.

## Other rules

### Names and keys
- In a name, capitals are lowered and spaces become _.
- Names that PostgreSQL or SQLite keep are refused: tables with pg_ or sqlite_ in front or with
  _pkey in them, and fields such as xmin. So is a change that would give a linking table such a
  name, as a many-to-many line from a table called pg would. Drawing it from the other end usually
  works.
- A change that would leave any table with no key is refused, so mark the new key before you unmark
  or delete the old one.
- A carried field that the parent inherited keeps its name, unless its line has a role. A table's line
  to itself gives parent_id, and starts optional.
- One key that reaches a table along two lines gives two fields.
- A linking table is called after its two ends until it's renamed. It can have fields and lines of
  its own, and is deleted, with those, when either end or either half of its line is.

### Takeovers and renames
- A line only takes over a field as it's drawn. At any other time, a derived name gives way to a typed
  one, by taking a number.
- A takeover goes by the carried name once it's cut to 63. If two of a line's fields have the same name,
  the first takes over. A typed name such as customer_id_2 isn't taken over if it would then go to an
  earlier carried field as its numbered name.
- A field in unique sets is taken over only if the line takes over a field for each of its columns, and
  every set has all of those or none. The line then stands in each set where the first of them did.
- The notice of a takeover names each field, and its old type if that changed. It takes as many rows as
  it needs, if the screen has them.
- Renames are listed under the rest of the notice, in the order of the tables and their rows. Those that
  the screen has no room for are counted, and a takeover's notice is cut short to leave room for that.
  A takeover is no rename, and undo and redo list none.

### Unique sets, defaults and delete rules
- A set's list starts with the selected field, or empty on a title. Capitals are lowered, an unknown name
  is refused, and a field or a line counts once, where it's first named.
- A table's sets are numbered from 1, and when one goes, the later ones are numbered down. The notice of
  a deletion counts every set that went, even with its table.
- A default's words may be in capitals. A number is digits, with an optional minus before them and an
  optional point between them, so +3, .5 and 1e3 are refused. It's exported as typed, and zeros at its
  end need no rounding, so an integer takes 3.0.
- Every written digit counts toward the 15 of a real or double precision default, so 0.123456789012345
  is one too many.
- When a change of type is refused for a default, the reason names the field and its default.
- Each half of a many-to-many line has its own delete rule.

### The SQL
- A table's reference to itself is a separate step.
- A required line's separate step, even to its own table, is `DEFERRABLE INITIALLY DEFERRED`. No other
  reference is. A line's delete rule goes with its reference, in either place.
- A set is exported as `UNIQUE (…)` in the order that it was listed, with a line's columns in the order
  of its parent's key.
- Where PostgreSQL would give a set's index or an auto field's sequence the name of a table, or of
  another index or sequence, the export gives it that name with a number (user_api_key_2). The others
  are left for PostgreSQL to name.

### The screen
- Boxes keep 7 columns or 1 row apart. One that's moved jumps over others, and one that grows nudges
  them aside.
- Selecting a carried field lights its line.
- A line overlaps if any of it, brackets included, shares a cell with a line from another table's key,
  other than by crossing straight over it. That's only a warning, which NOT SAVED hides in the top row.
  A long folder name or caption is cut short to leave room for it.
- A row shows 20 columns of its default, with ? for a character that the screen or the SVG can't
  safely show. The caption spells out the row's rules, and says if its line is one-to-one. Rules that
  don't fit beside it go under it, and are cut short after three rows.
- Deleting a field or a line selects its table, so a second `d` deletes the table.
- A run of moves is one undo step.

### Prompts
- A new field is required.
- A word is a run of letters, digits and _. Esc twice at once is Alt-Esc, which does nothing. Ctrl-C,
  Ctrl-Z and Ctrl-L work even straight after Esc. Outside a prompt, Esc and a key are always two keys.
- At `t`, as at `a`, any run of spaces and tabs counts as one space.
- Only `a` takes a paste of several lines, and the other prompts refuse one. Either way the prompt stays
  open, with what had been typed.
- A pasted line ends in CR, LF or both. The last new field is selected. A refusal quotes the first line
  that's refused, with a space for each tab, on as many rows as it needs.

### Files
- The folder is made when there's first something to write. It may be a link, but diagram.json may not:
  it can't be saved through one.
- A file is refused on opening, with the reason, if it has a default, a delete rule or a unique set that
  the editor wouldn't have made, such as an empty or a repeated set.
- An unsaved copy takes the lowest number from 1 that's free. An editor has one such copy, writes it at
  each failed save, and removes it once a save succeeds. The top row and the message at exit name it
  only if its last write worked.
- A copy is its editor's only while it holds what that editor wrote. If somebody changes, protects or
  removes it, the editor takes the lowest free number again.
- Closing checks diagram.json even if the edit was undone. It compares bytes, so a file that was only
  reformatted, or can't be read, is a failed save too. A save that fails at closing gives the exit
  code 1, unless a signal ended the editor.
- After a signal or a closed terminal, the editor finishes the keys that it has read, and then saves.
  It has 10 minutes for that. A signal that comes during the save at closing is ignored.
- An earlier export is known by its first line. A link, or a file that can't be read, counts as
  somebody's own.
- `e` first tries to save. It and `--export` are refused while diagram.json holds another program's
  change or can't be read, even with no edits here. That's checked again as each file is written.
