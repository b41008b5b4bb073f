Getting around
  arrows, h j k l     select a row, or the next box that way
  Tab, Shift-Tab      select the next or previous table
  Shift-arrows, HJKL  move the box
  c                   put the box in the middle of the screen

Tables and fields
  n   add a table, which starts with the key id
  a   add fields, such as: email varchar(80). Or paste a list, one to a line
  r   rename the table or field. On a carried field, give its line a role
  t   change the field's type, and that of every field derived from it
  p   put the field in the primary key, or take it out
  o   make the field optional, or required
  [ ] move the field up or down
  d   delete the table or field. On a carried field, delete its line

Lines start at the selected table
  1   one-to-many: its key is carried into the other table
  i   identifying: the same, and it becomes part of the other's key
  m   many-to-many: adds a linking table
  A new 1 or i line takes over the fields that you typed for it: customer_id
  becomes the carried field, with its key's type. A 1 line starts optional if
  all that it takes over was. A field stays typed, and the carried one takes a
  number, if it's in the key, has a default, has already made another line's
  field take a number, or is in a unique set that would gain a column

Rules for the data
  !   list fields that are unique together, such as: customer_id, product_id
      A carried field stands for its whole line. List a set again, in any
      order, to remove it. A set has up to 32 columns, and goes if one of
      its fields or lines is deleted
  =   give a field that you typed a default. Blank removes it
        auto         an integer or a uuid is generated. It can't be optional
        now          for date, time, timestamp and timestamptz
        true, false  for boolean
        -3, 9.50     a number that the type holds without rounding. For real
                     and double precision, any of up to 15 digits
        'it''s'      text that fits, with no control characters
      A change of type is refused unless the new type takes the default too
  x   on a carried field, step through what deleting its parent's row does:
      refuse, cascade (delete this row too), and for an optional line, set
      null. A line with set null has to stay optional

In a prompt
  Alt-B, Alt-F          move back or forward by a word
  Alt-Backspace, Alt-D  delete the word before or after the cursor
  Esc                   close it. A key that follows at once counts as Alt

The whole diagram, which is saved as you go
  u U undo, redo
  s   show the SQL
  e   export schema.sql and diagram.svg
  q   quit

Reading the picture
  PK FK PF   in the primary key, in a foreign key, in both
  text?      an optional field
  U1 U2      in the table's first and second unique sets
  = 9.50     a default, shortened if it's long
  cascade    what deleting the parent's row does, as is set null
  ├1───<┤    one to many. Yellow is identifying, and magenta is a circular
             reference, which is added once the tables exist
  ├1───1┤    one to one: the line alone is a unique set, or its table's key
  ╭┄┄┄┄┄╮    a linking table
  ─── 3 ┐    this table is the third to be created
