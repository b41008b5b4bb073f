# Notes

## Open questions
- **Which SQL?** The brief names no database. The export is standard SQL within PostgreSQL's limits.
  SQLite can run its tables, but has no `ALTER TABLE … ADD FOREIGN KEY` for the separate steps.
- **Is a table that refers to itself a circular reference?** Taken as yes, so it's a separate step.
- **If one key reaches a table along two lines, is that one field or two?** Taken as two, since
  merging them would force both lines to agree on a value, which nobody drew.

## Rules that must always hold
1. When I change a key's type, every field derived from it changes too, however far away.
2. Every line carries its parent's whole key into the table that needs it, and every many-to-many
   line has a linking table.
3. No table inherits its own identity through a loop. No other loop is refused.
4. The exported SQL runs from top to bottom: each table is created once, nothing is referred to
   before it exists, no reference is left out, and no two tables or fields share a name.
5. Only circular references are put off to separate steps.
6. A connector stays attached to its field rows wherever I move the boxes.
7. I don't lose work: a refused change changes nothing, any change can be undone, and a save never
   damages the diagram or replaces somebody else's file.
