// Drawings that several modules' tests share.
import ./drawing { Drawing, Field, FieldKind, LineKind }
import ./names { Name }
import ./sql_type

pub fn field(name: Name, spelling: Str, kind: FieldKind = :required) -> Field {
  Field { name, sql_type: sql_type.parse(spelling) else panic("no such type"), kind }
}

// Returns entities with these names, and a line for each (parent, child, kind).
pub fn drawn(entity_names: [Name], lines: [(Size, Size, LineKind)] = []) -> Drawing {
  var result = Drawing {}
  for name in entity_names { _ = result.add_entity(name) }
  for (parent, child, kind) in lines {
    if kind is :linking {
      _ = result.add_many_to_many(parent, child)
    } else {
      _ = result.add_line(parent, child, kind)
    }
  }

  result
}

// Customers place orders, whose numbered lines are each for a product. Products have tags.
pub fn shop() -> Drawing {
  var result = drawn(
    ["customer", "order", "line", "product", "tag"],
    [(0, 1, :required), (1, 2, :identifying), (3, 2, :optional), (3, 4, :linking)],
  )
  result.entities[0].fields.push(field("email", "varchar(80)", :optional))
  result.entities[2].fields = [field("quantity", "integer"), field("number", "smallint", :key)]
  result
}
