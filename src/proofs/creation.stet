// Why a line that `without_loops` leaves out is on a loop.
part of creation

// Says that each of the kept parents is that of a line that's no weaker than `weakest`.
spec fn are_lines(entities: [Entity], kept: [List<Size>], weakest: LineKind) -> Bool {
  kept.size == entities.size and every child, parents in kept {
    every parent in parents { drawing.has_line_from(entities[child], parent, weakest) }
  }
}

spec fn is_settled(entities: [Entity], kept: [List<Size>], child: Size, line: Line) -> Bool {
  child < kept.size and (kept[child].has(line.parent) or drawing.closes_loop(entities, child, line))
}

spec fn are_settled(entities: [Entity], kept: [List<Size>], kinds: [LineKind]) -> Bool {
  every child, entity in entities {
    every line in entity.lines {
      if kinds.has(line.kind) { is_settled(entities, kept, child, line) }
    }
  }
}

spec fn is_search_from(start: Size, kept: [List<Size>], found: [Size]) -> Bool {
  every at, item in found {
    item == start or any earlier in 0..at {
      found[earlier] < kept.size and kept[found[earlier]].has(item)
    }
  }
}

// A search only finds the parents of what it has already found, so they're all ancestors.
proof fn found_are_ancestors(
  entities: [Entity],
  kept: [List<Size>],
  weakest: LineKind,
  child: Size,
  found: [Size],
) {
  require are_lines(entities, kept, weakest), is_search_from(child, kept, found)
  claim every item in found {
    drawing.descends_within(entities, child, item, weakest, found.size)
  }

  if found.size > 0 {
    found_are_ancestors(entities, kept, weakest, child, found[..found.size - 1])
  }
}
