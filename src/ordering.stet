// Puts numbered items in an order where each comes after its parents, or finds a loop.

// `items` lists every item once, and `places` says where each one is in that list.
pub type Order { pub readonly items: List<Size>, pub readonly places: List<Size> }
  claim every place, item in @items { item < @places.size and @places[item] == place }
  claim every item, place in @places { place < @items.size and @items[place] == item }

// Each item of a loop has the next one as a parent, and the first is repeated at the end.
pub type Outcome = sorted(Order) | looped(List<Size>)

pub spec fn is_loop(parents: [List<Size>], path: [Size]) -> Bool {
  path.size >= 2
    and path[0] == path[path.size - 1]
    and every item in path { item < parents.size }
    and every at in 1..path.size { parents[path[at - 1]].has(path[at]) }
}

// Items stay in their own order where they can.
pub fn parents_first(parents: [List<Size>]) -> Outcome {
  require parents.all(list => list.all(parent => parent < parents.size))
  claim if result is :sorted(order) {
    order.places.size == parents.size and every item, list in parents {
      every parent in list { order.places[parent] < order.places[item] }
    }
  }

  claim if result is :looped(path) { is_loop(parents, path) }

  var items = List<Size>(), places = List<Size?>.filled(parents.size, none)
  loop {
    invariant is_sound(parents, items, places)

    count = items.size
    for item, list in parents {
      if places[item] is none and list.all(parent => places[parent] is not none) {
        places[item] = items.size
        items.push(item)
      }
    }

    if items.size == count { break }
  }

  if places.find(none) is some(stuck) { return :looped(find_loop(parents, places, stuck)) }
  :sorted(Order { items, places: places.map(place => place else panic("every item has a place")) })
}

spec fn is_sound(parents: [List<Size>], items: [Size], places: [Size?]) -> Bool {
  places.size == parents.size
    and every place, item in items { item < places.size and places[item] == place }
    and every item, found in places {
      if found is some(place) {
        place < items.size and items[place] == item and every parent in parents[item] {
          parent < places.size and places[parent] is some(earlier) and earlier < place
        }
      }
    }
}

// Every item with no place has a parent with none, so following those has to come back round.
fn find_loop(parents: [List<Size>], places: [Size?], start: Size) -> List<Size> {
  require start < parents.size, places.size == parents.size
  claim is_loop(parents, result)

  var path: List<Size> = [start]
  loop {
    invariant every at in 1..path.size { parents[path[at - 1]].has(path[at]) }

    next = parents[path[path.size - 1]].first_where(parent => places[parent] is none)
      else panic("an item is only left out if one of its parents is")
    seen = path.find(next)
    path.push(next)
    if seen is some(first) { return copy path[first..] }
  }
}
