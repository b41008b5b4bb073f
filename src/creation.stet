// Works out an order in which the tables can be created.
part proofs/creation

import graph
import ./drawing { Entity, Line, LineKind }
import ./ordering { Order }
import ./schema { Schema }

// `lines` are the positions of the entity's lines whose references this step declares.
pub data Step { entity: Size, lines: List<Size> }

// Each of `creations` creates a table. After all of those, each of `additions` adds the references
// that its table had to be created without.
pub data Plan { creations: List<Step>, additions: List<Step> }

pub spec fn is_workable(steps: Plan, entities: [Entity]) -> Bool {
  creates_each_once(steps.creations, entities)
    and refers_only_back(steps.creations, entities)
    and declares_each_once(steps, entities)
    and puts_off_only_loops(steps.additions, entities)
}

// Every table is created, and only once.
spec fn creates_each_once(creations: [Step], entities: [Entity]) -> Bool {
  has_all = every at in 0..entities.size {
    any step in creations { step.entity == at }
  }

  has_all and every place, step in creations {
    step.entity < entities.size
      and every earlier in 0..place { creations[earlier].entity != step.entity }
  }
}

// No table is created with a reference to one that doesn't exist yet.
spec fn refers_only_back(creations: [Step], entities: [Entity]) -> Bool {
  every place, step in creations {
    step.entity < entities.size and every position in step.lines {
      position < entities[step.entity].lines.size and any earlier in 0..place {
        creations[earlier].entity == entities[step.entity].lines[position].parent
      }
    }
  }
}

// Each reference is declared either with its table or afterward, and not both.
spec fn declares_each_once(steps: Plan, entities: [Entity]) -> Bool {
  steps.additions.size == steps.creations.size and every place, step in steps.creations {
    step.entity < entities.size
      and steps.additions[place].entity == step.entity
      and every position in 0..entities[step.entity].lines.size {
        step.lines.count_of(position) + steps.additions[place].lines.count_of(position) == 1
      }
  }
}

// A line is put off only if it's on a loop, a required one only if that loop has no optional line,
// and an identifying one never.
spec fn puts_off_only_loops(additions: [Step], entities: [Entity]) -> Bool {
  every step in additions {
    step.entity < entities.size and every position in step.lines {
      entities[step.entity].lines.get(position) is some(line)
        and line.kind is :required | :optional
        and drawing.closes_loop(entities, step.entity, line)
    }
  }
}

pub fn plan(source: Schema) -> Plan {
  claim is_workable(result, source.entities)

  proof schema.has_no_identity_loop(source)
  entities = source.entities
  :sorted(order) = ordering.parents_first(without_loops(entities))
    else panic("the lines that would close a loop were left out")

  Plan {
    creations: order.items.map(at => step_for(entities, at, order, is_ready: true)),
    additions: order.items.map(at => step_for(entities, at, order, is_ready: false)),
  }
}

// Picks the lines whose parents are created before the entity, or else the other lines.
fn step_for(entities: [Entity], at: Size, order: Order, is_ready: Bool) -> Step {
  claim result.entity == at
  claim every position in result.lines { position < entities[at].lines.size }
  claim every position, line in entities[at].lines {
    result.lines.count_of(position)
      == if (order.places[line.parent] < order.places[at]) == is_ready { 1 } else { 0 }
  }

  var lines = List<Size>()
  for position, line in entities[at].lines {
    invariant every picked in lines { picked < position }
    invariant every done, each in entities[at].lines[..position] {
      lines.count_of(done)
        == if (order.places[each.parent] < order.places[at]) == is_ready { 1 } else { 0 }
    }

    if (order.places[line.parent] < order.places[at]) == is_ready { lines.push(position) }
  }

  Step { entity: at, lines }
}

// A loop is broken at an optional line if it has one, so that rows can be inserted in the tables'
// order too. Identifying lines go first, and are all kept, since they have no loops of their own.
const strongest_first: [LineKind; 4] = [:linking, :identifying, :required, :optional]

// Returns each entity's parents, leaving out each line that closes a loop with the stronger ones.
fn without_loops(entities: [Entity]) -> List<List<Size>> {
  claim result.size == entities.size and every child, entity in entities {
    every line in entity.lines { is_settled(entities, result, child, line) }
  }

  // Only a line within a component can be on a loop, so the others need no search.
  component = graph.Graph
    .of(entities, (edit edges, entity) => {
      for line in entity.lines { edges.add(line.parent) }
    })
    .strongly_connected_components().labels

  var kept = List.filled(entities.size, List<Size>())
  for turn, kind in strongest_first {
    invariant if turn < 4 { are_lines(entities, kept, strongest_first[turn]) }

    for child, entity in entities {
      for position, line in entity.lines {
        invariant are_lines(entities, kept, kind)
          and are_settled(entities, kept, strongest_first[..turn])
        invariant every done in 0..child {
          every each in entities[done].lines {
            if each.kind == kind { is_settled(entities, kept, done, each) }
          }
        }

        invariant every each in entity.lines[..position] {
          if each.kind == kind { is_settled(entities, kept, child, each) }
        }

        if line.kind != kind { continue }
        if component[child] == component[line.parent] {
          ancestors = ancestors_of(line.parent, kept)
          proof found_are_ancestors(entities, kept, kind, line.parent, ancestors.keys())
          if ancestors.has(child) { continue }
        }

        kept[child].push(line.parent)
      }
    }
  }

  kept
}

// Returns `start`, its parents, theirs, and so on. Every parent is in range, but the proof of
// `graph.reachable` needs an answer for any number.
fn ancestors_of(start: Size, parents: [List<Size>]) -> Set<Size> {
  claim is_search_from(start, parents, result.keys())

  graph.reachable([start], at => parents.get(at) else [])
}
