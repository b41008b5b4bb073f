// A drawing with everything that's derived from it. Each change makes a new Design, so a change
// that's refused leaves the old one as it was.
import ./connectors { Connector }
import ./creation { Plan }
import ./drawing { Coordinate, Drawing, LineId }
import ./layout { Point, Rect }
import ./overlaps
import ./problem { Problem }
import ./schema { Schema }

// `boxes` and `connectors` have an item for each entity, at the same position. `overlapping` has
// each line that overlaps another, and `put_off` each one that the plan adds afterward.
pub type Design {
  pub readonly drawing: Drawing,
  pub readonly schema: Schema,
  pub readonly plan: Plan,
  pub readonly boxes: List<Rect>,
  pub readonly connectors: List<List<Connector>>,
  pub readonly overlapping: Set<LineId>,
  put_off: Set<LineId>,
}
  // What's saved has the tables and lines of what's exported, and the boxes where they're shown.
  claim drawing.have_same_content(@drawing.entities, @schema.entities)
  claim @boxes.size == @drawing.entities.size and every at, box in @boxes {
    box.x == @drawing.entities[at].x and box.y == @drawing.entities[at].y
  }

  claim creation.is_workable(@plan, @schema.entities)
  claim connectors.are_attached(@connectors, @schema, @boxes)

  // Each box has a row for every column, and no box hides any of another.
  claim @boxes.size == @schema.tables.size and every at, box in @boxes {
    box.height == @schema.tables[at].columns.size + 2
      and every other in 0..at { not layout.overlap(box, @boxes[other]) }
  }

// The result's drawing has the boxes where they are once they've made room for each other.
pub fn Design.of(take drawn: Drawing) -> Design {
  claim if succeeds { result.schema.entities == (old drawn).entities }
  claim if succeeds {
    schema.derive((old drawn).entities) returns derived and identical(result.schema, derived)
  }

  derived = schema.derive(drawn.entities)
  boxes = layout.separate(List.filled_by(drawn.entities.size, at => {
    entity = drawn.entities[at]
    layout.box_for(entity, derived.tables[at], Point { x: entity.x, y: entity.y })
  }))

  for at, box in boxes {
    invariant every done in 0..at {
      boxes[done].x == drawn.entities[done].x and boxes[done].y == drawn.entities[done].y
    }

    place(edit drawn, at, box.at(0, 0))
  }

  routed = connectors.route(derived, boxes)
  overlapping = overlaps.find(derived.entities, routed)
  plan = creation.plan(derived)
  put_off = put_off_lines(plan)
  Design { drawing: drawn, plan, schema: derived, boxes, connectors: routed, overlapping, put_off }
}

fn put_off_lines(plan: Plan) -> Set<LineId> {
  var ids = Set<LineId>()
  for step in plan.additions {
    for position in step.lines { ids.add(LineId { child: step.entity, position }) }
  }

  ids
}

pub fn Design.empty() -> Design {
  Design.of(Drawing { entities: [] }) catch _ { panic("nothing can't be wrong") }
}

pub fn place(edit drawn: Drawing, at: Size, corner: Point) {
  drawn.entities[at].x = Coordinate.of(corner.x) else fail Problem.off_sheet
  drawn.entities[at].y = Coordinate.of(corner.y) else fail Problem.off_sheet
}

pub fn Design.connector(self, id: LineId) -> read Connector { @connectors[id.child][id.position] }

// What a line's color tells. One that's `put_off` has a reference that waits until all the tables
// exist.
pub type LineLook = plain | identifying | put_off

pub fn Design.look_of(self, id: LineId) -> LineLook {
  if @put_off.has(id) { return :put_off }
  if @drawing.line(id).kind.is_identifying { :identifying } else { :plain }
}

// Returns when an entity's table is created, counting from 1.
pub fn Design.creation_number(self, at: Size) -> Size {
  1 + (@plan.creations.find_where(step => step.entity == at) else panic("every table is created"))
}
