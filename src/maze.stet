// Finds paths for lines between the boxes, with few bends and crossings, by an A* search.
import ./layout { Direction, Point, Rect, distance }

// The columns and rows around each box that a path may turn in. Empty space between those is
// crossed in one step, so a search takes no longer when boxes are far apart.
const side_lanes = 6
const end_lanes = 3

// What a path costs. Steps are per column, and a row counts for `layout.row_weight` of them.
const step_cost = 3
const shared_step_cost = 2  // Lines from one key are drawn to run together.
const bend_cost = 14
const crossing_cost = 12

// Two keys' lines that run together can't be told apart, so almost any way round is better. A line
// across a doorstep can leave a later one no way out but along it.
const overlap_cost = 3000
const doorstep_cost = 300

// A cell beside a row where a line may end is a doorstep, which other lines should keep off.
type Ground = open | doorstep | blocked

// `users` has the bundle of the line that runs across the cell, and of the one that runs down it.
type Cell { ground: Ground = :open, users: [u32?; 2] = [none, none] }

// A state is a cell and the axis that a path reaches it along, numbered as 2 * cell + axis.
// `search` says which search wrote the rest, so that nothing has to be cleared between them.
type Visit { search: u32 = 0, cost: Int = 0, previous: u32? = none, is_settled: Bool = false }
type Candidate { state: Int, cost: Int, remaining: Int }

// The candidates that a search has yet to try. On a crowded sheet, it could try most of the cells
// to save a crossing or two. So each time it runs out of `patience`, the way that remains counts
// for more, by `haste`, and it settles for a worse path.
type Frontier {
  queue: Heap<Candidate> = Heap(),
  taken: Int = 0,
  patience: Int = 1500,
  haste: Int = 1,
}

pub type Maze {
  xs: List<Int>,
  ys: List<Int>,
  cells: List<Cell>,
  visits: List<Visit>,
  search: u32 = 0,
}

// Paths keep out of the boxes, and out of the column on each side, where a line's end is marked.
pub fn Maze.new(boxes: [Rect]) -> Maze {
  xs = lanes(boxes.flat_map(box => [
    (box.x - side_lanes, box.x - 1),
    (box.right() + 1, box.right() + side_lanes),
  ]))
  ys = lanes(boxes.map(box => (box.y - end_lanes, box.bottom() + end_lanes)))
  count = xs.size * ys.size
  var maze = Maze {
    xs,
    ys,
    cells: List.filled(count, Cell {}),
    visits: List.filled(2 * count, Visit {}),
  }

  for box in boxes {
    for y in box.y..=box.bottom() {
      for at in maze.cell_at(Point { x: box.x - 1, y })..=maze.cell_at(Point {
        x: box.right() + 1,
        y,
      }) {
        maze.cells[at].ground = :blocked
      }
    }
  }

  maze
}

fn lanes(spans: [(Int, Int)]) -> List<Int> {
  var all = Set<Int>()
  for (first, last) in spans {
    for lane in first..=last { all.add(lane) }
  }

  all.keys().sorted()
}

fn Maze.cell_at(self, point: Point) -> Int {
  @ys.partition_point(y => y < point.y) * @xs.size + @xs.partition_point(x => x < point.x)
}

fn Maze.point_at(self, cell: Int) -> Point {
  Point { x: @xs[cell % @xs.size], y: @ys[cell / @xs.size] }
}

pub fn Maze.mark_doorstep(edit self, point: Point) { @cells[@cell_at(point)].ground = :doorstep }

// Records a line of straight pieces, so that lines of other bundles keep off it.
pub fn Maze.occupy(edit self, path: [Point], bundle: u32) {
  for at in 1..path.size {
    (from, to) = (@cell_at(path[at - 1]), @cell_at(path[at]))
    (axis, stride) = if path[at - 1].y == path[at].y { (0, 1) } else { (1, @xs.size) }
    for cell in min(from, to)..=max(from, to) by stride { @cells[cell].users[axis] = bundle }
  }
}

// Returns a path from one of `starts` to one of `goals`, as its two ends and the bends between.
// Those are all doorsteps, so a path pays for a bend if it leaves or arrives other than sideways.
pub fn Maze.find_path(edit self, starts: [Point], goals: [Point], bundle: u32) -> List<Point> {
  @search += 1
  var frontier = Frontier {}
  for start in starts { @offer(edit frontier, 2 * @cell_at(start), 0, none, goals) }

  while frontier.pop() is some(next) {
    if replace(edit @visits[next.state].is_settled, true) { continue }
    (cell, axis) = (next.state / 2, next.state % 2)
    here = @point_at(cell)
    if goals.has(here) {
      if axis == 0 { return @trace_back(next.state) }
      @offer(edit frontier, 2 * cell, next.cost + bend_cost, u32(next.state), goals)
    }

    for direction in Direction.all {
      (column, row) = (cell % @xs.size + direction.dx, cell / @xs.size + direction.dy)
      if not (0 <= column < @xs.size and 0 <= row < @ys.size) { continue }

      neighbor = row * @xs.size + column
      new_axis = direction.dy.abs()
      there = Point { x: @xs[column], y: @ys[row] }
      length = distance(here, there)
      entry = @cells[neighbor].entry_cost(new_axis, length, bundle, goals.has(there)) else continue
      cost = next.cost + entry + if new_axis == axis { 0 } else { bend_cost }
      @offer(edit frontier, 2 * neighbor + new_axis, cost, u32(next.state), goals)
    }
  }

  panic("boxes are kept apart, so there's always a way round them")
}

fn Frontier.push(edit self, candidate: Candidate) {
  haste = @haste
  @queue.push(candidate, (a, b) => comes_first(a, b, haste))
}

fn Frontier.pop(edit self) -> Candidate? {
  @taken += 1
  if @taken == @patience {
    (@patience, @haste) = (2 * @patience, 8 * @haste)
    @queue = Heap.of(copy @queue.unordered(), (a, b) => comes_first(a, b, @haste))
  }

  haste = @haste
  @queue.pop((a, b) => comes_first(a, b, haste))
}

fn comes_first(a: Candidate, b: Candidate, haste: Int) -> Bool {
  (a.cost + haste * a.remaining, a.remaining) < (b.cost + haste * b.remaining, b.remaining)
}

// A line's own doorstep is free, or the search would first try every cheaper cell around it.
fn Cell.entry_cost(self, axis: Int, length: Int, bundle: u32, is_goal: Bool) -> Int? {
  if @ground is :blocked { return none }
  if @users[axis] == bundle { return length * shared_step_cost }

  var cost = length * step_cost
  if @ground is :doorstep and not is_goal { cost += doorstep_cost }
  if @users[axis] is not none { cost += length * overlap_cost }
  if @users[1 - axis] is some(user) and user != bundle { cost += crossing_cost }
  cost
}

fn Maze.offer(
  edit self,
  edit frontier: Frontier,
  state: Int,
  cost: Int,
  previous: u32?,
  goals: [Point],
) {
  visit = @visits[state]
  if visit.search == @search and (visit.is_settled or visit.cost <= cost) { return }
  @visits[state] = Visit { search: @search, cost, previous }

  here = @point_at(state / 2)
  var remaining = Int.max_value()
  for goal in goals { remaining = min(remaining, distance(here, goal)) }
  frontier.push(Candidate { state, cost, remaining: remaining * step_cost })
}

fn Maze.trace_back(self, last: Int) -> List<Point> {
  var path: List<Point> = [@point_at(last / 2)], state = last
  while @visits[state].previous is some(previous) {
    if previous % 2 != state % 2 { path.push(@point_at(previous / 2)) }
    state = previous
  }

  path.push(@point_at(state / 2))
  path.dedup()
  path.reversed()
}
