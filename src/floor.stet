// A grid of places for the chair's axle, which knows the moves that are blocked at each.
import ./chair { Chair, Heading, Pose, direction, heading_count, left_of, right_of }
import ./geometry { Point, Rect }
import ./sweep { Sweep }

// The distance between cells, in centimeters.
pub const pitch = 3

// The longest roll, in cells. The grid has a border this wide, so no roll leads off it.
const border = 4

// Move h rolls one step forward at heading h, and move `heading_count + h` turns left from it. A
// roll back or a turn to the right is one of these, undone.
type Grid { origin: Point, columns: Int, rows: Int, sweeps: List<Sweep>, strides: List<Int> }

// Each cell has a bit for each move.
pub type Floor { grid: Frozen<Grid>, blocked: List<u64> }

// An empty floor that covers `bounds`, and has a cell at `anchor`. Before it's explored, the caller
// has to fence the chair in, inside those bounds.
pub fn Floor.new(bounds: Rect, anchor: Point, chair: Chair) -> Floor {
  origin = Point {
    x: anchor.x - ((anchor.x - bounds.left).ceil_div(pitch) + border) * pitch,
    y: anchor.y - ((anchor.y - bounds.bottom).ceil_div(pitch) + border) * pitch,
  }

  columns = (bounds.right - origin.x).ceil_div(pitch) + 1 + border
  rows = (bounds.top - origin.y).ceil_div(pitch) + 1 + border
  rolls =
    List.filled_by(heading_count, heading => Sweep.of_roll(chair, heading, roll_length(heading)))
  turns = List.filled_by(heading_count, heading => Sweep.of_left_turn(chair, heading))
  strides =
    List.filled_by(heading_count, heading => direction(heading).y * columns + direction(heading).x)
  Floor {
    grid: Frozen.of(Grid { origin, columns, rows, sweeps: rolls + turns, strides }),
    blocked: List.filled(columns * rows, u64(0)),
  }
}

fn roll_length(heading: Heading) -> F64 {
  Point { x, y } = direction(heading)
  F64(pitch) * F64(x * x + y * y).sqrt()
}

fn Grid.cell_at(self, point: Point) -> Int {
  require (point.x - @origin.x) % pitch == 0, (point.y - @origin.y) % pitch == 0

  (point.y - @origin.y) / pitch * @columns + (point.x - @origin.x) / pitch
}

fn Grid.point_of(self, cell: Int) -> Point {
  Point { x: @origin.x + cell % @columns * pitch, y: @origin.y + cell / @columns * pitch }
}

// The first column that's at or after x, or the number of columns if there's none.
fn Grid.column_from(self, x: Int) -> Int { (x - @origin.x).ceil_div(pitch).clamp(0, @columns) }

fn Grid.row_from(self, y: Int) -> Int { (y - @origin.y).ceil_div(pitch).clamp(0, @rows) }

pub fn Floor.points_where(self, test: fn(Point) -> Bool) -> List<Point> {
  List.filled_by(@blocked.size, cell => @grid.point_of(cell)).filter(test)
}

// Blocks every move that would take the chair over part of `solid`.
pub fn Floor.block(edit self, solid: Rect) {
  require not solid.is_empty()

  // In one row, a move is blocked in one run of cells. Its bit is set at each end of the run.
  var edges = List.filled(@grid.columns + 1, u64(0))
  for row in 0..@grid.rows {
    y = @grid.origin.y + row * pitch
    var first = @grid.columns, end = 0
    for move, sweep in @grid.sweeps {
      span = sweep.span_between(solid.bottom - y, solid.top - y) else continue
      from = @grid.column_from(solid.left - span.right + 1)
      to = @grid.column_from(solid.right - span.left)
      edges[from] ^= u64(1) << move
      edges[to] ^= u64(1) << move
      (first, end) = (min(first, from), max(end, to))
    }

    var moves = u64(0)
    for column in first..end {
      moves ^= replace(edit edges[column], 0)
      @blocked[row * @grid.columns + column] |= moves
    }

    edges[end] = 0
  }
}

// The poses that the chair can get to. Each cell has a bit for each heading.
pub type Reach { grid: Frozen<Grid>, headings: List<u32> }

const all_headings = (u32(1) << heading_count) - 1

// Adds the headings that the chair can turn to, given the left turns that are free.
fn with_turns(headings: u32, free: u32) -> u32 {
  var now = headings
  loop {
    turning = now & free
    leftward = (turning << 1 | turning >> (heading_count - 1)) & all_headings
    rightward = (now >> 1 | (now & 1) << (heading_count - 1)) & free
    more = now | leftward | rightward
    if more == now { return now }
    now = more
  }
}

pub fn Floor.explore(self, starts: [Pose]) -> Reach {
  var headings = List.filled(@blocked.size, u32(0))
  var pending = List<(Int, u32)>()
  for start in starts {
    @arrive(@grid.cell_at(start.at), start.heading, edit headings, edit pending)
  }

  while pending.pop() is some((cell, found)) {
    var rest = found
    while rest != 0 {
      heading = rest.trailing_zeros()
      rest &= rest - 1
      stride = @grid.strides[heading]
      if @is_free(cell, heading) { @arrive(cell + stride, heading, edit headings, edit pending) }
      if @is_free(cell - stride, heading) {
        @arrive(cell - stride, heading, edit headings, edit pending)
      }
    }
  }

  Reach { grid: @grid, headings }
}

inline fn Floor.is_free(self, cell: Int, move: Int) -> Bool { (@blocked[cell] >> move & 1) == 0 }

inline fn Floor.arrive(
  self,
  cell: Int,
  heading: Int,
  edit headings: [u32],
  edit pending: List<(Int, u32)>,
) {
  if (headings[cell] >> heading & 1) != 0 { return }
  free_turns = u32.wrap(~@blocked[cell] >> heading_count) & all_headings
  found = with_turns(u32(1) << heading, free_turns)
  headings[cell] |= found
  pending.push((cell, found))
}

pub fn Reach.has(self, point: Point) -> Bool { @headings[@grid.cell_at(point)] != 0 }

pub fn Reach.has_pose(self, pose: Pose) -> Bool {
  (@headings[@grid.cell_at(pose.at)] >> pose.heading & 1) != 0
}

// The poses with this heading whose axle is inside `area` or on its edge.
pub data Berth { area: Rect, heading: Heading }

pub fn Reach.poses_in(self, berth: Berth) -> List<Pose> {
  var poses = List<Pose>()
  for row in @grid.row_from(berth.area.bottom)..@grid.row_from(berth.area.top + 1) {
    for column in @grid.column_from(berth.area.left)..@grid.column_from(berth.area.right + 1) {
      cell = row * @grid.columns + column
      if (@headings[cell] >> berth.heading & 1) != 0 {
        poses.push(Pose { at: @grid.point_of(cell), heading: berth.heading })
      }
    }
  }

  poses
}

// An easy route is short, has few turns and mostly goes forward. Efforts are in millimeters of
// rolling forward.
const turn_effort = 150
const reversing_factor = 2

// A state is a cell and a heading, as `cell * heading_count + heading`.
data Visit { estimate: Int, effort: Int, state: Int, previous: Int }

// Returns the easiest route from `start` to any of `goals`, with both of its ends. A straight run
// is one move.
pub fn Floor.route(self, start: Pose, goals: [Pose]) -> List<Pose>? {
  first_goal = try goals.first()
  var target = Rect.between(first_goal.at, first_goal.at)
  for goal in goals { target = target.hull(Rect.between(goal.at, goal.at)) }
  goal_states = Set.of(goals.map(goal => @grid.state_of(goal)))
  roll_efforts = List.filled_by(heading_count, heading => {
    (10.0 * roll_length(heading)).ceil().to_int() else panic("a roll is short")
  })

  origin = @grid.state_of(start)
  var came_from = Map<Int, Int>(), queue = Heap<Visit>()
  queue.push(Visit { estimate: 0, effort: 0, state: origin, previous: origin }, is_sooner)
  while queue.pop(is_sooner) is some(visit) {
    if came_from.has(visit.state) { continue }
    came_from[visit.state] = visit.previous
    if goal_states.has(visit.state) { return @grid.retrace(came_from, visit.state) }

    (cell, heading) = (visit.state / heading_count, visit.state % heading_count)
    stride = @grid.strides[heading]
    for (is_free, next_cell, next_heading, added) in [
      (@is_free(cell, heading), cell + stride, heading, roll_efforts[heading]),
      (
        @is_free(cell - stride, heading),
        cell - stride,
        heading,
        reversing_factor * roll_efforts[heading],
      ),
      (@is_free(cell, heading_count + heading), cell, left_of(heading), turn_effort),
      (@is_free(cell, heading_count + right_of(heading)), cell, right_of(heading), turn_effort),
    ] {
      state = next_cell * heading_count + next_heading
      if not is_free or came_from.has(state) { continue }
      effort = visit.effort + added
      estimate = effort + 10 * target.distance_squared(@grid.point_of(next_cell)).isqrt()
      queue.push(Visit { estimate, effort, state, previous: visit.state }, is_sooner)
    }
  }

  none
}

fn is_sooner(a: Visit, b: Visit) -> Bool { a.estimate < b.estimate }

fn Grid.state_of(self, pose: Pose) -> Int { @cell_at(pose.at) * heading_count + pose.heading }

fn Grid.retrace(self, came_from: Map<Int, Int>, end: Int) -> List<Pose> {
  var poses = List<Pose>(), state = end
  loop {
    pose = Pose { at: @point_of(state / heading_count), heading: state % heading_count }
    if poses.size >= 2 and poses.last_items(2).all(later => later.heading == pose.heading) {
      poses.pop()
    }

    poses.push(pose)
    previous = came_from.get(state) else panic("each state on a route was visited")
    if previous == state { return poses.reversed() }
    state = previous
  }
}
