// A grid of places for the chair's axle, which knows the moves that are blocked at each.
import ./cells { Cells, Flood }
import ./chair { Chair, Heading, Pose, direction, heading_count, left_of, right_of }
import ./geometry { Point, Rect }
import ./sweep { Sweep }

// The distance between cells, in centimeters.
pub const pitch = 3

// The longest roll, in cells. The grid has a border this wide, so no roll leads off it.
const border = 4

// Move h rolls one step forward at heading h, and move `heading_count + h` turns left from it. A
// roll back or a turn to the right is one of these, undone.
type Grid { origin: Point, columns: Int, rows: Int, sweeps: List<Sweep>, strides: List<Int> }

pub type Floor {
  grid: Frozen<Grid>,
  // The cells at which each move is blocked. A roll is listed at the lower of its two ends.
  blocked: List<Cells>,
  // For each heading, the first row that the chair might be in, and the one after the last.
  open_rows: List<(Int, Int)>,
}

// An empty floor that covers `bounds`, and has a cell at `anchor`. Before it's explored, the caller
// has to fence the chair in, inside those bounds.
pub fn Floor.new(bounds: Rect, anchor: Point, chair: Chair) -> Floor {
  origin = Point {
    x: anchor.x - ((anchor.x - bounds.left).ceil_div(pitch) + border) * pitch,
    y: anchor.y - ((anchor.y - bounds.bottom).ceil_div(pitch) + border) * pitch,
  }

  columns = (bounds.right - origin.x).ceil_div(pitch) + 1 + border
  rows = (bounds.top - origin.y).ceil_div(pitch) + 1 + border
  rolls =
    List.filled_by(heading_count, heading => Sweep.of_roll(chair, heading, roll_length(heading)))
  turns = List.filled_by(heading_count, heading => Sweep.of_left_turn(chair, heading))
  strides =
    List.filled_by(heading_count, heading => direction(heading).y * columns + direction(heading).x)
  Floor {
    grid: Frozen.of(Grid { origin, columns, rows, sweeps: rolls + turns, strides }),
    blocked: List.filled(2 * heading_count, Cells.new(columns * rows)),
    open_rows: List.filled(heading_count, (0, rows)),
  }
}

fn roll_length(heading: Heading) -> F64 {
  Point { x, y } = direction(heading)
  F64(pitch) * F64(x * x + y * y).sqrt()
}

fn Grid.cell_at(self, point: Point) -> Int {
  require (point.x - @origin.x) % pitch == 0, (point.y - @origin.y) % pitch == 0

  (point.y - @origin.y) / pitch * @columns + (point.x - @origin.x) / pitch
}

fn Grid.point_of(self, cell: Int) -> Point {
  Point { x: @origin.x + cell % @columns * pitch, y: @origin.y + cell / @columns * pitch }
}

// The first column that's at or after x, or the number of columns if there's none.
fn Grid.column_from(self, x: Int) -> Int { (x - @origin.x).ceil_div(pitch).clamp(0, @columns) }

fn Grid.row_from(self, y: Int) -> Int { (y - @origin.y).ceil_div(pitch).clamp(0, @rows) }

// How far it is from the cell where a move starts to the one that it's listed at.
fn Grid.listing_offset(self, move: Int) -> Int {
  if move < heading_count { min(@strides[move], 0) } else { 0 }
}

pub fn Floor.points_where(self, test: fn(Point) -> Bool) -> List<Point> {
  List.filled_by(@grid.columns * @grid.rows, cell => @grid.point_of(cell)).filter(test)
}

// Blocks every move that would take the chair over part of `solid`. It may be the intersection of
// two places that a solid slides between, even if its sides have passed each other. A move is then
// blocked only if that solid would block it at every place.
pub fn Floor.block(edit self, solid: Rect) {
  for move, sweep in @grid.sweeps {
    (first_open, end_open) = @open_rows[move % heading_count]
    first = max(first_open, @grid.row_from(solid.bottom - sweep.top + 1))
    end = min(end_open, @grid.row_from(solid.top - sweep.bottom))
    offset = @grid.listing_offset(move)
    edit blocked = @blocked[move]

    // In one row, a move is blocked in one run of cells.
    for row in first..end {
      y = @grid.origin.y + row * pitch
      span = sweep.span_between(solid.bottom - y, solid.top - y) else continue
      row_start = row * @grid.columns + offset
      from = row_start + @grid.column_from(solid.left - span.right + 1)
      to = row_start + @grid.column_from(solid.right - span.left)
      blocked.add_run(max(from, 0), to)  // A roll in the border may lead off the grid.
    }
  }
}

// Makes `block` quicker, by leaving out the rows that the chair can't get to. From then on, it may
// only start from a pose in `reach`.
pub fn Floor.keep_to(edit self, reach: Reach) {
  @open_rows = reach.headings.map(flood => {
    (low, high) = flood.cells.extremes() else return (0, 0)
    (low / @grid.columns, high / @grid.columns + 1)
  })
}

// The poses that the chair can get to, as the cells for each heading.
pub type Reach { grid: Frozen<Grid>, headings: List<Flood> }

pub fn Floor.explore(self, starts: [Pose]) -> Reach {
  var headings = List.filled(heading_count, Flood.new(@grid.columns * @grid.rows))
  for start in starts { headings[start.heading].add(@grid.cell_at(start.at)) }

  // Going round one way and then the other follows a whole turn in one pass.
  while not headings.all(flood => flood.is_settled()) {
    for heading in 0..heading_count { @move_on(heading, edit headings) }
    for heading in reverse 0..heading_count { @move_on(heading, edit headings) }
  }

  Reach { grid: @grid, headings }
}

// Rolls as far as it can from the new poses with this heading, and turns once each way from there.
fn Floor.move_on(self, heading: Heading, edit headings: [Flood]) {
  if headings[heading].is_settled() { return }
  headings[heading].spread(@grid.strides[heading].abs(), @blocked[heading])
  for (next, turn) in [(left_of(heading), heading), (right_of(heading), right_of(heading))] {
    headings.edit_two(next, heading, (edit to, edit from) => {
      to.add_from(from, @blocked[heading_count + turn])
    })
  }

  headings[heading].settle()
}

inline fn Floor.is_free(self, cell: Int, move: Int) -> Bool {
  not @blocked[move].has(cell + @grid.listing_offset(move))
}

pub fn Reach.has(self, point: Point) -> Bool {
  cell = @grid.cell_at(point)
  @headings.any(flood => flood.cells.has(cell))
}

pub fn Reach.has_pose(self, pose: Pose) -> Bool {
  @headings[pose.heading].cells.has(@grid.cell_at(pose.at))
}

// The poses with this heading whose axle is inside `area` or on its edge.
pub data Berth { area: Rect, heading: Heading }

pub fn Reach.poses_in(self, berth: Berth) -> List<Pose> {
  var poses = List<Pose>()
  for row in @grid.row_from(berth.area.bottom)..@grid.row_from(berth.area.top + 1) {
    for column in @grid.column_from(berth.area.left)..@grid.column_from(berth.area.right + 1) {
      cell = row * @grid.columns + column
      if @headings[berth.heading].cells.has(cell) {
        poses.push(Pose { at: @grid.point_of(cell), heading: berth.heading })
      }
    }
  }

  poses
}

// An easy route is short, has few turns and mostly goes forward. Efforts are in millimeters of
// rolling forward.
const turn_effort = 150
const reversing_factor = 2

// A state is a cell and a heading, as `cell * heading_count + heading`.
data Visit { estimate: Int, effort: Int, state: Int, previous: Int }

// Returns the easiest route from `start` to any of `goals`, with both of its ends. A straight run
// is one move.
pub fn Floor.route(self, start: Pose, goals: [Pose]) -> List<Pose>? {
  first_goal = try goals.first()
  var target = Rect.between(first_goal.at, first_goal.at)
  for goal in goals { target = target.hull(Rect.between(goal.at, goal.at)) }
  goal_states = Set.of(goals.map(goal => @grid.state_of(goal)))
  roll_efforts = List.filled_by(heading_count, heading => {
    (10.0 * roll_length(heading)).ceil().to_int() else panic("a roll is short")
  })

  origin = @grid.state_of(start)
  var came_from = Map<Int, Int>(), queue = Heap<Visit>()
  queue.push(Visit { estimate: 0, effort: 0, state: origin, previous: origin }, is_sooner)
  while queue.pop(is_sooner) is some(visit) {
    if came_from.has(visit.state) { continue }
    came_from[visit.state] = visit.previous
    if goal_states.has(visit.state) { return @grid.retrace(came_from, visit.state) }

    (cell, heading) = (visit.state / heading_count, visit.state % heading_count)
    stride = @grid.strides[heading]
    for (is_free, next_cell, next_heading, added) in [
      (@is_free(cell, heading), cell + stride, heading, roll_efforts[heading]),
      (
        @is_free(cell - stride, heading),
        cell - stride,
        heading,
        reversing_factor * roll_efforts[heading],
      ),
      (@is_free(cell, heading_count + heading), cell, left_of(heading), turn_effort),
      (@is_free(cell, heading_count + right_of(heading)), cell, right_of(heading), turn_effort),
    ] {
      state = next_cell * heading_count + next_heading
      if not is_free or came_from.has(state) { continue }
      effort = visit.effort + added
      estimate = effort + 10 * target.distance_squared(@grid.point_of(next_cell)).isqrt()
      queue.push(Visit { estimate, effort, state, previous: visit.state }, is_sooner)
    }
  }

  none
}

fn is_sooner(a: Visit, b: Visit) -> Bool { a.estimate < b.estimate }

fn Grid.state_of(self, pose: Pose) -> Int { @cell_at(pose.at) * heading_count + pose.heading }

fn Grid.retrace(self, came_from: Map<Int, Int>, end: Int) -> List<Pose> {
  var poses = List<Pose>(), state = end
  loop {
    pose = Pose { at: @point_of(state / heading_count), heading: state % heading_count }
    if poses.size >= 2 and poses.last_items(2).all(later => later.heading == pose.heading) {
      poses.pop()
    }

    poses.push(pose)
    previous = came_from.get(state) else panic("each state on a route was visited")
    if previous == state { return poses.reversed() }
    state = previous
  }
}
