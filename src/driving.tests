// The rules for the chair's trip, written again from NOTES.md. Like model.tests, this shares no
// geometry with the program. Everything that can be hit is a line here, and the chair is followed
// in small steps.
import math { pi, tau }
import ./chair { Pose }
import ./door { Swing }
import ./geometry { Point, Rect }
import ./model { Edge, Stand, corners_of, doorway, edges_of }
import ./room { Kind }
import ./samples { at, rect }
import ./sites { Site }
import ./trip { Trip }

// The headings from east toward north, as a step in x and a step in y. The others are these,
// turned.
const slopes = [(1, 0), (4, 1), (2, 1), (1, 1), (1, 2), (1, 4)]

fn ahead_of(pose: Pose) -> Point {
  (x, y) = slopes[pose.heading % 6]
  [at(x, y), at(-y, x), at(-x, -y), at(y, -x)][pose.heading / 6]
}

fn angle_of(ahead: Point) -> F64 { F64(ahead.y).atan2(F64(ahead.x)) }

// A site with its fixtures in place, in the order of Kind.all.
pub type Course { site: Site, swing: Swing, stands: List<Stand>, edges: List<Edge> }

pub fn Course.new(site: Site, swing: Swing, stands: [Stand]) -> Course {
  door = doorway(site)
  var edges = List<Edge>()
  for wall in edges_of(site.corners) {
    if wall.distance_to(door.from) + wall.distance_to(door.to) < 1e-9 {
      edges.extend([Edge { ..wall, to: door.from }, Edge { ..wall, from: door.to }])
    } else {
      edges.push(wall)
    }
  }

  // The chair never turns in the hall, which is taken to be no wider than the doorway.
  edges.push(Edge { from: door.from, to: door.point(0, -999) })
  edges.push(Edge { from: door.to, to: door.point(door.length(), -999) })
  for box in model.standing(site, swing) + stands.flat_map(stand => stand.raised()) {
    edges.append(edges_of(corners_of(box)))
  }

  edges.retain(edge => edge.from != edge.to)
  Course { site, swing, stands: copy stands, edges }
}

// Whether any edge passes through the chair, once that's enlarged by `margin` on each side.
fn Course.hits(self, x: F64, y: F64, angle: F64, margin: F64) -> Bool {
  chair = @site.needs.chair
  (cos, sin) = (angle.cos(), angle.sin())
  half = F64(chair.width) / 2.0 + margin
  @edges.any(edge => {
    (from_x, from_y) = (F64(edge.from.x) - x, F64(edge.from.y) - y)
    (run_x, run_y) = (F64(edge.to.x - edge.from.x), F64(edge.to.y - edge.from.y))
    along = part_between(
      from_x * cos + from_y * sin,
      run_x * cos + run_y * sin,
      F64(-chair.axle) - margin,
      F64(chair.length - chair.axle) + margin,
    )

    across = part_between(from_y * cos - from_x * sin, run_y * cos - run_x * sin, -half, half)
    max(0.0, max(along.0, across.0)) < min(1.0, min(along.1, across.1))
  })
}

// The values of t for which `start + t * run` is between `low` and `high`.
fn part_between(start: F64, run: F64, low: F64, high: F64) -> (F64, F64) {
  if run.abs() < 1e-9 {
    return if low < start < high { (0.0, 1.0) } else { (1.0, 0.0) }
  }

  (a, b) = ((low - start) / run, (high - start) / run)
  (min(a, b), max(a, b))
}

// The chair may touch things.
const touching = -1e-6

fn Course.can_move(self, from: Pose, to: Pose) -> Bool {
  (across, up) = (to.at.x - from.at.x, to.at.y - from.at.y)
  ahead = ahead_of(from)
  is_roll = from.heading == to.heading and across * ahead.y == up * ahead.x
  if not is_roll and from.at != to.at { return false }

  var turn = angle_of(ahead_of(to)) - angle_of(ahead)
  if turn.abs() > pi { turn -= tau * turn / turn.abs() }
  steps = 20 + (across.abs() + up.abs()) / 4
  for step in 0..=steps {
    part = F64(step) / F64(steps)
    (x, y) = (F64(from.at.x) + part * F64(across), F64(from.at.y) + part * F64(up))
    if @hits(x, y, angle_of(ahead) + part * turn, touching) { return false }
  }

  true
}

// The floor that a square chair covers, with half centimeters rounded outward.
fn Course.chair_box(self, axle: Point, ahead: Point) -> Rect {
  chair = @site.needs.chair
  half = (chair.width + 1) / 2
  Edge { from: axle, to: at(axle.x + ahead.y, axle.y - ahead.x) }.box(
    -half,
    -chair.axle,
    2 * half,
    chair.length,
  )
}

// How `box` lies for someone whose back is to `edge`, at its start. x runs along it, and y inward.
fn seen_from(edge: Edge, box: Rect) -> Rect {
  (along, inward) = (edge.along(), edge.inward())
  [a, _, b, _] = corners_of(box).map(corner => {
    (x, y) = (corner.x - edge.from.x, corner.y - edge.from.y)
    at(x * along.x + y * along.y, x * inward.x + y * inward.y)
  }) else panic("a box has four corners")

  rect(min(a.x, b.x), min(a.y, b.y), max(a.x, b.x), max(a.y, b.y))
}

fn Course.is_in_hall(self, pose: Pose) -> Bool {
  door = doorway(@site)
  box = seen_from(door, @chair_box(pose.at, ahead_of(pose)))
  pose.heading % 6 == 0 and box.top <= 0 and 0 <= box.left and box.right <= door.length()
}

// Whether a square chair is parked at the fixture, with `margin` to spare each way.
fn Course.is_parked(self, kind: Kind, axle: Point, ahead: Point, margin: Int) -> Bool {
  (stand, box) = (@stands[Int(kind)], @chair_box(axle, ahead))
  (chair, body) = (seen_from(stand.back, box), seen_from(stand.back, stand.body))
  inward = stand.back.inward()
  twice_off_center = (chair.left + chair.right - body.right).abs() + 2 * margin
  is_at_front = margin <= chair.bottom - body.top <= 10 - margin
  is_near = match kind {
    :toilet => {
      gap = if @site.needs.transfer_side is :left { -chair.right } else { chair.left - body.right }
      ahead == inward and margin <= gap <= 10 - margin and margin <= chair.bottom <= 10 - margin
    }
    :basin => is_at_front and ahead == at(-inward.x, -inward.y) and twice_off_center <= 20
    :shower if @site.needs.entry is :roll_in => {
      floor = stand.floor else panic("it's level")
      corners_of(box).all(corner => {
        floor.left + margin <= corner.x <= floor.right - margin
          and floor.bottom + margin <= corner.y <= floor.top - margin
      })
    }
    :shower => is_at_front and twice_off_center <= body.right
  }

  larger = rect(box.left - margin, box.bottom - margin, box.right + margin, box.top + margin)
  is_wet = @stands[Int(Kind.shower)].floor is some(floor) and model.share_floor(floor, larger)
  if is_wet and kind is not :shower { return false }
  is_near and model.is_free(@site, @swing, larger) and @can_lean_over(kind, larger)
}

// Whether the floor is clear from a chair that's near the fixture, straight across to it.
fn Course.can_lean_over(self, kind: Kind, box: Rect) -> Bool {
  stand = @stands[Int(kind)]
  (chair, body) = (seen_from(stand.back, box), seen_from(stand.back, stand.body))
  gap = if kind is not :toilet {
    rect(max(chair.left, 0), body.top, min(chair.right, body.right), chair.bottom)
  } else if @site.needs.transfer_side is :left {
    rect(chair.right, chair.bottom, 0, min(chair.top, body.top))
  } else {
    rect(body.right, chair.bottom, chair.left, min(chair.top, body.top))
  }

  // The door is shut by now, so its swing doesn't count.
  (width, depth) = (gap.right - gap.left, gap.top - gap.bottom)
  min(width, depth) <= 0
    or model.is_free(@site, :sliding, stand.back.box(gap.left, gap.bottom, width, depth))
}

// Whether the chair comes in forwards, parks at each fixture and leaves, without hitting anything.
pub fn Course.allows(self, trip: Trip) -> Bool {
  (first, last) = (trip.poses[0], trip.poses[trip.poses.size - 1])
  for i in 1..trip.poses.size {
    if not @can_move(trip.poses[i - 1], trip.poses[i]) { return false }
  }

  @is_in_hall(first)
    and ahead_of(first) == doorway(@site).inward()
    and @is_in_hall(last)
    and Kind.all.all(kind => {
      stop = trip.stops[Int(kind)]
      trip.poses.has(stop)
        and stop.heading % 6 == 0
        and @is_parked(kind, stop.at, ahead_of(stop), 0)
    })
}

// The floor that the chair covers while it's parked at the shower.
pub fn Course.shower_stop(self, trip: Trip) -> Rect {
  stop = trip.stops[Int(Kind.shower)]
  @chair_box(stop.at, ahead_of(stop))
}

// What a report should say of the way that the chair leaves, and of how often it reverses.
pub fn Course.closing_words(self, trip: Trip) -> Text {
  var gears: List<Int> = [1]
  for i in 1..trip.poses.size {
    (from, to, ahead) = (trip.poses[i - 1].at, trip.poses[i].at, ahead_of(trip.poses[i]))
    if from != to {
      gears.push(((to.x - from.x) * ahead.x + (to.y - from.y) * ahead.y).sign())
    }
  }

  gears.dedup()
  "The chair comes in forwards, and leaves {if gears.last() == 1 { "forwards" } else { "backwards" }}.\n"
    + "It changes between forward and reverse {(gears.size - 1).with_noun("time", "times")}."
}

// A careful driver keeps this far from everything, and only stops this many centimeters apart.
const spare = 2
const stride = 7

// Whether a careful driver could get to each fixture, and to `spot` if there is one. They keep
// square to the walls, and turn only where the chair could spin right round. That leaves enough
// room for a route on any 3 cm grid, so the program mustn't miss such a layout. The site can't
// have slanted walls.
pub fn Course.is_easy(self, spot: Point?) -> Bool {
  (door, chair) = (doorway(@site), @site.needs.chair)
  anchor = spot else at(0, 0)
  in_hall = List.filled_by(stride * door.length(), i => {
    door.point(i / stride, -chair.length - i % stride)
  })

  starts =
    in_hall.filter(axle => (axle.x - anchor.x) % stride == 0 and (axle.y - anchor.y) % stride == 0)
  var pending = starts.map(axle => (axle, door.inward())), seen = Set<(Point, Point)>()
  var visited = Set<Kind>(), is_at_spot = spot is none
  while pending.pop() is some((axle, ahead)) {
    if seen.has((axle, ahead)) { continue }
    seen.add((axle, ahead))
    if seen_from(door, rect(axle.x, axle.y, axle.x, axle.y)).top < -chair.length - stride {
      continue
    }

    if @hits(F64(axle.x), F64(axle.y), angle_of(ahead), F64(spare)) { continue }

    visited.extend(Kind.all.filter(kind => @is_parked(kind, axle, ahead, 1)))
    is_at_spot = is_at_spot or axle == spot
    if visited.size == Kind.all.size and is_at_spot { return true }
    for way in [stride, -stride] {
      pending.push((at(axle.x + way * ahead.x, axle.y + way * ahead.y), ahead))
    }

    if @can_spin(axle) { pending.push((axle, at(-ahead.y, ahead.x))) }
  }

  false
}

fn Course.can_spin(self, axle: Point) -> Bool {
  chair = @site.needs.chair
  reach = F64(max(chair.axle, chair.length - chair.axle))
  radius = (reach * reach + F64(chair.width * chair.width) / 4.0).sqrt()
  @edges.all(edge => edge.distance_to(axle) > radius + F64(2 * spare))
}
