// Finds the chair's way around a layout, or shows that there's none in a whole family of layouts.
import ./chair { Heading, Pose, heading_of, opposite }
import ./door { Swing }
import ./floor { Berth, Floor, Reach, pitch }
import ./geometry { Circle, Facing, Frame, Point, Rect }
import ./layout { Layout }
import ./level_shower
import ./needs { Needs }
import ./placement { Footprint, Placement }
import ./room { Kind, Room }
import ./trip {
  Trip, barriers, can_reach_across, can_shut_door, hall, is_in_hall, reach, stays_dry,
}

// A fixture at `first`, or at any whole centimeter up to `slack` further to its right.
pub data Stretch { kind: Kind, first: Placement, slack: Int = 0 }

pub fn Stretch.placement(self, offset: Int) -> Placement {
  Placement { ..@first, frame: @first.frame.moved_right(offset) }
}

// The places from one offset to another, with both ends.
fn Stretch.part(self, from: Int, to: Int) -> Stretch {
  Stretch { ..self, first: @placement(from), slack: to - from }
}

// The floor that's taken wherever in the stretch the fixture stands. In a long stretch, the sides
// of these rectangles have passed each other, and then they overlap only what spans the gap, which
// is just what every placement overlaps.
pub fn Stretch.core(self, needs: Needs) -> Footprint {
  @first.footprint(needs, @kind).intersection(@placement(@slack).footprint(needs, @kind))
}

// The same for the parts that the chair can hit.
fn Stretch.solid_cores(self, needs: Needs) -> List<Rect> {
  (first, last) = (@first.solids(needs, @kind), @placement(@slack).solids(needs, @kind))
  List.filled_by(first.size, i => first[i].intersection(last[i]))
}

// The same for a shower's floor, unless it has a step.
fn Stretch.wet_core(self, needs: Needs) -> Rect? {
  first = try level_shower.wet_floor(@first.frame, needs)
  first.intersection(try level_shower.wet_floor(@placement(@slack).frame, needs))
}

// Where the chair's axle can be when it's parked at some placement in the stretch.
fn Stretch.berths(self, needs: Needs) -> List<Berth> {
  away = heading_of(@first.frame.facing)
  headings: List<Heading> = match @kind {
    :toilet => [away]
    :basin => [opposite(away)]
    :shower => Facing.all.map(facing => heading_of(facing))
  }

  headings.filter_map(heading => Berth { area: try @parking_area(needs, heading), heading })
}

// Returns none if the chair is too large to park in a roll-in shower this way round.
fn Stretch.parking_area(self, needs: Needs, heading: Heading) -> Rect? {
  frame = @first.frame
  size = needs.fixture(@kind).size
  at_corner = needs.chair.rect_at(Pose { at: frame.origin, heading }) else panic("it parks square")
  chair = frame.local_rect(at_corner)
  if @kind is :toilet {
    left = if needs.transfer_side is :left { -chair.right - reach } else { size.width - chair.left }
    return frame.rect(left, -chair.bottom, reach + @slack, reach)
  }

  if @kind is :shower and needs.entry is :roll_in {
    spare_width = size.width - needs.screens.total() - (chair.right - chair.left)
    spare_depth = size.depth - (chair.top - chair.bottom)
    if spare_width < 0 or spare_depth < 0 { return none }
    return frame.rect(
      needs.screens.left - chair.left,
      -chair.bottom,
      spare_width + @slack,
      spare_depth,
    )
  }

  leeway = if @kind is :shower { max(size.width, 2 * reach) } else { 2 * reach }
  centered = size.width - chair.left - chair.right
  (left, right) = ((centered - leeway).ceil_div(2), (centered + leeway).floor_div(2))
  frame.rect(left, size.depth - chair.bottom, right - left + @slack, reach)
}

// A turning circle may be centered on any whole centimeter, and not only on the floor's grid, or
// the door's place would decide whether it fits. These lead from a cell to the points nearest it.
const nudges = [(0, 0), (-1, 0), (1, 0), (0, -1), (0, 1), (-1, -1), (1, -1), (-1, 1), (1, 1)]

// The floor that a turning circle takes, whichever way it's nudged from `cell`.
fn circle_core(cell: Point, diameter: Int) -> Circle {
  Circle { center: cell, diameter: max(diameter - pitch, 0) }
}

// `floor` is the room without its fixtures, and with the door open. `turning_cells` are those near
// which the turning circle might fit in that room.
pub type Pilot {
  room: Room,
  needs: Needs,
  pub readonly swing: Swing,
  floor: Floor,
  bare_reach: Reach,
  // Each place across the hall from which the chair could come in, the middle one first.
  starts: List<Pose>,
  turning_cells: List<Point>,
}

pub fn Pilot.new(room: Room, needs: Needs, swing: Swing) -> Pilot {
  door = room.door
  at = door.frame.point(door.width / 2, -needs.chair.nose().round_up(pitch))
  var floor = Floor.new(room.outline.bounds().hull(hall(door, needs.chair)), at, needs.chair)
  for solid in barriers(room, needs.chair, swing) { floor.block(solid) }
  turning_cells = floor.points_where(cell => {
    needs.turning_circle is some(diameter)
      and room.has_free_circle(circle_core(cell, diameter), swing)
  })

  middle = Frame { origin: at, facing: door.frame.facing }
  most = door.width / 2 / pitch
  starts = List
    .filled_by(2 * most + 1, i => (i - most) * pitch)
    .sorted_by(right => right.abs())
    .map(right => Pose { at: middle.point(right, 0), heading: heading_of(middle.facing) })
    .filter(start => is_in_hall(door, needs.chair, start))
  bare_reach = floor.explore(starts)
  floor.keep_to(bare_reach)
  Pilot { room, needs, swing, floor, bare_reach, starts, turning_cells }
}

// The floor with these solids on it too.
fn Pilot.floor_with(self, solids: [Rect]) -> Floor {
  var floor = copy @floor
  for solid in solids { floor.block(solid) }
  floor
}

// The floor that's left wherever in these stretches the fixtures stand. It would be safe to block
// the empty cores too, as `can_enter_any` does, but the search is no quicker for it. Its stretches
// would also be halved in another order, which changes the plan that's given where several tie.
fn Pilot.furnished(self, stretches: [Stretch]) -> Floor {
  cores = stretches.flat_map(stretch => stretch.solid_cores(@needs))
  @floor_with(cores.filter(core => not core.is_empty()))
}

// Returns none unless one of the stretches is a level shower's.
fn Pilot.wet_floor(self, stretches: [Stretch]) -> Rect? {
  shower = try stretches.first_where(stretch => stretch.kind is :shower)
  shower.wet_core(@needs)
}

fn Pilot.bodies(self, stretches: [Stretch]) -> List<Rect> {
  stretches.map(stretch => stretch.core(@needs).body).filter(body => not body.is_empty())
}

// The first place for the turning circle that's clear, and whose nearest cell passes the test.
fn Pilot.spot_among(self, stretches: [Stretch], test: fn(Point) -> Bool) -> Point? {
  diameter = try @needs.turning_circle
  bodies = @bodies(stretches)
  for cell in @turning_cells {
    if bodies.any(body => circle_core(cell, diameter).overlaps(body)) or not test(cell) { continue }
    for (x, y) in nudges {
      circle = Circle { center: Point { x: cell.x + x, y: cell.y + y }, diameter }
      if not bodies.any(body => circle.overlaps(body)) and @room.has_free_circle(circle, @swing) {
        return circle.center
      }
    }
  }

  none
}

// Whether any turning circle that's needed could miss the fixtures. This is quick.
pub fn Pilot.has_room_to_turn(self, stretches: [Stretch]) -> Bool {
  @needs.turning_circle is none or @spot_among(stretches, _ => true) is not none
}

// Returns none if no turning circle is needed, or no trip could get to one.
pub fn Pilot.turning_spot(self, stretches: [Stretch]) -> Point? {
  (_, reached) = try @way_in(@furnished(stretches), stretches)
  @spot_among(stretches, cell => reached.has(cell))
}

// The first start from which the chair can get to everything, and all that it reaches from there.
// Something just inside the door can stop it from changing sides, so the middle may not do.
fn Pilot.way_in(self, floor: Floor, stretches: [Stretch]) -> (Pose, Reach)? {
  var untried = copy @starts
  while not untried.is_empty() {
    start = untried[0]
    reached = floor.explore([start])
    if @has_everything(reached, stretches) { return (start, reached) }
    untried.retain(other => not reached.has_pose(other))
  }

  none
}

fn Pilot.has_everything(self, reached: Reach, stretches: [Stretch]) -> Bool {
  wet_floor = @wet_floor(stretches)
  stretches.all(stretch => @has_stop(reached, stretch, wet_floor))
    and (@needs.turning_circle is none
      or @spot_among(stretches, cell => reached.has(cell)) is not none)
}

fn Pilot.stops(self, reached: Reach, stretch: Stretch, wet_floor: Rect?) -> List<Pose> {
  poses = stretch.berths(@needs).flat_map(berth => reached.poses_in(berth))
  poses.filter(pose => @may_stop(stretch, wet_floor, pose))
}

fn Pilot.has_stop(self, reached: Reach, stretch: Stretch, wet_floor: Rect?) -> Bool {
  stretch.berths(@needs).any(berth => {
    reached.poses_in(berth).any(pose => @may_stop(stretch, wet_floor, pose))
  })
}

// What's between the chair and the fixture is only known once the stretch has no slack.
fn Pilot.may_stop(self, stretch: Stretch, wet_floor: Rect?, pose: Pose) -> Bool {
  body = stretch.first.footprint(@needs, stretch.kind).body
  can_shut_door(@room.door, @swing, @needs.chair, pose)
    and stays_dry(stretch.kind, wet_floor, @needs.chair, pose)
    and (stretch.slack > 0 or can_reach_across(@room, body, @needs.chair, pose))
}

// Whether the chair could get to this placement if no fixture were in its way. This is quick.
pub fn Pilot.reaches_if_bare(self, kind: Kind, placement: Placement) -> Bool {
  @has_stop(@bare_reach, Stretch { kind, first: placement }, none)
}

// If this is false, no choice of placements from these stretches has both a trip and any turning
// circle that's needed. If none of them has any slack, and this is true, it has both.
pub fn Pilot.may_reach(self, stretches: [Stretch]) -> Bool {
  @way_in(@furnished(stretches), stretches) is not none
}

// Whether the chair could park in a roll-in shower at any one place in these stretches, if that
// were the only fixture. A screen's core is empty once the slack is as much as its thickness, but
// it still stops a chair that spans the whole slide. So this blocks every core, and rules out far
// longer stretches than `may_reach` does.
pub fn Pilot.can_enter_any(self, showers: [Stretch]) -> Bool {
  var pending = without_repeats(showers).reversed()
  while pending.pop() is some(shower) {
    reached = @floor_with(shower.solid_cores(@needs)).explore(@starts)
    if not @has_stop(reached, shower, none) { continue }
    if shower.slack == 0 { return true }

    half = (shower.slack + 1) / 2
    pending.extend([shower.part(half, shower.slack), shower.part(0, half - 1)])
  }

  false
}

// Trims off each stretch's ends where an earlier one has the same places. The ways to line up a
// front space have most of theirs in common.
fn without_repeats(stretches: [Stretch]) -> List<Stretch> {
  var seen = Set<Frame>(), trimmed = List<Stretch>()
  for stretch in stretches {
    places = List.filled_by(stretch.slack + 1, offset => stretch.placement(offset).frame)
    first = places.find_where(place => not seen.has(place)) else continue
    last = places.find_last_where(place => not seen.has(place)) else panic("there's a first")
    trimmed.push(stretch.part(first, last))
    seen.extend(places)
  }

  trimmed
}

pub fn stretches_of(layout: Layout) -> List<Stretch> {
  Kind.all.map(kind => Stretch { kind, first: layout.placement(kind) })
}

pub fn Pilot.has_trip(self, layout: Layout) -> Bool { @may_reach(stretches_of(layout)) }

pub fn Pilot.trip(self, layout: Layout) -> Trip? {
  stretches = stretches_of(layout)
  floor = @furnished(stretches)
  (start, reached) = try @way_in(floor, stretches)
  var trip = Trip { poses: [start], stops: [] }, now = start
  for stretch in stretches {
    leg = try floor.route(now, @stops(reached, stretch, @wet_floor(stretches)))
    now = leg[leg.size - 1]
    trip.poses.extend(leg[1..])
    trip.stops.push(now)
  }

  way_out = try floor.route(now, @exits(reached))
  trip.poses.extend(way_out[1..])
  trip
}

fn Pilot.exits(self, reached: Reach) -> List<Pose> {
  area = hall(@room.door, @needs.chair)
  inward = heading_of(@room.door.frame.facing)
  headings = [inward, opposite(inward)]
  poses = headings.flat_map(heading => reached.poses_in(Berth { area, heading }))
  poses.filter(pose => is_in_hall(@room.door, @needs.chair, pose))
}
