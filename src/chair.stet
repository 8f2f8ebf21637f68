// How the wheelchair moves. It's a rectangle that rolls straight forward or back, or turns on the
// spot around the middle of its driving axle.
import math { pi, tau }
import ./geometry { Facing, Frame, Point, Rect }

// `axle` is the distance from the back of the chair to its driving axle.
pub data Chair { width: Int, length: Int, axle: Int } where width > 0 and length > 0

pub fn Chair.nose(self) -> Int { @length - @axle }

pub const heading_count = 24

// Headings go counterclockwise from east.
pub type Heading = Int where 0 <= it < heading_count

const per_quarter = heading_count / 4

// Each heading is a ratio of small whole numbers, so that a roll ends on a whole centimeter.
const first_quarter: [(Int, Int); per_quarter] = [(1, 0), (4, 1), (2, 1), (1, 1), (1, 2), (1, 4)]

pub fn direction(heading: Heading) -> Point {
  (x, y) = first_quarter[heading % per_quarter]
  match heading / per_quarter {
    0 => Point { x, y }
    1 => Point { x: -y, y: x }
    2 => Point { x: -x, y: -y }
    else => Point { x: y, y: -x }
  }
}

pub fn heading_of(facing: Facing) -> Heading { Int(facing) * per_quarter }

pub fn left_of(heading: Heading) -> Heading { (heading + 1) % heading_count }

pub fn right_of(heading: Heading) -> Heading { (heading + heading_count - 1) % heading_count }

pub fn opposite(heading: Heading) -> Heading { (heading + heading_count / 2) % heading_count }

// In radians, from 0 to tau.
pub fn angle_of(heading: Heading) -> F64 {
  Point { x, y } = direction(heading)
  angle = F64(y).atan2(F64(x))
  if angle < 0.0 { angle + tau } else { angle }
}

// The angle from this heading to the next one on its left.
pub fn turn_after(heading: Heading) -> F64 {
  turn = angle_of(left_of(heading)) - angle_of(heading)
  if turn < -pi { turn + tau } else { turn }
}

// `at` is the middle of the axle.
pub data Pose { at: Point, heading: Heading }

// Returns none unless the pose is square to the axes.
pub fn Pose.frame(self) -> Frame? {
  Frame {
    origin: @at,
    facing: try Facing.all.first_where(facing => heading_of(facing) == @heading),
  }
}

// What `rect_at` means, spelled out for each heading so that it doesn't depend on Frame.
pub spec fn Chair.stands_on(self, pose: Pose, rect: Rect) -> Bool {
  Point { x, y } = pose.at
  (back, nose, half) = (@axle, @length - @axle, (@width + 1) / 2)
  reach = (x - rect.left, y - rect.bottom, rect.right - x, rect.top - y)
  match pose.heading {
    0 => reach == (back, half, nose, half)
    6 => reach == (half, back, half, nose)
    12 => reach == (nose, half, back, half)
    18 => reach == (half, nose, half, back)
    else => false
  }
}

// The floor that the chair covers, if it's square to the axes. Half centimeters are rounded
// outward.
pub fn Chair.rect_at(self, pose: Pose) -> Rect? {
  claim if result is some(rect) { @stands_on(pose, rect) }

  frame = try pose.frame()
  half = @width.ceil_div(2)
  frame.rect(-half, -@axle, 2 * half, @length)
}

// The distance from the middle of the axle to the furthest corner.
pub fn Chair.radius(self) -> F64 {
  reach = F64(max(@axle, @nose()))
  (reach * reach + F64(@width * @width) / 4.0).sqrt()
}

// Whether one pose follows from the other by a straight roll, or a turn on the spot to the next
// heading.
pub spec fn is_one_move(from: Pose, to: Pose) -> Bool {
  along = direction(from.heading)
  if from.heading == to.heading {
    (to.at.x - from.at.x) * along.y == (to.at.y - from.at.y) * along.x
  } else {
    from.at == to.at and (to.heading - from.heading).abs() is 1 | 23
  }
}

// Whether the chair can get from one pose to the other, in one roll or by turning to the next
// heading, without overlapping any of `solids` on the way.
pub fn Chair.can_move(self, from: Pose, to: Pose, solids: [Rect]) -> Bool {
  claim result == (is_one_move(from, to) and every solid in solids { @misses(from, to, solid) })

  along = direction(from.heading)
  is_possible = if from.heading == to.heading {
    (to.at.x - from.at.x) * along.y == (to.at.y - from.at.y) * along.x
  } else {
    from.at == to.at
      and (to.heading == left_of(from.heading) or to.heading == right_of(from.heading))
  }

  is_possible and solids.all(solid => @misses(from, to, solid))
}

// Whether the chair stays off `solid` all through one move. This is where the proofs about a trip
// stop: it's in floating point, and only tested.
pub fn Chair.misses(self, from: Pose, to: Pose, solid: Rect) -> Bool {
  if from.heading == to.heading { return @roll_misses(from, to.at, solid) }
  @left_turn_misses(if to.heading == left_of(from.heading) { from } else { to }, solid)
}

// This lets the chair touch a solid, despite rounding errors.
const rounding_allowance = 1e-7

fn Chair.roll_misses(self, from: Pose, to: Point, solid: Rect) -> Bool {
  along = direction(from.heading)
  (across, up) = (to.x - from.at.x, to.y - from.at.y)
  distance =
    F64(across * along.x + up * along.y) / F64(along.x * along.x + along.y * along.y).sqrt()
  var swept = @body(from.at, angle_of(from.heading), -rounding_allowance)
  swept.middle += distance / 2.0
  swept.half_length += distance.abs() / 2.0
  not swept.overlaps(solid)
}

// A turn is tried at so many angles that no part of the chair is ever more than this many
// centimeters from where it is at one of them. The chair is enlarged by as much.
const turn_margin = 0.1

fn Chair.left_turn_misses(self, from: Pose, solid: Rect) -> Bool {
  if F64(solid.distance_squared(from.at)).sqrt() > @radius() + 2.0 * turn_margin { return true }

  (start, turn) = (angle_of(from.heading), turn_after(from.heading))
  steps = (turn * @radius() / (2.0 * turn_margin)).ceil().to_int() else panic("a chair has a size")
  for step in 0..=steps {
    if @body(from.at, start + turn * F64(step) / F64(steps), turn_margin).overlaps(solid) {
      return false
    }
  }

  true
}

// A rectangle at any angle, whose center is `middle` ahead of `axle`.
type Body { axle: Point, cos: F64, sin: F64, middle: F64, half_length: F64, half_width: F64 }

fn Chair.body(self, at: Point, angle: F64, margin: F64) -> Body {
  Body {
    axle: at,
    cos: angle.cos(),
    sin: angle.sin(),
    middle: F64(@nose() - @axle) / 2.0,
    half_length: F64(@length) / 2.0 + margin,
    half_width: F64(@width) / 2.0 + margin,
  }
}

// Two rectangles overlap unless there's a gap between them along a side of one of them.
fn Body.overlaps(self, rect: Rect) -> Bool {
  (half_x, half_y) = (F64(rect.right - rect.left) / 2.0, F64(rect.top - rect.bottom) / 2.0)
  x = F64(rect.left - @axle.x) + half_x - @middle * @cos
  y = F64(rect.bottom - @axle.y) + half_y - @middle * @sin
  (cos, sin) = (@cos.abs(), @sin.abs())
  x.abs() < half_x + @half_length * cos + @half_width * sin
    and y.abs() < half_y + @half_length * sin + @half_width * cos
    and (x * @cos + y * @sin).abs() < @half_length + half_x * cos + half_y * sin
    and (y * @cos - x * @sin).abs() < @half_width + half_x * sin + half_y * cos
}
