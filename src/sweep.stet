// The floor that the chair passes over in one move, measured from where its axle starts. A sweep
// may take in a little too much floor, but never too little.
import ./chair { Chair, Heading, angle_of, turn_after }

// From `left` to `right`, along x.
pub data Span { left: Int, right: Int }

fn Span.hull(self, other: Span) -> Span {
  Span { left: min(@left, other.left), right: max(@right, other.right) }
}

// If the two don't overlap, the result's ends have passed each other.
fn Span.intersection(self, other: Span) -> Span {
  Span { left: max(@left, other.left), right: min(@right, other.right) }
}

// `levels[k][i]` merges the 2^k strips from the i-th on, so that two of them cover any run.
type Runs { levels: List<List<Span>> }

fn Runs.new(strips: [Span], merge: fn(Span, Span) -> Span) -> Runs {
  var levels: List<List<Span>> = [copy strips], run = 1
  while levels[levels.size - 1].size > run {
    shorter = levels[levels.size - 1]
    levels.push(List.filled_by(shorter.size - run, i => merge(shorter[i], shorter[i + run])))
    run *= 2
  }

  Runs { levels }
}

inline fn Runs.merged(self, first: Int, end: Int, merge: fn(Span, Span) -> Span) -> Span {
  level = 63 - Int(u64(end - first).leading_zeros())
  merge(@levels[level][first], @levels[level][end - (1 << level)])
}

// The floor from y = `bottom` to `top` is cut into strips 1 cm high.
pub type Sweep { pub readonly bottom: Int, pub readonly top: Int, hulls: Runs, intersections: Runs }

fn Sweep.new(bottom: Int, strips: [Span]) -> Sweep {
  Sweep {
    bottom,
    top: bottom + strips.size,
    hulls: Runs.new(strips, Span.hull),
    intersections: Runs.new(strips, Span.intersection),
  }
}

// How far the sweep extends between two heights. Returns none if it isn't there at all. If the
// heights have passed each other, it's how far it extends in every strip from one to the other.
pub inline fn Sweep.span_between(self, bottom: Int, top: Int) -> Span? {
  if bottom >= @top or top <= @bottom { return none }
  if bottom < top {
    @hulls.merged(max(bottom, @bottom) - @bottom, min(top, @top) - @bottom, Span.hull)
  } else {
    @intersections.merged(top - 1 - @bottom, bottom + 1 - @bottom, Span.intersection)
  }
}

pub fn Sweep.of_roll(chair: Chair, heading: Heading, distance: F64) -> Sweep {
  var strips = Strips.new(chair.radius() + distance)
  strips.add_rect(
    angle_of(heading),
    -F64(chair.axle),
    F64(chair.nose()) + distance,
    F64(chair.width) / 2.0,
  )
  strips.finish()
}

// In a turn, the chair is never further than `turn_gap` from where it is at one of the angles that
// are drawn. It's enlarged by that, and by more than the margin that a trip's check adds.
const turn_gap = 0.25
const turn_margin = turn_gap + 0.15

pub fn Sweep.of_left_turn(chair: Chair, heading: Heading) -> Sweep {
  var strips = Strips.new(chair.radius() + 1.0)
  turn = turn_after(heading)
  steps = round_up(turn * chair.radius() / (2.0 * turn_gap))
  for step in 0..=steps {
    strips.add_rect(
      angle_of(heading) + turn * F64(step) / F64(steps),
      -F64(chair.axle) - turn_margin,
      F64(chair.nose()) + turn_margin,
      F64(chair.width) / 2.0 + turn_margin,
    )
  }

  strips.finish()
}

// A number this close to a whole one is taken to be it, so that a chair can run along a wall.
const rounding_error = 1e-9

fn round_down(x: F64) -> Int {
  (x + rounding_error).floor().to_int() else panic("a chair has a size")
}

fn round_up(x: F64) -> Int { -round_down(-x) }

// A sweep that's being drawn. The first strip begins at y = -`radius`.
type Strips { radius: Int, spans: List<Span?> }

fn Strips.new(radius: F64) -> Strips {
  whole = round_up(radius) + 1
  Strips { radius: whole, spans: List.filled(2 * whole, none) }
}

fn Strips.add_rect(edit self, angle: F64, back: F64, front: F64, half_width: F64) {
  (cos, sin) = (angle.cos(), angle.sin())
  corners = [
    (back, -half_width),
    (front, -half_width),
    (front, half_width),
    (back, half_width),
  ].map(((ahead, left)) => (ahead * cos - left * sin, ahead * sin + left * cos))
  for i, corner in corners { @add_edge(corner, corners[(i + 1) % 4]) }
}

fn Strips.add_edge(edit self, a: (F64, F64), b: (F64, F64)) {
  ((low_x, low_y), (high_x, high_y)) = if a.1 < b.1 { (a, b) } else { (b, a) }
  if high_y - low_y < rounding_error { return }  // The edges that join its ends account for it.

  slope = (high_x - low_x) / (high_y - low_y)
  for y in round_down(low_y)..round_up(high_y) {
    start = low_x + slope * (F64(y).clamp(low_y, high_y) - low_y)
    end = low_x + slope * (F64(y + 1).clamp(low_y, high_y) - low_y)
    span = Span { left: round_down(min(start, end)), right: round_up(max(start, end)) }
    edit strip = @spans[y + @radius]
    strip = span.hull(strip else span)
  }
}

fn Strips.finish(self) -> Sweep {
  first = @spans.find_where(span => span is not none) else panic("a chair covers some floor")
  Sweep.new(first - @radius, @spans.filter_map(span => span))
}
