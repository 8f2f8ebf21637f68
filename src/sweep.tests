import ./chair { Pose, direction, left_of }
import ./samples { at, rect }

test "a roll that's square to the axes sweeps an exact rectangle" {
  sweep = Sweep.of_roll(Chair { width: 60, length: 100, axle: 30 }, 0, 5.0)
  expect sweep.span_between(-100, 100) == Span { left: -30, right: 75 }
  expect sweep.span_between(29, 30) == Span { left: -30, right: 75 }
  expect sweep.span_between(30, 40) is none
  expect sweep.span_between(-40, -30) is none
}

type Small = Int where 1 <= it <= 30
type Height = Int where -35 <= it <= 35

// A post is tried on each side of the sweep's edge, against the geometry that checks trips.
test "a sweep ends just outside where the chair goes" (
  width: Small,
  length: Small,
  axle: Small,
  heading: Heading,
  is_turn: Bool,
  bottom: Height,
  height: Small,
) {
  chair = Chair { width, length, axle: axle % (length + 1) }
  step = direction(heading)
  from = Pose { at: at(0, 0), heading }
  (to, sweep) = if is_turn {
    (Pose { ..from, heading: left_of(heading) }, Sweep.of_left_turn(chair, heading))
  } else {
    (
      Pose { ..from, at: step },
      Sweep.of_roll(chair, heading, F64(step.x * step.x + step.y * step.y).sqrt()),
    )
  }

  top = bottom + height
  if sweep.span_between(bottom, top) is some(span) {
    expect chair.can_move(from, to, [
      rect(-99, bottom, span.left, top),
      rect(span.right, bottom, 99, top),
    ])
    expect not chair.can_move(from, to, [rect(-99, bottom - 1, span.left + 2, top + 1)])
    expect not chair.can_move(from, to, [rect(span.right - 2, bottom - 1, 99, top + 1)])
  } else {
    expect chair.can_move(from, to, [rect(-99, bottom, 99, top)])
  }
}
