// Its front corners are 50 cm from the middle of its axle.
const chair = Chair { width: 60, length: 60, axle: 20 }

fn pose(x: Int, y: Int, heading: Heading) -> Pose { Pose { at: Point { x, y }, heading } }

fn post(x: Int, y: Int) -> Rect { Rect { left: x, bottom: y, right: x + 1, top: y + 1 } }

test "the headings go once around, in order" {
  var total = 0.0
  for heading in 0..heading_count {
    expect 0.2 < turn_after(heading) < 0.33
    expect right_of(left_of(heading)) == heading
    expect direction(opposite(heading)).x == -direction(heading).x
    total += turn_after(heading)
  }

  expect (total - tau).abs() < 1e-9
  expect direction(heading_of(:south)) == Point { x: 0, y: -1 }
}

test "a roll is stopped by anything on the way, but not by what it only touches" {
  (from, to) = each((pose(0, 0, 0), pose(500, 0, 0)), (pose(500, 0, 0), pose(0, 0, 0)))
  expect chair.can_move(from, to, [post(250, 30), post(250, -31), post(540, 0), post(-21, 0)])
  expect not chair.can_move(from, to, [each(post(250, 29), post(539, 0), post(-20, -30))])
}

test "a slanting roll passes a post that's inside its bounding box" {
  expect chair.can_move(pose(0, 0, 3), pose(200, 200, 3), [post(100, 56)])
  expect not chair.can_move(pose(0, 0, 3), pose(200, 200, 3), [post(100, 57)])
}

test "the chair can't slide sideways, skip a heading, or turn as it rolls" {
  expect not chair.can_move(pose(0, 0, 0), each(pose(0, 5, 0), pose(0, 0, 2), pose(5, 0, 1)), [])
}

test "a turn is stopped by a post that neither of its ends touches" {
  (from, to) = (pose(0, 0, 0), pose(0, 0, 1))
  between = [post(35, 35)]
  expect chair.can_move(from, from, between) and chair.can_move(to, to, between)
  expect not chair.can_move(from, to, between) and not chair.can_move(to, from, between)
  expect chair.can_move(from, to, [post(36, 36)])
}

test "a square chair's rectangle is rounded outward" {
  odd = Chair { width: 61, length: 100, axle: 30 }
  expect odd.rect_at(pose(0, 0, heading_of(:west)))
    == Rect { left: -70, bottom: -31, right: 30, top: 31 }
  expect odd.rect_at(pose(0, 0, 1)) is none
}

type Near = Int where -60 <= it <= 60

// This follows each point of the chair, where the code compares whole rectangles.
test "no point of the chair enters a solid in a turn that's allowed" (
  x: Near,
  y: Near,
  heading: Heading,
) {
  solid = Rect { left: x, bottom: y, right: x + 7, top: y + 5 }
  if not chair.can_move(pose(0, 0, heading), pose(0, 0, left_of(heading)), [solid]) { return }
  for step in 0..=8 {
    angle = angle_of(heading) + turn_after(heading) * F64(step) / 8.0
    (cos, sin) = (angle.cos(), angle.sin())
    for ahead in -20..=40 by 4 {
      for left in -30..=30 by 4 {
        point_x = F64(ahead) * cos - F64(left) * sin
        point_y = F64(ahead) * sin + F64(left) * cos
        expect not (F64(x) < point_x < F64(x + 7) and F64(y) < point_y < F64(y + 5))
      }
    }
  }
}
