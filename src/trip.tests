import ./chair { left_of }
import ./plan { Plan }
import ./samples { at, placed, plain_room, rect, roomy_layout, usual_needs }

fn pose(x: Int, y: Int, facing: Facing) -> Pose {
  Pose { at: at(x, y), heading: heading_of(facing) }
}

// Joins the poses up, by turning left wherever the heading changes.
fn trip_through(waypoints: [Pose], stops: [Pose]) -> Trip {
  var poses = List<Pose>(), now = waypoints[0]
  for waypoint in waypoints {
    while now.heading != waypoint.heading {
      now.heading = left_of(now.heading)
      poses.push(now)
    }

    now = waypoint
    poses.push(now)
  }

  Trip { poses, stops: copy stops }
}

// A trip through the roomy layout, worked out by hand.
fn by_hand() -> Trip {
  trip_through(
    [
      pose(140, -74, :north),
      pose(140, 140, :north),
      pose(108, 140, :west),
      pose(108, 265, :south),
      pose(108, 95, :south),
      pose(180, 95, :east),
      pose(125, 95, :east),
      pose(125, 170, :north),
      pose(210, 170, :east),
      pose(125, 170, :east),
      pose(125, 120, :south),
      pose(140, 120, :east),
      pose(140, -35, :south),
    ],
    [pose(108, 265, :south), pose(180, 95, :east), pose(210, 170, :east)],
  )
}

test "a trip that's worked out by hand makes a plan" {
  expect Plan.checked(plain_room(300, 300), usual_needs, roomy_layout, by_hand()) is not none
}

test "the trip by hand backs up to the toilet, and away from the basin and the shower" {
  expect by_hand().reversals() == 6
}

test "a trip doesn't work if anything is in its way" {
  post = rect(140, 50, 141, 51)
  expect not by_hand().works(plain_room(300, 300, [post]), usual_needs, roomy_layout)

  var wide = usual_needs
  wide.chair.width = 82
  expect not by_hand().works(plain_room(300, 300), wide, roomy_layout)

  // The chair can still park here, but it can't turn past the shower.
  moved = Layout { ..roomy_layout, shower: placed(270, 300, :south) }
  expect moved.fits(plain_room(300, 300), usual_needs)
  expect not by_hand().works(plain_room(300, 300), usual_needs, moved)
}

test "the chair may turn over a level shower" {
  moved = Layout { ..roomy_layout, shower: placed(270, 300, :south) }
  expect by_hand().works(plain_room(300, 300), Needs { ..usual_needs, entry: :level }, moved)
}

// The shower is on the top wall, so the bather's right is toward the middle of the room.
test "the chair can't turn over a screen" {
  moved = Layout { ..roomy_layout, shower: placed(270, 300, :south) }
  var needs = Needs { ..usual_needs, entry: :level }
  needs.screens.right = 1
  expect not by_hand().works(plain_room(300, 300), needs, moved)
}

// The chair's side is at x = 141 when it's parked at the toilet.
test "the chair may touch a level shower's floor at the toilet, but not stand on it" {
  var needs = Needs { ..usual_needs, entry: :level }
  needs.shower.size.width = each(159, 160)
  expect by_hand().works(plain_room(300, 300), needs, roomy_layout)
    == (needs.shower.size.width == 159)
}

test "a trip doesn't work if any of it is missing" {
  var trip = by_hand()
  match each(0..6) {
    0 => _ = trip.poses.remove(0)
    1 => _ = trip.poses.pop()
    2 => _ = trip.poses.remove(4)
    3 => _ = trip.stops.pop()
    4 => trip.stops[1].at.y += 1
    else => trip.poses.clear()
  }

  expect Plan.checked(plain_room(300, 300), usual_needs, roomy_layout, trip) is none
}

test "the chair parks at the toilet only on the transfer side, backed in and close" {
  toilet = placed(0, 0, :north)
  expect is_parked(usual_needs, :toilet, toilet, pose(each(-33, -43), each(30, 40), :north))
  expect not is_parked(usual_needs, :toilet, toilet, pose(each(-32, -44, 73), 30, :north))
  expect not is_parked(
    usual_needs,
    :toilet,
    toilet,
    each(pose(-33, 41, :north), pose(-33, 74, :south)),
  )
  expect is_parked(
    Needs { ..usual_needs, transfer_side: :right },
    :toilet,
    toilet,
    pose(73, 30, :north),
  )
}

test "the chair faces the basin, and may be side on to the shower" {
  here = placed(0, 0, :north)
  expect is_parked(usual_needs, :basin, here, pose(each(15, 35), each(114, 124), :south))
  expect not is_parked(
    usual_needs,
    :basin,
    here,
    each(pose(36, 114, :south), pose(25, 125, :south), pose(25, 70, :north)),
  )
  expect is_parked(usual_needs, :shower, here, pose(each(-22, 68), 123, :east))
  expect not is_parked(usual_needs, :shower, here, each(pose(69, 123, :east), pose(45, 134, :east)))
}

test "the door can't be shut on a chair that's in its swing or its opening" {
  door = plain_room(300, 300).door
  expect can_shut_door(door, :in_left, usual_needs.chair, pose(140, 110, :north))
  expect not can_shut_door(door, :in_left, usual_needs.chair, pose(140, 100, :north))
  expect not can_shut_door(door, :sliding, usual_needs.chair, pose(140, 29, :north))
}
