// What it takes for the chair to get to each fixture and back out. This only judges a trip, and
// shares none of its collision tests with the code that finds one.
import ./chair { Chair, Pose, direction, heading_of, opposite }
import ./door { Door, Swing }
import ./geometry { Facing, Rect }
import ./layout { Layout, Placement }
import ./needs { Needs, Side }
import ./room { Kind, Room }

// How close, in centimeters, the chair has to park to a fixture.
pub const reach = 10

// `stops` are the poses at which the chair is parked, in the order of Kind.all.
pub data Trip { poses: List<Pose>, stops: List<Pose> }

// How many times the chair changes between rolling forward and rolling back.
pub fn Trip.reversals(self) -> Int {
  var is_forward = true, count = 0
  for i in 1..@poses.size {
    (from, to) = (@poses[i - 1].at, @poses[i].at)
    ahead = direction(@poses[i].heading)
    progress = (to.x - from.x) * ahead.x + (to.y - from.y) * ahead.y
    if progress != 0 and (progress > 0) != is_forward {
      is_forward = not is_forward
      count += 1
    }
  }

  count
}

// Nobody has measured the hall, so the chair is only given a straight run up to the doorway.
pub fn hall(door: Door, chair: Chair) -> Rect {
  depth = chair.length + reach
  door.frame.rect(0, -depth, door.width, depth)
}

// All that the chair can hit, apart from the fixtures. The door stays open for the whole trip.
pub fn barriers(room: Room, chair: Chair, swing: Swing) -> List<Rect> {
  door = room.door
  depth = -door.frame.local_rect(hall(door, chair)).bottom
  var solids = room.open_solids + [
    door.frame.rect(-1, -depth, 1, depth),
    door.frame.rect(door.width, -depth, 1, depth),
    door.frame.rect(0, -depth - 1, door.width, 1),
  ]
  if door.open_leaf(swing) is some(leaf) { solids.push(leaf) }
  solids
}

pub fn is_in_hall(door: Door, chair: Chair, pose: Pose) -> Bool {
  chair.rect_at(pose) is some(rect) and hall(door, chair).contains(rect)
}

// Whether `chair` is wholly to this side of `toilet`, and within reach of it.
spec fn is_on_side(chair: Rect, toilet: Rect, facing: Facing, side: Side) -> Bool {
  gap = match (facing, side) {
    (:north, :left) | (:south, :right) => toilet.left - chair.right
    (:north, :right) | (:south, :left) => chair.left - toilet.right
    (:east, :left) | (:west, :right) => chair.bottom - toilet.top
    (:east, :right) | (:west, :left) => toilet.bottom - chair.top
  }

  0 <= gap <= 10
}

// Whether the resident can use the fixture from here. They back in beside the toilet, face the
// basin, and pull up to the shower any way round.
pub fn is_parked(needs: Needs, kind: Kind, placement: Placement, pose: Pose) -> Bool {
  // A chair that's parked at the toilet is on the side that the resident needs.
  claim if result and kind is :toilet {
    needs.chair.rect_at(pose) is some(parked)
      and is_on_side(
        parked,
        placement.footprint(needs, kind).body,
        placement.frame.facing,
        needs.transfer_side,
      )
  }

  rect = needs.chair.rect_at(pose) else return false
  chair = placement.frame.local_rect(rect)
  size = needs.fixture(kind).size
  away = heading_of(placement.frame.facing)
  is_at_front = 0 <= chair.bottom - size.depth <= reach
  twice_off_center = (chair.left + chair.right - size.width).abs()
  match kind {
    :toilet => {
      gap = if needs.transfer_side is :left { -chair.right } else { chair.left - size.width }
      pose.heading == away and 0 <= gap <= reach and 0 <= chair.bottom <= reach
    }
    :basin => is_at_front and pose.heading == opposite(away) and twice_off_center <= 2 * reach
    :shower => is_at_front and twice_off_center <= max(size.width, 2 * reach)
  }
}

pub fn can_shut_door(door: Door, swing: Swing, chair: Chair, pose: Pose) -> Bool {
  chair.rect_at(pose) is some(rect)
    and not door.sweeps(swing, rect)
    and not rect.overlaps(hall(door, chair))
}

// Whether the chair comes in forwards, parks at each fixture and leaves, without hitting anything.
pub fn Trip.works(self, room: Room, needs: Needs, layout: Layout) -> Bool {
  (door, chair) = (room.door, needs.chair)
  first = @poses.first() else return false
  last = @poses.last() else return false
  if not is_in_hall(door, chair, first) or not is_in_hall(door, chair, last) { return false }
  if first.heading != heading_of(door.frame.facing) or @stops.size != Kind.all.size { return false }

  var solids = barriers(room, chair, layout.swing)
  for i, kind in Kind.all {
    stop = @stops[i]
    if not @poses.has(stop) or not is_parked(needs, kind, layout.placement(kind), stop) {
      return false
    }

    if not can_shut_door(door, layout.swing, chair, stop) { return false }
    solids.push(layout.footprint(needs, kind).body)
  }

  for i in 1..@poses.size {
    if not chair.can_move(@poses[i - 1], @poses[i], solids) { return false }
  }

  true
}
