// What it takes for the chair to get to each fixture and back out. This only judges a trip, and
// shares none of its collision tests with the code that finds one.
import ./chair { Chair, Pose, direction, heading_of, is_one_move, opposite }
import ./claim_geometry { gap_in_front, overhangs }
import ./door { Door, Swing }
import ./geometry { Facing, Rect, any_covers }
import ./layout { Layout }
import ./level_shower { has_floor_at, has_screen_at }
import ./needs { Needs, Side }
import ./placement { Placement }
import ./room { Kind, Room }

// How close, in centimeters, the chair has to park to a fixture.
pub const reach = 10

// `stops` are the poses at which the chair is parked, in the order of Kind.all.
pub data Trip { poses: List<Pose>, stops: List<Pose> }

// How many times the chair changes between rolling forward and rolling back.
pub fn Trip.reversals(self) -> Int {
  var is_forward = true, count = 0
  for i in 1..@poses.size {
    (from, to) = (@poses[i - 1].at, @poses[i].at)
    ahead = direction(@poses[i].heading)
    progress = (to.x - from.x) * ahead.x + (to.y - from.y) * ahead.y
    if progress != 0 and (progress > 0) != is_forward {
      is_forward = not is_forward
      count += 1
    }
  }

  count
}

pub fn Trip.hits(self, chair: Chair, solid: Rect) -> Bool {
  for i in 1..@poses.size {
    if not chair.misses(@poses[i - 1], @poses[i], solid) { return true }
  }

  false
}

// Nobody has measured the hall, so the chair is only given a straight run up to the doorway.
pub fn hall(door: Door, chair: Chair) -> Rect {
  depth = chair.length + reach
  door.frame.rect(0, -depth, door.width, depth)
}

// Whether the square centimeter at (x, y) is a wall, an obstacle, the open door, or the side of a
// hall that's as wide as the doorway. This is what `barriers` has to cover.
pub spec fn is_barred(room: Room, chair: Chair, swing: Swing, x: Int, y: Int) -> Bool {
  door = room.door
  (right, ahead) = door.frame.square_offset(x, y)
  is_leaf = door.rests_on(swing, x, y)
  is_hall_side = -chair.length <= ahead < 0 and (right == -1 or right == door.width)
  is_wall = any_covers(room.solids, x, y) and not door.spans(x, y, -1)
  is_wall or any_covers(room.obstacles, x, y) or is_leaf or is_hall_side
}

// All that the chair can hit, apart from the fixtures. The door stays open for the whole trip.
pub fn barriers(room: Room, chair: Chair, swing: Swing) -> List<Rect> {
  claim every x: Int, y: Int {
    if is_barred(room, chair, swing, x, y) { any_covers(result, x, y) }
  }

  door = room.door
  depth = -door.frame.local_rect(hall(door, chair)).bottom
  var solids = room.open_solids + [
    door.frame.rect(-1, -depth, 1, depth),
    door.frame.rect(door.width, -depth, 1, depth),
    door.frame.rect(0, -depth - 1, door.width, 1),
  ]
  if door.open_leaf(swing) is some(leaf) { solids.push(leaf) }
  solids
}

// Whether all of the chair is outside the room, and in line with the doorway.
pub spec fn is_outside(door: Door, chair: Chair, pose: Pose) -> Bool {
  chair.rect_at(pose) is some(rect) and every x: Int, y: Int {
    (right, ahead) = door.frame.square_offset(x, y)
    if rect.covers(x, y) { ahead < 0 and 0 <= right < door.width }
  }
}

pub fn is_in_hall(door: Door, chair: Chair, pose: Pose) -> Bool {
  claim if result { is_outside(door, chair, pose) }

  chair.rect_at(pose) is some(rect) and hall(door, chair).contains(rect)
}

// Whether `chair` is wholly to this side of `toilet`, and within reach of it.
pub spec fn is_on_side(chair: Rect, toilet: Rect, facing: Facing, side: Side) -> Bool {
  gap = match (facing, side) {
    (:north, :left) | (:south, :right) => toilet.left - chair.right
    (:north, :right) | (:south, :left) => chair.left - toilet.right
    (:east, :left) | (:west, :right) => chair.bottom - toilet.top
    (:east, :right) | (:west, :left) => toilet.bottom - chair.top
  }

  0 <= gap <= 10
}

// The heading of a chair that looks toward `facing`.
pub spec fn looks_toward(pose: Pose, facing: Facing) -> Bool {
  pose.heading == match facing {
    :east => 0
    :north => 6
    :west => 12
    :south => 18
  }
}

// The rules for parking in NOTES.md, in terms of the rectangles that a plan shows.
pub spec fn is_within_reach(needs: Needs, kind: Kind, placement: Placement, pose: Pose) -> Bool {
  chair = needs.chair.rect_at(pose) else return false
  (body, facing) = (placement.footprint(needs, kind).body, placement.frame.facing)
  size = needs.fixture(kind).size
  gap = gap_in_front(chair, body, facing)
  (one, other) = overhangs(chair, body, facing)
  match kind {
    :toilet => is_on_side(chair, body, facing, needs.transfer_side)
      and looks_toward(pose, facing)
      and 0 <= gap + size.depth <= 10
    :basin => 0 <= gap <= 10
      and (one - other).abs() <= 20
      and looks_toward(Pose { ..pose, heading: (pose.heading + 12) % 24 }, facing)
    :shower if needs.entry is :roll_in => is_in_shower(needs, placement, pose)
    :shower => 0 <= gap <= 10 and (one - other).abs() <= max(size.width, 20)
  }
}

// Whether the resident can use the fixture from here. They back in beside the toilet, face the
// basin, and pull up to the shower, or into it, any way round.
pub fn is_parked(needs: Needs, kind: Kind, placement: Placement, pose: Pose) -> Bool {
  // A chair that's parked at the toilet is on the side that the resident needs.
  claim if result and kind is :toilet {
    needs.chair.rect_at(pose) is some(parked)
      and is_on_side(
        parked,
        placement.footprint(needs, kind).body,
        placement.frame.facing,
        needs.transfer_side,
      )
  }

  claim if result { is_within_reach(needs, kind, placement, pose) }

  rect = needs.chair.rect_at(pose) else return false
  chair = placement.frame.local_rect(rect)
  size = needs.fixture(kind).size
  away = heading_of(placement.frame.facing)
  is_at_front = 0 <= chair.bottom - size.depth <= reach
  twice_off_center = (chair.left + chair.right - size.width).abs()
  match kind {
    :toilet => {
      gap = if needs.transfer_side is :left { -chair.right } else { chair.left - size.width }
      pose.heading == away and 0 <= gap <= reach and 0 <= chair.bottom <= reach
    }
    :basin => is_at_front and pose.heading == opposite(away) and twice_off_center <= 2 * reach
    :shower if needs.entry is :roll_in => needs.screens.left <= chair.left
      and chair.right <= size.width - needs.screens.right
      and 0 <= chair.bottom
      and chair.top <= size.depth
    :shower => is_at_front and twice_off_center <= max(size.width, 2 * reach)
  }
}

// Whether a line along an axis from `a` to `b` can cross the square centimeter at (x, y).
pub spec fn is_between(a: Rect, b: Rect, x: Int, y: Int) -> Bool {
  shares_column = a.left <= x < a.right and b.left <= x < b.right
  shares_row = a.bottom <= y < a.top and b.bottom <= y < b.top
  (shares_column and (a.top <= y < b.bottom or b.top <= y < a.bottom))
    or (shares_row and (a.right <= x < b.left or b.right <= x < a.left))
}

// Whether no wall or obstacle stands between the chair and the fixture.
pub spec fn is_unscreened(room: Room, fixture: Rect, chair: Chair, pose: Pose) -> Bool {
  chair.rect_at(pose) is some(rect) and every x: Int, y: Int {
    if is_between(rect, fixture, x, y) { not any_covers(room.solids, x, y) }
  }
}

// A clear space may be narrower than its fixture, so being near the fixture isn't enough.
pub fn can_reach_across(room: Room, fixture: Rect, chair: Chair, pose: Pose) -> Bool {
  claim if result { is_unscreened(room, fixture, chair, pose) }

  rect = chair.rect_at(pose) else return false
  gap = rect.gap_to(fixture)
  room.solids.all(solid => not solid.overlaps(gap))
}

pub spec fn is_clear_of_door(door: Door, swing: Swing, chair: Chair, pose: Pose) -> Bool {
  chair.rect_at(pose) is some(rect) and every x: Int, y: Int {
    if rect.covers(x, y) {
      not door.passes_over(swing, x, y) and not door.spans(x, y, -1)
    }
  }
}

pub fn can_shut_door(door: Door, swing: Swing, chair: Chair, pose: Pose) -> Bool {
  claim if result { is_clear_of_door(door, swing, chair, pose) }

  chair.rect_at(pose) is some(rect)
    and not door.sweeps(swing, rect)
    and not rect.overlaps(hall(door, chair))
}

// Whether no part of the chair is on a level shower's floor.
pub spec fn is_dry(needs: Needs, shower: Placement, pose: Pose) -> Bool {
  needs.chair.rect_at(pose) is some(rect) and every x: Int, y: Int {
    if rect.covers(x, y) {
      needs.entry is :step or not has_floor_at(shower.frame, needs, x, y)
    }
  }
}

// Whether all of the chair is on the shower's floor.
pub spec fn is_in_shower(needs: Needs, shower: Placement, pose: Pose) -> Bool {
  needs.chair.rect_at(pose) is some(rect) and every x: Int, y: Int {
    if rect.covers(x, y) { has_floor_at(shower.frame, needs, x, y) }
  }
}

// Whether a chair that's parked at this fixture is kept off a shower's wet floor, if it has to be.
pub fn stays_dry(kind: Kind, wet_floor: Rect?, chair: Chair, pose: Pose) -> Bool {
  wet = wet_floor else return true
  kind is :shower or (chair.rect_at(pose) is some(rect) and not rect.overlaps(wet))
}

// Whether the resident can use the fixture from this stop, with the door shut.
fn can_use(room: Room, needs: Needs, layout: Layout, kind: Kind, stop: Pose) -> Bool {
  claim if result {
    is_within_reach(needs, kind, layout.placement(kind), stop)
      and is_unscreened(room, layout.footprint(needs, kind).body, needs.chair, stop)
      and is_clear_of_door(room.door, layout.swing, needs.chair, stop)
  }

  claim if result and kind is not :shower { is_dry(needs, layout.shower, stop) }

  is_parked(needs, kind, layout.placement(kind), stop)
    and can_reach_across(room, layout.footprint(needs, kind).body, needs.chair, stop)
    and can_shut_door(room.door, layout.swing, needs.chair, stop)
    and stays_dry(kind, level_shower.wet_floor(layout.shower.frame, needs), needs.chair, stop)
}

// Whether the square centimeter at (x, y) has anything on it that the chair mustn't hit.
pub spec fn is_in_the_way(room: Room, needs: Needs, layout: Layout, x: Int, y: Int) -> Bool {
  is_barred(room, needs.chair, layout.swing, x, y)
    or layout.footprint(needs, :toilet).body.covers(x, y)
    or layout.footprint(needs, :basin).body.covers(x, y)
    or if needs.entry is :step {
      layout.footprint(needs, :shower).body.covers(x, y)
    } else {
      any side: Side { has_screen_at(layout.shower.frame, needs, side, x, y) }
    }
}

// Whether each square that's in the way is part of something that this move misses.
pub spec fn is_safe(room: Room, needs: Needs, layout: Layout, from: Pose, to: Pose) -> Bool {
  every x: Int, y: Int {
    if is_in_the_way(room, needs, layout, x, y) {
      any solid: Rect { solid.covers(x, y) and needs.chair.misses(from, to, solid) }
    }
  }
}

// All that the chair can hit.
fn obstructions(room: Room, needs: Needs, layout: Layout) -> List<Rect> {
  claim every x: Int, y: Int {
    if is_in_the_way(room, needs, layout, x, y) { any_covers(result, x, y) }
  }

  barriers(room, needs.chair, layout.swing)
    + layout.toilet.solids(needs, :toilet)
    + layout.basin.solids(needs, :basin)
    + layout.shower.solids(needs, :shower)
}

// Whether the chair comes in forwards, parks at each fixture and leaves, without hitting anything.
pub fn Trip.works(self, room: Room, needs: Needs, layout: Layout) -> Bool {
  claim if result {
    @poses.first() is some(start)
      and is_outside(room.door, needs.chair, start)
      and looks_toward(start, room.door.frame.facing)
  }

  claim if result {
    @poses.last() is some(end) and is_outside(room.door, needs.chair, end)
  }

  claim if result {
    every kind: Kind {
      any stop in @poses {
        is_within_reach(needs, kind, layout.placement(kind), stop)
          and is_unscreened(room, layout.footprint(needs, kind).body, needs.chair, stop)
          and is_clear_of_door(room.door, layout.swing, needs.chair, stop)
          and (kind is :shower or is_dry(needs, layout.shower, stop))
      }
    }
  }

  // The stops that I'm shown are dry at the toilet and the basin, and inside a roll-in shower.
  claim if result {
    @stops is [toilet, basin, shower]
      and is_dry(needs, layout.shower, toilet)
      and is_dry(needs, layout.shower, basin)
      and if needs.entry is :roll_in {
        @poses.has(shower) and is_in_shower(needs, layout.shower, shower)
      }
  }

  claim if result {
    every i in 1..@poses.size { is_one_move(@poses[i - 1], @poses[i]) }
  }

  claim if result {
    every i in 1..@poses.size { is_safe(room, needs, layout, @poses[i - 1], @poses[i]) }
  }

  (door, chair) = (room.door, needs.chair)
  first = @poses.first() else return false
  last = @poses.last() else return false
  if not is_in_hall(door, chair, first) or not is_in_hall(door, chair, last) { return false }
  if first.heading != heading_of(door.frame.facing) or @stops.size != Kind.all.size { return false }

  for i, kind in Kind.all {
    if not @poses.has(@stops[i]) or not can_use(room, needs, layout, kind, @stops[i]) {
      return false
    }
  }

  @hits_nothing(room, needs, layout)
}

fn Trip.hits_nothing(self, room: Room, needs: Needs, layout: Layout) -> Bool {
  claim if result {
    every i in 1..@poses.size {
      is_one_move(@poses[i - 1], @poses[i])
        and is_safe(room, needs, layout, @poses[i - 1], @poses[i])
    }
  }

  solids = obstructions(room, needs, layout)
  for i in 1..@poses.size {
    invariant every done in 1..i {
      is_one_move(@poses[done - 1], @poses[done])
        and is_safe(room, needs, layout, @poses[done - 1], @poses[done])
    }

    if not needs.chair.can_move(@poses[i - 1], @poses[i], solids) { return false }
  }

  true
}
