import ./chair { Chair }
import ./needs { Screens, Side, Space }
import ./samples { at, placed, plain_room, rect, roomy_layout, usual_needs }
import ./trip { is_parked }

test "a trip that's found passes the check" (swing: Swing) {
  room = plain_room(300, 400)
  layout = Layout {
    swing,
    toilet: placed(70, 400, :south),
    basin: placed(300, 170, :west),
    shower: placed(300, 400, :south),
  }

  trip = Pilot.new(room, usual_needs, swing).trip(layout) else panic("there's plenty of room")
  expect trip.works(room, usual_needs, layout)
}

test "there's no trip if the clear spaces fit, but the chair is too long to turn between them" {
  room = plain_room(300, 300)
  expect Pilot.new(room, usual_needs, roomy_layout.swing).trip(roomy_layout) is not none

  var needs = usual_needs
  needs.chair.length = 240
  expect roomy_layout.fits(room, needs)
  expect Pilot.new(room, needs, roomy_layout.swing).trip(roomy_layout) is none
}

test "the chair gets through a door of its own width, and no narrower" {
  var needs = usual_needs
  needs.chair.width = each(80, 81)
  trip = Pilot.new(plain_room(300, 300), needs, :sliding)
    .trip(Layout { ..roomy_layout, swing: :sliding })
  expect (trip is not none) == (needs.chair.width == 80)
}

type Small = Int where 1 <= it <= 25

test "the berths are exactly the poses that count as parked" (
  kind: Kind,
  facing: Facing,
  transfer_side: Side,
  width: Small,
  chair_width: Small,
) {
  var needs = Needs { ..usual_needs, transfer_side }
  needs.chair.width = chair_width
  needs.toilet.size.width = width
  needs.basin.size.width = width
  needs.shower.size.width = width
  stretch = Stretch { kind, first: placed(0, 0, facing) }
  berths = stretch.berths(needs)
  for heading in Facing.all.map(way => heading_of(way)) {
    area = stretch.parking_area(needs, heading) else panic("it parks outside the fixture")
    is_allowed = berths.any(berth => berth.heading == heading)
    for x in [area.left - 1, area.left, area.right, area.right + 1] {
      for y in [area.bottom - 1, area.bottom, area.top, area.top + 1] {
        expect is_parked(needs, kind, stretch.first, Pose { at: at(x, y), heading })
          == (is_allowed and area.distance_squared(at(x, y)) == 0)
      }
    }
  }
}

type Tiny = Int where 0 <= it <= 4

test "in a roll-in shower too, the berths are exactly the poses that count as parked" (
  facing: Facing,
  left: Tiny,
  right: Tiny,
  floor: (Tiny, Tiny),
  chair: (Tiny, Tiny, Tiny),
) {
  var needs = Needs { ..usual_needs, entry: :roll_in, screens: Screens { left, right } }
  needs.chair = Chair { width: chair.0 + 1, length: chair.1 + 4, axle: chair.2 }
  needs.shower.size = Space { width: left + floor.0 + 4 + right, depth: floor.1 + 4 }
  stretch = Stretch { kind: :shower, first: placed(0, 0, facing) }
  berths = stretch.berths(needs)
  for heading in Facing.all.map(way => heading_of(way)) {
    for i in 0..35 * 35 {
      axle = at(i / 35 - 17, i % 35 - 17)
      expect is_parked(needs, :shower, stretch.first, Pose { at: axle, heading })
        == berths.any(berth => berth.heading == heading and berth.area.distance_squared(axle) == 0)
    }
  }
}

test "two stretches' cores clash only if all of their placements do" (
  start: u8,
  toilet_slack: Small,
  basin_slack: u8,
) {
  toilet = Stretch { kind: :toilet, first: placed(200, 0, :north), slack: toilet_slack }
  basin = Stretch { kind: :basin, first: placed(start, 0, :north), slack: basin_slack / 2 }
  if not toilet.core(usual_needs).clashes_with(basin.core(usual_needs)) { return }
  for i in 0..=toilet.slack {
    for j in 0..=basin.slack {
      expect toilet.placement(i)
        .footprint(usual_needs, :toilet)
        .clashes_with(basin.placement(j).footprint(usual_needs, :basin))
    }
  }
}

test "a turning circle counts only if the chair can get to it" {
  needs = Needs { ..usual_needs, turning_circle: 280 }
  stretches = stretches_of(roomy_layout)
  for (gap, is_passable) in [(90, true), (60, false)] {
    room = plain_room(700, 300, [rect(310, 0, 320, 120), rect(310, 120 + gap, 320, 300)])
    pilot = Pilot.new(room, needs, roomy_layout.swing)
    expect pilot.may_reach(stretches) == is_passable
    expect (pilot.turning_spot(stretches) is not none) == is_passable
  }
}

// The doorway runs from x = 100 to 180, and the chair is 66 cm wide.
test "the chair comes in to one side, if a post just inside the door is in the way of the middle" {
  (post, x) = each((rect(90, 1, 112, 9), 146), (rect(168, 1, 190, 9), 134))
  room = plain_room(300, 300, [post])
  layout = Layout { ..roomy_layout, swing: :sliding }
  trip = Pilot.new(room, usual_needs, :sliding).trip(layout) else panic("68 cm is enough")
  expect trip.poses[0].at.x == x
  expect trip.works(room, usual_needs, layout)
}

// The showers are a fifth of real size, and range from too tight to roomy.
test "a stretch of roll-in showers can be entered exactly if one of them can" {
  set_time_limit(120s)
  var needs = Needs { ..usual_needs, entry: :roll_in, screens: Screens { left: 1, right: 2 } }
  needs.chair = Chair { width: 12, length: 20, axle: 6 }
  first = each(placed(0, 60, :east), placed(0, 0, :north), placed(190, 60, :south))
  var seen = Set<Bool>()
  for width in 23..38 {
    needs.shower.size = Space { width, depth: 18 }
    pilot = Pilot.new(plain_room(190, 60), needs, :sliding)
    shower = Stretch { kind: :shower, first, slack: 22 }
    expected = List
      .filled_by(23, offset => Stretch { ..shower, first: shower.placement(offset), slack: 0 })
      .any(single => pilot.may_reach([single]))
    expect pilot.can_enter_any([shower]) == expected
    expect pilot.can_enter_any([shower.part(5, 12), shower.part(0, 8), shower]) == expected
    seen.add(expected)
  }

  expect seen.size == 2
}
