import ./align { Align }
import ./chair { Chair, angle_of }
import ./door { Swing }
import ./geometry { Frame }
import ./outline { Outline }
import ./room { Drain, Room }
import ./samples {
  at, placed, plain_room, rect, roomy_layout, toy_survey, turned, turned_box, usual_needs,
}
import ./trip { hall }

data Spot { wall: Int, placement: Placement, footprint: Footprint, pipe: Int }

fn all_spots(survey: Survey, kind: Kind, swing: Swing) -> List<Spot> {
  Survey { room, needs, .. } = survey
  var spots = List<Spot>()
  for index, wall in room.outline.walls() {
    for offset in 0..wall.length {
      for align in Align.all {
        placement = Placement { frame: wall.frame.moved_right(offset), align }
        if not placement.suits(room, needs, kind, swing) { continue }
        footprint = placement.footprint(needs, kind)
        if spots.last()?.footprint == footprint and spots.last()?.wall == index { continue }
        pipe = Pipe.of(placement, room, needs, kind).length()
        spots.push(Spot { wall: index, placement, footprint, pipe })
      }
    }
  }

  spots.sorted_by(spot => spot.pipe)
}

// Tries every layout. Returns the pipe and the swing of the best on each choice of walls.
fn best_by_brute_force(survey: Survey) -> List<(Int, Int)> {
  Survey { room, needs, swings, .. } = survey
  var best = Map<[Int; 3], (Int, Int)>()
  for rank, swing in swings {
    pilot = Pilot.new(room, needs, swing)
    basins = all_spots(survey, :basin, swing)
    showers = all_spots(survey, :shower, swing)

    // The chair rolls over clear spaces, so it's enough to try one way of lining them up that fits.
    var tried = Set<List<Frame>>()
    for toilet in all_spots(survey, :toilet, swing) {
      for basin in basins {
        if toilet.footprint.clashes_with(basin.footprint) { continue }
        for shower in showers {
          if [toilet, basin].any(other => other.footprint.clashes_with(shower.footprint)) {
            continue
          }

          walls = [toilet.wall, basin.wall, shower.wall]
          score = (toilet.pipe + basin.pipe + shower.pipe, rank)
          if best.get(walls) is some(other) and other <= score { continue }
          spots = [toilet, basin, shower]
          places = spots.map(spot => spot.placement.frame)
          if tried.has(places) { continue }
          tried.add(places)

          stretches = Kind.all.map(kind => Stretch { kind, first: spots[Int(kind)].placement })
          layout = Layout {
            swing,
            turning_spot: if needs.turning_circle is none {
              none
            } else {
              pilot.turning_spot(stretches)
            },
            toilet: toilet.placement,
            basin: basin.placement,
            shower: shower.placement,
          }

          if layout.fits(room, needs) and pilot.trip(layout) is not none { best[walls] = score }
        }
      }
    }
  }

  best.values().sorted()
}

const toy_rooms = 12

fn expect_same_as_brute_force(survey: Survey) {
  found = best_plans(survey, 1000).map(plan => {
    (plan.pipe_length(), survey.swings.find(plan.layout.swing) else panic("an unlisted swing"))
  })

  expect found == best_by_brute_force(survey)
}

test "the search finds what trying every layout finds" {
  set_time_limit(120s)
  expect_same_as_brute_force(toy_survey(each(0..toy_rooms)))
}

// Here it's mostly the chair that rules a layout out, and one, two or all three fixtures may be at
// fault.
test "in a corridor too, the search finds what trying every layout finds" {
  set_time_limit(120s)
  seed = each(0..6)
  (width, depth) = (19 + seed, 44 - 2 * seed)
  var survey = toy_survey(3 * seed)
  survey.room = Room.new(
    Outline.new([at(0, 0), at(width, 0), at(width, depth), at(0, depth)]),
    [],
    [Drain { at: at(6, depth / (1 + seed % 2)), serves: [:toilet, :basin, :shower] }],
    (at(4, 0), at(14, 0)),
    none,
  )

  survey.needs.chair = Chair { width: 7 + seed % 2, length: 11, axle: 3 }
  survey.swings = [:in_left, :sliding]
  expect_same_as_brute_force(survey)
}

// The clear spaces are smaller than the chair, so it could park on the shower's floor.
fn level_toy_survey(seed: Int) -> Survey {
  var survey = toy_survey(seed)
  (survey.needs.entry, survey.needs.from_door) = (:level, 1 + seed % 7)
  (survey.needs.screens.left, survey.needs.screens.right) = (seed % 2, seed % 3)
  survey.needs.transfer.width -= 3
  survey.needs.basin.front.depth -= 3
  survey
}

test "with a level shower too, the search finds what trying every layout finds" {
  set_time_limit(120s)
  expect_same_as_brute_force(level_toy_survey(each(0..4)))
}

fn roll_in_toy_survey(seed: Int) -> Survey {
  var survey = level_toy_survey(seed)
  survey.needs.entry = :roll_in
  survey.needs.chair = Chair { width: 6, length: 9, axle: 3 }
  survey.needs.shower.size.width += 3
  survey
}

test "with a roll-in shower too, the search finds what trying every layout finds" {
  set_time_limit(120s)
  expect_same_as_brute_force(roll_in_toy_survey(each(0..6)))
}

test "most toy rooms with a level or a roll-in shower have plans to compare" {
  surveys = List.filled_by(4, level_toy_survey) + List.filled_by(6, roll_in_toy_survey)
  expect surveys.count(survey => best_layout(survey) is not none) > surveys.size / 2
}

test "the toy rooms are a mix of those with plans and those without" {
  hopeless = List.filled_by(toy_rooms, toy_survey).count(survey => best_plans(survey, 1).is_empty())
  expect toy_rooms / 4 <= hopeless <= toy_rooms * 3 / 4
}

test "fixtures stand on their own drains if they can, with the first swing that allows it" {
  drains = [
    Drain { at: at(50, 300), serves: [:toilet] },
    Drain { at: at(300, 65), serves: [:basin] },
    Drain { at: at(255, 300), serves: [:shower] },
  ]
  room = Room.new(plain_room(300, 300).outline, [], drains, (at(100, 0), at(180, 0)), none)
  survey = Survey { room, needs: usual_needs, swings: [:in_left, :out_right, :sliding] }
  [plan] = best_plans(survey, 1) else panic("there's plenty of room")
  expect plan.pipe_length() == 0
  expect plan.layout == Layout { ..roomy_layout, swing: :out_right, basin: placed(300, 40, :west) }
}

fn turned_room(room: Room) -> Room {
  door = room.door
  Room.new(
    Outline.new(room.outline.corners.map(turned)),
    room.obstacles.map(turned_box),
    room.drains.map(drain => Drain { ..drain, at: turned(drain.at) }),
    (turned(door.frame.origin), turned(door.frame.point(door.width, 0))),
    door.leaf,
  )
}

fn pipe_lengths(survey: Survey) -> List<Int> {
  best_plans(survey, 3).map(plan => plan.pipe_length())
}

test "it makes no difference which way up the room is drawn" {
  set_time_limit(120s)
  var survey = toy_survey(each(100..108))
  expected = pipe_lengths(survey)
  for _ in 0..3 {
    survey.room = turned_room(survey.room)
    expect pipe_lengths(survey) == expected
  }
}

// This follows points on the chair, and uses neither the walls' solids nor a collision test.
test "on each trip, the chair stays on the floor of the room or the hall" {
  set_time_limit(120s)
  for plan in best_plans(toy_survey(each(200..212)), 2) {
    chair = plan.needs.chair
    taken = plan.room.obstacles + Kind.all.map(kind => plan.layout.footprint(plan.needs, kind).body)
    for pose in plan.trip.poses {
      (cos, sin) = (angle_of(pose.heading).cos(), angle_of(pose.heading).sin())
      for along in 0..chair.length {
        for across in 0..chair.width {
          (ahead, left) =
            (F64(along - chair.axle) + 0.5, F64(across) + 0.5 - F64(chair.width) / 2.0)
          x = pose.at.x + ((ahead * cos - left * sin).floor().to_int() else panic("it's small"))
          y = pose.at.y + ((ahead * sin + left * cos).floor().to_int() else panic("it's small"))
          square = rect(x, y, x + 1, y + 1)
          expect plan.room.outline.surrounds(at(x, y))
            or hall(plan.room.door, chair).contains(square)
          expect not taken.any(solid => solid.overlaps(square))
        }
      }
    }
  }
}
