import ./room { Drain, Room }
import ./samples { at, placed, plain_room, roomy_layout, toy_survey, usual_needs }

// Each placement that suits the fixture, with the number of its wall.
fn all_placements(survey: Survey, kind: Kind, swing: Swing) -> List<(Int, Placement)> {
  var found = List<(Int, Placement)>()
  for index, wall in survey.room.outline.walls() {
    for offset in 0..wall.length {
      for align in Align.all {
        placement = Placement { frame: wall.frame.moved_right(offset), align }
        if placement.suits(survey.room, survey.needs, kind, swing) {
          found.push((index, placement))
        }
      }
    }
  }

  found
}

// Tries every layout. Returns the pipe and the swing of the best on each choice of walls.
fn best_by_brute_force(survey: Survey) -> List<(Int, Int)> {
  Survey { room, needs, swings } = survey
  var best = Map<[Int; 3], (Int, Int)>()
  for rank, swing in swings {
    pilot = Pilot.new(room, needs, swing)
    [toilets, basins, showers] =
      Kind.all.map(kind => all_placements(survey, kind, swing)) else panic("three kinds")
    for (toilet_wall, toilet) in toilets {
      for (basin_wall, basin) in basins {
        if toilet.footprint(needs, :toilet).clashes_with(basin.footprint(needs, :basin)) {
          continue
        }

        for (shower_wall, shower) in showers {
          layout = Layout { swing, toilet, basin, shower }
          walls = [toilet_wall, basin_wall, shower_wall]
          score = (layout.pipe_length(room, needs), rank)
          if best.get(walls) is some(other) and other <= score { continue }
          if layout.fits(room, needs) and pilot.trip(layout) is not none { best[walls] = score }
        }
      }
    }
  }

  best.values().sorted()
}

const toy_rooms = 12

test "the search finds what trying every layout finds" {
  set_time_limit(120s)
  survey = toy_survey(each(0..toy_rooms))
  found = best_plans(survey, 1000).map(plan => {
    (plan.pipe_length(), survey.swings.find(plan.layout.swing) else panic("an unlisted swing"))
  })

  expect found == best_by_brute_force(survey)
}

test "the toy rooms are a mix of those with plans and those without" {
  hopeless = List.filled_by(toy_rooms, toy_survey).count(survey => best_plans(survey, 1).is_empty())
  expect toy_rooms / 4 <= hopeless <= toy_rooms * 3 / 4
}

test "fixtures stand on their own drains if they can, with the first swing that allows it" {
  drains = [
    Drain { at: at(50, 300), serves: [:toilet] },
    Drain { at: at(300, 65), serves: [:basin] },
    Drain { at: at(255, 300), serves: [:shower] },
  ]
  room = Room.new(plain_room(300, 300).outline, [], drains, (at(100, 0), at(180, 0)), none)
  survey = Survey { room, needs: usual_needs, swings: [:in_left, :out_right, :sliding] }
  [plan] = best_plans(survey, 1) else panic("there's plenty of room")
  expect plan.pipe_length() == 0
  expect plan.layout == Layout { ..roomy_layout, swing: :out_right, basin: placed(300, 40, :west) }
}
