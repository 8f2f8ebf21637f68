import random
import ./chair { Chair }
import ./needs { Entry, Screens }
import ./placement { Placement }
import ./room { Kind }
import ./samples { toy_survey }

// The rooms are a tenth of real size, so the questions keep falling inside each other.
test "whatever was asked before, each verdict is the one that the pilot gives" {
  set_time_limit(120s)
  seed = each(0..9)
  var survey = toy_survey(seed), rng = random.new(u64(seed))
  survey.needs.chair = Chair { width: 6, length: 9 + seed % 4, axle: 3 }
  survey.needs.entry = Entry.all[seed / 3]
  if survey.needs.entry is not :step { survey.needs.screens = Screens { left: 1, right: 2 } }
  survey.needs.shower.size.width += 4

  pilots = survey.swings.map(swing => Pilot.new(survey.room, survey.needs, swing))
  walls = survey.room.outline.walls()
  var verdicts = Verdicts.new(), seen = Set<Bool>()
  for _ in 0..400 {
    stretches = Kind.all.filter(_ => rng.below(2) == 0).map(kind => {
      wall = walls[(Int(kind) + rng.below(2)) % walls.size]
      first = Placement { frame: wall.frame.moved_right(rng.below(wall.length)) }
      Stretch { kind, first, slack: rng.below(1 + rng.below(12)) }
    })

    for pilot in pilots {
      expected = pilot.may_reach(stretches)
      expect verdicts.ask(pilot, stretches) == expected
      if not stretches.is_empty() { seen.add(expected) }
    }
  }

  expect seen.size == 2
}
