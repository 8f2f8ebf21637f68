import ./chair { Chair }
import ./geometry { Rect }
import ./needs { Space }
import ./outline { Outline }
import ./room { Drain, Kind, Room }
import ./samples { at, bungalow, rect, toy_survey }

// A toy room with plenty of space. Its door is 10 cm wide.
fn roomy_survey() -> Survey {
  var survey = toy_survey(0)
  drains = survey.room.drains
  survey.room = Room.new(
    Outline.new([at(0, 0), at(60, 0), at(60, 50), at(0, 50)]),
    [],
    drains,
    (at(20, 0), at(30, 0)),
    none,
  )
  survey.swings = [:sliding]
  survey
}

fn lacks_of(survey: Survey) -> List<Lack> {
  expect search.best_layout(survey) is none
  (closest_attempt(survey) else panic("there's no attempt")).lacks
}

test "a chair that's too wide for the door lacks the difference, and nothing else does" {
  var survey = roomy_survey()
  survey.needs.chair.width = 14
  expect lacks_of(survey)
    == [Lack { measure: Measure { part: :chair, axis: :width }, asked: 14, available: 10 }]
}

test "a space that's too deep for the room lacks the difference" {
  var survey = roomy_survey()
  survey.needs.transfer.depth = 63
  expect lacks_of(survey)
    == [Lack { measure: Measure { part: :transfer, axis: :depth }, asked: 63, available: 60 }]
}

test "a fixture that's too wide for the room lacks the difference" {
  var survey = roomy_survey()
  survey.needs.basin.size.width = 65
  expect lacks_of(survey)
    == [Lack { measure: Measure { part: :body(:basin), axis: :width }, asked: 65, available: 60 }]
}

test "there's no attempt if the doorway is blocked" {
  var survey = roomy_survey()
  survey.room = Room.new(
    survey.room.outline,
    [rect(10, 0, 40, 5)],
    survey.room.drains,
    (at(20, 0), at(30, 0)),
    none,
  )
  expect closest_attempt(survey) is none
}

test "the needs less the lacks have a plan, and a smaller cut to all of them has none" {
  set_time_limit(120s)
  survey = toy_survey(each(0..12))
  if search.best_layout(survey) is not none { return }
  Attempt { plan, lacks, .. } = closest_attempt(survey) else panic("there's no attempt")

  var needs = copy survey.needs
  for lack in lacks { lack.measure.set(edit needs, lack.available) }
  needs.chair.axle = min(needs.chair.axle, needs.chair.length)
  expect plan.needs == needs
  expect plan.needs.transfer_side == survey.needs.transfer_side
  expect search.best_layout(Cutback.even(survey, lacks[0].centimeters() - 1).smaller()) is none
}

test "a turning circle that's too wide for the room lacks the difference" {
  var survey = roomy_survey()
  survey.needs.turning_circle = 55
  [lack] = lacks_of(survey) else panic("only the circle is too large")
  expect lack.measure.part == :turning_circle
  expect lack.available == 50
}

// The survey with this much off every size. It doesn't use the program's list of measures, so that
// a size which that leaves out is noticed.
fn shrunk(survey: Survey, cut: Int) -> Survey {
  var needs = survey.needs
  for kind in Kind.all {
    edit fixture = needs.fixture(kind)
    (fixture.size, fixture.front) = (less(fixture.size, cut), less(fixture.front, cut))
    fixture.outlet = min(fixture.outlet, fixture.size.depth)
  }

  needs.shower.size.width =
    max(needs.shower.size.width, needs.screens.left + needs.screens.right + 1)
  needs.transfer = less(needs.transfer, cut)
  needs.chair.width = max(needs.chair.width - cut, 1)
  needs.chair.length = max(needs.chair.length - cut, 1)
  needs.chair.axle = min(needs.chair.axle, needs.chair.length)
  if needs.turning_circle is some(diameter) { needs.turning_circle = max(diameter - cut, 1) }
  Survey { ..survey, needs }
}

fn less(space: Space, cut: Int) -> Space {
  Space { width: max(space.width - cut, 1), depth: max(space.depth - cut, 1) }
}

fn expect_least_cut(survey: Survey) {
  expect search.best_layout(survey) is none
  Attempt { worst, lacks, .. } = closest_attempt(survey) else panic("there's no attempt")
  expect worst == lacks[0].centimeters()
  expect search.best_layout(shrunk(survey, worst)) is not none
  for cut in 1..worst { expect search.best_layout(shrunk(survey, cut)) is none }
}

// A toy survey whose sizes have all grown, so that they're far too large for its room.
fn overgrown_survey(seed: Int) -> Survey { shrunk(toy_survey(seed), -8) }

test "the worst lack is the least that gives a plan when it's cut from every size" {
  set_time_limit(120s)
  expect_least_cut(overgrown_survey(each(0..12)))
}

test "screens and the distance from the door are never cut, and leave the shower some floor" {
  set_time_limit(120s)
  var survey = overgrown_survey(each(0..4))
  (survey.needs.entry, survey.needs.from_door) = (:level, 5)
  (survey.needs.screens.left, survey.needs.screens.right) = (9, 5)
  expect_least_cut(survey)

  needs = (closest_attempt(survey) else panic("there's no attempt")).plan.needs
  expect (needs.screens, needs.from_door) == (survey.needs.screens, 5)
  expect needs.shower.size.width >= 15
  expect Cutback.even(survey, 2000).needs().shower.size == space(15, 1)
}

// The tries at one amount for a roll-in shower, in order.
fn tries_at(survey: Survey, cut: Int) -> List<Survey> {
  var spared = shrunk(survey, cut)
  (spared.needs.shower.size, spared.needs.shower.outlet) =
    (survey.needs.shower.size, survey.needs.shower.outlet)
  [spared, shrunk(survey, cut)]
}

// Returns whether the attempt keeps the shower's full size because its first try had a plan.
fn expect_first_try_that_works(survey: Survey) -> Bool {
  expect search.best_layout(survey) is none
  Attempt { worst, lacks, plan } = closest_attempt(survey) else panic("there's no attempt")
  expect worst == lacks[0].centimeters()
  for cut in 1..worst {
    expect tries_at(survey, cut).all(smaller => search.best_layout(smaller) is none)
  }

  first = tries_at(survey, worst).find_where(smaller => search.best_layout(smaller) is not none)
    else panic("neither try has a plan")
  if first == 0 { expect plan.needs.shower.size == survey.needs.shower.size }
  first == 0
}

test "with a roll-in shower, each amount is tried with it at full size, and then with it cut too" {
  set_time_limit(120s)
  spared = List.filled_by(10, seed => {
    var survey = shrunk(toy_survey(seed), -4)
    (survey.needs.entry, survey.needs.from_door) = (:roll_in, 3)
    (survey.needs.screens.left, survey.needs.screens.right) = (seed % 2, 1)
    survey.needs.shower.size =
      space(survey.needs.chair.length + 3, survey.needs.chair.width + 2 + seed)
    expect_first_try_that_works(survey)
  })

  expect spared.has(true) and spared.has(false)
}

// A room that's 163 cm deep, with the bungalow's needs.
fn shallow_survey(width: Int, obstacles: [Rect], door: (Int, Int)) -> Survey {
  Survey {
    ..Survey.read(bungalow),
    room: Room.new(
      Outline.new([at(0, 0), at(width, 0), at(width, 163), at(0, 163)]),
      obstacles,
      [Drain { at: at(64, 163), serves: [:toilet, :basin, :shower] }],
      (at(door.0, 0), at(door.1, 0)),
      none,
    ),
  }
}

test "the least cut is found, even if some larger ones have no plan" {
  set_time_limit(120s)
  var survey = shallow_survey(210, [rect(62, 85, 72, 129), rect(0, 122, 10, 151)], (69, 140))
  edit needs = survey.needs
  needs.chair = Chair { width: 61, length: 105, axle: 38 }
  (needs.toilet.size, needs.toilet.front) = (space(41, 72), space(80, 82))
  (needs.basin.size, needs.basin.front) = (space(49, 32), space(74, 114))
  (needs.shower.size, needs.shower.front) = (space(97, 97), space(113, 74))
  needs.turning_circle = 142
  expect search.best_layout(shrunk(survey, 27)) is none
  expect_least_cut(survey)
}

fn space(width: Int, depth: Int) -> Space { Space { width, depth } }

// There's a plan with 5 cm off some sizes, but none with 5 cm off them all.
test "giving sizes back doesn't bring the worst lack below the least cut" {
  set_time_limit(120s)
  expect_least_cut(shallow_survey(240, [rect(0, 94, 10, 128)], (20, 106)))
}
