import ./door { Swing }
import ./driving { Course }
import ./layout { Layout }
import ./needs { Space }
import ./pilot { Pilot }
import ./printed { read_needs, read_plans, read_shortfall, shortfall_notes }
import ./room { Drain }
import ./samples { at, rect, toy_survey }
import ./search
import ./sites { Site, bare_site, cottage_site, real_site }
import ./survey { BadSurvey }
import ./svg

test "each printed plan can be built and driven as it's worded, and the least pipe comes first" {
  set_time_limit(120s)
  plans = read_plans(real_site(each(0..12)), 3)
  expect plans.size == 3
  expect plans.map(plan => plan.pipe).is_sorted()
}

test "the printed hinge is on the side where the door has room to open" {
  var site = real_site(0)
  (left, right) = (site.door.0.x, site.door.1.x)
  (post, swings, expected) = each(
    (at(right - 2, 70), [Swing.in_right, :in_left], Swing.in_left),
    (at(left + 1, 70), [Swing.in_left, :in_right], Swing.in_right),
  )

  site.obstacles.push(rect(post.x, post.y, post.x + 1, post.y + 1))
  site.swings = copy swings
  expect read_plans(site, 1).map(plan => plan.swing) == [expected]
}

test "the door is described as the survey asked for it" {
  swing = each(Swing.all)
  expect read_plans(Site { ..real_site(0), swings: [swing] }, 1).map(plan => plan.swing) == [swing]
}

// The chair's grid follows the door, and these doors put it in each of its three places.
test "a turning circle as wide as the room fits, wherever the door is" {
  var site = bare_site(180, 400, door: each(48, 49, 50))
  site.needs.turning_circle = 180
  if each(false, true) { site = site.turned() }
  expect read_plans(site, 1).map(plan => plan.pipe) == [358]
}

// The door is next to a corner, so the shortest way to the fixtures is through where it stands
// open.
test "the chair goes around the open door, and can't hit it unnoticed" {
  (swing, door) = each((Swing.in_right, 30), (Swing.in_left, 248))
  var site = bare_site(360, 300, door).with_one_drain(at(360 - door, 0))
  (site.leaf, site.swings) = (110, [swing])
  [printed] = read_plans(site, 1) else panic("there's plenty of room")

  // The trip that's found with no door in the way goes through it.
  [plan] = search.best_plans(site.survey(), 1) else panic("there's plenty of room")
  shortcut = Pilot.new(plan.room, plan.needs, :sliding).trip(plan.layout) else panic("it's easier")
  expect Course.new(site, :sliding, printed.stands).allows(shortcut)
  expect not Course.new(site, swing, printed.stands).allows(shortcut)
  expect shortcut.works(plan.room, plan.needs, Layout { ..plan.layout, swing: :sliding })
  expect not shortcut.works(plan.room, plan.needs, plan.layout)
}

test "a survey with the smaller sizes that a shortfall prints has a plan" {
  set_time_limit(120s)
  var site = real_site(0)
  match each(0..5) {
    0 => (site.needs.chair.width, site.needs.turning_circle) = (95, 150)
    1 => (site.needs.transfer.depth, site.needs.turning_circle) = (400, none)
    2 => site.needs.turning_circle = 300
    3 => (site.needs.toilet.front.width, site.needs.basin.front.depth) = (400, 400)
    else => site.needs.shower.size.width = 400
  }

  expect read_plans(read_shortfall(site), 1).size == 1
}

// The shower stands behind the screen, which leaves its first 80 cm open.
test "the chair parks at a shower's opening, and not behind the screen beside it" {
  var site = bare_site(330, 300, door: 90).with_own_drains([at(330, 100), at(0, 100), at(80, 255)])
  site.obstacles.push(rect(80, 219, 165, 224))
  site.needs.shower.size = Space { width: 160, depth: 76 }
  site.needs.shower.front.width = 80
  [plan] = search.best_plans(site.survey(), 1) else panic("there's plenty of room")
  expect plan.layout.footprint(plan.needs, :shower).body == rect(0, 224, 160, 300)
  parked = plan.needs.chair.rect_at(plan.trip.stops[2]) else panic("it parks square")
  expect parked.right <= 80
}

// Each fixture is drawn to its first place by a drain. Then the adviser asks for less space by one
// of them, and a screen goes up beside that space, over the fixture's middle.
test "whichever fixture is partly screened, nothing is between it and the parked chair" {
  set_time_limit(120s)
  var site = real_site(each(0..4))
  [first] = read_plans(site, 1) else panic("there's plenty of room")
  site = site.with_own_drains(first.stands.map(stand => stand.outlet))

  screened = each(Kind.all)
  back = first.stands[Int(screened)].back
  Space { width, depth } = site.needs.fixture(screened).size
  if screened is :toilet {
    site.needs.transfer.depth = 20
    site.obstacles.push(
      back.box(if site.needs.transfer_side is :left { -1 } else { width }, 20, 1, 30)
    )
  } else {
    site.needs.fixture(screened).front.width = 20
    site.needs.fixture(screened).may_shift = true
    site.obstacles.push(back.box(20, depth, width - 20, 1))
  }

  expect read_plans(site, 1).size == 1
}

test "a drain at the hinge draws no fixture or clear space onto the open door" {
  set_time_limit(120s)
  var site = real_site(each(0..4))
  (swing, hinge) = each((Swing.in_left, site.door.0), (Swing.in_right, site.door.1))
  drawn = each(Kind.all)
  for edit drain in site.drains { drain.serves.retain(kind => kind != drawn) }
  site.drains.push(Drain { at: hinge, serves: [drawn] })
  site.swings = [swing]
  site.needs.turning_circle = none
  expect read_plans(site, 1).size == 1
}

// The drains are beside the hinge, so that the fixtures, the spaces and the chair all crowd there.
test "whatever the door's thickness, nothing in a plan is where it stands open" {
  set_time_limit(120s)
  seed = each(0..8)
  var site = real_site(seed)
  (swing, hinge) = each((Swing.in_left, site.door.0), (Swing.in_right, site.door.1))
  site = site.with_one_drain(hinge)
  (site.swings, site.thickness) = ([swing], 2 * seed + 1)
  expect read_plans(site, 1).size == 1
}

test "a closest attempt keeps off the open door, at its whole thickness" {
  set_time_limit(120s)
  site = Site {
    ..bare_site(200, 200, door: 20),
    thickness: 20,
    swings: [each(:in_left, :in_right)],
  }

  expect read_plans(read_shortfall(site), 1).size == 1
}

test "thickness makes no difference to an outward or sliding door" {
  site = Site { ..real_site(0), swings: [each(:out_left, :out_right, :sliding)] }
  [thin, thick] = [site, Site { ..site, thickness: 2000 }].map(either => {
    Report.of_plans(search.best_plans(either.survey(), 1))
  }) else panic("there are two")

  expect thin.sheets.size == 1
  expect thick.text() == thin.text() and svg.draw(thick) == svg.draw(thin)
}

test "a shortfall's sizes can be entered, even if they cut a fixture short of its outlet" {
  set_time_limit(120s)
  var site = real_site(0)
  (site.needs.shower.size.depth, site.needs.shower.outlet) = (400, 390)
  site.needs.turning_circle = none
  smaller = read_shortfall(site)
  expect smaller.survey().needs.shower.outlet == smaller.needs.shower.size.depth
}

// With the axle and the outlets right at the front, any cut in length has to move them.
test "a shortfall tells of every way in which its attempt differs from the survey" {
  set_time_limit(120s)
  var survey = toy_survey(each(0..4))
  if each(true, false) {
    survey.needs.chair.length = 50
  } else {
    survey.needs.fixture(each(Kind.all)).size.depth = 36
  }

  survey.needs.chair.axle = survey.needs.chair.length
  for kind in Kind.all {
    survey.needs.fixture(kind).outlet = survey.needs.fixture(kind).size.depth
  }

  attempt = shortfall.closest_attempt(survey) else panic("there's no attempt")
  (notes, _) = Report.of_shortfall(survey, attempt).text().cut_text("\n\n")
  expect read_needs(survey.needs, notes) == attempt.plan.needs
}

test "a room 133 cm square lacks no more than one that's 132" {
  set_time_limit(120s)
  expect shortfall_notes(bare_site(132, 132, door: 20)).contains(" lacks 33 cm at worst")
  expect shortfall_notes(bare_site(133, 133, door: 20)) == """
    No plan fits. The closest attempt lacks 33 cm at worst, and 291 cm in all.
      The place for the shower lacks 33 cm: it's 57 cm deep, not 90.
      The chair's route lacks 33 cm: a chair 33 cm wide would pass, not 66.
      The transfer space lacks 33 cm: it's 47 cm wide, not 80.
      The space in front of the toilet lacks 33 cm: it's 47 cm wide, not 80.
      The space in front of the shower lacks 33 cm: it's 47 cm deep, not 80.
      The chair's route lacks 31 cm: a chair 73 cm long would pass, not 104.
      The place for the toilet lacks 28 cm: it's 12 cm wide, not 40.
      The space in front of the basin lacks 25 cm: it's 51 cm wide, not 76.
      The space in front of the toilet lacks 17 cm: it's 63 cm deep, not 80.
      The space in front of the basin lacks 17 cm: it's 93 cm deep, not 110.
      The place for the shower lacks 8 cm: it's 82 cm wide, not 90.
    """
}

test "in a narrow room, the fixtures are cut along with everything else" {
  set_time_limit(120s)
  expect shortfall_notes(bare_site(120, 180, door: 20)) == """
    No plan fits. The closest attempt lacks 23 cm at worst, and 211 cm in all.
      The place for the toilet lacks 23 cm: it's 47 cm deep, not 70.
      The place for the shower lacks 23 cm: it's 67 cm wide, not 90.
      The chair's route lacks 23 cm: a chair 43 cm wide would pass, not 66.
      The chair's route lacks 23 cm: a chair 81 cm long would pass, not 104.
      The space in front of the toilet lacks 23 cm: it's 57 cm wide, not 80.
      The space in front of the basin lacks 23 cm: it's 53 cm wide, not 76.
      The place for the shower lacks 22 cm: it's 68 cm deep, not 90.
      The place for the basin lacks 12 cm: it's 28 cm deep, not 40.
      The transfer space lacks 11 cm: it's 69 cm wide, not 80.
      The space in front of the shower lacks 11 cm: it's 69 cm deep, not 80.
      The place for the toilet lacks 10 cm: it's 30 cm wide, not 40.
      The space in front of the toilet lacks 7 cm: it's 73 cm deep, not 80.
    """
}

test "the cottage lacks least with a narrower basin" {
  set_time_limit(120s)
  expect shortfall_notes(cottage_site()) == """
    No plan fits. The closest attempt lacks 3 cm at worst, and 17 cm in all.
      The chair's route lacks 3 cm: a chair 63 cm wide would pass, not 66.
      The chair's route lacks 3 cm: a chair 101 cm long would pass, not 104.
      The transfer space lacks 3 cm: it's 77 cm wide, not 80.
      The space in front of the toilet lacks 3 cm: it's 77 cm wide, not 80.
      The space in front of the basin lacks 3 cm: it's 73 cm wide, not 76.
      The place for the basin lacks 2 cm: it's 48 cm wide, not 50.
    """
}

// Each fixture has a drain of its own, and the door's hinge is at `hinge` on the bottom wall.
fn thick_door_site(hinge: Int, thickness: Int, basin_drain: Point) -> Site {
  site = bare_site(300, 280, hinge).with_own_drains([at(60, 280), basin_drain, at(255, 235)])
  Site { ..site, thickness, swings: [:in_left] }
}

test "a clear space ends as far from the hinge as the door is thick" {
  [printed] =
    read_plans(thick_door_site(110, 10, at(80, 0)), 1) else panic("there's plenty of room")
  expect printed.stands[Int(Kind.basin)].front == rect(24, 40, 100, 150)
  expect printed.pipe == 38
}

test "a door opens inward only if it has room to stand beside the wall" {
  (hinge, swing) = each((4, Swing.in_left), (3, Swing.out_left))
  site = Site { ..thick_door_site(hinge, 4, at(300, 70)), swings: [:in_left, :out_left] }
  expect read_plans(site, 1).map(plan => (plan.swing, plan.pipe)) == [(swing, 20)]
}

test "a survey is refused if its door is too thick for its only swing" {
  expect thick_door_site(3, 4, at(300, 70)).survey() fails BadSurvey {
    message: "door: each of its swings hits a wall or an obstacle",
  }
}
