import ./door { Swing }
import ./printed { read_needs, read_plans, read_shortfall, shortfall_notes }
import ./samples { at, rect, toy_survey }
import ./sites { Site, bare_site, cottage_site, real_site }

test "each printed plan can be built and driven as it's worded, and the least pipe comes first" {
  set_time_limit(120s)
  plans = read_plans(real_site(each(0..12)), 3)
  expect plans.size == 3
  expect plans.map(plan => plan.pipe).is_sorted()
}

test "the printed hinge is on the side where the door has room to open" {
  var site = real_site(0)
  (left, right) = (site.door.0.x, site.door.1.x)
  (post, swings, expected) = each(
    (at(right - 2, 70), [Swing.in_right, :in_left], Swing.in_left),
    (at(left + 1, 70), [Swing.in_left, :in_right], Swing.in_right),
  )

  site.obstacles.push(rect(post.x, post.y, post.x + 1, post.y + 1))
  site.swings = copy swings
  expect read_plans(site, 1).map(plan => plan.swing) == [expected]
}

test "the door is described as the survey asked for it" {
  swing = each(Swing.all)
  expect read_plans(Site { ..real_site(0), swings: [swing] }, 1).map(plan => plan.swing) == [swing]
}

test "a survey with the smaller sizes that a shortfall prints has a plan" {
  set_time_limit(120s)
  var site = real_site(0)
  match each(0..5) {
    0 => (site.needs.chair.width, site.needs.turning_circle) = (95, 150)
    1 => (site.needs.transfer.depth, site.needs.turning_circle) = (400, none)
    2 => site.needs.turning_circle = 300
    3 => (site.needs.toilet.front.width, site.needs.basin.front.depth) = (400, 400)
    else => site.needs.shower.size.width = 400
  }

  expect read_plans(read_shortfall(site), 1).size == 1
}

test "a shortfall's sizes can be entered, even if they cut a fixture short of its outlet" {
  set_time_limit(120s)
  var site = real_site(0)
  (site.needs.shower.size.depth, site.needs.shower.outlet) = (400, 390)
  site.needs.turning_circle = none
  smaller = read_shortfall(site)
  expect smaller.survey().needs.shower.outlet == smaller.needs.shower.size.depth
}

// With the axle and the outlets right at the front, any cut in length has to move them.
test "a shortfall tells of every way in which its attempt differs from the survey" {
  set_time_limit(120s)
  var survey = toy_survey(each(0..4))
  if each(true, false) {
    survey.needs.chair.length = 50
  } else {
    survey.needs.fixture(each(Kind.all)).size.depth = 36
  }

  survey.needs.chair.axle = survey.needs.chair.length
  for kind in Kind.all {
    survey.needs.fixture(kind).outlet = survey.needs.fixture(kind).size.depth
  }

  found = shortfall.investigate(survey)
  attempt = found.closest else panic("there's no attempt")
  (notes, _) = Report.of_shortfall(survey, found).text().cut_text("\n\n")
  expect read_needs(survey.needs, notes) == attempt.plan.needs
}

test "a room 133 cm square lacks no more than one that's 132" {
  set_time_limit(120s)
  expect shortfall_notes(bare_site(132, 132, door: 20)).contains(" lacks 33 cm at worst")
  expect shortfall_notes(bare_site(133, 133, door: 20)) == """
    No plan fits. The closest attempt lacks 33 cm at worst, and 291 cm in all.
      The place for the shower lacks 33 cm: it's 57 cm deep, not 90.
      The chair's route lacks 33 cm: a chair 33 cm wide would pass, not 66.
      The transfer space lacks 33 cm: it's 47 cm wide, not 80.
      The space in front of the toilet lacks 33 cm: it's 47 cm wide, not 80.
      The space in front of the shower lacks 33 cm: it's 47 cm deep, not 80.
      The chair's route lacks 31 cm: a chair 73 cm long would pass, not 104.
      The place for the toilet lacks 28 cm: it's 12 cm wide, not 40.
      The space in front of the basin lacks 25 cm: it's 51 cm wide, not 76.
      The space in front of the toilet lacks 17 cm: it's 63 cm deep, not 80.
      The space in front of the basin lacks 17 cm: it's 93 cm deep, not 110.
      The place for the shower lacks 8 cm: it's 82 cm wide, not 90.
    """
}

test "in a narrow room, the fixtures are cut along with everything else" {
  set_time_limit(120s)
  expect shortfall_notes(bare_site(120, 180, door: 20)) == """
    No plan fits. The closest attempt lacks 23 cm at worst, and 211 cm in all.
      The place for the toilet lacks 23 cm: it's 47 cm deep, not 70.
      The place for the shower lacks 23 cm: it's 67 cm wide, not 90.
      The chair's route lacks 23 cm: a chair 43 cm wide would pass, not 66.
      The chair's route lacks 23 cm: a chair 81 cm long would pass, not 104.
      The space in front of the toilet lacks 23 cm: it's 57 cm wide, not 80.
      The space in front of the basin lacks 23 cm: it's 53 cm wide, not 76.
      The place for the shower lacks 22 cm: it's 68 cm deep, not 90.
      The place for the basin lacks 12 cm: it's 28 cm deep, not 40.
      The transfer space lacks 11 cm: it's 69 cm wide, not 80.
      The space in front of the shower lacks 11 cm: it's 69 cm deep, not 80.
      The place for the toilet lacks 10 cm: it's 30 cm wide, not 40.
      The space in front of the toilet lacks 7 cm: it's 73 cm deep, not 80.
    """
}

test "the cottage lacks least with a narrower basin" {
  set_time_limit(120s)
  expect shortfall_notes(cottage_site()) == """
    No plan fits. The closest attempt lacks 3 cm at worst, and 17 cm in all.
      The chair's route lacks 3 cm: a chair 63 cm wide would pass, not 66.
      The chair's route lacks 3 cm: a chair 101 cm long would pass, not 104.
      The transfer space lacks 3 cm: it's 77 cm wide, not 80.
      The space in front of the toilet lacks 3 cm: it's 77 cm wide, not 80.
      The space in front of the basin lacks 3 cm: it's 73 cm wide, not 76.
      The place for the basin lacks 2 cm: it's 48 cm wide, not 50.
    """
}
