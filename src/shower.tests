// Showers that are level with the floor, in rooms of real size. The models judge each plan.
import ./geometry { Point }
import ./needs { Screens, Space }
import ./printed { read_plans, read_shortfall, shortfall_notes }
import ./room { Kind }
import ./samples { at, rect }
import ./sites { Site, bare_site, bungalow_site, level_site, roll_in_site }
import ./survey { BadSurvey }

// A bare room with a level shower, a door that opens outward and a drain for each fixture.
fn small_site(width: Int, depth: Int, door: Int, drains: [Point]) -> Site {
  var site = bare_site(width, depth, door).with_own_drains(drains)
  (site.swings, site.needs.entry) = ([:out_left], :level)
  site
}

fn least_pipe(site: Site) -> Int? { read_plans(site, 1).first()?.pipe }

test "each plan with a level or a roll-in shower can be built and driven as it's worded" {
  set_time_limit(120s)
  seed = each(0..8)
  is_roll_in = each(false, true)
  plans = read_plans(if is_roll_in { roll_in_site(seed) } else { level_site(seed) }, 2)

  // One shower is so shallow that the chair's axle would be within 41 cm of the wall. That chair
  // needs 44 cm for its last turn.
  expect plans.size == if is_roll_in and seed == 6 { 0 } else { 2 }
  expect plans.map(plan => plan.pipe).is_sorted()
}

test "a room that's too small with a step has a plan with a level shower" {
  set_time_limit(120s)
  var site = small_site(215, 220, 20, [at(140, 220), at(215, 70), at(45, 55)])
  expect least_pipe(site) == 313
  site.needs.entry = :step
  expect least_pipe(site) is none
}

fn drain_by_door_site() -> Site {
  small_site(210, 235, 80, [at(70, 235), at(210, 140), at(165, 125)])
}

test "a level shower that may be near the door saves pipe" {
  set_time_limit(120s)
  var site = drain_by_door_site()
  expect least_pipe(site) is some(pipe) and pipe > 125
  site.needs.from_door = 1
  expect least_pipe(site) == 125
}

test "a screen that's only 1 cm thick is still in the chair's way" {
  set_time_limit(120s)
  var site = drain_by_door_site()
  (site.needs.from_door, site.needs.screens.left) = (1, 1)
  [printed] = read_plans(site, 1) else panic("the shower can go in the far corner")
  expect printed.pipe == 334
  expect printed.stands[Int(Kind.shower)].screens == [(:left, rect(120, 145, 210, 146))]
}

// The drains put the shower right beside a clear space that's much smaller than the chair.
test "the chair doesn't park on the wet floor, even where that would save pipe" {
  set_time_limit(120s)
  var site = small_site(300, 300, 100, [at(60, 280), at(0, 100), at(255, 255)])
  if each(true, false) {
    site.needs.transfer.width = 20
    site.drains[2].at = at(145, 255)
  } else {
    site.needs.basin.front = Space { width: 20, depth: 20 }
    site.needs.basin.size.width = 40
    site.drains[1].at = at(300, 190)
  }

  expect least_pipe(site) is some(pipe) and pipe > 0
}

// Gives the site a roll-in shower of this size, with a 4 cm screen on each side.
fn with_roll_in(take site: Site, width: Int, depth: Int, outlet: Int) -> Site {
  (site.needs.entry, site.needs.screens) = (:roll_in, Screens { left: 4, right: 4 })
  (site.needs.shower.size, site.needs.shower.outlet) = (Space { width, depth }, outlet)
  site
}

test "the chair parks between a roll-in shower's screens" {
  set_time_limit(120s)
  [printed] = read_plans(with_roll_in(bungalow_site(), 152, 91, 45), 1) else panic("there's room")
  expect printed.pipe == 179
  expect printed.stands[Int(Kind.shower)].screens
    == [(:left, rect(189, 98, 280, 102)), (:right, rect(189, 246, 280, 250))]
  expect printed.parked_inside == rect(191, 120, 257, 224)
}

test "a roll-in shower is refused if its screens leave too little floor for the chair" {
  expect with_roll_in(bungalow_site(), 110, 90, 45).survey() fails BadSurvey {
    message: "shower: its floor is 102 by 90 cm, too small to park a chair of 66 by 104",
  }
}

fn hard_to_enter_site() -> Site {
  with_roll_in(small_site(230, 210, 70, [at(30, 210), at(0, 40), at(185, 55)]), 135, 76, 38)
}

fn too_deep_site() -> Site {
  with_roll_in(small_site(225, 225, 110, [at(140, 225), at(0, 60), at(180, 165)]), 140, 90, 38)
}

test "a roll-in shower that's hard to enter keeps its size, and parking in front is suggested" {
  set_time_limit(120s)
  expect shortfall_notes(hard_to_enter_site()) == """
    No plan fits. The closest attempt lacks 3 cm at worst, and 5 cm in all.
      The chair's route lacks 3 cm: a chair 101 cm long would pass, not 104.
      The chair's route lacks 2 cm: a chair 64 cm wide would pass, not 66.
    There is a plan if the chair parks in front of the shower.
    """
}

test "a roll-in shower that's too large for the room is cut with the rest" {
  set_time_limit(120s)
  expect shortfall_notes(too_deep_site()) == """
    No plan fits. The closest attempt lacks 2 cm at worst, and 7 cm in all.
      The place for the shower lacks 2 cm: it's 88 cm deep, not 90.
      The transfer space lacks 2 cm: it's 78 cm wide, not 80.
      The space in front of the shower lacks 2 cm: it's 78 cm deep, not 80.
      The space in front of the toilet lacks 1 cm: it's 79 cm wide, not 80.
    """
}

test "a roll-in shower has a plan with the smaller sizes that its shortfall prints" {
  set_time_limit(120s)
  site = if each(true, false) { hard_to_enter_site() } else { too_deep_site() }
  expect read_plans(read_shortfall(site), 1).size == 1
}

test "parking in front is suggested after any other note" {
  set_time_limit(120s)
  var site = hard_to_enter_site()
  site.corners = [at(0, 0), at(230, 0), at(230, 208), at(228, 210), at(0, 210)]
  expect shortfall_notes(site).ends_with("""
    enter it as square.
    There is a plan if the chair parks in front of the shower.
    """)
}
