// Obstacles that may be taken out, in rooms of real size. The models judge each plan in the room
// that it leaves.
import ./geometry { Rect }
import ./needs { Screens, Space }
import ./printed { read_plans, read_shortfall }
import ./report { Report }
import ./samples { at, rect }
import ./shortfall
import ./sites { Site, bungalow_site }
import ./survey { Survey }

// Each plan's pipe, and what it takes out.
fn outcomes(site: Site, count: Int = 1) -> List<(Int, List<Rect>)> {
  read_plans(site, count).map(plan => (plan.pipe, plan.taken_out))
}

test "a cabinet that's where the shower goes is taken out, and costs nothing" {
  set_time_limit(120s)
  cabinet = rect(235, 170, 280, 250)
  expect outcomes(bungalow_site().with_cabinets([cabinet])) == [(148, [cabinet])]
}

test "a roll-in shower takes a cupboard's place" {
  set_time_limit(120s)
  cupboard = rect(204, 98, 280, 250)
  var site = bungalow_site().with_cabinets([cupboard])
  (site.needs.entry, site.needs.screens) = (:roll_in, Screens { left: 4 })
  site.needs.shower.size = Space { width: 152, depth: 91 }
  expect outcomes(site) == [(179, [cupboard])]
}

fn cottage_site() -> Site {
  var site = bungalow_site()
  site.corners = [at(0, 0), at(215, 0), at(215, 225), at(0, 225)]
  (site.drains[0].at, site.drains[1].at) = (at(60, 225), at(215, 140))
  site
}

fn shortfall_text(survey: Survey) -> Text {
  Report.of_shortfall(survey, shortfall.closest_attempt(survey)).text()
}

test "a closest attempt lacks what it would in the cleared room, and says what it takes out" {
  set_time_limit(120s)
  site = cottage_site().with_cabinets([rect(170, 185, 215, 225)])
  expect shortfall_text(site.survey()) == shortfall_text(cottage_site().survey()).replace(
    "The toilet is on",
    "Take out the obstacle from (170, 185) to (215, 225).\nThe toilet is on",
  )

  expect read_plans(read_shortfall(site), 1).size == 1
}
