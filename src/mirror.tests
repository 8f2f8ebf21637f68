// Left and right are treated alike, in rooms of real size. The models judge each plan.
import ./geometry { Rect }
import ./printed { read_plans }
import ./room { Drain, Kind }
import ./samples { at, rect }
import ./sites { Site, bungalow_site }

// The toilet is 40 cm wide, so the space in front of it can't be centered exactly.
fn odd_front_site() -> Site {
  var site = bungalow_site()
  site.needs.toilet.front.width = 81
  site
}

fn toilet_fronts(site: Site) -> List<(Int, Rect)> {
  read_plans(site, 1).map(plan => (plan.pipe, plan.stands[Int(Kind.toilet)].front))
}

test "a room that's the same on both sides needs as much pipe for either transfer" {
  set_time_limit(120s)
  var site = Site {
    ..odd_front_site(),
    corners: [at(0, 0), at(230, 0), at(230, 200), at(0, 200)],
    obstacles: [],
    drains: [Drain { at: at(115, 200), serves: Kind.all }],
    door: (at(74, 0), at(156, 0)),
    leaf: 82,
  }

  expect toilet_fronts(site) == [(383, rect(149, 70, 230, 150))]
  site.needs.transfer_side = :right
  expect toilet_fronts(site) == [(383, rect(0, 70, 81, 150))]
}

test "a front space is half a centimeter to the right, if that saves pipe" {
  set_time_limit(120s)
  var site = Site {
    ..odd_front_site(),
    corners: [at(0, 0), at(230, 0), at(230, 250), at(0, 250)],
    obstacles: [rect(220, 20, 230, 80)],
    drains: [Drain { at: at(170, 250), serves: Kind.all }],
    door: (at(58, 0), at(140, 0)),
  }

  site.needs.transfer_side = :right
  expect toilet_fronts(site) == [(460, rect(149, 100, 230, 180))]
}

// The toilet is on the top wall, so its sitter's left is toward the right of the page.
test "a front space is half a centimeter to the left, if either side would do" {
  expect toilet_fronts(odd_front_site()) == [(148, rect(20, 100, 101, 180))]
}
