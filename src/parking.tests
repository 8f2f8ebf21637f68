// Nothing stands between the parked chair and its fixture, in rooms of real size.
import ./needs { Space }
import ./printed { read_plans }
import ./room { Kind }
import ./samples { at, rect }
import ./search
import ./sites { bare_site, real_site }

// The shower stands behind the screen, which leaves its first 80 cm open.
test "the chair parks at a shower's opening, and not behind the screen beside it" {
  var site = bare_site(330, 300, door: 90).with_own_drains([at(330, 100), at(0, 100), at(80, 255)])
  site.obstacles.push(rect(80, 219, 165, 224))
  site.needs.shower.size = Space { width: 160, depth: 76 }
  site.needs.shower.front.width = 80
  [plan] = search.best_plans(site.survey(), 1) else panic("there's plenty of room")
  expect plan.layout.footprint(plan.needs, :shower).body == rect(0, 224, 160, 300)
  parked = plan.needs.chair.rect_at(plan.trip.stops[2]) else panic("it parks square")
  expect parked.right <= 80
}

// Each fixture is drawn to its first place by a drain. Then the adviser asks for less space by one
// of them, and a screen goes up beside that space, over the fixture's middle.
test "whichever fixture is partly screened, nothing is between it and the parked chair" {
  set_time_limit(120s)
  var site = real_site(each(0..4))
  [first] = read_plans(site, 1) else panic("there's plenty of room")
  site = site.with_own_drains(first.stands.map(stand => stand.outlet))

  screened = each(Kind.all)
  back = first.stands[Int(screened)].back
  Space { width, depth } = site.needs.fixture(screened).size
  if screened is :toilet {
    site.needs.transfer.depth = 20
    site.obstacles.push(
      back.box(if site.needs.transfer_side is :left { -1 } else { width }, 20, 1, 30)
    )
  } else {
    site.needs.fixture(screened).front.width = 20
    site.needs.fixture(screened).may_shift = true
    site.obstacles.push(back.box(20, depth, width - 20, 1))
  }

  expect read_plans(site, 1).size == 1
}
