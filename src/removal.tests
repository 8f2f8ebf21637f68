// Obstacles that may be taken out, in rooms of real size. The models judge each plan in the room
// that it leaves.
import random
import ./door { Swing }
import ./driving { Course }
import ./geometry { Circle, Point, Rect }
import ./model
import ./needs { Screens, Space }
import ./printed { Printed, read_plans, read_shortfall, shortfall_report }
import ./samples { at, rect }
import ./search
import ./sites { Site, bare_site, bungalow_site, cluttered_site, cottage_site }

// Each plan's pipe, and what it takes out.
fn outcomes(site: Site, count: Int = 1) -> List<(Int, List<Rect>)> {
  read_plans(site, count).map(plan => (plan.pipe, plan.taken_out))
}

test "a cabinet that's where the shower goes is taken out, and costs nothing" {
  set_time_limit(120s)
  cabinet = rect(235, 170, 280, 250)
  expect outcomes(bungalow_site().with_cabinets([cabinet])) == [(148, [cabinet])]
}

test "a roll-in shower takes a cupboard's place" {
  set_time_limit(120s)
  cupboard = rect(204, 98, 280, 250)
  var site = bungalow_site().with_cabinets([cupboard])
  (site.needs.entry, site.needs.screens) = (:roll_in, Screens { left: 4 })
  site.needs.shower.size = Space { width: 152, depth: 91 }
  expect outcomes(site) == [(179, [cupboard])]
}

test "a removable radiator stays if it's out of the way, and a fixed cabinet always does" {
  set_time_limit(120s)
  (radiator, cabinet) = (rect(0, 20, 10, 80), rect(0, 180, 40, 250))
  site = Site { ..bungalow_site(), obstacles: [rect(235, 170, 280, 250)] }
  expect outcomes(site.with_cabinets([radiator, cabinet])) == [(158, [cabinet])]
}

// The bungalow, with a drain under each fixture. The toilet is from (40, 180) to (80, 250), and the
// space in front of it begins at x = 20.
fn drained_site() -> Site {
  var site = bungalow_site().with_own_drains([at(60, 230), at(280, 110), at(250, 205)])
  site.needs.shower.outlet = 30
  site
}

test "an obstacle that's only touched stays" {
  set_time_limit(120s)
  site = drained_site().with_cabinets([rect(0, 180, 40, 250), rect(0, 110, 20, 170)])
  expect outcomes(site) == [(0, [])]
}

test "an obstacle goes whole if a clear space overlaps 1 cm of it, in the survey's order" {
  set_time_limit(120s)
  (shelf, cabinet) = (rect(120, 230, 160, 250), rect(0, 110, 21, 170))
  site = drained_site().with_cabinets([shelf, rect(0, 180, 40, 250), cabinet])
  expect outcomes(site) == [(0, [shelf, cabinet])]
}

test "one plan may take out a cabinet that the next one leaves" {
  set_time_limit(120s)
  cabinet = rect(260, 215, 280, 250)
  expect outcomes(drained_site().with_cabinets([cabinet]), 2) == [(0, [cabinet]), (80, [])]
}

// The door is hinged at (90, 0), and its leaf is 86 cm long.
test "an obstacle goes if the door would hit it, or would stand open on it" {
  set_time_limit(120s)
  (thickness, obstacle, goes) = each<(Int?, Rect, Bool)>(
    (none, rect(174, 0, 190, 10), true),
    (none, rect(176, 0, 190, 10), false),
    (none, rect(70, 0, 90, 20), false),
    (4, rect(70, 0, 87, 20), true),
    (4, rect(70, 0, 86, 20), false),
  )

  site = Site { ..bungalow_site(), thickness }.with_cabinets([obstacle])
  [plan] = read_plans(site, 1) else panic("there's room")
  expect (plan.pipe, plan.swing) == (148, Swing.in_left)
  expect plan.taken_out == if goes { [obstacle] } else { [] }
}

// The same with 2 m more of bare floor between the fixtures and the door, which slides.
fn long_site() -> Site {
  Site {
    ..drained_site(),
    corners: [at(0, -200), at(280, -200), at(280, 250), at(0, 250)],
    obstacles: [],
    door: (at(90, -200), at(172, -200)),
    swings: [:sliding],
  }
}

test "the chair goes around an obstacle that's only on its route" {
  set_time_limit(120s)
  post = rect(125, -40, 135, -30)
  [cleared] = search.best_plans(long_site().survey(), 1) else panic("there's room")
  expect cleared.trip.hits(cleared.needs.chair, post)
  expect outcomes(long_site().with_cabinets([post])) == [(0, [])]
}

// Any one of them would leave a gap that's wider than the chair.
test "of a row of cabinets that the chair can't pass, just the one on its route goes" {
  set_time_limit(120s)
  (left, middle, right) = (rect(0, -40, 80, -30), rect(80, -40, 200, -30), rect(200, -40, 280, -30))
  row = each([left, middle, right], [middle, right, left], [right, left, middle])
  expect outcomes(long_site().with_cabinets(row)) == [(0, [middle])]
}

test "if the chair needs either of two cabinets out, the later in the survey goes" {
  set_time_limit(120s)
  (left, right) = (rect(0, -40, 130, -30), rect(130, -40, 280, -30))
  (first, second) = each((left, right), (right, left))
  expect outcomes(long_site().with_cabinets([first, second])) == [(0, [second])]
}

// The transfer space is too shallow to reach the rail, which is right beside the toilet.
test "an obstacle goes if it would stand between the parked chair and the toilet" {
  set_time_limit(120s)
  rail = rect(80, 190, 81, 220)
  var site = drained_site().with_cabinets([rail])
  site.needs.transfer.depth = 20
  expect outcomes(site) == [(0, [rail])]
}

fn circle_site() -> Site {
  var site = long_site()
  site.needs.turning_circle = 150
  site
}

// The circle is around (75, -125).
test "the turning circle moves off what it overlaps, but not what it touches or curves past" {
  set_time_limit(120s)
  (obstacle, moves) = each(
    (rect(0, -130, 1, -120), true),
    (rect(0, -200, 22, -178), true),
    (rect(0, -200, 21, -179), false),
    (rect(70, -50, 80, -49), false),
  )

  [plan] = read_plans(circle_site().with_cabinets([obstacle]), 1) else panic("there's room")
  expect (plan.circle?.center != at(75, -125)) == moves
  expect plan.taken_out.is_empty()
}

// The turning circle first fits in the corner where the bungalow has its radiator.
fn square_site(side: Int, door: Int, leaf: Int) -> Site {
  var site = bare_site(side, side, door).with_one_drain(at(side / 2, side))
  (site.leaf, site.needs.turning_circle) = (leaf, 150)
  site
}

const corner_radiator = Rect { left: 0, bottom: 20, right: 10, top: 80 }

test "the turning circle moves to spare a radiator" {
  set_time_limit(120s)
  site = square_site(400, 290, 86).with_cabinets([corner_radiator])
  [plan] = read_plans(site, 1) else panic("there's room")
  expect (plan.pipe, plan.taken_out) == (206, [])
  expect plan.circle?.center == at(85, 75)
}

test "an obstacle that the turning circle can't miss goes, and doesn't stop it from moving" {
  set_time_limit(120s)
  post = rect(140, 100, 160, 120)
  both = each([corner_radiator, post], [post, corner_radiator])
  expect outcomes(square_site(300, 200, 82).with_cabinets(both)) == [(214, [post])]
}

// The circle is around (130, -70), and overlaps both. It can go right to miss the rail, or up to
// miss the shelf, but the basin stops it from doing both.
test "if the turning circle could miss either of two obstacles, the earlier in the survey stays" {
  set_time_limit(120s)
  (rail, shelf) = (rect(0, -100, 15, 60), rect(255, -75, 280, -65))
  (first, second) = each((rail, shelf), (shelf, rail))
  var site = long_site().with_cabinets([first, second])
  site.needs.turning_circle = 260
  expect outcomes(site) == [(0, [second])]
}

test "the turning circle moves in a closest attempt too" {
  set_time_limit(120s)
  var site = square_site(400, 290, 86).with_cabinets([corner_radiator])
  site.needs.chair.width = 83
  text = shortfall_report(site).text()
  expect text.contains("DO NOT BUILD IT") and not text.contains("Take out ")
}

// Beyond the left wall's old line is an alcove, where the circle first fits. The bar shuts it off.
fn alcove_site() -> Site {
  Site {
    ..circle_site(),
    corners: [at(-200, -200), at(280, -200), at(280, 250), at(0, 250), at(0, 0), at(-200, 0)],
  }
}

const bar = Rect { left: -10, bottom: -200, right: 0, top: 0 }

test "a turning circle that's cut off moves, and spares what it had overlapped" {
  set_time_limit(120s)
  stool = rect(-130, -130, -120, -120)
  [cleared] = read_plans(alcove_site(), 1) else panic("there's room")
  expect cleared.circle is some(circle) and circle.overlaps(stool)
  [plan] = read_plans(alcove_site().with_cabinets([stool, bar]), 1) else panic("there's room")
  expect plan.taken_out.is_empty() and plan.circle?.center == at(75, -125)
}

// A fixed partition leaves too little floor for the circle on either side of it.
test "an obstacle goes if it cuts the chair off from the only place for the turning circle" {
  set_time_limit(120s)
  var site = alcove_site().with_cabinets([bar])
  site.needs.turning_circle = 200
  site.obstacles.extend([rect(0, -15, 90, -5), rect(172, -15, 280, -5)])
  expect outcomes(site) == [(0, [bar])]
}

// This alcove is deep enough for the circle to be clear of the bar. Outside it, the circle can't
// miss the post.
test "if one obstacle cuts the circle off and another is in its other place, the earlier stays" {
  set_time_limit(120s)
  post = rect(200, -60, 210, -50)
  (first, second) = each((bar, post), (post, bar))
  var site = alcove_site().with_cabinets([first, second])
  (site.corners[0].x, site.corners[5].x) = (-220, -220)
  site.needs.turning_circle = 200
  site.obstacles.push(rect(0, -15, 90, -5))
  expect outcomes(site) == [(0, [second])]
}

// Some places, all over the room, where the turning circle is clear of everything.
fn turning_spots(site: Site, plan: Printed, diameter: Int) -> List<Point> {
  bodies = plan.stands.map(stand => stand.body)
  Rect { left, bottom, .. } = site.bounds()
  List
    .filled_by(32 * 32, i => at(left + 70 + i % 32 * 7, bottom + 70 + i / 32 * 7))
    .filter(center => model.has_room_for(site, plan.swing, bodies, Circle { center, diameter }))
}

// Whether the plan needs this obstacle out, when all else in `left` stays, wherever the turning
// circle goes. A careful driver can't get through every gap that the program can, so this may say
// so of one that could stay.
fn has_to_go(left: Site, plan: Printed, obstacle: Rect) -> Bool {
  site = left.with_cabinets([obstacle])
  course = Course.new(site, plan.swing, plan.stands)
  if plan.stands.any(stand => stand.takes(obstacle)) or model.is_swept(site, plan.swing, obstacle) {
    return true
  }

  circle = plan.circle else return not course.is_easy(none)
  var spots = turning_spots(site, plan, circle.diameter)
  if model.has_room_for(site, plan.swing, [], circle) { spots.push(circle.center) }
  not spots.any(spot => course.is_easy(spot))
}

// The fixtures are far apart, so that a careful driver can use them. Stools stand under the circle,
// or near it.
test "the turning circle moves if that spares an obstacle, and otherwise stays" {
  set_time_limit(120s)
  seed = each(0..8)
  var site = square_site(400, 220, 86), rng = random.new(u64(seed))
  site = site.with_own_drains([at(60, 380), at(400, 200), at(355, 355)])
  site.needs.turning_circle = 140 + rng.below(70)
  for _ in 0..seed % 4 { site = site.turned() }
  [cleared] = read_plans(site, 1) else panic("there's room")
  was = cleared.circle else panic("one was asked for")
  expect Course.new(site, cleared.swing, cleared.stands).is_easy(none)

  stools = List.filled_by(3, _ => {
    (x, y) = (was.center.x - 70 + rng.below(170), was.center.y - 70 + rng.below(170))
    rect(x, y, x + 5, y + 5)
  })

  cluttered = site.with_cabinets(stools)
  [plan] = read_plans(cluttered, 1) else panic("there's room")
  left = cluttered.without(plan.taken_out)
  expect (plan.stands, plan.swing) == (cleared.stands, cleared.swing)
  expect plan.taken_out.all(obstacle => has_to_go(left, plan, obstacle))
  expect plan.circle == was
    or not model.has_room_for(left, plan.swing, [], was)
    or not Course.new(left, plan.swing, plan.stands).is_easy(was.center)
}

test "a cluttered room has the cleared room's plans, which take out nothing that could stay" {
  set_time_limit(120s)
  site = cluttered_site(each(0..10))
  (plans, cleared) = (read_plans(site, 2), read_plans(site.without(site.removable), 2))
  expect plans.size == 2 and cleared.size == 2
  for i, plan in plans {
    expect (plan.stands, plan.swing) == (cleared[i].stands, cleared[i].swing)
    left = site.without(plan.taken_out)
    expect plan.taken_out.all(obstacle => has_to_go(left, plan, obstacle))
    expect not left.obstacles.any(obstacle => model.is_swept(left, plan.swing, obstacle))
  }
}

test "a closest attempt lacks what it would in the cleared room, and says what it takes out" {
  set_time_limit(120s)
  site = cottage_site().with_cabinets([rect(170, 185, 215, 225)])
  expect shortfall_report(site).text() == shortfall_report(cottage_site())
    .text()
    .replace(
      "The toilet is on",
      "Take out the obstacle from (170, 185) to (215, 225).\nThe toilet is on",
    )

  expect read_plans(read_shortfall(site), 1).size == 1
}

// The basin is from x = 22 to 70 once it's cut, and would have reached to 72.
test "a closest attempt leaves an obstacle that its smaller sizes only touch" {
  set_time_limit(120s)
  (left, goes) = each((70, false), (69, true))
  text = shortfall_report(cottage_site().with_cabinets([rect(left, 0, 73, 10)])).text()
  expect text.contains("Take out ") == goes
}
