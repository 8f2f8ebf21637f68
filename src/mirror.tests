// Left and right are treated alike.
import ./door { Swing }
import ./geometry { Point, Rect }
import ./model
import ./needs { Screens }
import ./outline { Outline }
import ./printed { read_plans }
import ./room { Drain, Kind, Room }
import ./samples { at, rect, toy_survey }
import ./search
import ./shortfall
import ./sites { Site, bare_site, bungalow_site, level_site, real_site, roll_in_site }
import ./survey { Survey }

// The toilet is 40 cm wide, so the space in front of it can't be centered exactly.
fn with_odd_front(take site: Site) -> Site {
  site.needs.toilet.front.width = 81
  site
}

fn toilet_fronts(site: Site) -> List<(Int, Rect)> {
  read_plans(site, 1).map(plan => (plan.pipe, plan.stands[Int(Kind.toilet)].front))
}

test "a room that's the same on both sides needs as much pipe for either transfer" {
  set_time_limit(120s)
  var site = with_odd_front(bare_site(230, 200, door: 74)).with_one_drain(at(115, 200))
  expect toilet_fronts(site) == [(383, rect(149, 70, 230, 150))]
  site.needs.transfer_side = :right
  expect toilet_fronts(site) == [(383, rect(0, 70, 81, 150))]
}

test "a front space is half a centimeter to the right, if that saves pipe" {
  set_time_limit(120s)
  var site = with_odd_front(bare_site(230, 250, door: 58)).with_one_drain(at(170, 250))
  site.obstacles.push(rect(220, 20, 230, 80))
  (site.leaf, site.needs.transfer_side) = (86, :right)
  expect toilet_fronts(site) == [(460, rect(149, 100, 230, 180))]
}

// The toilet is on the top wall, so its sitter's left is toward the right of the page.
test "a front space is half a centimeter to the left, if either side would do" {
  expect toilet_fronts(with_odd_front(bungalow_site())) == [(148, rect(20, 100, 101, 180))]
}

fn flipped(point: Point) -> Point { at(-point.x, point.y) }

table other_hinge(swing: Swing) -> Swing {
  :in_left   => :in_right
  :in_right  => :in_left
  :out_left  => :out_right
  :out_right => :out_left
  :sliding   => :sliding
}

fn mirrored(survey: Survey) -> Survey {
  Room { outline, obstacles, drains, door, .. } = survey.room
  var needs = survey.needs
  needs.transfer_side = if needs.transfer_side is :left { :right } else { :left }
  needs.screens = Screens { left: needs.screens.right, right: needs.screens.left }
  Survey {
    room: Room.new(
      Outline.new(outline.corners.map(flipped)),
      obstacles.map(box => rect(-box.right, box.bottom, -box.left, box.top)),
      drains.map(drain => Drain { ..drain, at: flipped(drain.at) }),
      (flipped(door.frame.origin), flipped(door.frame.point(door.width, 0))),
      door.leaf,
      door.thickness,
    ),
    needs,
    swings: survey.swings.map(other_hinge),
  }
}

// The lengths of pipe, or else the worst lack.
fn answer(survey: Survey) -> (List<Int>, Int?) {
  pipes = search.best_plans(survey, 3).map(plan => plan.pipe_length())
  (pipes, if pipes.is_empty() { shortfall.closest_attempt(survey)?.worst } else { none })
}

// The doorway has to be of even width. The fixtures are made so, or their outlets wouldn't be
// mirrored.
fn expect_same_in_a_mirror(take survey: Survey) {
  for kind in Kind.all {
    edit size = survey.needs.fixture(kind).size
    size.width = size.width.round_up(2)
  }

  expect answer(mirrored(survey)) == answer(survey)
}

test "a survey and its mirror image get the same lengths of pipe" {
  set_time_limit(120s)
  seed = each(0..12)
  var site = match seed / 4 {
    0 => real_site(seed)
    1 => level_site(seed)
    else => roll_in_site(seed)
  }

  doorway = model.doorway(site)
  site.door.1 = doorway.point(doorway.length() / 2 * 2, 0)
  expect_same_in_a_mirror(site.survey())
}

test "a cramped survey and its mirror image get the same lengths of pipe, or the same worst lack" {
  set_time_limit(120s)
  var survey = toy_survey(each(0..16))
  wider = each(0, 7)
  for kind in Kind.all { survey.needs.fixture(kind).front.width += wider }
  expect_same_in_a_mirror(survey)
}
