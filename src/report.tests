import ./door { Swing }
import ./needs { Needs }
import ./printed { Printed, numbers, read_back }
import ./room { Drain }
import ./samples { at, rect }
import ./search
import ./sites { Site, real_site }

const bungalow: Str = embed "../examples/bungalow.json"

// A plan has a title, a drawing and some lines. A drawing may have blank lines in it.
fn read_plans(site: Site, count: Int) -> List<Printed> {
  paragraphs =
    Report.of_plans(search.best_plans(site.survey(), count)).text().split_text("\n\n").list()
  titles = paragraphs.filter(paragraph => paragraph.starts_with("Plan "))
  plans = paragraphs
    .filter(paragraph => paragraph.starts_with("The toilet "))
    .map(paragraph => read_back(site, paragraph))
  expect titles.size == plans.size
  for i, plan in plans {
    expect numbers(titles[i], "Plan #: # cm of new pipe") == [i + 1, plan.pipe]
  }

  plans
}

test "each printed plan can be built as it's worded, and the least pipe comes first" {
  set_time_limit(120s)
  plans = read_plans(real_site(each(0..12)), 3)
  expect plans.size == 3
  expect plans.map(plan => plan.pipe).is_sorted()
}

test "the printed hinge is on the side where the door has room to open" {
  var site = real_site(0)
  (left, right) = (site.door.0.x, site.door.1.x)
  (post, swings, expected) = each(
    (at(right - 2, 70), [Swing.in_right, :in_left], Swing.in_left),
    (at(left + 1, 70), [Swing.in_left, :in_right], Swing.in_right),
  )

  site.obstacles.push(rect(post.x, post.y, post.x + 1, post.y + 1))
  site.swings = copy swings
  expect read_plans(site, 1).map(plan => plan.swing) == [expected]
}

test "the door is described as the survey asked for it" {
  swing = each(Swing.all)
  expect read_plans(Site { ..real_site(0), swings: [swing] }, 1).map(plan => plan.swing) == [swing]
}

// The chair's grid follows the door, and these doors put it in each of its three places.
test "a turning circle as wide as the room fits, wherever the door is" {
  door = each(48, 49, 50)
  var site = Site {
    corners: [at(0, 0), at(180, 0), at(180, 400), at(0, 400)],
    drains: [Drain { at: at(60, 400), serves: [:toilet, :basin, :shower] }],
    door: (at(door, 0), at(door + 82, 0)),
    leaf: 82,
    needs: Needs { ..Survey.read(bungalow).needs, turning_circle: 180 },
  }

  if each(false, true) { site = site.turned() }
  expect read_plans(site, 1).map(plan => plan.pipe) == [358]
}
