// Where an inward door stands open, and how thick it is, in rooms of real size. The models judge
// each plan.
import ./door { Swing }
import ./driving { Course }
import ./geometry { Point }
import ./layout { Layout }
import ./pilot { Pilot }
import ./printed { read_plans, read_shortfall }
import ./report { Report }
import ./room { Drain, Kind }
import ./samples { at, rect }
import ./search
import ./sites { Site, bare_site, real_site }
import ./survey { BadSurvey }
import ./svg

// The door is next to a corner, so the shortest way to the fixtures is through where it stands
// open.
test "the chair goes around the open door, and can't hit it unnoticed" {
  (swing, door) = each((Swing.in_right, 30), (Swing.in_left, 248))
  var site = bare_site(360, 300, door).with_one_drain(at(360 - door, 0))
  (site.leaf, site.swings) = (110, [swing])
  [printed] = read_plans(site, 1) else panic("there's plenty of room")

  // The trip that's found with no door in the way goes through it.
  [plan] = search.best_plans(site.survey(), 1) else panic("there's plenty of room")
  shortcut = Pilot.new(plan.room, plan.needs, :sliding).trip(plan.layout) else panic("it's easier")
  expect Course.new(site, :sliding, printed.stands).allows(shortcut)
  expect not Course.new(site, swing, printed.stands).allows(shortcut)
  expect shortcut.works(plan.room, plan.needs, Layout { ..plan.layout, swing: :sliding })
  expect not shortcut.works(plan.room, plan.needs, plan.layout)
}

test "a drain at the hinge draws no fixture or clear space onto the open door" {
  set_time_limit(120s)
  var site = real_site(each(0..4))
  (swing, hinge) = each((Swing.in_left, site.door.0), (Swing.in_right, site.door.1))
  drawn = each(Kind.all)
  for edit drain in site.drains { drain.serves.retain(kind => kind != drawn) }
  site.drains.push(Drain { at: hinge, serves: [drawn] })
  site.swings = [swing]
  site.needs.turning_circle = none
  expect read_plans(site, 1).size == 1
}

// The drains are beside the hinge, so that the fixtures, the spaces and the chair all crowd there.
test "whatever the door's thickness, nothing in a plan is where it stands open" {
  set_time_limit(120s)
  seed = each(0..8)
  var site = real_site(seed)
  (swing, hinge) = each((Swing.in_left, site.door.0), (Swing.in_right, site.door.1))
  site = site.with_one_drain(hinge)
  (site.swings, site.thickness) = ([swing], 2 * seed + 1)
  expect read_plans(site, 1).size == 1
}

test "a closest attempt keeps off the open door, at its whole thickness" {
  set_time_limit(120s)
  site = Site {
    ..bare_site(200, 200, door: 20),
    thickness: 20,
    swings: [each(:in_left, :in_right)],
  }

  expect read_plans(read_shortfall(site), 1).size == 1
}

test "thickness makes no difference to an outward or sliding door" {
  site = Site { ..real_site(0), swings: [each(:out_left, :out_right, :sliding)] }
  [thin, thick] = [site, Site { ..site, thickness: 2000 }].map(either => {
    Report.of_plans(search.best_plans(either.survey(), 1))
  }) else panic("there are two")

  expect thin.sheets.size == 1
  expect thick.text() == thin.text() and svg.draw(thick) == svg.draw(thin)
}

// Each fixture has a drain of its own, and the door's hinge is at `hinge` on the bottom wall.
fn thick_door_site(hinge: Int, thickness: Int, basin_drain: Point) -> Site {
  site = bare_site(300, 280, hinge).with_own_drains([at(60, 280), basin_drain, at(255, 235)])
  Site { ..site, thickness, swings: [:in_left] }
}

test "a clear space ends as far from the hinge as the door is thick" {
  [printed] =
    read_plans(thick_door_site(110, 10, at(80, 0)), 1) else panic("there's plenty of room")
  expect printed.stands[Int(Kind.basin)].front == rect(24, 40, 100, 150)
  expect printed.pipe == 38
}

test "a door opens inward only if it has room to stand beside the wall" {
  (hinge, swing) = each((4, Swing.in_left), (3, Swing.out_left))
  site = Site { ..thick_door_site(hinge, 4, at(300, 70)), swings: [:in_left, :out_left] }
  expect read_plans(site, 1).map(plan => (plan.swing, plan.pipe)) == [(swing, 20)]
}

test "a survey is refused if its door is too thick for its only swing" {
  expect thick_door_site(3, 4, at(300, 70)).survey() fails BadSurvey {
    message: "door: each of its swings hits a wall or an obstacle",
  }
}
