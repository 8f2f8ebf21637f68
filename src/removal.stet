// Decides which removable obstacles a plan takes out. The plan is found with all of them gone, and
// then each is put back if it can be. One that a fixture or a clear space overlaps can't. Nor can
// one that stops the door or the chair, or leaves the turning circle nowhere to go.
import ./geometry { Rect }
import ./layout { Layout }
import ./pilot { Pilot, stretches_of }
import ./plan { Plan }
import ./survey { Survey }

// Whether the plan takes out only removable obstacles, and was checked against the survey's room
// with all of the others in it.
pub spec fn is_for_room_of(survey: Survey, plan: Plan) -> Bool {
  staying = survey.removable.filter(obstacle => not plan.taken_out.has(obstacle))
  (room, cleared) = (plan.room, survey.room)
  (room.outline, room.door, room.drains) == (cleared.outline, cleared.door, cleared.drains)
    and room.obstacles == cleared.obstacles + staying
    and room.open_solids == cleared.open_solids + staying
    and every obstacle in plan.taken_out { survey.removable.has(obstacle) }
}

// Whether the two differ in nothing but the obstacles, the trip and the turning circle's place.
spec fn is_alike(a: Plan, b: Plan) -> Bool {
  a.needs == b.needs and a.layout == Layout { ..b.layout, turning_spot: a.layout.turning_spot }
}

// Takes a plan for the survey's cleared room, and returns one with the same fixtures and swing.
pub fn leave_standing(survey: Survey, cleared: Plan) -> Plan {
  claim if cleared.room == survey.room and cleared.taken_out == survey.removable {
    is_for_room_of(survey, result)
  }

  claim is_alike(result, cleared)
  claim if survey.removable.is_empty() { result == cleared }

  var plan = cleared
  var waiting =
    survey.removable.filter(obstacle => not cleared.layout.overlaps(cleared.needs, obstacle))
  while not waiting.is_empty() {
    invariant if cleared.room == survey.room and cleared.taken_out == survey.removable {
      is_for_room_of(survey, plan)
    }

    invariant if survey.removable.is_empty() { waiting.is_empty() and plan == cleared }

    for group in next_groups(plan, waiting) {
      put_back(survey, edit plan, group)
      waiting.retain(obstacle => not group.has(obstacle))
    }
  }

  plan
}

// The order in which obstacles are put back, which decides what stays where not all can:
// 1. Those that are clear of the turning circle, and off the chair's route.
// 2. Those on the route, so that saving one never costs one that's off it.
// 3. Those under the circle, so that moving it off one never costs an obstacle that it was clear
//    of.
// Each group is in the survey's order. The circle may move while the first two are put back, so the
// third waits until all that's left is still under it.
fn next_groups(plan: Plan, waiting: [Rect]) -> List<List<Rect>> {
  under_circle = waiting.filter(obstacle => plan.layout.circle_overlaps(plan.needs, obstacle))
  clear_of_circle = waiting.filter(obstacle => not under_circle.has(obstacle))
  on_route = clear_of_circle.filter(obstacle => plan.trip.hits(plan.needs.chair, obstacle))
  off_route = clear_of_circle.filter(obstacle => not on_route.has(obstacle))
  if clear_of_circle.is_empty() { [under_circle] } else { [off_route, on_route] }
}

// Puts back each obstacle in turn, if it can stay. Most often they all can, so that's tried first.
fn put_back(survey: Survey, edit plan: Plan, obstacles: [Rect]) {
  claim if is_for_room_of(survey, old plan) { is_for_room_of(survey, plan) }
  claim is_alike(plan, old plan)
  claim if obstacles.is_empty() { plan == old plan }

  if obstacles.is_empty() { return }
  if plan_sparing(survey, plan, obstacles) is some(spared) {
    plan = spared
  } else if obstacles.size > 1 {
    half = obstacles.size / 2
    put_back(survey, edit plan, obstacles[..half])
    put_back(survey, edit plan, obstacles[half..])
  }
}

// Returns the plan with all of these obstacles left standing too, and with a new trip or a new
// place for the turning circle if it needs one. Returns none if they would stop the door or the
// chair, or leave no place for the circle that the chair can get to.
fn plan_sparing(survey: Survey, plan: Plan, obstacles: [Rect]) -> Plan? {
  claim if result is some(spared) and is_for_room_of(survey, plan) {
    is_for_room_of(survey, spared)
  }

  claim if result is some(spared) { is_alike(spared, plan) }

  taken_out = plan.taken_out.filter(obstacle => not obstacles.has(obstacle))
  room = survey.room.with_obstacles(survey.removable.filter(other => not taken_out.has(other)))
  (needs, swing) = (plan.needs, plan.layout.swing)
  if not room.allows(swing) { return none }

  // A trip doesn't visit the turning circle, so only a pilot can tell if that's been cut off.
  if needs.turning_circle is none
      and Plan.checked(room, needs, plan.layout, plan.trip, taken_out) is some(same) {
    return same
  }

  pilot = Pilot.new(room, needs, swing)
  trip = try pilot.trip(plan.layout)
  layout = Layout { ..plan.layout, turning_spot: pilot.turning_spot(stretches_of(plan.layout)) }
  Plan.checked(room, needs, layout, trip, taken_out) else panic("the new trip failed its check")
}
