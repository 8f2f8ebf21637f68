import ./pilot { Pilot }
import ./samples { plain_room, rect, roomy_layout, usual_needs }

const expected: Str = embed "../test/roomy.txt"

test "a plan is drawn from above, with y running up" {
  room = plain_room(300, 300, [rect(0, 20, 10, 80)])
  trip = Pilot.new(room, usual_needs, roomy_layout.swing).trip(roomy_layout) else panic("no trip")
  plan = Plan.checked(room, usual_needs, roomy_layout, trip) else panic("no plan")
  expect "{draw(plan)}\n" == expected
}
