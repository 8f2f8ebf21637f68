import ./samples { at, plain_room, roomy_layout, usual_needs }

test "pipe is measured from each outlet, parallel to the walls" {
  room = plain_room(300, 300)
  var needs = usual_needs
  needs.shower.outlet = 45
  expect Pipe.of(roomy_layout.shower, room, needs, :shower)
    == Pipe { outlet: at(255, 255), drain: at(50, 300) }
  expect total_length(roomy_layout, room, needs) == 0 + (250 + 205) + (205 + 45)
}
