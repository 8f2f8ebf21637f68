import ./samples { at, placed, plain_room, roomy_layout, usual_needs }

test "clear spaces may overlap each other" {
  layout = Layout { ..roomy_layout, basin: placed(0, 180, :east) }
  basin = layout.footprint(usual_needs, :basin)
  expect basin.front.overlaps(layout.footprint(usual_needs, :toilet).front)
  expect not layout.fits(plain_room(300, 300), usual_needs)  // The basin itself is in the way.

  lower = Layout { ..layout, basin: placed(0, 150, :east) }
  expect lower.footprint(usual_needs, :basin).front
    .overlaps(lower.footprint(usual_needs, :toilet).front)
  expect lower.fits(plain_room(300, 300), usual_needs)
}

test "a fixture may touch a clear space, but not take a centimeter of it" {
  room = plain_room(300, 300)
  expect Layout { ..roomy_layout, shower: placed(240, 300, :south) }.fits(room, usual_needs)
  expect not Layout { ..roomy_layout, shower: placed(239, 300, :south) }.fits(room, usual_needs)
}

test "a clear space stays out of the door's swing" (swing: Swing) {
  // The basin's space begins at (150, 27), which both inward swings pass over.
  expect Layout { ..roomy_layout, basin: placed(300, 40, :west), swing }.fits(
    plain_room(300, 300),
    usual_needs,
  ) == not swing.is_inward()
}

test "the sample layout fits" { expect roomy_layout.fits(plain_room(300, 300), usual_needs) }

test "a turning circle is in the room, and clear of the fixtures and the door's swing" {
  room = plain_room(300, 300)
  needs = Needs { ..usual_needs, turning_circle: 150 }
  expect Layout { ..roomy_layout, turning_spot: each(at(75, 75), at(185, 95), at(140, 160)) }.fits(
    room, needs,
  )
  expect not Layout {
    ..roomy_layout,
    turning_spot: each(at(74, 75), at(186, 95), at(500, 500)),
  }.fits(room, needs)

  expect not roomy_layout.fits(room, needs)

  expect room.has_free_circle(Circle { center: at(100, 155), diameter: 150 }, :in_left)
  expect not room.has_free_circle(Circle { center: at(100, 154), diameter: 150 }, :in_left)
}

test "a level shower is still a fixture, which no clear space or turning circle overlaps" {
  room = plain_room(300, 300)
  var needs = Needs { ..usual_needs, entry: :level }
  expect Layout { ..roomy_layout, shower: placed(240, 300, :south) }.fits(room, needs)
  expect not Layout { ..roomy_layout, shower: placed(239, 300, :south) }.fits(room, needs)

  needs.turning_circle = 60
  expect Layout { ..roomy_layout, turning_spot: at(250, 180) }.fits(room, needs)
  expect not Layout { ..roomy_layout, turning_spot: at(250, 181) }.fits(room, needs)
}

// The doorway begins at x = 100, so the open door takes the floor from x = 99.
test "nothing is put where the door stands open" {
  room = plain_room(300, 300)
  var needs = usual_needs
  needs.basin.front.width = 50
  expect placed(49, 0, :north).suits(room, needs, :basin, :in_left)
  expect not placed(50, 0, :north).suits(room, needs, :basin, :in_left)
  expect room.has_free_circle(Circle { center: at(59, 50), diameter: 80 }, :in_left)
  expect not room.has_free_circle(Circle { center: at(60, 50), diameter: 80 }, :in_left)
}
