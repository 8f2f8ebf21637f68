import ./samples { at, placed, plain_room, rect, roomy_layout, usual_needs }

test "a toilet on the top wall has its sitter's left toward the right of the page" {
  toilet = placed(70, 300, :south)
  expect toilet.footprint(usual_needs, :toilet) == Footprint {
    body: rect(30, 230, 70, 300),
    front: rect(10, 150, 90, 230),
    transfer: rect(70, 180, 150, 300),
  }

  right_handed = Needs { ..usual_needs, transfer_side: :right }
  expect toilet.footprint(right_handed, :toilet).transfer == rect(-50, 180, 30, 300)
  expect not roomy_layout.fits(plain_room(300, 300), right_handed)
}

test "clear spaces may overlap each other" {
  layout = Layout { ..roomy_layout, basin: placed(0, 180, :east) }
  basin = layout.footprint(usual_needs, :basin)
  expect basin.front.overlaps(layout.footprint(usual_needs, :toilet).front)
  expect not layout.fits(plain_room(300, 300), usual_needs)  // The basin itself is in the way.

  lower = Layout { ..layout, basin: placed(0, 150, :east) }
  expect lower.footprint(usual_needs, :basin).front
    .overlaps(lower.footprint(usual_needs, :toilet).front)
  expect lower.fits(plain_room(300, 300), usual_needs)
}

test "a fixture may touch a clear space, but not take a centimeter of it" {
  room = plain_room(300, 300)
  expect Layout { ..roomy_layout, shower: placed(240, 300, :south) }.fits(room, usual_needs)
  expect not Layout { ..roomy_layout, shower: placed(239, 300, :south) }.fits(room, usual_needs)
}

test "a clear space stays out of the door's swing" (swing: Swing) {
  // The basin's space begins at (150, 27), which both inward swings pass over.
  expect Layout { ..roomy_layout, basin: placed(300, 40, :west), swing }.fits(
    plain_room(300, 300),
    usual_needs,
  ) == not swing.is_inward()
}

test "a clear space can't be on the other side of a wall, or on an obstacle" {
  room = plain_room(300, 300, [rect(0, 140, 11, 151)])
  expect not placed(70, 300, :south).suits(room, usual_needs, :toilet, :sliding)
  expect placed(71, 300, :south).suits(room, usual_needs, :toilet, :sliding)

  var narrow = usual_needs
  narrow.toilet.front.width = 40
  expect not placed(300, 300, :south).suits(room, narrow, :toilet, :sliding)
}

test "a fixture has its back to a wall, and not to the doorway" {
  room = plain_room(300, 300)
  expect placed(50, 0, :north).suits(room, usual_needs, :basin, :sliding)
  expect not placed(51, 0, :north).suits(room, usual_needs, :basin, :sliding)
  expect not placed(50, 1, :north).suits(room, usual_needs, :basin, :sliding)
}

test "a space leaves the middle of its fixture only if the adviser allows it" {
  room = plain_room(300, 300)
  in_corner = Placement { ..placed(0, 0, :north), align: :flush_left }
  var needs = usual_needs
  expect not in_corner.suits(room, needs, :basin, :sliding)
  needs.basin.may_shift = true
  expect in_corner.suits(room, needs, :basin, :sliding)
  expect not Placement { ..in_corner, align: each(:middle_rounded_left, :flush_right) }.suits(
    room, needs, :basin, :sliding,
  )
}

test "the sample layout fits" { expect roomy_layout.fits(plain_room(300, 300), usual_needs) }

test "a turning circle is in the room, and clear of the fixtures and the door's swing" {
  room = plain_room(300, 300)
  needs = Needs { ..usual_needs, turning_circle: 150 }
  expect Layout { ..roomy_layout, turning_spot: each(at(75, 75), at(185, 95), at(140, 160)) }.fits(
    room, needs,
  )
  expect not Layout {
    ..roomy_layout,
    turning_spot: each(at(74, 75), at(186, 95), at(500, 500)),
  }.fits(room, needs)

  expect not roomy_layout.fits(room, needs)

  expect room.has_free_circle(Circle { center: at(100, 155), diameter: 150 }, :in_left)
  expect not room.has_free_circle(Circle { center: at(100, 154), diameter: 150 }, :in_left)
}

// The doorway runs from x = 100 to 180.
test "a level shower keeps off the floor just inside the door, and one with a step needn't" {
  room = plain_room(260, 300)
  var needs = usual_needs
  expect placed(260, 1, :west).suits(room, needs, :shower, :sliding)

  needs.entry = :level
  expect placed(260, 60, :west).suits(room, needs, :shower, :sliding)
  expect not placed(260, 59, :west).suits(room, needs, :shower, :sliding)
  needs.shower.size.depth = 80
  expect placed(260, 0, :west).suits(room, needs, :shower, :sliding)
}

test "a level shower is still a fixture, which no clear space or turning circle overlaps" {
  room = plain_room(300, 300)
  var needs = Needs { ..usual_needs, entry: :level }
  expect Layout { ..roomy_layout, shower: placed(240, 300, :south) }.fits(room, needs)
  expect not Layout { ..roomy_layout, shower: placed(239, 300, :south) }.fits(room, needs)

  needs.turning_circle = 60
  expect Layout { ..roomy_layout, turning_spot: at(250, 180) }.fits(room, needs)
  expect not Layout { ..roomy_layout, turning_spot: at(250, 181) }.fits(room, needs)
}

// The doorway begins at x = 100, so the open door takes the floor from x = 99.
test "nothing is put where the door stands open" {
  room = plain_room(300, 300)
  var needs = usual_needs
  needs.basin.front.width = 50
  expect placed(49, 0, :north).suits(room, needs, :basin, :in_left)
  expect not placed(50, 0, :north).suits(room, needs, :basin, :in_left)
  expect room.has_free_circle(Circle { center: at(59, 50), diameter: 80 }, :in_left)
  expect not room.has_free_circle(Circle { center: at(60, 50), diameter: 80 }, :in_left)
}
