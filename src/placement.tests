import ./samples { placed, plain_room, rect, roomy_layout, usual_needs }

test "a toilet on the top wall has its sitter's left toward the right of the page" {
  toilet = placed(70, 300, :south)
  expect toilet.footprint(usual_needs, :toilet) == Footprint {
    body: rect(30, 230, 70, 300),
    front: rect(10, 150, 90, 230),
    transfer: rect(70, 180, 150, 300),
  }

  right_handed = Needs { ..usual_needs, transfer_side: :right }
  expect toilet.footprint(right_handed, :toilet).transfer == rect(-50, 180, 30, 300)
  expect not roomy_layout.fits(plain_room(300, 300), right_handed)
}

test "a clear space can't be on the other side of a wall, or on an obstacle" {
  room = plain_room(300, 300, [rect(0, 140, 11, 151)])
  expect not placed(70, 300, :south).suits(room, usual_needs, :toilet, :sliding)
  expect placed(71, 300, :south).suits(room, usual_needs, :toilet, :sliding)

  var narrow = usual_needs
  narrow.toilet.front.width = 40
  expect not placed(300, 300, :south).suits(room, narrow, :toilet, :sliding)
}

test "a fixture has its back to a wall, and not to the doorway" {
  room = plain_room(300, 300)
  expect placed(50, 0, :north).suits(room, usual_needs, :basin, :sliding)
  expect not placed(51, 0, :north).suits(room, usual_needs, :basin, :sliding)
  expect not placed(50, 1, :north).suits(room, usual_needs, :basin, :sliding)
}

test "a space leaves the middle of its fixture only if the adviser allows it" {
  room = plain_room(300, 300)
  in_corner = Placement { ..placed(0, 0, :north), align: :flush_left }
  var needs = usual_needs
  expect not in_corner.suits(room, needs, :basin, :sliding)
  needs.basin.may_shift = true
  expect in_corner.suits(room, needs, :basin, :sliding)
  expect not Placement { ..in_corner, align: each(:middle_rounded_left, :flush_right) }.suits(
    room, needs, :basin, :sliding,
  )
}

// The doorway runs from x = 100 to 180.
test "a level shower keeps off the floor just inside the door, and one with a step needn't" {
  room = plain_room(260, 300)
  var needs = usual_needs
  expect placed(260, 1, :west).suits(room, needs, :shower, :sliding)

  needs.entry = :level
  expect placed(260, 60, :west).suits(room, needs, :shower, :sliding)
  expect not placed(260, 59, :west).suits(room, needs, :shower, :sliding)
  needs.shower.size.depth = 80
  expect placed(260, 0, :west).suits(room, needs, :shower, :sliding)
}
