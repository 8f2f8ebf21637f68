// The opening runs from x = 100 to x = 180, and the room is above it.
const door = Door {
  frame: Frame { origin: Point { x: 100, y: 0 }, facing: :north },
  width: 80,
  leaf: 80,
}

fn square_at(x: Int, y: Int) -> Rect { Rect { left: x, bottom: y, right: x + 1, top: y + 1 } }

test "a swing is a quarter of a disc, and not its whole square" {
  expect door.sweeps(:in_left, square_at(156, 56))
  expect not door.sweeps(:in_left, square_at(157, 57))
  expect door.sweeps(:in_left, square_at(100, 79))
  expect not door.sweeps(:in_left, square_at(100, 80))
  expect not door.sweeps(:in_left, square_at(99, 10))
}

test "each swing covers its own side of the doorway" (swing: Swing) {
  expect door.sweeps(swing, square_at(101, 70)) == (swing is :in_left)
  expect door.sweeps(swing, square_at(178, 70)) == (swing is :in_right)
  expect door.sweeps(swing, square_at(101, -70)) == (swing is :out_left)
  expect door.sweeps(swing, square_at(178, -70)) == (swing is :out_right)
}

test "a leaf that's wider than the opening reaches further" {
  wide = Door { ..door, leaf: 85 }
  expect wide.sweeps(:in_right, square_at(179, 84))
  expect wide.sweeps(:in_right, square_at(95, 0))
  expect wide.open_leaf(:in_right) == Rect { left: 180, bottom: 0, right: 181, top: 85 }
}

test "a circle may touch the swing's curve or its edge, but not cross it" {
  arc = door.arc(:in_left) else panic("it swings")
  center = each(Point { x: 160, y: 80 }, Point { x: 80, y: 40 }, Point { x: 88, y: 96 })
  expect not arc.overlaps_circle(Circle { center, diameter: 40 })
  expect arc.overlaps_circle(Circle { center, diameter: 41 })
}
