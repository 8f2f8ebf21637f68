const unit = Rect { left: 0, bottom: 0, right: 10, top: 10 }

test "rectangles overlap only if they share some floor" {
  expect unit.overlaps(Rect { left: 9, bottom: 9, right: 20, top: 20 })
  expect not unit.overlaps(Rect { left: 10, bottom: 0, right: 20, top: 10 })
  expect not unit.overlaps(Rect { left: 0, bottom: -5, right: 10, top: 0 })
}

test "distance is measured to the nearest side or corner" {
  expect unit.distance_squared(Point { x: 5, y: 5 }) == 0
  expect unit.distance_squared(Point { x: 5, y: -3 }) == 9
  expect unit.distance_squared(Point { x: 13, y: 14 }) == 25
}

test "someone who faces north has east on their right, and so on around" {
  origin = Point { x: 0, y: 0 }
  expect Frame { origin, facing: :north }.point(1, 0) == Point { x: 1, y: 0 }
  expect Frame { origin, facing: :east }.point(1, 0) == Point { x: 0, y: -1 }
  expect Frame { origin, facing: :south }.point(1, 0) == Point { x: -1, y: 0 }
  expect Frame { origin, facing: :west }.point(1, 0) == Point { x: 0, y: 1 }
}

test "a rectangle looks the same from the frame that made it" (x: i8, y: i8, facing: Facing) {
  frame = Frame { origin: Point { x, y }, facing }
  expect frame.local_rect(frame.rect(-3, 4, 10, 20))
    == Rect { left: -3, bottom: 4, right: 7, top: 24 }
}
