fn outline(pairs: [(Int, Int)]) -> Outline { Outline.new(pairs.map(((x, y)) => Point { x, y })) }

test "each wall faces into the room, whichever way round the corners go" {
  var corners: List<(Int, Int)> = [(0, 0), (30, 0), (30, 20), (0, 20)]
  if each(false, true) { corners.reverse() }
  room = outline(corners)
  expect room.walls().size == 4
  for wall in room.walls() {
    in_front = wall.frame.rect(0, 0, wall.length, 1)
    expect room.bounds().contains(in_front)
    expect not room.bounds().overlaps(wall.solid())
  }
}

test "repeated corners, and points along a wall, are left out" {
  expect outline([(0, 0), (10, 0), (30, 0), (30, 20), (30, 20), (0, 20), (0, 0)]).corners
    == outline([(0, 0), (30, 0), (30, 20), (0, 20)]).corners
}

test "walls that enclose no single room are refused" {
  expect outline([]) fails :too_few_corners
  expect outline([(5, 5)]) fails :too_few_corners
  expect outline([(0, 0), (10, 0), (20, 0)]) fails :too_few_corners
  expect outline([(0, 0), (30, 20), (30, 0), (0, 20)]) fails :crosses_itself
  expect outline([(0, 0), (40, 0), (30, 0), (30, 20), (0, 20)]) fails :crosses_itself
  expect outline([(0, 0), (40, 0), (40, 20), (20, 0), (0, 20)]) fails :crosses_itself
}

test "an L-shaped room doesn't surround its notch" {
  room = outline([(0, 0), (6, 0), (6, 3), (3, 3), (3, 6), (0, 6)])
  for x in -2..8 {
    for y in -2..8 {
      expect room.surrounds(Point { x, y }) == (0 <= x < 6 and 0 <= y < 6 and (x < 3 or y < 3))
    }
  }
}

type Leg = Int where 1 <= it <= 12

test "a slanted wall's steps cover every square that it cuts" (width: Leg, height: Leg) {
  room = outline([(0, 0), (width, 0), (0, height)])
  expect room.walls().size == 2
  for x in 0..width {
    for y in 0..height {
      is_cut = x * height + y * width < width * height < (x + 1) * height + (y + 1) * width
      square = Rect { left: x, bottom: y, right: x + 1, top: y + 1 }
      if is_cut { expect room.solids().any(solid => solid.overlaps(square)) }
    }
  }
}

test "a wall backs only what's flat against it and within its ends" {
  wall = Wall { frame: Frame { origin: Point { x: 0, y: 0 }, facing: :north }, length: 100 }
  expect wall.backs(wall.frame.moved_right(each(0, 60)), 40)
  expect not wall.backs(wall.frame.moved_right(each(-1, 61)), 40)
  expect not wall.backs(Frame { origin: Point { x: 0, y: 1 }, facing: :north }, 40)
  expect not wall.backs(Frame { origin: Point { x: 50, y: 0 }, facing: :south }, 40)
}
