import ./samples { at }

// An L: 300 by 300, without its top right quarter.
fn l_shape() -> Outline {
  Outline.new([at(0, 0), at(300, 0), at(300, 150), at(150, 150), at(150, 300), at(0, 300)])
}

fn room_with_door(from: Point, to: Point, obstacles: [Rect] = [], leaf: Int? = none) -> Room {
  drain = Drain { at: at(0, 0), serves: [:toilet, :basin, :shower] }
  Room.new(l_shape(), obstacles, [drain], (from, to), leaf)
}

test "the door faces into the room, whichever end is given first" {
  expected = Door { frame: Frame { origin: at(0, 180), facing: :east }, width: 80, leaf: 80 }
  expect room_with_door(at(0, 100), at(0, 180)).door == expected
  expect room_with_door(at(0, 180), at(0, 100)).door == expected
}

test "a door that isn't in a wall is refused" {
  expect room_with_door(at(10, 5), at(90, 5)) fails BadRoom.door_off_wall
  expect room_with_door(at(250, 0), at(330, 0)) fails BadRoom.door_off_wall
  expect room_with_door(at(50, 0), at(50, 0)) fails BadRoom.door_off_wall
  expect room_with_door(at(10, 0), at(90, 0), leaf: 79) fails BadRoom.short_leaf
}

test "the doorway is the only gap in the walls" {
  room = room_with_door(at(100, 0), at(180, 0))
  for x in 0..300 {
    square = Rect { left: x, bottom: -1, right: x + 1, top: 0 }
    expect room.solids.any(solid => solid.overlaps(square))
    expect room.open_solids.any(solid => solid.overlaps(square)) == not (100 <= x < 180)
  }
}

test "a tiny door at an inside corner doesn't take away the wall around the corner" {
  room = room_with_door(at(150, 150), at(151, 150))
  expect room.open_solids.any(solid => solid.overlaps(Rect.between(at(150, 200), at(151, 201))))
}

test "floor is free only inside the walls, and off the obstacles" {
  room = room_with_door(at(100, 0), at(180, 0), [Rect.between(at(0, 200), at(10, 260))])
  expect room.has_free(Rect.between(at(0, 0), at(300, 150)))
  expect not room.has_free(Rect.between(at(0, 0), at(300, 151)))
  expect not room.has_free(Rect.between(at(200, 200), at(250, 250)))
  expect not room.has_free(Rect.between(at(9, 259), at(50, 280)))
  expect not room.has_free(Rect.between(at(110, -5), at(170, 50)))
}

test "a door can't swing through an obstacle" {
  room = room_with_door(at(100, 0), at(180, 0), [Rect.between(at(95, 70), at(105, 90))])
  expect Swing.all.filter(swing => not room.allows(swing)) == [:in_left]
}

test "a fixture goes to the nearest drain that can take it" {
  soil = Drain { at: at(0, 0), serves: [:toilet, :basin, :shower] }
  waste = Drain { at: at(300, 0), serves: [:basin] }
  ends = (at(100, 0), at(180, 0))
  room = Room.new(l_shape(), [], [soil, waste], ends, none)
  expect room.drain_for(:basin, at(290, 0)) == waste.at
  expect room.drain_for(:basin, at(10, 0)) == soil.at
  expect room.drain_for(:toilet, at(290, 0)) == soil.at
  expect Room.new(l_shape(), [], [waste], ends, none) fails BadRoom.no_drain(:toilet)
}
