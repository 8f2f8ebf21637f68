// The terms in which claims say how rectangles lie. None of the program's code uses them, so a slip
// in its geometry can't change the claims too.
import ./geometry { Facing, Point, Rect }
import ./needs { Side }
import ./outline { Wall }

// Whether `space` is right next to `body`, on this side of someone who looks toward `facing`, and
// begins at their back. It's spelled out for each facing, so that it doesn't depend on Frame.
pub spec fn is_beside(space: Rect, body: Rect, facing: Facing, side: Side) -> Bool {
  match (facing, side) {
    (:north, :left) => space.right == body.left and space.bottom == body.bottom
    (:north, :right) => space.left == body.right and space.bottom == body.bottom
    (:south, :left) => space.left == body.right and space.top == body.top
    (:south, :right) => space.right == body.left and space.top == body.top
    (:east, :left) => space.bottom == body.top and space.left == body.left
    (:east, :right) => space.top == body.bottom and space.left == body.left
    (:west, :left) => space.top == body.bottom and space.right == body.right
    (:west, :right) => space.bottom == body.top and space.right == body.right
  }
}

// How far beyond the front of `body` the nearest side of `space` is.
pub spec fn gap_in_front(space: Rect, body: Rect, facing: Facing) -> Int {
  match facing {
    :north => space.bottom - body.top
    :south => body.bottom - space.top
    :east => space.left - body.right
    :west => body.left - space.right
  }
}

// How far `space` sticks out past each side of `body`.
pub spec fn overhangs(space: Rect, body: Rect, facing: Facing) -> (Int, Int) {
  if facing is :north | :south {
    (body.left - space.left, space.right - body.right)
  } else {
    (body.bottom - space.bottom, space.top - body.top)
  }
}

// Whether `space` begins at the front of `body`, and is centered on it to half a centimeter or,
// if it may shift, lines up with one of its sides.
pub spec fn is_in_front(space: Rect, body: Rect, facing: Facing, may_shift: Bool) -> Bool {
  (one, other) = overhangs(space, body, facing)
  gap_in_front(space, body, facing) == 0
    and (-1 <= one - other <= 1 or (may_shift and (one == 0 or other == 0)))
}

// Whether all of the back of `body`, which looks toward `facing`, is against the wall.
pub spec fn is_against(body: Rect, facing: Facing, wall: Wall) -> Bool {
  Point { x, y } = wall.frame.origin
  facing == wall.frame.facing and match facing {
    :north => body.bottom == y and x <= body.left and body.right <= x + wall.length
    :south => body.top == y and x - wall.length <= body.left and body.right <= x
    :east => body.left == x and y - wall.length <= body.bottom and body.top <= y
    :west => body.right == x and y <= body.bottom and body.top <= y + wall.length
  }
}

// The width is across the way that it faces.
pub spec fn has_size(rect: Rect, facing: Facing, width: Int, depth: Int) -> Bool {
  (across, up) = (rect.right - rect.left, rect.top - rect.bottom)
  if facing is :north | :south {
    across == width and up == depth
  } else {
    across == depth and up == width
  }
}

// Whether `point` is this far behind the front of `body`, and centered on it to half a centimeter.
pub spec fn is_outlet_of(body: Rect, facing: Facing, point: Point, behind_front: Int) -> Bool {
  dot = Rect { left: point.x, bottom: point.y, right: point.x, top: point.y }
  (one, other) = overhangs(dot, body, facing)
  gap_in_front(dot, body, facing) == -behind_front and -1 <= one - other <= 1
}
