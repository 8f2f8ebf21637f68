// Shapes on the floor, in whole centimeters. Seen from above, x runs right and y runs up.

pub data Point { x: Int, y: Int }

// The distance along lines that are parallel to the axes.
pub fn Point.square_distance_to(self, other: Point) -> Int {
  (@x - other.x).abs() + (@y - other.y).abs()
}

pub data Rect { left: Int, bottom: Int, right: Int, top: Int }

pub fn Rect.between(a: Point, b: Point) -> Rect {
  Rect { left: min(a.x, b.x), bottom: min(a.y, b.y), right: max(a.x, b.x), top: max(a.y, b.y) }
}

pub fn Rect.is_empty(self) -> Bool { @left >= @right or @bottom >= @top }

// Whether this covers the square centimeter whose lower left corner is (x, y).
pub spec fn Rect.covers(self, x: Int, y: Int) -> Bool {
  @left <= x < @right and @bottom <= y < @top
}

// Rectangles that only touch don't overlap.
pub fn Rect.overlaps(self, other: Rect) -> Bool {
  claim every x: Int, y: Int {
    if @covers(x, y) and other.covers(x, y) { result }
  }

  @left < other.right and other.left < @right and @bottom < other.top and other.bottom < @top
}

pub fn Rect.contains(self, other: Rect) -> Bool {
  @left <= other.left and other.right <= @right and @bottom <= other.bottom and other.top <= @top
}

// If the two don't overlap, the result's sides have passed each other, and it's empty.
pub fn Rect.intersection(self, other: Rect) -> Rect {
  Rect {
    left: max(@left, other.left),
    bottom: max(@bottom, other.bottom),
    right: min(@right, other.right),
    top: min(@top, other.top),
  }
}

// The smallest rectangle that contains both.
pub fn Rect.hull(self, other: Rect) -> Rect {
  Rect {
    left: min(@left, other.left),
    bottom: min(@bottom, other.bottom),
    right: max(@right, other.right),
    top: max(@top, other.top),
  }
}

// The square of the distance from `point` to the nearest part of the rectangle.
pub fn Rect.distance_squared(self, point: Point) -> Int {
  across = max(0, max(@left - point.x, point.x - @right))
  up = max(0, max(@bottom - point.y, point.y - @top))
  across * across + up * up
}

pub data Circle { center: Point, diameter: Int }

// Whether this covers any of the square centimeter whose lower left corner is (x, y).
pub spec fn Circle.touches(self, x: Int, y: Int) -> Bool {
  across = if x >= @center.x { x - @center.x } else { @center.x - (x + 1) }
  up = if y >= @center.y { y - @center.y } else { @center.y - (y + 1) }
  4 * (across * across + up * up) < @diameter * @diameter
}

pub fn Circle.overlaps(self, rect: Rect) -> Bool {
  claim every x: Int, y: Int {
    if rect.covers(x, y) and @touches(x, y) { result }
  }

  4 * rect.distance_squared(@center) < @diameter * @diameter
}

// The cases are in counterclockwise order.
pub type Facing = east | north | west | south

// Someone who stands at `origin` and looks toward `facing`. It converts between what's to their
// right or ahead of them and the room's coordinates.
pub data Frame { origin: Point, facing: Facing }

pub fn Frame.point(self, right: Int, ahead: Int) -> Point {
  Point { x, y } = @origin
  match @facing {
    :east => Point { x: x + ahead, y: y - right }
    :north => Point { x: x + right, y: y + ahead }
    :west => Point { x: x - ahead, y: y + right }
    :south => Point { x: x - right, y: y - ahead }
  }
}

// Returns how far `point` is to the right, as x, and ahead, as y.
pub fn Frame.local(self, point: Point) -> Point {
  claim @point(result.x, result.y) == point

  x = point.x - @origin.x
  y = point.y - @origin.y
  match @facing {
    :east => Point { x: -y, y: x }
    :north => Point { x, y }
    :west => Point { x: y, y: -x }
    :south => Point { x: -x, y: -y }
  }
}

// The rectangle that starts `right` and `ahead` of the origin, and extends further both ways.
pub fn Frame.rect(self, right: Int, ahead: Int, width: Int, depth: Int) -> Rect {
  Rect.between(@point(right, ahead), @point(right + width, ahead + depth))
}

pub fn Frame.local_rect(self, rect: Rect) -> Rect {
  Rect.between(
    @local(Point { x: rect.left, y: rect.bottom }),
    @local(Point { x: rect.right, y: rect.top }),
  )
}

pub fn Frame.moved_right(self, distance: Int) -> Frame {
  Frame { origin: @point(distance, 0), facing: @facing }
}
