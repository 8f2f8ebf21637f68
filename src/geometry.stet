// Shapes on the floor, in whole centimeters. Seen from above, x runs right and y runs up.
import ./proofs/squares { squares_keep_order, unscale }

part proofs/geometry

pub data Point { x: Int, y: Int }

// The distance along lines that are parallel to the axes.
pub fn Point.square_distance_to(self, other: Point) -> Int {
  (@x - other.x).abs() + (@y - other.y).abs()
}

pub data Rect { left: Int, bottom: Int, right: Int, top: Int }

pub fn Rect.between(a: Point, b: Point) -> Rect {
  Rect { left: min(a.x, b.x), bottom: min(a.y, b.y), right: max(a.x, b.x), top: max(a.y, b.y) }
}

pub fn Rect.middle(self) -> Point { Point { x: (@left + @right) / 2, y: (@bottom + @top) / 2 } }

pub fn Rect.is_empty(self) -> Bool { @left >= @right or @bottom >= @top }

// Whether this covers the square centimeter whose lower left corner is (x, y).
pub spec fn Rect.covers(self, x: Int, y: Int) -> Bool {
  @left <= x < @right and @bottom <= y < @top
}

pub spec fn any_covers(rects: [Rect], x: Int, y: Int) -> Bool {
  any rect in rects { rect.covers(x, y) }
}

// Rectangles that only touch don't overlap.
pub fn Rect.overlaps(self, other: Rect) -> Bool {
  claim every x: Int, y: Int {
    if @covers(x, y) and other.covers(x, y) { result }
  }

  @left < other.right and other.left < @right and @bottom < other.top and other.bottom < @top
}

pub fn Rect.contains(self, other: Rect) -> Bool {
  @left <= other.left and other.right <= @right and @bottom <= other.bottom and other.top <= @top
}

// If the two don't overlap, the result's sides have passed each other, and it's empty.
pub fn Rect.intersection(self, other: Rect) -> Rect {
  Rect {
    left: max(@left, other.left),
    bottom: max(@bottom, other.bottom),
    right: min(@right, other.right),
    top: min(@top, other.top),
  }
}

// The floor between two rectangles that don't overlap.
pub fn Rect.gap_to(self, other: Rect) -> Rect {
  Rect { left, bottom, right, top } = @intersection(other)
  Rect.between(Point { x: left, y: bottom }, Point { x: right, y: top })
}

// The smallest rectangle that contains both.
pub fn Rect.hull(self, other: Rect) -> Rect {
  Rect {
    left: min(@left, other.left),
    bottom: min(@bottom, other.bottom),
    right: max(@right, other.right),
    top: max(@top, other.top),
  }
}

// The square of the distance from `point` to the nearest part of the rectangle.
pub fn Rect.distance_squared(self, point: Point) -> Int {
  across = max(0, max(@left - point.x, point.x - @right))
  up = max(0, max(@bottom - point.y, point.y - @top))
  across * across + up * up
}

pub data Circle { center: Point, diameter: Int }

// Whether this covers any of the square centimeter whose lower left corner is (x, y).
pub spec fn Circle.touches(self, x: Int, y: Int) -> Bool {
  across = if x >= @center.x { x - @center.x } else { @center.x - (x + 1) }
  up = if y >= @center.y { y - @center.y } else { @center.y - (y + 1) }
  4 * (across * across + up * up) < @diameter * @diameter
}

// A point that needn't be on a whole centimeter. It's at (x / scale, y / scale).
pub spec data Speck { x: Int, y: Int, scale: Int }

// It's in the speck's own units.
pub spec fn Speck.distance_squared(self, point: Point) -> Int {
  (across, up) = (@x - point.x * @scale, @y - point.y * @scale)
  across * across + up * up
}

pub spec fn Circle.holds(self, speck: Speck) -> Bool {
  diameter = @diameter * speck.scale
  speck.scale > 0 and diameter > 0 and 4 * speck.distance_squared(@center) < diameter * diameter
}

// A speck on the rectangle's edge counts too.
pub spec fn Rect.holds(self, speck: Speck) -> Bool {
  @left * speck.scale <= speck.x <= @right * speck.scale
    and @bottom * speck.scale <= speck.y <= @top * speck.scale
}

spec fn gap(low: Int, high: Int, at: Int) -> Int { max(0, max(low - at, at - high)) }

pub spec fn gap_squared(rect: Rect, point: Point) -> Int {
  (across, up) = (gap(rect.left, rect.right, point.x), gap(rect.bottom, rect.top, point.y))
  across * across + up * up
}

pub fn Circle.overlaps(self, rect: Rect) -> Bool {
  claim result == (4 * gap_squared(rect, @center) < @diameter * @diameter)
  claim every x: Int, y: Int {
    if rect.covers(x, y) and @touches(x, y) { result }
  }

  4 * rect.distance_squared(@center) < @diameter * @diameter
}

// The cases are in counterclockwise order.
pub type Facing = east | north | west | south

// Someone who stands at `origin` and looks toward `facing`. It converts between what's to their
// right or ahead of them and the room's coordinates.
pub data Frame { origin: Point, facing: Facing }

// How far a speck is to the right and ahead, in its own units. Claims use this and `square_offset`
// in place of the functions below, so that a slip in one of those can't change the claims too.
pub spec fn Frame.speck_offset(self, speck: Speck) -> (Int, Int) {
  (east, north) = (speck.x - @origin.x * speck.scale, speck.y - @origin.y * speck.scale)
  match @facing {
    :north => (east, north)
    :east => (-north, east)
    :south => (-east, -north)
    :west => (north, -east)
  }
}

// How many squares to the right and ahead the square centimeter with lower left corner (x, y) is.
// The one that's just to the right of the origin and just ahead of it is (0, 0).
pub spec fn Frame.square_offset(self, x: Int, y: Int) -> (Int, Int) {
  (east, north) = (x - @origin.x, y - @origin.y)
  match @facing {
    :north => (east, north)
    :east => (-1 - north, east)
    :south => (-1 - east, -1 - north)
    :west => (north, -1 - east)
  }
}

pub fn Frame.point(self, right: Int, ahead: Int) -> Point {
  Point { x, y } = @origin
  match @facing {
    :east => Point { x: x + ahead, y: y - right }
    :north => Point { x: x + right, y: y + ahead }
    :west => Point { x: x - ahead, y: y + right }
    :south => Point { x: x - right, y: y - ahead }
  }
}

// Returns how far `point` is to the right, as x, and ahead, as y.
pub fn Frame.local(self, point: Point) -> Point {
  claim @point(result.x, result.y) == point

  x = point.x - @origin.x
  y = point.y - @origin.y
  match @facing {
    :east => Point { x: -y, y: x }
    :north => Point { x, y }
    :west => Point { x: y, y: -x }
    :south => Point { x: -x, y: -y }
  }
}

// The rectangle that starts `right` and `ahead` of the origin, and extends further both ways.
pub fn Frame.rect(self, right: Int, ahead: Int, width: Int, depth: Int) -> Rect {
  Rect.between(@point(right, ahead), @point(right + width, ahead + depth))
}

pub fn Frame.local_rect(self, rect: Rect) -> Rect {
  Rect.between(
    @local(Point { x: rect.left, y: rect.bottom }),
    @local(Point { x: rect.right, y: rect.top }),
  )
}

pub fn Frame.moved_right(self, distance: Int) -> Frame {
  Frame { origin: @point(distance, 0), facing: @facing }
}
