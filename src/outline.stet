// The shape of the room, as its walls enclose it.
import ./geometry { Facing, Frame, Point, Rect }

// A wall that's parallel to an axis. The frame is that of someone with their back to its left end.
pub data Wall { frame: Frame, length: Int }

// The corners go counterclockwise, and the walls never cross or touch except where they join.
pub type Outline { pub readonly corners: List<Point> }

pub table BadOutline | message: Str {
  too_few_corners    | "walls: a room needs at least three corners that aren't in a line"
  crosses_itself     | "walls: two walls cross or touch. List the corners in order around the room"
}

// Takes the corners in order around the room, in either direction.
pub fn Outline.new(points: [Point]) -> Outline {
  var corners = true_corners(points)
  if corners.size < 3 { fail BadOutline.too_few_corners }
  if crosses_itself(corners) { fail BadOutline.crosses_itself }
  if sides(corners).sum(((a, b)) => a.x * b.y - b.x * a.y) < 0 { corners.reverse() }
  Outline { corners }
}

// Leaves out repeats, and points along a straight wall, so that a fixture can stand across them.
fn true_corners(points: [Point]) -> List<Point> {
  var distinct = copy points
  distinct.dedup()
  if distinct.size > 1 and distinct.first() == distinct.last() { distinct.pop() }

  var corners = List<Point>()
  for i, point in distinct {
    before = distinct[(i + distinct.size - 1) % distinct.size]
    after = distinct[(i + 1) % distinct.size]
    if not lies_on(point, before, after) { corners.push(point) }
  }

  corners
}

fn sides(corners: [Point]) -> List<(Point, Point)> {
  List.filled_by(corners.size, i => (corners[i], corners[(i + 1) % corners.size]))
}

// Returns 1 if `point` is to the left of the line from `from` to `to`, -1 if it's to the right,
// and 0 if it's on it.
fn side_of(point: Point, from: Point, to: Point) -> Int {
  ((to.x - from.x) * (point.y - from.y) - (to.y - from.y) * (point.x - from.x)).sign()
}

fn lies_on(point: Point, from: Point, to: Point) -> Bool {
  side_of(point, from, to) == 0 and Rect.between(from, to).distance_squared(point) == 0
}

fn crosses_itself(corners: [Point]) -> Bool {
  all_sides = sides(corners)
  for i, (a, b) in all_sides {
    for j, (c, d) in all_sides {
      if j != i and j != (i + 1) % corners.size and lies_on(c, a, b) { return true }
      if side_of(c, a, b) * side_of(d, a, b) < 0 and side_of(a, c, d) * side_of(b, c, d) < 0 {
        return true
      }
    }
  }

  false
}

// Returns none for a slanted side.
fn wall_between(from: Point, to: Point) -> Wall? {
  if from.x != to.x and from.y != to.y { return none }
  facing: Facing = if from.y == to.y {
    if from.x < to.x { :north } else { :south }
  } else {
    if from.y < to.y { :west } else { :east }
  }

  Wall { frame: Frame { origin: from, facing }, length: from.square_distance_to(to) }
}

// The walls that can take a fixture or the door, which are those that aren't slanted.
pub fn Outline.walls(self) -> List<Wall> {
  sides(@corners).filter_map(((from, to)) => wall_between(from, to))
}

// A strip 1 cm thick, just behind the wall's face.
pub fn Wall.solid(self) -> Rect { @frame.rect(0, -1, @length, 1) }

// Whether the wall runs right behind something `width` wide whose back left corner is `frame`.
pub fn Wall.backs(self, frame: Frame, width: Int) -> Bool {
  start = @frame.local(frame.origin)
  frame.facing == @frame.facing and start.y == 0 and 0 <= start.x <= @length - width
}

// Rectangles that nothing can leave the room without crossing.
pub fn Outline.solids(self) -> List<Rect> {
  sides(@corners).flat_map(((from, to)) => {
    if wall_between(from, to) is some(wall) { [wall.solid()] } else { staircase(from, to) }
  })
}

// Covers a slanted wall with steps, which take at most 2 cm of the room.
fn staircase(from: Point, to: Point) -> List<Rect> {
  across = to.x - from.x
  up = to.y - from.y
  count = min(across.abs(), up.abs())
  List.filled_by(count, i => Rect {
    left: from.x + min(across * i, across * (i + 1)).floor_div(count),
    bottom: from.y + min(up * i, up * (i + 1)).floor_div(count),
    right: from.x + max(across * i, across * (i + 1)).ceil_div(count),
    top: from.y + max(up * i, up * (i + 1)).ceil_div(count),
  })
}

// Whether the middle of the square centimeter whose lower left corner is `point` is in the room.
pub fn Outline.surrounds(self, point: Point) -> Bool {
  middle = Point { x: 2 * point.x + 1, y: 2 * point.y + 1 }
  var crossings = 0
  for i, a in @corners {
    b = @corners[(i + 1) % @corners.size]
    if (a.y <= point.y) == (b.y <= point.y) { continue }
    side = side_of(middle, Point { x: 2 * a.x, y: 2 * a.y }, Point { x: 2 * b.x, y: 2 * b.y })
    if (side > 0) == (a.y < b.y) { crossings += 1 }
  }

  crossings % 2 == 1
}

pub fn Outline.bounds(self) -> Rect {
  var bounds = Rect.between(@corners[0], @corners[0])
  for corner in @corners { bounds = bounds.hull(Rect.between(corner, corner)) }
  bounds
}
