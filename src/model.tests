// The rules for a layout, written again from SPEC.md and NOTES.md. This borrows the program's
// records, but none of its geometry, so that one slip can't be in both. Keep it that way.
import ./door { Swing }
import ./geometry { Circle, Point, Rect }
import ./needs { Side }
import ./room { Kind }
import ./samples { at, rect }
import ./sites { Site }

pub data Edge { from: Point, to: Point }

// A step of 1 cm along an edge that's parallel to an axis.
pub fn Edge.along(self) -> Point { at((@to.x - @from.x).sign(), (@to.y - @from.y).sign()) }

// The room is on the left of each of its walls.
pub fn Edge.inward(self) -> Point { at(-@along().y, @along().x) }

pub fn Edge.length(self) -> Int { (@to.x - @from.x).abs() + (@to.y - @from.y).abs() }

pub fn Edge.point(self, along: Int, inward: Int) -> Point {
  at(
    @from.x + along * @along().x + inward * @inward().x,
    @from.y + along * @along().y + inward * @inward().y,
  )
}

pub fn Edge.box(self, along: Int, inward: Int, width: Int, depth: Int) -> Rect {
  (a, b) = (@point(along, inward), @point(along + width, inward + depth))
  rect(min(a.x, b.x), min(a.y, b.y), max(a.x, b.x), max(a.y, b.y))
}

// Whether the edge passes through the inside of `box`.
fn Edge.cuts(self, box: Rect) -> Bool {
  sides = corners_of(box).map(corner => {
    (@to.x - @from.x) * (corner.y - @from.y) - (@to.y - @from.y) * (corner.x - @from.x)
  })

  min(@from.x, @to.x) < box.right
    and max(@from.x, @to.x) > box.left
    and min(@from.y, @to.y) < box.top
    and max(@from.y, @to.y) > box.bottom
    and sides.any(side => side < 0)
    and sides.any(side => side > 0)
}

pub fn Edge.distance_to(self, point: Point) -> F64 {
  (across, up) = (F64(@to.x - @from.x), F64(@to.y - @from.y))
  (x, y) = (F64(point.x - @from.x), F64(point.y - @from.y))
  part = ((x * across + y * up) / (across * across + up * up)).clamp(0.0, 1.0)
  ((x - part * across).powi(2) + (y - part * up).powi(2)).sqrt()
}

pub fn corners_of(box: Rect) -> List<Point> {
  [
    at(box.left, box.bottom),
    at(box.right, box.bottom),
    at(box.right, box.top),
    at(box.left, box.top),
  ]
}

pub fn edges_of(corners: [Point]) -> List<Edge> {
  List.filled_by(corners.size, i => Edge { from: corners[i], to: corners[(i + 1) % corners.size] })
}

// Someone in the hall who faces into the room has `from` on their left.
pub fn doorway(site: Site) -> Edge { Edge { from: site.door.0, to: site.door.1 } }

// Whether the walls go once around the middle of `box`.
fn is_indoors(site: Site, box: Rect) -> Bool {
  (x, y) = (F64(box.left + box.right) / 2.0, F64(box.bottom + box.top) / 2.0)
  var angle = 0.0
  for Edge { from, to } in edges_of(site.corners) {
    (ax, ay, bx, by) = (F64(from.x) - x, F64(from.y) - y, F64(to.x) - x, F64(to.y) - y)
    angle += (ax * by - ay * bx).atan2(ax * bx + ay * by)
  }

  angle > 6.0
}

pub fn share_floor(a: Rect, b: Rect) -> Bool {
  max(a.left, b.left) < min(a.right, b.right) and max(a.bottom, b.bottom) < min(a.top, b.top)
}

// Returns none unless the door swings over the room's floor.
fn swept_square(site: Site, swing: Swing) -> (Point, Rect)? {
  door = doorway(site)
  match swing {
    :in_left => (door.from, door.box(0, 0, site.leaf, site.leaf))
    :in_right => (door.to, door.box(door.length() - site.leaf, 0, site.leaf, site.leaf))
    :out_left | :out_right | :sliding => none
  }
}

pub fn is_swept(site: Site, swing: Swing, box: Rect) -> Bool {
  (hinge, square) = swept_square(site, swing) else return false
  nearest = at(hinge.x.clamp(box.left, box.right), hinge.y.clamp(box.bottom, box.top))
  share_floor(box, square)
    and (nearest.x - hinge.x).pow(2) + (nearest.y - hinge.y).pow(2) < site.leaf.pow(2)
}

// Where an inward door stands open.
pub fn open_door(site: Site, swing: Swing) -> Rect? {
  (door, thickness) = (doorway(site), site.thickness else 1)
  match swing {
    :in_left => door.box(-thickness, 0, thickness, site.leaf)
    :in_right => door.box(door.length(), 0, thickness, site.leaf)
    :out_left | :out_right | :sliding => none
  }
}

// The obstacles and the open door.
pub fn standing(site: Site, swing: Swing) -> List<Rect> {
  if open_door(site, swing) is some(strip) { site.obstacles + [strip] } else { site.obstacles }
}

pub fn is_free(site: Site, swing: Swing, box: Rect) -> Bool {
  not standing(site, swing).any(obstacle => share_floor(obstacle, box))
    and not is_swept(site, swing, box)
    and not edges_of(site.corners).any(wall => wall.cuts(box))
    and is_indoors(site, box)
}

// How far it is from `center` to the nearest wall, obstacle, fixture or part of the door's swing.
pub fn clearance(site: Site, swing: Swing, bodies: [Rect], center: Point) -> F64 {
  dot = rect(center.x, center.y, center.x + 1, center.y + 1)
  if not is_free(site, swing, dot) or bodies.any(body => share_floor(body, dot)) { return 0.0 }

  var edges = edges_of(site.corners), nearest = F64.infinity()
  for box in standing(site, swing) + bodies { edges.append(edges_of(corners_of(box))) }
  if swept_square(site, swing) is some((hinge, square)) {
    edges.append(
      edges_of(corners_of(square)).filter(edge => hinge == edge.from or hinge == edge.to)
    )
    (x, y) = (center.x - hinge.x, center.y - hinge.y)
    if x * (square.left + square.right - 2 * hinge.x) >= 0
        and y * (square.bottom + square.top - 2 * hinge.y) >= 0 {
      nearest = F64(x * x + y * y).sqrt() - F64(site.leaf)
    }
  }

  for edge in edges { nearest = min(nearest, edge.distance_to(center)) }
  nearest
}

// The allowance is for rounding, so that a circle may touch things.
pub fn has_room_for(site: Site, swing: Swing, bodies: [Rect], circle: Circle) -> Bool {
  2.0 * clearance(site, swing, bodies, circle.center) + 1e-9 >= F64(circle.diameter)
}

// A fixture in its place. `back` runs along its wall, from the left of someone who sits on it.
// Only a level shower has a `floor` or `screens`, and the left one comes first.
pub data Stand {
  wall: Int,
  back: Edge,
  body: Rect,
  front: Rect,
  transfer: Rect?,
  outlet: Point,
  floor: Rect?,
  screens: List<(Side, Rect)>,
}

// What the chair can't roll over.
pub fn Stand.raised(self) -> List<Rect> {
  if @floor is none { [@body] } else { @screens.map(((_, screen)) => screen) }
}

pub fn Stand.boxes(self) -> List<Rect> {
  if @transfer is some(space) { [@body, @front, space] } else { [@body, @front] }
}

pub fn Stand.takes(self, body: Rect) -> Bool {
  share_floor(@body, body)
    or share_floor(@front, body)
    or (@transfer is some(space) and share_floor(space, body))
}

// Twice how far the middle of the front space is to the right of the fixture's.
pub fn Stand.lean(self) -> Int {
  x = @front.left + @front.right - @body.left - @body.right
  y = @front.bottom + @front.top - @body.bottom - @body.top
  x * @back.along().x + y * @back.along().y
}

pub fn get_along(a: Stand, b: Stand) -> Bool { not a.takes(b.body) and not b.takes(a.body) }

// Every place where the fixture could stand if it were the only one.
pub fn stands(site: Site, swing: Swing, kind: Kind) -> List<Stand> {
  needs = site.needs
  fixture = [needs.toilet, needs.basin, needs.shower][Int(kind)]
  (size, front, transfer) = (fixture.size, fixture.front, needs.transfer)
  spare = size.width - front.width
  centered: List<Int> = if spare % 2 == 0 {
    [spare / 2]
  } else {
    [(spare - 1) / 2, (spare + 1) / 2]
  }

  shifts = if fixture.may_shift { centered + [0, spare] } else { centered }
  beside = if needs.transfer_side is :right { size.width } else { -transfer.width }
  (left, right) = (needs.screens.left, needs.screens.right)
  is_level = kind is :shower and needs.entry is not :step
  threshold =
    doorway(site).box(0, 0, doorway(site).length(), if is_level { needs.from_door } else { 1 })

  var found = List<Stand>()
  for index, wall in edges_of(site.corners) {
    if wall.from.x != wall.to.x and wall.from.y != wall.to.y { continue }
    for start in 0..=wall.length() - size.width {
      back = Edge { from: wall.point(start, 0), to: wall.point(start + size.width, 0) }
      screens = [
        (Side.left, back.box(0, 0, left, size.depth)),
        (Side.right, back.box(size.width, 0, -right, size.depth)),
      ].filter(
        ((_, screen)) => is_level and screen.left < screen.right and screen.bottom < screen.top
      )
      for shift in shifts {
        stand = Stand {
          wall: index,
          back,
          body: back.box(0, 0, size.width, size.depth),
          front: back.box(shift, size.depth, front.width, front.depth),
          transfer: if kind is :toilet {
            back.box(beside, 0, transfer.width, transfer.depth)
          } else {
            none
          },
          outlet: back.point(size.width / 2, fixture.outlet),
          floor: if is_level {
            back.box(left, 0, size.width - left - right, size.depth)
          } else {
            none
          },
          screens,
        }

        if share_floor(stand.body, threshold) { continue }
        if stand.boxes().all(box => is_free(site, swing, box)) { found.push(stand) }
      }
    }
  }

  found
}

pub fn pipe_to(stand: Stand, drain: Point) -> Int {
  Edge { from: stand.outlet, to: drain }.length()
}

pub fn least_pipe(site: Site, kind: Kind, stand: Stand) -> Int {
  drains = site.drains.filter(drain => drain.serves.has(kind))
  drains.map(drain => pipe_to(stand, drain.at)).min() else panic("each fixture has a drain")
}
