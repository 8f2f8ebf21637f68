// What's already there, and stays: the walls, the door, the drains and other obstacles.
import ./door { Door, Swing }
import ./geometry { Circle, Frame, Point, Rect, any_covers }
import ./outline { Outline }

pub type Kind = toilet | basin | shower

pub data Drain { at: Point, serves: List<Kind> }

pub type Room {
  pub readonly outline: Outline,
  pub readonly obstacles: List<Rect>,
  pub readonly drains: List<Drain>,
  pub readonly door: Door,
  // The walls, with the door shut, and the obstacles.
  pub readonly solids: List<Rect>,
  // The same, with a gap for the doorway.
  pub readonly open_solids: List<Rect>,
}
  claim @solids == @outline.solids() + @obstacles
  claim every obstacle in @obstacles { @open_solids.has(obstacle) }

  // Opening the door takes nothing out of the walls but the doorway.
  claim every x: Int, y: Int {
    if any_covers(@solids, x, y) and not @door.spans(x, y, -1) { any_covers(@open_solids, x, y) }
  }

pub type BadRoom = door_off_wall | short_leaf | no_drain(Kind)

pub fn BadRoom.message(self) -> Text {
  match self {
    :door_off_wall => "door: its ends must be two points on one wall, which can't be a slanted one"
    :short_leaf => "door.leaf: must be at least as wide as the opening"
    :no_drain(kind) => "drains: none of them serves the {kind.name}"
  }
}

// The door's leaf is as wide as its opening, unless it's given.
pub fn Room.new(
  outline: Outline,
  obstacles: [Rect],
  drains: [Drain],
  door_ends: (Point, Point),
  leaf: Int?,
  thickness: Int? = none,
) -> Room {
  claim if succeeds {
    result.door.thickness == thickness and result.obstacles == obstacles
  }

  for kind in Kind.all {
    if not drains.any(drain => drain.serves.has(kind)) { fail BadRoom.no_drain(kind) }
  }

  (frame, width) = find_opening(outline, door_ends.0, door_ends.1) else fail BadRoom.door_off_wall
  if (leaf else width) < width { fail BadRoom.short_leaf }
  door = Door { frame, width, leaf: leaf else width, thickness }

  walls = outline.solids()
  Room {
    outline,
    obstacles: copy obstacles,
    drains: copy drains,
    door,
    solids: walls + obstacles,
    open_solids: walls.flat_map(wall => without_doorway(wall, door)) + obstacles,
  }
}

// The same room, with these obstacles in it too.
pub fn Room.with_obstacles(self, more: [Rect]) -> Room {
  Room {
    ..self,
    obstacles: @obstacles + more,
    solids: @solids + more,
    open_solids: @open_solids + more,
  }
}

fn find_opening(outline: Outline, from: Point, to: Point) -> (Frame, Int)? {
  for wall in outline.walls() {
    span = wall.frame.local_rect(Rect.between(from, to))
    if span.bottom == 0 and span.top == 0 and 0 <= span.left < span.right <= wall.length {
      return (wall.frame.moved_right(span.left), span.right - span.left)
    }
  }

  none
}

fn without_doorway(wall: Rect, door: Door) -> List<Rect> {
  claim every x: Int, y: Int {
    if wall.covers(x, y) and not door.spans(x, y, -1) { any_covers(result, x, y) }
  }

  gap = door.frame.rect(0, -1, door.width, 1)
  if not wall.contains(gap) { return [wall] }
  [
    Rect { ..wall, right: gap.left },
    Rect { ..wall, left: gap.right },
    Rect { ..gap, bottom: wall.bottom, top: gap.bottom },
    Rect { ..gap, bottom: gap.top, top: wall.top },
  ].filter(piece => not piece.is_empty())
}

// Whether `rect` is inside the room, and clear of its walls and obstacles.
pub fn Room.has_free(self, rect: Rect) -> Bool {
  @solids.all(solid => not solid.overlaps(rect))
    and @outline.surrounds(Point { x: rect.left, y: rect.bottom })
}

// The same for a circle, which also has to be clear of the door.
pub fn Room.has_free_circle(self, circle: Circle, swing: Swing) -> Bool {
  @solids.all(solid => not circle.overlaps(solid))
    and not @door.takes_circle(swing, circle)
    and @outline.surrounds(circle.center)
}

// Whether the door can open this way without hitting a wall or an obstacle. Unless its thickness
// was given, one of those may be flush with the opening.
pub fn Room.allows(self, swing: Swing) -> Bool {
  if @door.thickness is not none and @door.open_leaf(swing) is some(leaf) {
    if @solids.any(solid => solid.overlaps(leaf)) { return false }
  }

  @open_solids.all(solid => not @door.sweeps(swing, solid))
}

// Returns the nearest drain that can take this kind of fixture.
pub fn Room.drain_for(self, kind: Kind, outlet: Point) -> Point {
  claim any drain in @drains { drain.serves.has(kind) and drain.at == result }
  claim every drain in @drains {
    if drain.serves.has(kind) {
      outlet.square_distance_to(result) <= outlet.square_distance_to(drain.at)
    }
  }

  suitable = @drains.filter(drain => drain.serves.has(kind))
  nearest = suitable.min_by(drain => outlet.square_distance_to(drain.at))
    else panic("Room.new checks that each fixture has a drain")
  nearest.at
}
