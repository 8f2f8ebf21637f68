// Rooms and needs that several modules' tests use.
import random
import ./chair { Chair }
import ./geometry { Facing, Frame, Point, Rect }
import ./layout { Layout }
import ./needs { Fixture, Needs, Space }
import ./outline { Outline }
import ./placement { Placement }
import ./room { Drain, Room }
import ./survey { Survey }

pub const bungalow: Str = embed "../examples/bungalow.json"
pub const cottage: Str = embed "../examples/cottage.json"

pub fn at(x: Int, y: Int) -> Point { Point { x, y } }

pub fn rect(left: Int, bottom: Int, right: Int, top: Int) -> Rect {
  Rect { left, bottom, right, top }
}

// A quarter turn counterclockwise, around the origin.
pub fn turned(point: Point) -> Point { at(-point.y, point.x) }

pub fn turned_box(box: Rect) -> Rect { rect(-box.top, box.left, -box.bottom, box.right) }

pub fn placed(x: Int, y: Int, facing: Facing) -> Placement {
  Placement { frame: Frame { origin: at(x, y), facing } }
}

// The door is in the bottom wall, from x = 100 to x = 180. The only drain is in the top wall.
pub fn plain_room(width: Int, depth: Int, obstacles: [Rect] = []) -> Room {
  outline = Outline.new([at(0, 0), at(width, 0), at(width, depth), at(0, depth)])
  drain = Drain { at: at(50, depth), serves: [:toilet, :basin, :shower] }
  Room.new(outline, obstacles, [drain], (at(100, 0), at(180, 0)), none)
}

pub const usual_needs = Needs {
  chair: Chair { width: 66, length: 104, axle: 30 },
  toilet: Fixture { size: Space { width: 40, depth: 70 }, front: Space { width: 80, depth: 80 } },
  basin: Fixture { size: Space { width: 50, depth: 40 }, front: Space { width: 76, depth: 110 } },
  shower: Fixture { size: Space { width: 90, depth: 90 }, front: Space { width: 90, depth: 90 } },
  transfer: Space { width: 80, depth: 120 },
  transfer_side: :left,
}

// This suits the usual needs, in a plain room that's 300 by 300. The toilet and the shower are in
// the top corners, and the basin is on the right wall.
pub const roomy_layout = Layout {
  swing: :out_left,
  toilet: placed(70, 300, :south),
  basin: placed(300, 70, :west),
  shower: placed(300, 300, :south),
}

// A random room at about a tenth of the real scale, so that every layout in it can be tried.
pub fn toy_survey(seed: Int) -> Survey {
  var rng = random.new(u64(seed))
  (width, depth) = (24 + rng.below(10), 24 + rng.below(10))
  (cut_x, cut_y) = (width - 3 - rng.below(6), depth - 3 - rng.below(6))
  far_corner: List<Point> = match rng.below(3) {
    0 => [at(width, depth)]
    1 => [at(width, cut_y), at(cut_x, depth)]
    else => [at(width, cut_y), at(cut_x, cut_y), at(cut_x, depth)]
  }

  outline = Outline.new([at(0, depth), at(0, 0), at(width, 0)] + far_corner)
  drains = [
    Drain { at: at(rng.below(width), depth), serves: [:toilet, :basin, :shower] },
    Drain { at: at(width, rng.below(depth)), serves: [:basin, :shower] },
  ]
  post = at(rng.below(width), 11 + rng.below(depth))
  door = rng.below(width - 10)
  needs = Needs {
    chair: Chair { width: 7 + rng.below(4), length: 11 + rng.below(6), axle: rng.below(7) },
    toilet: Fixture {
      size: toy_space(edit rng, 4, 6),
      outlet: 2,
      front: toy_space(edit rng, 7, 5),
    },
    basin: Fixture {
      size: toy_space(edit rng, 5, 3),
      front: toy_space(edit rng, 6, 9),
      may_shift: rng.below(3) == 0,
    },
    shower: Fixture {
      size: toy_space(edit rng, 9, 8),
      outlet: 4,
      front: toy_space(edit rng, 9, 6),
    },
    transfer: toy_space(edit rng, 7, 9),
    transfer_side: if rng.below(2) == 0 { :left } else { :right },
    turning_circle: if seed % 3 == 1 { 14 + seed / 2 } else { none },
  }

  Survey {
    room: Room.new(
      outline,
      [rect(post.x, post.y, post.x + 2, post.y + 2)],
      drains,
      (at(door, 0), at(door + 10, 0)),
      none,
    ),
    needs,
    swings: if rng.below(2) == 0 {
      [:in_left, :in_right]
    } else {
      [:in_right, :out_left, :sliding]
    },
  }
}

fn toy_space(edit rng: random.Rng, width: Int, depth: Int) -> Space {
  Space { width: width + rng.below(3), depth: depth + rng.below(3) }
}
