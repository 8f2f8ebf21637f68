// Rooms and needs that several modules' tests use.
import ./chair { Chair }
import ./geometry { Facing, Frame, Point, Rect }
import ./layout { Layout, Placement }
import ./needs { Fixture, Needs, Space }
import ./outline { Outline }
import ./room { Drain, Room }

pub fn at(x: Int, y: Int) -> Point { Point { x, y } }

pub fn rect(left: Int, bottom: Int, right: Int, top: Int) -> Rect {
  Rect { left, bottom, right, top }
}

pub fn placed(x: Int, y: Int, facing: Facing) -> Placement {
  Placement { frame: Frame { origin: at(x, y), facing } }
}

// The door is in the bottom wall, from x = 100 to x = 180. The only drain is in the top wall.
pub fn plain_room(width: Int, depth: Int, obstacles: [Rect] = []) -> Room {
  outline = Outline.new([at(0, 0), at(width, 0), at(width, depth), at(0, depth)])
  drain = Drain { at: at(50, depth), serves: [:toilet, :basin, :shower] }
  Room.new(outline, obstacles, [drain], (at(100, 0), at(180, 0)), none)
}

pub const usual_needs = Needs {
  chair: Chair { width: 66, length: 104, axle: 30 },
  toilet: Fixture { size: Space { width: 40, depth: 70 }, front: Space { width: 80, depth: 80 } },
  basin: Fixture { size: Space { width: 50, depth: 40 }, front: Space { width: 76, depth: 110 } },
  shower: Fixture { size: Space { width: 90, depth: 90 }, front: Space { width: 90, depth: 90 } },
  transfer: Space { width: 80, depth: 120 },
  transfer_side: :left,
}

// This suits the usual needs, in a plain room that's 300 by 300. The toilet and the shower are in
// the top corners, and the basin is on the right wall.
pub const roomy_layout = Layout {
  swing: :out_left,
  toilet: placed(70, 300, :south),
  basin: placed(300, 70, :west),
  shower: placed(300, 300, :south),
}
