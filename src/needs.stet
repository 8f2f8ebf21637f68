// What has to fit into the room: the fixtures, the adviser's clear spaces and the chair.
import ./chair { Chair }
import ./room { Kind }

pub type Length = Int where 1 <= it <= 2000

// The width runs along the fixture's wall, and the depth out from it.
pub data Space { width: Length, depth: Length }

pub data Fixture {
  size: Space,
  // How far the middle of its waste outlet is from the wall.
  outlet: Int = 0,
  // The clear space that begins at its front edge.
  front: Space,
  // Whether that space may line up with either side of the fixture, as well as with its middle.
  may_shift: Bool = false,
}

// The resident's own, with their back to a fixture's wall.
pub type Side = left | right

// Only a shower with a step keeps the chair out. The others are level with the floor. The chair
// parks in front of a `level` one, and inside a `roll_in`.
pub type Entry = step | level | roll_in

pub type Thickness = Int where 0 <= it <= 2000

// The fixed panels inside a level shower's sides, as seen by a bather with their back to its wall.
// A side that has none is 0.
pub data Screens { left: Thickness = 0, right: Thickness = 0 }

pub fn Screens.total(self) -> Int { @left + @right }

pub const usual_from_door: Length = 60

pub data Needs {
  chair: Chair,
  toilet: Fixture,
  basin: Fixture,
  shower: Fixture,
  // The clear space that's beside the toilet, and begins at the wall behind it.
  transfer: Space,
  transfer_side: Side,
  // The diameter of a clear circle, which may be anywhere that the chair can get to.
  turning_circle: Length? = none,
  entry: Entry = :step,
  screens: Screens = Screens {},
  // How far a level shower has to be from the doorway, to keep water out of the hall.
  from_door: Length = usual_from_door,
}

pub fn Needs.fixture(self, kind: Kind) -> edit Fixture {
  match kind {
    :toilet => @toilet
    :basin => @basin
    :shower => @shower
  }
}

// Whether this fixture is a shower that the chair can roll over.
pub fn Needs.is_level(self, kind: Kind) -> Bool { kind is :shower and @entry is not :step }
