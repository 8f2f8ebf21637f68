// The floor and the screens of a level or roll-in shower. Each `frame` is at the shower's back left
// corner, and faces away from its wall.
import ./geometry { Frame, Rect }
import ./needs { Needs, Side }

// Whether the shower has a screen on this side, on the square centimeter at (x, y).
pub spec fn has_screen_at(frame: Frame, needs: Needs, side: Side, x: Int, y: Int) -> Bool {
  (right, ahead) = frame.square_offset(x, y)
  size = needs.shower.size
  0 <= ahead < size.depth and match side {
    :left => 0 <= right < needs.screens.left
    :right => 0 <= size.width - 1 - right < needs.screens.right
  }
}

// Whether that square is part of the shower's floor, which is what its screens leave.
pub spec fn has_floor_at(frame: Frame, needs: Needs, x: Int, y: Int) -> Bool {
  (right, ahead) = frame.square_offset(x, y)
  0 <= right < needs.shower.size.width
    and 0 <= ahead < needs.shower.size.depth
    and not has_screen_at(frame, needs, :left, x, y)
    and not has_screen_at(frame, needs, :right, x, y)
}

// Returns none if the shower has a step.
pub fn wet_floor(frame: Frame, needs: Needs) -> Rect? {
  claim if needs.entry is not :step {
    result is some(floor) and every x: Int, y: Int {
      if has_floor_at(frame, needs, x, y) { floor.covers(x, y) }
    }
  }

  if needs.entry is :step { return none }
  size = needs.shower.size
  frame.rect(needs.screens.left, 0, size.width - needs.screens.total(), size.depth)
}

// Returns none if the shower has no screen on that side.
pub fn screen(frame: Frame, needs: Needs, side: Side) -> Rect? {
  claim every x: Int, y: Int {
    has_screen_at(frame, needs, side, x, y) == (result is some(panel) and panel.covers(x, y))
  }

  size = needs.shower.size
  (start, thickness) = match side {
    :left => (0, needs.screens.left)
    :right => (size.width - needs.screens.right, needs.screens.right)
  }

  if thickness == 0 { none } else { frame.rect(start, 0, thickness, size.depth) }
}

pub fn screens(frame: Frame, needs: Needs) -> List<Rect> {
  Side.all.filter_map(side => screen(frame, needs, side))
}
