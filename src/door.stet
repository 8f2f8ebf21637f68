import ./geometry { Circle, Frame, Point, Rect }

// Left and right are those of someone who's in the hall, facing into the room.
pub table Swing | description: Str {
  in_left       | "opens inward, hinged on the left"
  in_right      | "opens inward, hinged on the right"
  out_left      | "opens outward, hinged on the left"
  out_right     | "opens outward, hinged on the right"
  sliding       | "slides"
}

pub fn Swing.is_inward(self) -> Bool { self is :in_left | :in_right }

// The frame is at the left end of the clear opening, and faces into the room.
pub data Door { frame: Frame, width: Int, leaf: Int }

// The quarter of a disc that a door passes over: the part of `square` that's near its hinge.
pub data Arc { hinge: Point, radius: Int, square: Rect }

// Whether the door passes over any of the square centimeter whose lower left corner is (x, y).
pub spec fn Arc.passes_over(self, x: Int, y: Int) -> Bool {
  across = if x >= @hinge.x { x - @hinge.x } else { @hinge.x - (x + 1) }
  up = if y >= @hinge.y { y - @hinge.y } else { @hinge.y - (y + 1) }
  @square.covers(x, y) and across * across + up * up < @radius * @radius
}

pub fn Arc.overlaps(self, rect: Rect) -> Bool {
  claim every x: Int, y: Int {
    if rect.covers(x, y) and @passes_over(x, y) { result }
  }

  rect.overlaps(@square) and rect.distance_squared(@hinge) < @radius * @radius
}

// A circle that overlaps both the square and the whole disc overlaps the quarter that they share.
pub fn Arc.overlaps_circle(self, circle: Circle) -> Bool {
  widened = Circle { ..circle, diameter: circle.diameter + 2 * @radius }
  circle.overlaps(@square) and widened.overlaps(Rect.between(@hinge, @hinge))
}

// Returns none for a sliding door.
pub fn Door.arc(self, swing: Swing) -> Arc? {
  if swing is :sliding { return none }
  (hinge, start) = if swing is :in_left | :out_left { (0, 0) } else { (@width, @width - @leaf) }

  // An outward door hangs on the far side of the wall's solid strip.
  (face, back) = if swing.is_inward() { (0, 0) } else { (-1, -1 - @leaf) }
  Arc {
    hinge: @frame.point(hinge, face),
    radius: @leaf,
    square: @frame.rect(start, back, @leaf, @leaf),
  }
}

pub fn Door.sweeps(self, swing: Swing, rect: Rect) -> Bool {
  @arc(swing) is some(arc) and arc.overlaps(rect)
}

// An inward door stands open at a right angle, just beside the clear opening.
pub fn Door.open_leaf(self, swing: Swing) -> Rect? {
  match swing {
    :in_left => @frame.rect(-1, 0, 1, @leaf)
    :in_right => @frame.rect(@width, 0, 1, @leaf)
    :out_left | :out_right | :sliding => none
  }
}

// The first centimeter of floor inside the opening.
pub fn Door.threshold(self) -> Rect { @frame.rect(0, 0, @width, 1) }
