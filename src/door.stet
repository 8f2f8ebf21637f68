import ./geometry { Circle, Frame, Point, Rect, Speck, shared_speck }
import ./proofs/squares { squares_keep_order, triangle_inequality }

part proofs/door

// Left and right are those of someone who's in the hall, facing into the room.
pub table Swing | description: Str {
  in_left       | "opens inward, hinged on the left"
  in_right      | "opens inward, hinged on the right"
  out_left      | "opens outward, hinged on the left"
  out_right     | "opens outward, hinged on the right"
  sliding       | "slides"
}

pub fn Swing.is_inward(self) -> Bool { self is :in_left | :in_right }

// The frame is at the left end of the clear opening, and faces into the room. `thickness` includes
// the handle, and is none if the survey doesn't give it.
pub data Door { frame: Frame, width: Int, leaf: Int, thickness: Int? = none }
  where 0 < width <= leaf and (thickness else 1) > 0

// Whether the square centimeter whose lower left corner is (x, y) is in line with the opening, and
// this many squares into the room. Row -1 is the doorway itself.
pub spec fn Door.spans(self, x: Int, y: Int, row: Int) -> Bool {
  (right, ahead) = @frame.square_offset(x, y)
  0 <= right < @width and ahead == row
}

// Whether the door passes over any of the square centimeter whose lower left corner is (x, y). This
// and `passes_through` say what a swing is without `Door.arc`, which they're there to check.
pub spec fn Door.passes_over(self, swing: Swing, x: Int, y: Int) -> Bool {
  (right, ahead) = @frame.square_offset(x, y)
  (along, out) = match swing {
    :in_left => (right, ahead)
    :in_right => (@width - 1 - right, ahead)
    :out_left => (right, -2 - ahead)
    :out_right => (@width - 1 - right, -2 - ahead)
    :sliding => return false
  }

  along >= 0 and out >= 0 and along * along + out * out < @leaf * @leaf
}

// Whether the open door stands on the square centimeter whose lower left corner is (x, y).
pub spec fn Door.rests_on(self, swing: Swing, x: Int, y: Int) -> Bool {
  (right, ahead) = @frame.square_offset(x, y)
  beyond_hinge = match swing {
    :in_left => -right
    :in_right => right - @width + 1
    :out_left | :out_right | :sliding => return false
  }

  0 <= ahead < @leaf and 1 <= beyond_hinge <= (@thickness else 1)
}

pub spec fn Door.passes_through(self, swing: Swing, speck: Speck) -> Bool {
  (along, out) = @hinge_offset(swing, speck)
  leaf = @leaf * speck.scale
  swing is not :sliding and along >= 0 and out >= 0 and along * along + out * out <= leaf * leaf
}

// How far a speck is from the hinge, along the shut door and out the way that it opens.
pub spec fn Door.hinge_offset(self, swing: Swing, speck: Speck) -> (Int, Int) {
  (right, ahead) = @frame.speck_offset(speck)
  (
    if swing is :in_left | :out_left { right } else { @width * speck.scale - right },
    if swing is :in_left | :in_right { ahead } else { -speck.scale - ahead },
  )
}

// The quarter of a disc that a door passes over: the part of `square` that's near its hinge.
pub data Arc { hinge: Point, radius: Int, square: Rect }

// Whether the door passes over any of the square centimeter whose lower left corner is (x, y).
pub spec fn Arc.passes_over(self, x: Int, y: Int) -> Bool {
  across = if x >= @hinge.x { x - @hinge.x } else { @hinge.x - (x + 1) }
  up = if y >= @hinge.y { y - @hinge.y } else { @hinge.y - (y + 1) }
  @square.covers(x, y) and across * across + up * up < @radius * @radius
}

pub fn Arc.overlaps(self, rect: Rect) -> Bool {
  claim every x: Int, y: Int {
    if rect.covers(x, y) and @passes_over(x, y) { result }
  }

  rect.overlaps(@square) and rect.distance_squared(@hinge) < @radius * @radius
}

pub spec fn Arc.holds(self, speck: Speck) -> Bool {
  radius = @radius * speck.scale
  @square.holds(speck) and radius >= 0 and speck.distance_squared(@hinge) <= radius * radius
}

// A circle that overlaps both the square and the whole disc overlaps the quarter that they share.
pub fn Arc.overlaps_circle(self, circle: Circle) -> Bool {
  claim every speck: Speck {
    if circle.holds(speck) and @holds(speck) { result }
  } by {
    shared_speck(circle, @square, speck)
    near_hinge(self, circle, speck)
  }

  widened = Circle { ..circle, diameter: circle.diameter + 2 * @radius }
  circle.overlaps(@square) and widened.overlaps(Rect.between(@hinge, @hinge))
}

// Returns none for a sliding door.
pub fn Door.arc(self, swing: Swing) -> Arc? {
  if swing is :sliding { return none }
  (hinge, start) = if swing is :in_left | :out_left { (0, 0) } else { (@width, @width - @leaf) }

  // An outward door hangs on the far side of the wall's solid strip.
  (face, back) = if swing.is_inward() { (0, 0) } else { (-1, -1 - @leaf) }
  Arc {
    hinge: @frame.point(hinge, face),
    radius: @leaf,
    square: @frame.rect(start, back, @leaf, @leaf),
  }
}

pub fn Door.sweeps(self, swing: Swing, rect: Rect) -> Bool {
  claim every x: Int, y: Int {
    if rect.covers(x, y) and @passes_over(swing, x, y) { result }
  }

  @arc(swing) is some(arc) and arc.overlaps(rect)
}

fn Door.sweeps_circle(self, swing: Swing, circle: Circle) -> Bool {
  claim every speck: Speck {
    if circle.holds(speck) and @passes_through(swing, speck) { result }
  } by {
    arc_holds(self, swing, speck)
  }

  @arc(swing) is some(arc) and arc.overlaps_circle(circle)
}

// An inward door stands open at a right angle, just beside the clear opening.
pub fn Door.open_leaf(self, swing: Swing) -> Rect? {
  thickness = @thickness else 1
  match swing {
    :in_left => @frame.rect(-thickness, 0, thickness, @leaf)
    :in_right => @frame.rect(@width, 0, thickness, @leaf)
    :out_left | :out_right | :sliding => none
  }
}

// Whether the door needs any of `rect`, to swing or to stand open.
pub fn Door.takes(self, swing: Swing, rect: Rect) -> Bool {
  claim every x: Int, y: Int {
    if rect.covers(x, y) and (@passes_over(swing, x, y) or @rests_on(swing, x, y)) { result }
  }

  @sweeps(swing, rect) or (@open_leaf(swing) is some(leaf) and leaf.overlaps(rect))
}

pub fn Door.takes_circle(self, swing: Swing, circle: Circle) -> Bool {
  claim every x: Int, y: Int {
    if circle.touches(x, y) and @rests_on(swing, x, y) { result }
  }

  @sweeps_circle(swing, circle) or (@open_leaf(swing) is some(leaf) and circle.overlaps(leaf))
}

// The floor just inside the opening.
pub fn Door.threshold(self, depth: Int = 1) -> Rect { @frame.rect(0, 0, @width, depth) }
