// Why a circle that `Door.sweeps_circle` lets by has no point in common with the swing.
part of door

proof fn near_hinge(arc: Arc, circle: Circle, speck: Speck) {
  require circle.holds(speck), arc.holds(speck)

  spec across = arc.hinge.x - circle.center.x
  spec up = arc.hinge.y - circle.center.y
  spec reach = circle.diameter + 2 * arc.radius
  claim 4 * (across * across + up * up) < reach * reach

  scale = speck.scale
  triangle_inequality(
    2 * (speck.x - circle.center.x * scale),
    2 * (speck.y - circle.center.y * scale),
    circle.diameter * scale,
    2 * (arc.hinge.x * scale - speck.x),
    2 * (arc.hinge.y * scale - speck.y),
    2 * arc.radius * scale,
  )
}

proof fn arc_holds(door: Door, swing: Swing, speck: Speck) {
  require speck.scale > 0, door.passes_through(swing, speck)
  claim door.arc(swing) is some(arc) and arc.holds(speck)

  (along, out) = door.hinge_offset(swing, speck)
  leaf = door.leaf * speck.scale
  squares_keep_order(along, leaf)
  squares_keep_order(out, leaf)
  (hinge, start) = if swing is :in_left | :out_left {
    (0, 0)
  } else {
    (door.width, door.width - door.leaf)
  }

  (face, back) = if swing.is_inward() { (0, 0) } else { (-1, -1 - door.leaf) }
  (right, ahead) = door.frame.speck_offset(speck)
  speck_in_rect(door.frame, start, back, door.leaf, speck)
  speck_distance(door.frame, hinge, face, speck)
  (across, up) = (right - hinge * speck.scale, ahead - face * speck.scale)
  prove across * across + up * up == along * along + out * out
}

proof fn speck_in_rect(frame: Frame, start: Int, back: Int, side: Int, speck: Speck) {
  spec offset = frame.speck_offset(speck)

  require side > 0
  require start * speck.scale <= offset.0 <= (start + side) * speck.scale
  require back * speck.scale <= offset.1 <= (back + side) * speck.scale

  claim frame.rect(start, back, side, side).holds(speck)

  (x, y) = (frame.origin.x, frame.origin.y)
  rect = frame.rect(start, back, side, side)
  match frame.facing {
    :north => prove rect.left == x + start and rect.right == x + start + side and rect.bottom == y + back and rect.top == y + back + side
    :east => prove rect.left == x + back and rect.right == x + back + side and rect.bottom == y - start - side and rect.top == y - start
    :south => prove rect.left == x - start - side and rect.right == x - start and rect.bottom == y - back - side and rect.top == y - back
    :west => prove rect.left == x - back - side and rect.right == x - back and rect.bottom == y + start and rect.top == y + start + side
  }
}

proof fn speck_distance(frame: Frame, right: Int, ahead: Int, speck: Speck) {
  spec offset = frame.speck_offset(speck)
  spec across = offset.0 - right * speck.scale
  spec up = offset.1 - ahead * speck.scale
  claim speck.distance_squared(frame.point(right, ahead)) == across * across + up * up
}
