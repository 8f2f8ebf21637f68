part of geometry

// If a circle has a speck in common with a rectangle, it overlaps the rectangle.
pub proof fn shared_speck(circle: Circle, rect: Rect, speck: Speck) {
  require circle.holds(speck), rect.holds(speck)
  claim 4 * gap_squared(rect, circle.center) < circle.diameter * circle.diameter

  (center, scale) = (circle.center, speck.scale)
  across = gap(rect.left, rect.right, center.x)
  up = gap(rect.bottom, rect.top, center.y)
  gap_is_least(rect.left, rect.right, center.x, speck.x, scale)
  gap_is_least(rect.bottom, rect.top, center.y, speck.y, scale)
  unscale(4 * (across * across + up * up), circle.diameter * circle.diameter, scale * scale)
}

proof fn gap_is_least(low: Int, high: Int, at: Int, inside: Int, scale: Int) {
  require scale > 0, low * scale <= inside <= high * scale

  spec least = gap(low, high, at) * scale
  claim least * least <= (inside - at * scale) * (inside - at * scale)

  distance = max(inside - at * scale, at * scale - inside)
  squares_keep_order(least, distance)
}
