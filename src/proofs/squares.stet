// Facts of arithmetic, for the proofs about distances.

pub proof fn squares_keep_order(a: Int, b: Int) {
  require b >= 0
  claim (-b <= a <= b) == (a * a <= b * b)
}

pub proof fn unscale(a: Int, b: Int, scale: Int) {
  require scale > 0, a * scale < b * scale
  claim a < b
}

// A step of less than `r` and then one of at most `s` go less far than `r + s`.
pub proof fn triangle_inequality(a: Int, b: Int, r: Int, c: Int, d: Int, s: Int) {
  require r > 0, s >= 0, a * a + b * b < r * r, c * c + d * d <= s * s
  claim (a + c) * (a + c) + (b + d) * (b + d) < (r + s) * (r + s)

  (dot, cross) = (a * c + b * d, a * d - b * c)
  prove dot * dot + cross * cross == (a * a + b * b) * (c * c + d * d)
  prove (a * a + b * b) * (c * c + d * d) <= (r * r) * (s * s)
  prove dot * dot <= (r * s) * (r * s)
  squares_keep_order(dot, r * s)
}
