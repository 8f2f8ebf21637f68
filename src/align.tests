import ./samples { usual_needs }

// The basin is 50 cm wide.
fn with_front(width: Int) -> Fixture {
  var basin = usual_needs.basin
  basin.front.width = width
  basin
}

test "the middle is rounded only if the widths differ by an odd number" {
  expect Align.all.map(align => align.start(with_front(76))) == [-13, -13, 0, -26]
  expect Align.all.map(align => align.start(with_front(77))) == [-14, -13, 0, -27]
  expect Align.all.map(align => align.start(with_front(47))) == [1, 2, 0, 3]
}

test "a space is half a centimeter to the right only if the left doesn't suit" {
  (align, width) = each((Align.middle_rounded_right, 77), (Align.flush_left, 51))
  expect align.preferred(with_front(width), _ => true) == :middle_rounded_left
  expect align.preferred(with_front(width), other => other is not :middle_rounded_left)
    == :middle_rounded_right
}

test "a flush space that's well off center stays flush" {
  align = each(Align.flush_left, Align.flush_right)
  expect align.preferred(with_front(each(48, 52, 77)), _ => true) == align
}
