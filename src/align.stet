// How the clear space in front of a fixture lines up with it. The space is centered, or flush with
// one side if it may shift. If the two widths differ by an odd number, it can't be centered
// exactly. It's then half a centimeter to the left, unless only the right suits the layout.
import ./needs { Fixture }

// The middle is rounded to a whole centimeter, so the first two agree wherever it's exact.
pub type Align = middle_rounded_left | middle_rounded_right | flush_left | flush_right

pub fn Align.is_flush(self) -> Bool { self is :flush_left | :flush_right }

fn spare_width(fixture: Fixture) -> Int { fixture.size.width - fixture.front.width }

// How far to the right of the fixture's left side the space begins.
pub fn Align.start(self, fixture: Fixture) -> Int {
  spare = spare_width(fixture)
  match self {
    :middle_rounded_left => spare.floor_div(2)
    :middle_rounded_right => spare.ceil_div(2)
    :flush_left => 0
    :flush_right => spare
  }
}

// The ways to center the space, the more welcome first.
fn centerings(fixture: Fixture) -> List<Align> {
  is_exact = spare_width(fixture) % 2 == 0
  if is_exact { [:middle_rounded_left] } else { [:middle_rounded_left, :middle_rounded_right] }
}

// Every way that the space may line up, in groups that the search takes as one choice. With the
// two centerings apart, it would have up to eight times as many families of layouts.
pub fn ways_to_align(fixture: Fixture) -> List<List<Align>> {
  centered = centerings(fixture)
  if fixture.may_shift { [centered, [:flush_left], [:flush_right]] } else { [centered] }
}

// Takes a way that suits a layout, and returns the one to offer. For a centered space, that's the
// first centering that suits. A flush one is centered too, if the widths are within 1 cm.
pub fn Align.preferred(self, fixture: Fixture, suits: fn(Align) -> Bool) -> Align {
  centered = centerings(fixture)
  if not centered.any(other => other.start(fixture) == @start(fixture)) { return self }
  centered.first_where(suits) else panic("the way that was given suits")
}
