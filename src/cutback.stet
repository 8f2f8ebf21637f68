// The sizes in a survey that a closest attempt may cut, and what's left of them after a cut.
import ./needs { Length, Needs, Space }
import ./room { Kind }
import ./survey { Survey }

pub type Part = body(Kind) | chair | transfer | front(Kind) | turning_circle

// A chair's depth is its length, and a circle has only a width.
pub type Axis = width | depth

pub data Measure { part: Part, axis: Axis }

// Those that are hardest to do without come first, and are the first to be given back.
const parts: List<Part> = [
  :body(:toilet),
  :body(:basin),
  :body(:shower),
  :chair,
  :transfer,
  :front(:toilet),
  :front(:basin),
  :front(:shower),
]

pub const measures: List<Measure> =
  parts.flat_map(both_ways) + [Measure { part: :turning_circle, axis: :width }]

fn both_ways(part: Part) -> List<Measure> { Axis.all.map(axis => Measure { part, axis }) }

pub fn largest_size(needs: Needs) -> Int {
  measures.map(measure => measure.of(needs)).max() else panic("there are measures")
}

fn Measure.of(self, needs: Needs) -> Length {
  space = match @part {
    :body(kind) => needs.fixture(kind).size
    :chair => Space { width: needs.chair.width, depth: needs.chair.length }
    :transfer => needs.transfer
    :front(kind) => needs.fixture(kind).front
    :turning_circle => return needs.turning_circle else 1  // Without one, there's nothing to cut.
  }

  if @axis is :width { space.width } else { space.depth }
}

pub fn Measure.set(self, edit needs: Needs, length: Length) {
  match @part {
    :body(kind) => {
      edit fixture = needs.fixture(kind)
      @resize(edit fixture.size, length)
      fixture.outlet = min(fixture.outlet, fixture.size.depth)
    }
    :chair => if @axis is :width { needs.chair.width = length } else { needs.chair.length = length }
    :transfer => @resize(edit needs.transfer, length)
    :front(kind) => @resize(edit needs.fixture(kind).front, length)
    :turning_circle => if needs.turning_circle is not none { needs.turning_circle = length }
  }
}

fn Measure.resize(self, edit space: Space, length: Length) {
  if @axis is :width { space.width = length } else { space.depth = length }
}

// Nothing goes below 1 cm, and that includes the floor between a shower's screens.
fn Measure.least(self, needs: Needs) -> Int {
  if @part is :body(:shower) and @axis is :width { needs.screens.total() + 1 } else { 1 }
}

pub data Lack { measure: Measure, asked: Int, available: Int }

pub fn Lack.centimeters(self) -> Int { @asked - @available }

// A survey, and the centimeters to take off each of its measures.
pub type Cutback { survey: read Survey, cuts: Map<Measure, Int> }

pub fn Cutback.even(survey: Survey, cut: Int) -> Cutback {
  Cutback { survey, cuts: Map.of(measures, measure => (measure, cut)) }
}

// The same, but the shower keeps its size.
pub fn Cutback.sparing_shower(survey: Survey, cut: Int) -> Cutback {
  cuts =
    Map.of(measures, measure => (measure, if measure.part is :body(:shower) { 0 } else { cut }))
  Cutback { survey, cuts }
}

pub fn Cutback.cut(self, measure: Measure) -> Int {
  @cuts.get(measure) else panic("each measure has a cut")
}

pub fn Cutback.set_cut(edit self, measure: Measure, cut: Int) { @cuts[measure] = cut }

pub fn Cutback.with_cut(self, measure: Measure, cut: Int) -> Cutback {
  var changed = self
  changed.set_cut(measure, cut)
  changed
}

// The needs that are left after the cuts.
pub fn Cutback.needs(self) -> Needs {
  asked = @survey.needs
  var needs = asked
  for measure, cut in @cuts {
    measure.set(edit needs, max(measure.of(asked) - cut, measure.least(asked)))
  }

  needs.chair.axle = min(needs.chair.axle, needs.chair.length)  // The front is cut first.
  needs
}

// The survey with those needs.
pub fn Cutback.smaller(self) -> Survey { Survey { ..@survey, needs: @needs() } }

// The measures that end up smaller than was asked, with the largest lack first.
pub fn Cutback.lacks(self) -> List<Lack> {
  left = @needs()
  lacks = measures.map(measure => Lack {
    measure,
    asked: measure.of(@survey.needs),
    available: measure.of(left),
  })

  lacks.filter(lack => lack.centimeters() > 0).sorted_by(lack => -lack.centimeters())
}
