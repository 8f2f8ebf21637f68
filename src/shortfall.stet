// When nothing fits, this finds how much smaller the needs would have to be. Every measurement is
// cut by the same amount, which is made as small as it can be. Then each gets back all that it can.
// A smaller roll-in shower can be harder to enter, so each amount is first tried with that spared.
import ./layout { Layout }
import ./needs { Length, Needs, Space }
import ./pilot { Pilot }
import ./plan { Plan }
import ./removal
import ./room { Kind }
import ./search
import ./survey { Survey }

pub type Part = body(Kind) | chair | transfer | front(Kind) | turning_circle

// A chair's depth is its length, and a circle has only a width.
pub type Axis = width | depth

pub data Measure { part: Part, axis: Axis }

// Those that are hardest to do without come first, and are the first to be given back.
const parts: List<Part> = [
  :body(:toilet),
  :body(:basin),
  :body(:shower),
  :chair,
  :transfer,
  :front(:toilet),
  :front(:basin),
  :front(:shower),
]

const measures: List<Measure> = parts.flat_map(part => Axis.all.map(axis => Measure { part, axis }))
  + [Measure { part: :turning_circle, axis: :width }]

fn Measure.of(self, needs: Needs) -> Length {
  space = match @part {
    :body(kind) => needs.fixture(kind).size
    :chair => Space { width: needs.chair.width, depth: needs.chair.length }
    :transfer => needs.transfer
    :front(kind) => needs.fixture(kind).front
    :turning_circle => return needs.turning_circle else 1  // Without one, there's nothing to cut.
  }

  if @axis is :width { space.width } else { space.depth }
}

fn Measure.set(self, edit needs: Needs, length: Length) {
  match @part {
    :body(kind) => {
      edit fixture = needs.fixture(kind)
      @resize(edit fixture.size, length)
      fixture.outlet = min(fixture.outlet, fixture.size.depth)
    }
    :chair => if @axis is :width { needs.chair.width = length } else { needs.chair.length = length }
    :transfer => @resize(edit needs.transfer, length)
    :front(kind) => @resize(edit needs.fixture(kind).front, length)
    :turning_circle => if needs.turning_circle is not none { needs.turning_circle = length }
  }
}

fn Measure.resize(self, edit space: Space, length: Length) {
  if @axis is :width { space.width = length } else { space.depth = length }
}

// Nothing goes below 1 cm, and that includes the floor between a shower's screens.
fn Measure.least(self, needs: Needs) -> Int {
  if @part is :body(:shower) and @axis is :width { needs.screens.total() + 1 } else { 1 }
}

// `cuts` has the centimeters to take off each of the measures.
fn cut_down(survey: Survey, cuts: [Int]) -> Survey {
  var needs = survey.needs
  for i, measure in measures {
    measure.set(edit needs, max(measure.of(survey.needs) - cuts[i], measure.least(survey.needs)))
  }

  needs.chair.axle = min(needs.chair.axle, needs.chair.length)  // The front is cut first.
  Survey { ..survey, needs }
}

pub data Lack { measure: Measure, asked: Int, available: Int }

pub fn Lack.centimeters(self) -> Int { @asked - @available }

// `plan` meets only the needs that are left after the `lacks`. The largest of them is first, and is
// `worst` centimeters.
pub data Attempt { plan: Plan, worst: Int, lacks: List<Lack> }

// While the question is only whether anything fits, one swing that takes no room will do.
fn with_easiest_swing(survey: Survey) -> Survey {
  swing = survey.swings.first_where(swing => not swing.is_inward()) else return survey
  Survey { ..survey, swings: [swing] }
}

fn layout_after(survey: Survey, cuts: [Int]) -> Layout? {
  smaller = cut_down(survey, cuts)

  // A size that's far too large would otherwise cost a search for each centimeter of it.
  bounds = survey.room.outline.bounds()
  longest = max(bounds.right - bounds.left, bounds.top - bounds.bottom)
  if largest_size(smaller.needs) > longest or smaller.needs.chair.width > survey.room.door.width {
    return none
  }

  search.best_layout(smaller)
}

fn largest_size(needs: Needs) -> Int {
  measures.map(measure => measure.of(needs)).max() else panic("there are measures")
}

// Whether the search finds a layout once this much is cut from every size, or from all but those
// of a roll-in shower.
spec fn is_enough(survey: Survey, cut: Int) -> Bool {
  layout_after(survey, even_cuts(cut)) is not none
    or (survey.needs.entry is :roll_in
      and layout_after(survey, cuts_sparing_shower(cut)) is not none)
}

// This is for a survey that has no plan. It returns none if no cut is enough.
pub fn closest_attempt(survey: Survey) -> Attempt? {
  claim if result is some(attempt) {
    is_enough(with_easiest_swing(survey), attempt.worst)
      and every cut in 1..attempt.worst { not is_enough(with_easiest_swing(survey), cut) }
  }

  claim if result is some(attempt) { removal.is_for_room_of(survey, attempt.plan) }
  claim if result is none {
    every cut in 1..largest_size(survey.needs) { not is_enough(with_easiest_swing(survey), cut) }
  }

  easiest = with_easiest_swing(survey)
  (worst, first_trial) = try least_even_cut(easiest)
  var trial = first_trial
  for i in 0..measures.size {
    // The last size that lacks the worst keeps its cut, so that the list bears that number out.
    others = lacks_after(survey, with_cut(trial.cuts, i, 0))
    if others.any(lack => lack.centimeters() == worst) { trial.give_back(easiest, i) }
  }

  smaller = cut_down(survey, trial.cuts)
  Attempt {
    plan: search.best_plans(smaller, 1).pop() else panic("the trial's layout is a plan"),
    worst,
    lacks: lacks_after(survey, trial.cuts),
  }
}

// Whether a survey with a roll-in shower would have a plan if that were only a level one.
pub fn has_plan_in_front(survey: Survey) -> Bool {
  if survey.needs.entry is not :roll_in { return false }
  level = Survey { ..survey, needs: Needs { ..survey.needs, entry: :level } }
  search.best_layout(with_easiest_swing(level)) is not none
}

fn lacks_after(survey: Survey, cuts: [Int]) -> List<Lack> {
  smaller = cut_down(survey, cuts)
  lacks = measures.map(measure => Lack {
    measure,
    asked: measure.of(survey.needs),
    available: measure.of(smaller.needs),
  })

  lacks.filter(lack => lack.centimeters() > 0).sorted_by(lack => -lack.centimeters())
}

// Each cut is tried in turn, since a larger one can lose a plan. It moves the clear spaces, and the
// places where the chair has to park.
fn least_even_cut(survey: Survey) -> (Int, Trial)? {
  for cut in 1..largest_size(survey.needs) {
    if survey.needs.entry is :roll_in
        and Trial.of(survey, cuts_sparing_shower(cut)) is some(trial) {
      return (cut, trial)
    }

    if Trial.of(survey, even_cuts(cut)) is some(trial) { return (cut, trial) }
  }

  none
}

fn even_cuts(cut: Int) -> List<Int> { List.filled(measures.size, cut) }

fn cuts_sparing_shower(cut: Int) -> List<Int> {
  measures.map(measure => if measure.part is :body(:shower) { 0 } else { cut })
}

fn with_cut(cuts: [Int], index: Int, cut: Int) -> List<Int> {
  var changed = copy cuts
  changed[index] = cut
  changed
}

// A layout that works once these cuts are made.
data Trial { cuts: List<Int>, layout: Layout }

fn Trial.of(survey: Survey, cuts: [Int]) -> Trial? {
  Trial { layout: try layout_after(survey, cuts), cuts: copy cuts }
}

// Gives back all of one cut, or else bisects between none of it and all of it.
fn Trial.give_back(edit self, survey: Survey, index: Int) {
  if @try_cuts(survey, with_cut(@cuts, index, 0)) { return }
  var low = 0, high = @cuts[index]
  while high - low > 1 {
    middle = (low + high) / 2
    if @try_cuts(survey, with_cut(@cuts, index, middle)) { high = middle } else { low = middle }
  }
}

// Switches to these cuts if any layout works with them. The one in hand often does.
fn Trial.try_cuts(edit self, survey: Survey, cuts: [Int]) -> Bool {
  Survey { room, needs, .. } = cut_down(survey, cuts)
  if not (@layout.fits(room, needs) and Pilot.new(room, needs, @layout.swing).has_trip(@layout)) {
    @layout = layout_after(survey, cuts) else return false
  }

  @cuts = copy cuts
  true
}
