// When nothing fits, this finds how much smaller the needs would have to be. Every measurement is
// cut by the same amount, which is made as small as it can be. Then each gets back all that it can.
// A smaller roll-in shower can be harder to enter, so each amount is first tried with that spared.
import ./cutback { Cutback, Lack, Measure, largest_size, measures }
import ./layout { Layout }
import ./needs { Needs }
import ./pilot { Pilot }
import ./plan { Plan }
import ./removal
import ./search
import ./survey { Survey }

// `plan` meets only the needs that are left after the `lacks`. The largest of them is first, and is
// `worst` centimeters.
pub data Attempt { plan: Plan, worst: Int, lacks: List<Lack> }

// All that further searches find out about a survey that has no plan.
pub data Shortfall { closest: Attempt?, has_plan_in_front: Bool }

pub fn investigate(survey: Survey) -> Shortfall {
  claim if result.closest is some(attempt) { removal.is_for_room_of(survey, attempt.plan) }

  Shortfall { closest: closest_attempt(survey), has_plan_in_front: has_plan_in_front(survey) }
}

// Whether a survey with a roll-in shower would have a plan if that were only a level one.
fn has_plan_in_front(survey: Survey) -> Bool {
  if survey.needs.entry is not :roll_in { return false }
  level = Survey { ..survey, needs: Needs { ..survey.needs, entry: :level } }
  search.best_layout(with_easiest_swing(level)) is not none
}

// While the question is only whether anything fits, one swing that takes no room will do.
fn with_easiest_swing(survey: Survey) -> Survey {
  swing = survey.swings.first_where(swing => not swing.is_inward()) else return survey
  Survey { ..survey, swings: [swing] }
}

// Whether the search finds a layout once this much is cut from every size, or from all but those
// of a roll-in shower.
spec fn is_enough(survey: Survey, cut: Int) -> Bool {
  layout_after(Cutback.even(survey, cut)) is not none
    or (survey.needs.entry is :roll_in
      and layout_after(Cutback.sparing_shower(survey, cut)) is not none)
}

// This is for a survey that has no plan. It returns none if no cut is enough.
pub fn closest_attempt(survey: Survey) -> Attempt? {
  claim if result is some(attempt) {
    is_enough(with_easiest_swing(survey), attempt.worst)
      and every cut in 1..attempt.worst { not is_enough(with_easiest_swing(survey), cut) }
  }

  claim if result is some(attempt) { removal.is_for_room_of(survey, attempt.plan) }
  claim if result is none {
    every cut in 1..largest_size(survey.needs) { not is_enough(with_easiest_swing(survey), cut) }
  }

  easiest = with_easiest_swing(survey)
  (worst, first_trial) = try least_even_cut(easiest)
  var trial = first_trial
  for measure in measures {
    // The last size that lacks the worst keeps its cut, so that the list bears that number out.
    others = trial.cutback.with_cut(measure, 0).lacks()
    if others.any(lack => lack.centimeters() == worst) { trial.give_back(measure) }
  }

  // The attempt that's shown may have any of the survey's swings.
  smaller = Survey { ..survey, needs: trial.cutback.needs() }
  Attempt {
    plan: search.best_plans(smaller, 1).pop() else panic("the trial's layout is a plan"),
    worst,
    lacks: trial.cutback.lacks(),
  }
}

// Each cut is tried in turn, since a larger one can lose a plan. It moves the clear spaces, and the
// places where the chair has to park.
fn least_even_cut(survey: Survey) -> (Int, Trial)? {
  for cut in 1..largest_size(survey.needs) {
    if survey.needs.entry is :roll_in
        and Trial.of(Cutback.sparing_shower(survey, cut)) is some(trial) {
      return (cut, trial)
    }

    if Trial.of(Cutback.even(survey, cut)) is some(trial) { return (cut, trial) }
  }

  none
}

fn layout_after(cutback: Cutback) -> Layout? {
  smaller = cutback.smaller()

  // A size that's far too large would otherwise cost a search for each centimeter of it.
  bounds = smaller.room.outline.bounds()
  longest = max(bounds.right - bounds.left, bounds.top - bounds.bottom)
  if largest_size(smaller.needs) > longest or smaller.needs.chair.width > smaller.room.door.width {
    return none
  }

  search.best_layout(smaller)
}

// A layout that works once these cuts are made.
data Trial { cutback: Cutback, layout: Layout }

fn Trial.of(take cutback: Cutback) -> Trial? {
  Trial { layout: try layout_after(cutback), cutback }
}

// Gives back all of one measure's cut, or else bisects between none of it and all of it.
fn Trial.give_back(edit self, measure: Measure) {
  if @try_cut(measure, 0) { return }
  var low = 0, high = @cutback.cut(measure)
  while high - low > 1 {
    middle = (low + high) / 2
    if @try_cut(measure, middle) { high = middle } else { low = middle }
  }
}

// Switches to this cut if any layout works with it. The one in hand often does.
fn Trial.try_cut(edit self, measure: Measure, cut: Int) -> Bool {
  changed = @cutback.with_cut(measure, cut)
  Survey { room, needs, .. } = changed.smaller()
  if not (@layout.fits(room, needs) and Pilot.new(room, needs, @layout.swing).has_trip(@layout)) {
    @layout = layout_after(changed) else return false
  }

  @cutback.set_cut(measure, cut)
  true
}
