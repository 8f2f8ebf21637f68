// Remembers what the pilots of one survey have said, since asking them is most of the search's
// work. If some stretches stop the chair, so do any that lie within them. If they might let it by,
// so might any that take them in. The answers are always the ones that the pilot would give.
import ./door { Swing }
import ./geometry { Facing, Point }
import ./pilot { Pilot, Stretch }
import ./room { Kind }

// A kind of fixture, and the line that its back is on. That's `distance` ahead of the origin. The
// chair rolls over clear spaces, so it makes no difference how they line up.
data Track { kind: Kind, facing: Facing, distance: Int }

// The places along a track, counted to the right from the one that's nearest the origin.
data Range { first: Int, last: Int }

fn locate(stretch: Stretch) -> (Track, Range) {
  frame = stretch.first.frame
  Point { x, y } = frame.local(Point { x: 0, y: 0 })
  (
    Track { kind: stretch.kind, facing: frame.facing, distance: -y },
    Range { first: -x, last: -x + stretch.slack },
  )
}

// What two questions must share, for one to settle the other. It has a track for each stretch.
data Topic { swing: Swing, tracks: [Track?; 3] }

fn Topic.of(pilot: Pilot, stretches: [Stretch]) -> Topic {
  var tracks: [Track?; 3] = [none; 3]
  for i, stretch in stretches { tracks[i] = locate(stretch).0 }
  Topic { swing: pilot.swing, tracks }
}

// A range on each of a topic's tracks. Any that's left over is from 0 to 0.
data Question { ranges: [Range; 3] }

fn Question.of(stretches: [Stretch]) -> Question {
  var ranges = [Range { first: 0, last: 0 }; 3]
  for i, stretch in stretches { ranges[i] = locate(stretch).1 }
  Question { ranges }
}

fn Question.takes_in(self, other: Question) -> Bool {
  for i, range in @ranges {
    if other.ranges[i].first < range.first or range.last < other.ranges[i].last { return false }
  }

  true
}

// The verdicts on one topic, but for those that follow from others.
type Record { stopped: List<Question> = [], open: List<Question> = [] }

// Returns none unless the verdict follows from an earlier one.
fn Record.recall(edit self, stretches: [Stretch]) -> Bool? {
  question = Question.of(stretches)
  if promote(edit @stopped, known => known.takes_in(question)) { return false }
  if promote(edit @open, known => question.takes_in(known)) { return true }
  none
}

// Whether any of these passes the test. The search keeps asking much the same, so one that does is
// moved halfway to the front, where it's found sooner.
fn promote(edit questions: [Question], test: fn(Question) -> Bool) -> Bool {
  index = questions.find_where(test) else return false
  questions.swap(index, index / 2)
  true
}

// Asks the pilot, and keeps its verdict.
fn Record.learn(edit self, pilot: Pilot, stretches: [Stretch]) -> Bool {
  question = Question.of(stretches)
  verdict = pilot.may_reach(stretches)
  if verdict {
    @open.retain(known => not known.takes_in(question))
    @open.push(question)
  } else {
    @stopped.retain(known => not question.takes_in(known))
    @stopped.push(question)
  }

  verdict
}

// Moves each end of the stretch outward, to a multiple of `step`.
fn widened(stretch: Stretch, step: Int) -> Stretch {
  before = locate(stretch).1.first.floor_mod(step)
  slack = (before + stretch.slack + 1).round_up(step) - 1
  Stretch { ..stretch, first: stretch.placement(-before), slack }
}

pub type Verdicts { records: Map<Topic, Record> }

pub fn Verdicts.new() -> Verdicts { Verdicts { records: Map() } }

// Returns what `pilot.may_reach(stretches)` would.
pub fn Verdicts.ask(edit self, pilot: Pilot, stretches: [Stretch]) -> Bool {
  edit record = @records.get_or_insert(Topic.of(pilot, stretches), Record {})
  if record.recall(stretches) is some(verdict) { return verdict }
  if record.learn(pilot, stretches) { return true }

  // Something new has stopped the chair. It most likely does so nearby too, where the search goes
  // next, so this finds out how far.
  for step in [2, 4, 8, 16, 32] {
    wider = stretches.map(stretch => widened(stretch, step))
    is_open = record.recall(wider) else record.learn(pilot, wider)
    if is_open { break }
  }

  false
}
