// Remembers what a pilot has said, and works out what follows. If some stretches stop the chair, so
// do any that lie within them. If they might let it by, so might any that take them in. The answers
// are always the ones that the pilot would give.
import ./geometry { Facing, Point }
import ./pilot { Pilot, Stretch }
import ./room { Kind }

// A kind of fixture, and the line that its back is on. That's `distance` ahead of the origin. The
// chair rolls over clear spaces, so it makes no difference how they line up.
data Track { kind: Kind, facing: Facing, distance: Int }

// The places along a track, counted to the right from the one that's nearest the origin.
data Range { first: Int, last: Int }

fn locate(stretch: Stretch) -> (Track, Range) {
  frame = stretch.first.frame
  Point { x, y } = frame.local(Point { x: 0, y: 0 })
  (
    Track { kind: stretch.kind, facing: frame.facing, distance: -y },
    Range { first: -x, last: -x + stretch.slack },
  )
}

// A range for each kind of fixture. It's from 0 to 0 for one that's left out of the room.
data Question { ranges: [Range; 3] }

fn Question.of(stretches: [Stretch]) -> Question {
  var ranges = [Range { first: 0, last: 0 }; 3]
  for stretch in stretches { ranges[Int(stretch.kind)] = locate(stretch).1 }
  Question { ranges }
}

fn Question.takes_in(self, other: Question) -> Bool {
  for i, range in @ranges {
    if other.ranges[i].first < range.first or range.last < other.ranges[i].last { return false }
  }

  true
}

// The verdicts for one choice of tracks, but for those that follow from others.
type Record { stopped: List<Question> = [], open: List<Question> = [] }

fn Record.may_reach(edit self, pilot: Pilot, stretches: [Stretch]) -> Bool {
  question = Question.of(stretches)
  if @stopped.any(known => known.takes_in(question)) { return false }
  if @open.any(known => question.takes_in(known)) { return true }

  verdict = pilot.may_reach(stretches)
  if verdict {
    @open.retain(known => not known.takes_in(question))
    @open.push(question)
  } else {
    @stopped.retain(known => not question.takes_in(known))
    @stopped.push(question)
  }

  verdict
}

// Moves each end of the stretch outward, to a multiple of `step`.
fn widened(stretch: Stretch, step: Int) -> Stretch {
  before = locate(stretch).1.first.floor_mod(step)
  slack = (before + stretch.slack + 1).round_up(step) - 1
  Stretch { ..stretch, first: stretch.placement(-before), slack }
}

pub type Verdicts { pub readonly pilot: Pilot, records: Map<List<Track>, Record> }

pub fn Verdicts.new(take pilot: Pilot) -> Verdicts { Verdicts { pilot, records: Map() } }

pub fn Verdicts.may_reach(edit self, stretches: [Stretch]) -> Bool {
  edit record = @records.get_or_insert(stretches.map(stretch => locate(stretch).0), Record {})
  question = Question.of(stretches)
  if record.stopped.any(known => known.takes_in(question)) { return false }
  if record.may_reach(@pilot, stretches) { return true }

  // Whatever has just stopped the chair most likely does so nearby too, where the search goes next.
  for step in [2, 4, 8, 16, 32] {
    if record.may_reach(@pilot, stretches.map(stretch => widened(stretch, step))) { break }
  }

  false
}
