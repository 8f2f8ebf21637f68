// Finds the layouts with the least new pipe, by branch and bound. It starts with each fixture
// anywhere along a stretch of wall, and halves the stretches. A family of layouts is dropped as
// soon as all of them must clash or block the chair, so every whole centimeter is covered without
// being tried. If the chair is blocked, only the stretch of a fixture that's at fault is halved.
// Halving the others too would find the same fault at each of their places, which takes minutes in
// a long room.
import ./align { ways_to_align }
import ./layout { Layout }
import ./pilot { Pilot, Stretch }
import ./pipe { Pipe }
import ./placement { Footprint, Placement }
import ./plan { Plan }
import ./removal
import ./room { Kind }
import ./survey { Survey }
import ./verdicts { Verdicts }

// Returns up to `count` plans, with the least new pipe first. No two have all three fixtures on the
// same walls. Of two that need as much pipe, the one with the more welcome swing wins.
pub fn best_plans(survey: Survey, count: Int) -> List<Plan> {
  // Each plan was checked against this room and these needs, and not against easier ones.
  claim every plan in result {
    removal.is_for_room_of(survey, plan) and plan.needs == survey.needs
  }

  claim every plan in result { survey.swings.has(plan.layout.swing) }

  var search = Search.new(survey), plans = List<Plan>()
  while plans.size < count and search.next() is some(layout) {
    plans.push(plan_for(survey, layout))
  }

  plans
}

pub fn best_layout(survey: Survey) -> Layout? {
  var search = Search.new(survey)
  search.next()
}

fn plan_for(survey: Survey, layout: Layout) -> Plan {
  claim removal.is_for_room_of(survey, result) and result.needs == survey.needs
  claim result.layout.swing == layout.swing

  Survey { room, needs, .. } = survey
  trip =
    Pilot.new(room, needs, layout.swing).trip(layout) else panic("the search's layout has no trip")
  cleared = Plan.checked(room, needs, layout, trip, survey.removable)
    else panic("the search's layout failed its check")
  removal.leave_standing(survey, cleared)
}

// Some placements at which a fixture would fit if it were alone. They're at each place in a
// stretch, and line up in the ways that one of `ways_to_align` has.
data Option {
  stretch: Stretch,
  wall: Int,
  core: Footprint,
  // The index of its single placement with the shortest pipe, and that pipe's length.
  cheapest: Int,
  pipe: Int,
  // The indexes of the two options that share out its placements, unless it has only one.
  halves: (Int, Int)?,
}

// The layouts that take one placement from each of three options. `pipe` is the least that any of
// them needs, and `swing` is an index in `Survey.swings`.
data Family { pipe: Int, swing: Int, slack: Int, options: [Int; 3] }

fn comes_first(a: Family, b: Family) -> Bool {
  (a.pipe, a.swing, a.slack) < (b.pipe, b.swing, b.slack)
}

type Search {
  survey: Survey,
  // One for each swing that's tried, in the survey's order.
  pilots: List<Pilot> = [],
  verdicts: Verdicts = Verdicts.new(),
  options: List<Option> = [],
  families: Heap<Family> = Heap(),
  used_walls: Set<[Int; 3]> = Set(),
}

fn Search.new(survey: Survey) -> Search {
  claim result.survey.swings == survey.swings

  var search = Search { survey }
  for index, swing in survey.swings {
    pilot = Pilot.new(survey.room, survey.needs, swing)
    toilets = search.add_options(:toilet, pilot)
    basins = search.add_options(:basin, pilot)
    showers = search.add_options(:shower, pilot)
    search.pilots.push(pilot)
    for toilet in toilets {
      for basin in basins {
        for shower in showers { search.consider(index, [toilet, basin, shower]) }
      }
    }

    // This swing takes none of the room, so no later one could do better.
    if not swing.is_inward() { break }
  }

  search
}

// Adds an option for each longest stretch that suits the fixture, and returns their indexes. It
// returns none of them if the chair couldn't use any, even with no other fixture in the room.
fn Search.add_options(edit self, kind: Kind, pilot: Pilot) -> List<Int> {
  Survey { room, needs, .. } = copy @survey
  var added = List<Int>()
  for index, wall in room.outline.walls() {
    for aligns in ways_to_align(needs.fixture(kind)) {
      var run = List<Int>()

      // The last offset is past the wall's end, so it always ends the run.
      for offset in 0..=wall.length {
        placements = aligns
          .map(align => Placement { frame: wall.frame.moved_right(offset), align })
          .filter(placement => placement.suits(room, needs, kind, pilot.swing))
        if placements.first() is some(placement) and pilot.reaches_if_bare(kind, placement) {
          run.push(@join(placements.map(single => @add_single(kind, single, index))))
        } else if not run.is_empty() {
          added.push(@join(run))
          run.clear()
        }
      }
    }
  }

  // A roll-in shower that's too tight would otherwise be tried at each of its places, with the
  // other fixtures at each of theirs.
  is_roll_in = kind is :shower and needs.entry is :roll_in
  if is_roll_in and not pilot.can_enter_any(added.map(index => @options[index].stretch)) {
    return []
  }

  added
}

fn Search.add_single(edit self, kind: Kind, placement: Placement, wall: Int) -> Int {
  stretch = Stretch { kind, first: placement }
  pipe = Pipe.of(placement, @survey.room, @survey.needs, kind).length()
  @options.push(Option {
    stretch,
    wall,
    core: stretch.core(@survey.needs),
    cheapest: @options.size,
    pipe,
    halves: none,
  })

  @options.size - 1
}

// Makes one option of several that are at one place, or in order along a wall with no gaps.
fn Search.join(edit self, run: [Int]) -> Int {
  if run.size == 1 { return run[0] }
  halves = (@join(run[..run.size / 2]), @join(run[run.size / 2..]))
  (left, right) = (@options[halves.0], @options[halves.1])
  distance = left.stretch.first.frame.origin.square_distance_to(right.stretch.first.frame.origin)
  stretch = Stretch { ..left.stretch, slack: distance + right.stretch.slack }
  cheaper = if left.pipe <= right.pipe { left } else { right }
  @options.push(Option { ..cheaper, stretch, core: left.core.intersection(right.core), halves })
  @options.size - 1
}

fn map_three<T, U>(items: [T; 3], f: fn(T) -> U) -> [U; 3] {
  [f(items[0]), f(items[1]), f(items[2])]
}

const pairs = [(0, 1), (0, 2), (1, 2)]

fn Search.clash(self, a: Int, b: Int) -> Bool { @options[a].core.clashes_with(@options[b].core) }

fn Search.consider(edit self, swing: Int, indexes: [Int; 3]) {
  if pairs.any(((i, j)) => @clash(indexes[i], indexes[j])) { return }

  pipe = indexes.sum(index => @options[index].pipe)
  slack = indexes.sum(index => @options[index].stretch.slack)
  @families.push(Family { pipe, swing, slack, options: indexes }, comes_first)
}

// Returns the layout with the least pipe, of those on walls that no earlier one used.
fn Search.next(edit self) -> Layout? {
  claim @survey.swings == old @survey.swings
  claim if result is some(layout) { @survey.swings.has(layout.swing) }

  while @families.pop(comes_first) is some(family) {
    walls = map_three(family.options, index => @options[index].wall)
    if @used_walls.has(walls) { continue }

    cheapest = map_three(family.options, index => @options[index].cheapest)
    if pairs.first_where(((i, j)) => @clash(cheapest[i], cheapest[j])) is some((i, j)) {
      @split(family, @undecided(family, [i, j])[0])
    } else if not @has_room_to_turn(family.swing, family.options) {
      continue
    } else if not @has_room_to_turn(family.swing, cheapest) {
      @split(family, @undecided(family, [0, 1, 2])[0])
    } else if @blocking_group(family.swing, cheapest) is some(group) {
      if @worth_moving(family, cheapest, group) is some(fixture) { @split(family, fixture) }
    } else {
      @used_walls.add(walls)
      return @layout_of(family.swing, cheapest)
    }
  }

  none
}

// Takes three single placements that work together. The search stops at any way of centering a
// front space that fits, so this is where one is chosen.
fn Search.layout_of(self, swing: Int, indexes: [Int; 3]) -> Layout {
  claim @survey.swings.has(result.swing)

  Survey { room, needs, swings, .. } = @survey
  stretches = map_three(indexes, index => @options[index].stretch)
  [toilet, basin, shower] = map_three(stretches, stretch => stretch.first)
  turning_spot = @pilots[swing].turning_spot(stretches)
  var layout = Layout { swing: swings[swing], toilet, basin, shower, turning_spot }
  for kind in Kind.all {
    (found, fixture) = (layout.placement(kind).align, needs.fixture(kind))
    align = found.preferred(fixture, other => layout.with_align(kind, other).fits(room, needs))
    layout = layout.with_align(kind, align)
  }

  layout
}

// This is far quicker than following the chair, so it's asked first.
fn Search.has_room_to_turn(self, swing: Int, indexes: [Int; 3]) -> Bool {
  @pilots[swing].has_room_to_turn(map_three(indexes, index => @options[index].stretch))
}

const groups: List<List<Int>> = [[0], [1], [2], [0, 1], [0, 2], [1, 2], [0, 1, 2]]

// The fewest of these fixtures that stop the chair, even if the others are left out of the room.
fn Search.blocking_group(edit self, swing: Int, indexes: [Int; 3]) -> List<Int>? {
  for group in groups {
    if @stops_chair(swing, indexes, group) { return group }
  }

  none
}

// Frees the group's fixtures from their cheapest places, one after another, and returns the first
// that might then let the chair by. If none does, no layout in the family has a trip.
fn Search.worth_moving(edit self, family: Family, cheapest: [Int; 3], group: [Int]) -> Int? {
  var indexes = cheapest
  for freed in @undecided(family, group) {
    indexes[freed] = family.options[freed]
    if not @stops_chair(family.swing, indexes, group) { return freed }
  }

  none
}

// Whether the group's fixtures stop the chair wherever in these options they stand.
fn Search.stops_chair(edit self, swing: Int, indexes: [Int; 3], group: [Int]) -> Bool {
  not @verdicts.ask(@pilots[swing], group.map(fixture => @options[indexes[fixture]].stretch))
}

// Those of the fixtures that have more than one placement in the family, with the longest stretch
// first.
fn Search.undecided(self, family: Family, fixtures: [Int]) -> List<Int> {
  var found = fixtures.filter(fixture => @options[family.options[fixture]].halves is not none)
  found.sort_by(fixture => -@options[family.options[fixture]].stretch.slack)
  found
}

// Halves the placements of one of the family's fixtures.
fn Search.split(edit self, family: Family, fixture: Int) {
  (left, right) = @options[family.options[fixture]].halves else panic("the fixture is undecided")
  for half in [left, right] {
    var indexes = family.options
    indexes[fixture] = half
    @consider(family.swing, indexes)
  }
}
