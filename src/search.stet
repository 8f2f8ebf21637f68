// Finds the layouts with the least new pipe, by branch and bound. It starts with each fixture
// anywhere along a stretch of wall, and halves the stretches. A family of layouts is dropped as
// soon as all of them must clash or block the chair, so every whole centimeter is covered without
// being tried.
import ./door { Swing }
import ./layout { Align, Footprint, Layout, Placement }
import ./pilot { Pilot, Stretch }
import ./plan { Plan }
import ./room { Kind }
import ./survey { Survey }

// Returns up to `count` plans, with the least new pipe first. No two have all three fixtures on the
// same walls. Of two that need as much pipe, the one with the more welcome swing wins.
pub fn best_plans(survey: Survey, count: Int) -> List<Plan> {
  // Each plan was checked against this room and these needs, and not against easier ones.
  claim every plan in result { plan.room == survey.room and plan.needs == survey.needs }

  var search = Search.new(survey), plans = List<Plan>()
  while plans.size < count and search.next() is some(layout) {
    plans.push(plan_for(survey, layout))
  }

  plans
}

pub fn best_layout(survey: Survey) -> Layout? {
  var search = Search.new(survey)
  search.next()
}

fn plan_for(survey: Survey, layout: Layout) -> Plan {
  Survey { room, needs, .. } = survey
  trip =
    Pilot.new(room, needs, layout.swing).trip(layout) else panic("the search's layout has no trip")
  Plan.checked(room, needs, layout, trip) else panic("the search's layout failed its check")
}

// A stretch in which the fixture would fit anywhere if it were alone.
data Option {
  stretch: Stretch,
  wall: Int,
  core: Footprint,
  // Its placement with the shortest pipe, and that pipe's length.
  cheapest: Placement,
  pipe: Int,
  // Indexes in `Search.options`. It's none if the stretch is one placement.
  halves: (Int, Int)?,
}

// The layouts that take one placement from each of three options. `pipe` is the least that any of
// them needs, and `swing` is an index in `Survey.swings`.
data Family { pipe: Int, swing: Int, slack: Int, options: [Int; 3] }

fn comes_first(a: Family, b: Family) -> Bool {
  (a.pipe, a.swing, a.slack) < (b.pipe, b.swing, b.slack)
}

type Search {
  survey: Survey,
  pilots: List<Pilot> = [],
  options: List<Option> = [],
  families: Heap<Family> = Heap(),
  used_walls: Set<[Int; 3]> = Set(),
}

fn Search.new(survey: Survey) -> Search {
  var search = Search { survey }
  for index, swing in survey.swings {
    pilot = Pilot.new(survey.room, survey.needs, swing)
    toilets = search.add_options(:toilet, swing, pilot)
    basins = search.add_options(:basin, swing, pilot)
    showers = search.add_options(:shower, swing, pilot)
    search.pilots.push(pilot)
    for toilet in toilets {
      for basin in basins {
        for shower in showers { search.consider(index, [toilet, basin, shower]) }
      }
    }

    // This swing takes none of the room, so no later one could do better.
    if not swing.is_inward() { break }
  }

  search
}

// Adds an option for each longest stretch that suits the fixture, and returns their indexes.
fn Search.add_options(edit self, kind: Kind, swing: Swing, pilot: Pilot) -> List<Int> {
  Survey { room, needs, .. } = copy @survey
  aligns: List<Align> = if needs.fixture(kind).may_shift { Align.all } else { [:middle] }
  var added = List<Int>()
  for index, wall in room.outline.walls() {
    for align in aligns {
      var run = List<Int>()

      // The last offset is past the wall's end, so it always ends the run.
      for offset in 0..=wall.length {
        placement = Placement { frame: wall.frame.moved_right(offset), align }
        if placement.suits(room, needs, kind, swing) and pilot.reaches_if_bare(kind, placement) {
          run.push(@add_single(kind, placement, index))
        } else if not run.is_empty() {
          added.push(@join(run))
          run.clear()
        }
      }
    }
  }

  added
}

fn Search.add_single(edit self, kind: Kind, placement: Placement, wall: Int) -> Int {
  stretch = Stretch { kind, first: placement }
  pipe = placement.pipe(@survey.room, @survey.needs, kind).length()
  @options.push(Option {
    stretch,
    wall,
    core: stretch.core(@survey.needs),
    cheapest: placement,
    pipe,
    halves: none,
  })

  @options.size - 1
}

// Makes one option of single placements that are next to each other.
fn Search.join(edit self, run: [Int]) -> Int {
  if run.size == 1 { return run[0] }
  halves = (@join(run[..run.size / 2]), @join(run[run.size / 2..]))
  (left, right) = (@options[halves.0], @options[halves.1])
  stretch = Stretch { ..left.stretch, slack: run.size - 1 }
  cheaper = if left.pipe <= right.pipe { left } else { right }
  @options.push(Option { ..cheaper, stretch, core: stretch.core(@survey.needs), halves })
  @options.size - 1
}

fn map_three<T, U>(items: [T; 3], f: fn(T) -> U) -> [U; 3] {
  [f(items[0]), f(items[1]), f(items[2])]
}

const pairs = [(0, 1), (0, 2), (1, 2)]

fn Search.consider(edit self, swing: Int, indexes: [Int; 3]) {
  if pairs.any(((i, j)) => @options[indexes[i]].core.clashes_with(@options[indexes[j]].core)) {
    return
  }

  pipe = indexes.sum(index => @options[index].pipe)
  slack = indexes.sum(index => @options[index].stretch.slack)
  @families.push(Family { pipe, swing, slack, options: indexes }, comes_first)
}

// Returns the layout with the least pipe, of those on walls that no earlier one used.
fn Search.next(edit self) -> Layout? {
  while @families.pop(comes_first) is some(family) {
    options = map_three(family.options, index => @options[index])
    walls = map_three(options, option => option.wall)
    if @used_walls.has(walls) { continue }

    pilot = @pilots[family.swing]
    cheapest =
      map_three(options, option => Stretch { kind: option.stretch.kind, first: option.cheapest })
    footprints = map_three(cheapest, stretch => stretch.core(@survey.needs))
    if pairs.first_where(((i, j)) => footprints[i].clashes_with(footprints[j])) is some((i, j)) {
      @split_widest(family, [i, j])
    } else if not pilot.may_reach(map_three(options, option => option.stretch)) {
      // This is far slower than a test for a clash, so it's saved for when there's none.
      continue
    } else if pilot.may_reach(cheapest) {
      @used_walls.add(walls)
      [toilet, basin, shower] = map_three(options, option => option.cheapest)
      return Layout {
        swing: @survey.swings[family.swing],
        toilet,
        basin,
        shower,
        turning_spot: pilot.turning_spot(cheapest),
      }
    } else {
      @split_widest(family, [0, 1, 2])
    }
  }

  none
}

// Halves the longest stretch among those of the fixtures that are `at_fault`.
fn Search.split_widest(edit self, family: Family, at_fault: [Int]) {
  widest = at_fault.max_by(i => @options[family.options[i]].stretch.slack)
    else panic("something is at fault")
  (left, right) =
    @options[family.options[widest]].halves else panic("a layout with no slack is judged exactly")
  for half in [left, right] {
    var indexes = family.options
    indexes[widest] = half
    @consider(family.swing, indexes)
  }
}
