// Reads a report's words and numbers back, as a volunteer who builds from them would.
import ./chair { Chair }
import ./door { Swing }
import ./driving { Course }
import ./geometry { Circle, Point, Rect }
import ./model { Stand }
import ./needs { Needs, Space }
import ./report { Report }
import ./room { Kind }
import ./samples { at, rect }
import ./search
import ./shortfall
import ./sites { Site }

// `stands` are in the order of Kind.all.
pub data Printed {
  taken_out: List<Rect>,
  swing: Swing,
  stands: List<Stand>,
  circle: Circle?,
  pipe: Int,
  parked_inside: Rect? = none,
}

// Returns the numbers in the line, which has to be `pattern` with a number in place of each #.
pub fn numbers(line: Str, pattern: Str) -> List<Int> {
  var found = List<Int>(), rest = line
  for i, words in pattern.split('#').list() {
    if i > 0 {
      end = rest.skip(0, number_bytes)
      found.push(rest[..end].to_int() else panic("no number in: {line}"))
      rest = rest[end..]
    }

    rest = rest.strip_prefix(words) else panic("'{line}' isn't '{pattern}'")
  }

  expect rest == ""
  found
}

const number_bytes = ascii_set("-0123456789")

fn box_after(line: Str, words: Str) -> Rect {
  found = numbers(line, "{words}(#, #) to (#, #)")
  rect(found[0], found[1], found[2], found[3])
}

// Each wall's name, and the direction from it into the room.
const wall_names: List<(Text, Point)> = [
  ("left", Point { x: 1, y: 0 }),
  ("right", Point { x: -1, y: 0 }),
  ("bottom", Point { x: 0, y: 1 }),
  ("top", Point { x: 0, y: -1 }),
]

table swing_in(line: Str) -> Swing? {
  "Seen from the hall, the door opens inward, hinged on the left." => :in_left
  "Seen from the hall, the door opens inward, hinged on the right." => :in_right
  "Seen from the hall, the door opens outward, hinged on the left." => :out_left
  "Seen from the hall, the door opens outward, hinged on the right." => :out_right
  "Seen from the hall, the door slides." => :sliding
  else                                   => none
}

fn is_description(paragraph: Str) -> Bool {
  paragraph.starts_with("Take out ") or paragraph.starts_with("The toilet ")
}

// Returns what's printed for the site, once the models have passed each plan and its trip.
pub fn read_plans(site: Site, count: Int) -> List<Printed> {
  plans = search.best_plans(site.survey(), count)
  text = Report.of_plans(plans).text()

  // A plan has a title, a drawing and some lines. A drawing may have blank lines in it.
  paragraphs = text.split_text("\n\n").list()
  titles = paragraphs.filter(paragraph => paragraph.starts_with("Plan "))
  descriptions = paragraphs.filter(is_description)
  expect titles.size == plans.size and descriptions.size == plans.size

  var found = List<Printed>()
  for i, plan in plans {
    printed = read_back(site, descriptions[i])
    expect numbers(titles[i], "Plan #: # cm of new pipe") == [i + 1, printed.pipe]
    course = Course.new(site.without(printed.taken_out), printed.swing, printed.stands)
    expect course.allows(plan.trip)
    if printed.parked_inside is some(chair) { expect chair == course.shower_stop(plan.trip) }
    expect descriptions[i].ends_with(course.closing_words(plan.trip))
    found.push(printed)
  }

  found
}

// The report for a site that has no plan.
pub fn shortfall_report(site: Site) -> Report {
  survey = site.survey()
  Report.of_shortfall(survey, shortfall.investigate(survey))
}

// What that says above its drawing.
pub fn shortfall_notes(site: Site) -> Text { shortfall_report(site).notes.join("\n") }

// Reads a report that nothing fits, and returns the site with the smaller sizes that it gives. The
// models have to pass the attempt at those sizes.
pub fn read_shortfall(site: Site) -> Site {
  expect search.best_plans(site.survey(), 1).is_empty()
  report = shortfall_report(site)
  [attempt] = report.sheets else panic("there's no attempt")
  paragraphs = report.text().split_text("\n\n").list()
  smaller = Site { ..site, needs: read_needs(site.needs, paragraphs[0]) }
  description = paragraphs.first_where(is_description) else panic("the attempt isn't described")
  printed = read_back(smaller, description)
  course = Course.new(smaller.without(printed.taken_out), printed.swing, printed.stands)
  expect course.allows(attempt.plan.trip)
  if printed.parked_inside is some(chair) { expect chair == course.shower_stop(attempt.plan.trip) }
  smaller
}

// Reads the first paragraph of such a report, and returns the needs with each change that it names.
pub fn read_needs(asked: Needs, paragraph: Str) -> Needs {
  notes = paragraph.lines()
  var smaller = asked, lacks = List<Int>()
  for line in notes.filter(note => note.starts_with("  ")) {
    lacks.push(apply_lack(edit smaller, line))
  }

  for line in notes.filter(note => note.starts_with("That puts ")) {
    apply_move(edit smaller, line)
  }

  amount = if lacks.size == 1 { "" } else { " at worst, and {lacks.sum()} cm in all" }
  expect numbers(notes[0], "No plan fits. The closest attempt lacks # cm{amount}.").first()
    == lacks.max()
  smaller
}

// Makes the cut that this line asks for, and returns its size.
fn apply_lack(edit needs: Needs, line: Str) -> Int {
  [lack, available, asked] = line.words().filter_map(word => word.trim_suffix(".").to_int())
    else panic("not three numbers: {line}")
  expect lack == asked - available and lack > 0

  (subject, _) = line.trim().cut_text(" lacks ")
  is_width = line.contains(" cm wide")
  cut = Cut { asked, available, is_width }
  match subject {
    "The chair's route" => {
      var size = Space { width: needs.chair.width, depth: needs.chair.length }
      cut.apply(edit size)
      needs.chair = Chair { ..needs.chair, width: size.width, length: size.depth }
    }
    "The turning circle" => {
      expect replace(edit needs.turning_circle, available) == asked
    }
    "The transfer space" => cut.apply(edit needs.transfer)
    "The space in front of the toilet" => cut.apply(edit needs.toilet.front)
    "The space in front of the basin" => cut.apply(edit needs.basin.front)
    "The space in front of the shower" => cut.apply(edit needs.shower.front)
    "The place for the toilet" => cut.apply(edit needs.toilet.size)
    "The place for the basin" => cut.apply(edit needs.basin.size)
    "The place for the shower" => cut.apply(edit needs.shower.size)
    else => panic("no such thing: {line}")
  }

  lack
}

fn apply_move(edit needs: Needs, line: Str) {
  if Kind.all.first_where(kind => line.contains(kind.name)) is some(kind) {
    found = numbers(line, "That puts the {kind.name}'s outlet # cm from the wall, not #.")
    expect replace(edit needs.fixture(kind).outlet, found[0]) == found[1]
  } else {
    found = numbers(line, "That puts the chair's axle # cm from its back, not #.")
    expect replace(edit needs.chair.axle, found[0]) == found[1]
  }
}

data Cut { asked: Int, available: Int, is_width: Bool }

fn Cut.apply(self, edit space: Space) {
  edit side = if @is_width { space.width } else { space.depth }
  expect side == @asked
  side = @available
}

// Reads the lines below one drawing, and fails the test unless what they say can be built on this
// site, by all the rules for a layout.
fn read_back(surveyed: Site, paragraph: Str) -> Printed {
  lines = paragraph.lines()
  var next = lines.count(line => line.starts_with("Take out "))
  taken_out = lines[..next].map(line => {
    box_after(line.strip_suffix(".") else panic("no full stop"), "Take out the obstacle from ")
  })

  // They're all removable, and in the survey's order.
  expect taken_out
    == surveyed.obstacles.filter(box => surveyed.removable.has(box) and taken_out.has(box))

  site = surveyed.without(taken_out)
  swing = lines.filter_map(swing_in).first() else panic("the door isn't described")
  expect site.swings.has(swing)

  var printed = Printed { taken_out, swing, stands: [], circle: none, pipe: 0 }
  for kind in Kind.all {
    size = if kind is :toilet { 4 } else { 3 }
    stand = read_stand(site, swing, kind, lines[next..next + size])
    expect printed.stands.all(other => model.get_along(stand, other))
    printed.stands.push(stand)
    printed.pipe += model.least_pipe(site, kind, stand)
    next += size
  }

  expect_left_if_it_suits(surveyed.without(surveyed.removable), swing, printed.stands)
  if site.needs.entry is not :step {
    expect lines[next] == "  Build it level with the floor, so that the chair can roll over it."
    next += 1
    for (side, screen) in printed.stands[Int(Kind.shower)].screens {
      expect box_after(lines[next], "  Screen, on the bather's {side.name}: ") == screen
      next += 1
    }
  }

  if site.needs.entry is :roll_in {
    printed.parked_inside = box_after(lines[next], "  The chair parks inside: ")
    next += 1
  }

  expect not lines[next].starts_with(" ")
  if site.needs.turning_circle is some(diameter) {
    found = numbers(lines[next], "The turning circle is {diameter} cm across, around (#, #).")
    circle = Circle { center: at(found[0], found[1]), diameter }
    expect model.has_room_for(site, swing, printed.stands.map(stand => stand.body), circle)
    printed.circle = circle
  }

  printed
}

// A front space is half a centimeter to the right only if it couldn't be as far to the left.
fn expect_left_if_it_suits(cleared: Site, swing: Swing, stands: [Stand]) {
  for i, stand in stands {
    if stand.lean() != 1 { continue }
    expect not model.stands(cleared, swing, Kind.all[i]).any(other => {
      (other.back, other.lean()) == (stand.back, -1)
        and not stands.any(neighbor => model.share_floor(neighbor.body, other.front))
    })
  }
}

fn read_stand(site: Site, swing: Swing, kind: Kind, lines: [Str]) -> Stand {
  (wall, inward) = wall_names.first_where(((name, _)) => lines[0].contains(" {name} wall"))
    else panic("no wall in: {lines[0]}")
  body = box_after(lines[0].trim_suffix("."), "The {kind.name} is on the {wall} wall, from ")
  front = box_after(lines[2], "  Clear in front: ")
  transfer: Rect? = if kind is :toilet {
    box_after(lines[3], "  Clear for transfer, on the sitter's {site.needs.transfer_side.name}: ")
  } else {
    none
  }

  stand = model.stands(site, swing, kind).first_where(place => {
    (place.back.inward(), place.body, place.front, place.transfer)
      == (inward, body, front, transfer)
  }) else panic("this can't be built: {lines.join("\n")}")

  [length, x, y] = numbers(lines[1], "  Pipe: # cm, to the drain at (#, #)") else panic("it has 3")
  expect site.drains.any(drain => drain.at == at(x, y) and drain.serves.has(kind))
  expect length == model.pipe_to(stand, at(x, y))
  expect length == model.least_pipe(site, kind, stand)
  stand
}
