// The words that go with each drawing. This only words what it's given, and searches for nothing.
import ./chair { heading_of }
import ./cutback { Lack, Measure }
import ./geometry { Facing, Point, Rect }
import ./level_shower
import ./needs { Needs, Side }
import ./pipe { Pipe }
import ./plan { Plan }
import ./room { Kind, Room }
import ./shortfall { Shortfall }
import ./sketch
import ./survey { Survey }

// A drawing, with a title above it and some lines below.
pub data Sheet { title: Text, plan: Plan, lines: List<Text> }

// `notes` come before the sheets.
pub data Report { notes: List<Text>, sheets: List<Sheet> }

pub fn Report.of_plans(plans: [Plan]) -> Report {
  var sheets = List<Sheet>()
  for i, plan in plans {
    sheets.push(Sheet {
      title: "Plan {i + 1}: {plan.pipe_length()} cm of new pipe",
      plan,
      lines: describe(plan),
    })
  }

  Report { notes: [], sheets }
}

pub fn Report.of_shortfall(survey: Survey, found: Shortfall) -> Report {
  attempt = found.closest else {
    note =
      "No plan fits, however small the fixtures and the chair. Check that nothing blocks the door."
    return Report { notes: [note] + hints(survey, found.has_plan_in_front), sheets: [] }
  }

  worst = attempt.worst
  total = attempt.lacks.sum(lack => lack.centimeters())
  amount = if total == worst { "{worst} cm" } else { "{worst} cm at worst, and {total} cm in all" }
  var notes: List<Text> = ["No plan fits. The closest attempt lacks {amount}."]
  for lack in attempt.lacks { notes.push("  {describe_lack(lack)}") }
  notes.append(describe_moves(survey.needs, attempt.plan.needs))
  notes.append(hints(survey, found.has_plan_in_front))

  title = "Closest attempt, drawn with those smaller sizes. DO NOT BUILD IT."
  Report { notes, sheets: [Sheet { title, plan: attempt.plan, lines: describe(attempt.plan) }] }
}

// Causes that the drawing wouldn't make obvious.
fn hints(survey: Survey, has_plan_in_front: Bool) -> List<Text> {
  Room { door, outline, .. } = survey.room
  var found = List<Text>()
  if survey.needs.chair.width > door.width {
    found.push("The doorway is only {door.width} cm wide.")
  }

  if outline.walls().size < outline.corners.size {
    found.push("Slanted walls take no fixtures. If one is nearly square, enter it as square.")
  }

  if has_plan_in_front {
    found.push("There is a plan if the chair parks in front of the shower.")
  }

  found
}

fn describe_lack(lack: Lack) -> Text {
  Measure { part, axis } = lack.measure
  subject: Text = match part {
    :body(kind) => "The place for the {kind.name}"
    :chair => "The chair's route"
    :transfer => "The transfer space"
    :front(kind) => "The space in front of the {kind.name}"
    :turning_circle => "The turning circle"
  }

  detail = if part is :chair {
    "a chair {lack.available} cm {if axis is :width { "wide" } else { "long" }} would pass"
  } else {
    "it's {lack.available} cm {if axis is :width { "wide" } else { "deep" }}"
  }

  "{subject} lacks {lack.centimeters()} cm: {detail}, not {lack.asked}."
}

// A cut that goes past the chair's axle or a fixture's outlet moves that too.
fn describe_moves(asked: Needs, smaller: Needs) -> List<Text> {
  var lines = List<Text>()
  (axle, moved_axle) = (asked.chair.axle, smaller.chair.axle)
  if moved_axle != axle {
    lines.push("That puts the chair's axle {moved_axle} cm from its back, not {axle}.")
  }

  for kind in Kind.all {
    (outlet, moved) = (asked.fixture(kind).outlet, smaller.fixture(kind).outlet)
    if moved != outlet {
      lines.push("That puts the {kind.name}'s outlet {moved} cm from the wall, not {outlet}.")
    }
  }

  lines
}

table wall_behind(facing: Facing) -> Str {
  :east  => "left"
  :north => "bottom"
  :west  => "right"
  :south => "top"
}

fn coordinates(point: Point) -> Text { "({point.x}, {point.y})" }

fn extent(rect: Rect) -> Text { "({rect.left}, {rect.bottom}) to ({rect.right}, {rect.top})" }

fn describe(plan: Plan) -> List<Text> {
  var lines = plan.taken_out.map(obstacle => "Take out the obstacle from {extent(obstacle)}.")
  for kind in Kind.all {
    placement = plan.layout.placement(kind)
    footprint = placement.footprint(plan.needs, kind)
    pipe = Pipe.of(placement, plan.room, plan.needs, kind)
    lines.push(
      "The {kind.name} is on the {wall_behind(placement.frame.facing)} wall, from {extent(footprint.body)}."
    )
    lines.push("  Pipe: {pipe.length()} cm, to the drain at {coordinates(pipe.drain)}")
    lines.push("  Clear in front: {extent(footprint.front)}")
    if plan.needs.is_level(kind) { lines.append(describe_level_shower(plan)) }
    if footprint.transfer is some(space) {
      lines.push(
        "  Clear for transfer, on the sitter's {plan.needs.transfer_side.name}: {extent(space)}"
      )
    }
  }

  if plan.layout.turning_circle(plan.needs) is some(circle) {
    lines.push(
      "The turning circle is {circle.diameter} cm across, around {coordinates(circle.center)}."
    )
  }

  lines.push("Seen from the hall, the door {plan.layout.swing.description}.")
  reverses = plan.trip.poses.last()?.heading == heading_of(plan.room.door.frame.facing)
  lines.push(
    "The chair comes in forwards, and leaves {if reverses { "backwards" } else { "forwards" }}."
  )
  lines.push(
    "It changes between forward and reverse {plan.trip.reversals().with_noun("time", "times")}."
  )
  lines
}

fn describe_level_shower(plan: Plan) -> List<Text> {
  var lines: List<Text> = ["  Build it level with the floor, so that the chair can roll over it."]
  for side in Side.all {
    screen = level_shower.screen(plan.layout.shower.frame, plan.needs, side) else continue
    lines.push("  Screen, on the bather's {side.name}: {extent(screen)}")
  }

  if plan.needs.entry is :roll_in {
    stop = plan.trip.stops[Int(Kind.shower)]
    parked = plan.needs.chair.rect_at(stop) else panic("a chair parks square")
    lines.push("  The chair parks inside: {extent(parked)}")
  }

  lines
}

pub fn Report.text(self) -> Text {
  var paragraphs: List<Text> = if @notes.is_empty() { [] } else { [@notes.join("\n")] }
  for sheet in @sheets {
    paragraphs.extend([sheet.title, sketch.draw(sheet.plan), sheet.lines.join("\n")])
  }

  if not @sheets.is_empty() { paragraphs.push(sketch.key) }
  paragraphs.join("\n\n") + "\n"
}
