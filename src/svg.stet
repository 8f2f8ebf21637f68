// Draws a report to scale, as one SVG picture with its sheets one below another.
import markup
import ./chair { Pose }
import ./geometry { Point, Rect }
import ./level_shower
import ./needs { Entry }
import ./pipe { Pipe }
import ./plan { Plan }
import ./report { Report }
import ./room { Kind }
import ./trip { hall }

// These are in pixels.
const per_centimeter = 2
const margin = 30
const line_height = 20
const text_width = 720

const key = "Green: clear space. Orange: transfer space. Blue: the chair, parked, and its route. Red: new pipe."

pub fn draw(report: Report) -> Text {
  var page = Page {}
  for note in report.notes { page.add_line(note, "normal") }
  for sheet in report.sheets {
    if page.height > margin { page.height += margin }
    page.add_line(sheet.title, "bold")
    page.add_plan(sheet.plan)
    for line in sheet.lines { page.add_line(line, "normal") }
    page.add_line(key, "normal")
  }

  (width, height) = (page.width + 2 * margin, page.height + margin)
  picture: Html = """
    <svg xmlns="http://www.w3.org/2000/svg" width="{width}" height="{height}" viewBox="0 0 {width} {height}" font-family="sans-serif" font-size="14">
    <rect width="{width}" height="{height}" fill="white"/>
    {page.shapes}</svg>
    """
  picture.xml()
}

type Page { shapes: List<Html> = [], width: Int = text_width, height: Int = margin }

fn Page.add_line(edit self, line: Str, weight: Str) {
  @height += line_height
  x = if line.starts_with(" ") { margin + line_height } else { margin }
  @shapes.push("<text x='{x}' y='{@height}' font-weight='{weight}'>{line.trim()}</text>\n")
}

fn Page.add_plan(edit self, plan: Plan) {
  door = plan.room.door
  var shown = plan.room.outline.bounds().hull(hall(door, plan.needs.chair))
  if door.arc(plan.layout.swing) is some(arc) { shown = shown.hull(arc.square) }
  for drain in plan.room.drains { shown = shown.hull(Rect.between(drain.at, drain.at)) }

  var view = View { shown, top: @height + margin }
  view.draw_spaces(plan)
  view.draw_room(plan)
  view.draw_fixtures(plan)
  view.draw_trip(plan)
  @shapes.append(view.shapes)
  @width = max(@width, (shown.right - shown.left) * per_centimeter)
  @height += margin + (shown.top - shown.bottom) * per_centimeter + line_height
}

// The part of the page that shows one plan. `top` is where it begins.
type View { shown: Rect, top: Int, shapes: List<Html> = [] }

// On the page, y runs down.
fn View.pixel(self, point: Point) -> Point {
  Point {
    x: margin + (point.x - @shown.left) * per_centimeter,
    y: @top + (@shown.top - point.y) * per_centimeter,
  }
}

fn View.points(self, points: [Point]) -> Text {
  points.map(point => "{@pixel(point).x},{@pixel(point).y}").join(" ")
}

fn View.rect(edit self, rect: Rect, color: Str, opacity: F64) {
  Point { x, y } = @pixel(Point { x: rect.left, y: rect.top })
  width = (rect.right - rect.left) * per_centimeter
  height = (rect.top - rect.bottom) * per_centimeter
  @shapes.push(
    "<rect x='{x}' y='{y}' width='{width}' height='{height}' fill='{color}' fill-opacity='{opacity}' stroke='{color}'/>\n"
  )
}

fn View.solid(edit self, rect: Rect) { @rect(rect, "#333333", 0.8) }

fn View.line(edit self, points: [Point], color: Str, width: Int) {
  @shapes.push(
    "<polyline points='{@points(points)}' fill='none' stroke='{color}' stroke-width='{width}' stroke-linejoin='round'/>\n"
  )
}

fn View.dot(edit self, at: Point, radius: Int, color: Str) {
  Point { x, y } = @pixel(at)
  @shapes.push("<circle cx='{x}' cy='{y}' r='{radius}' fill='{color}'/>\n")
}

// It goes a little below the middle, where a shower's outlet would hide it.
fn View.label(edit self, rect: Rect, text: Str) {
  Point { x, y } = @pixel(rect.middle())
  @shapes.push("<text x='{x}' y='{y + line_height}' text-anchor='middle'>{text}</text>\n")
}

fn View.draw_spaces(edit self, plan: Plan) {
  if plan.layout.turning_circle(plan.needs) is some(circle) {
    Point { x, y } = @pixel(circle.center)
    radius = circle.diameter * per_centimeter / 2
    @shapes.push(
      "<circle cx='{x}' cy='{y}' r='{radius}' fill='#3a9d5d' fill-opacity='0.15' stroke='#3a9d5d'/>\n"
    )
  }

  for kind in Kind.all {
    footprint = plan.layout.footprint(plan.needs, kind)
    @rect(footprint.front, "#3a9d5d", 0.15)
    if footprint.transfer is some(space) { @rect(space, "#e8890c", 0.25) }
  }
}

fn View.draw_room(edit self, plan: Plan) {
  room = plan.room
  for solid in room.open_solids { @solid(solid) }

  // Without a thickness, the open door is just the edge of its swing.
  if room.door.thickness is not none and room.door.open_leaf(plan.layout.swing) is some(leaf) {
    @rect(leaf, "#8a5a2b", 0.8)
  }

  arc = room.door.arc(plan.layout.swing) else return

  // The leaf's tip is at the two corners of the arc's square that are next to the hinge.
  far = Point {
    x: arc.square.left + arc.square.right - arc.hinge.x,
    y: arc.square.bottom + arc.square.top - arc.hinge.y,
  }

  hinge = @pixel(arc.hinge)
  start = @pixel(Point { x: far.x, y: arc.hinge.y })
  end = @pixel(Point { x: arc.hinge.x, y: far.y })
  is_clockwise = (start.x > hinge.x) == (end.y > hinge.y)
  radius = arc.radius * per_centimeter
  path = "M {hinge.x} {hinge.y} L {start.x} {start.y} A {radius} {radius} 0 0 {Int(is_clockwise)} {end.x} {end.y} Z"
  @shapes.push("<path d='{path}' fill='#888888' fill-opacity='0.15' stroke='#888888'/>\n")
}

table name_of(kind: Kind, entry: Entry) -> Str {
  :toilet | _        => "toilet"
  :basin  | _        => "basin"
  :shower | :step    => "shower"
  :shower | :level   => "level shower"
  :shower | :roll_in => "roll-in shower"
}

fn View.draw_fixtures(edit self, plan: Plan) {
  for kind in Kind.all {
    @rect(plan.layout.footprint(plan.needs, kind).body, "#56687a", 0.3)
  }

  for screen in level_shower.screens(plan.layout.shower.frame, plan.needs) { @solid(screen) }

  for kind in Kind.all {
    pipe = Pipe.of(plan.layout.placement(kind), plan.room, plan.needs, kind)
    @line([pipe.outlet, Point { x: pipe.outlet.x, y: pipe.drain.y }, pipe.drain], "#d02f2f", 2)
    @dot(pipe.outlet, 3, "#d02f2f")
  }

  for drain in plan.room.drains { @dot(drain.at, 7, "#d02f2f") }
  for kind in Kind.all {
    @label(plan.layout.footprint(plan.needs, kind).body, name_of(kind, plan.needs.entry))
  }
}

fn View.draw_trip(edit self, plan: Plan) {
  var route = plan.trip.poses.map(pose => pose.at)
  route.dedup()
  @line(route, "#1f62d0", 2)
  for stop in plan.trip.stops { @draw_chair(plan, stop) }
}

// An arrowhead at its front shows which way it faces.
fn View.draw_chair(edit self, plan: Plan, stop: Pose) {
  chair = plan.needs.chair
  frame = stop.frame() else panic("a chair parks square")
  @rect(chair.rect_at(stop) else panic("a chair parks square"), "#1f62d0", 0.06)
  @dot(stop.at, 4, "#1f62d0")
  (nose, size) = (chair.nose(), chair.width / 8)
  @line(
    [frame.point(-size, nose - size), frame.point(0, nose), frame.point(size, nose - size)],
    "#1f62d0",
    2,
  )
}
