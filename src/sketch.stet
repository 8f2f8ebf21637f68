// Draws a plan in characters, for a terminal.
import ./geometry { Point, Rect }
import ./level_shower
import ./plan { Plan }
import ./room { Kind }

// A character is about twice as tall as it's wide.
const narrowest_column = 5
const most_columns = 76

table letter(kind: Kind) -> u8 {
  :toilet => 'T'
  :basin  => 'B'
  :shower => 'S'
}

pub const key = """
  T toilet   B basin   S shower   # wall   X obstacle   / door swing   O drain
  . clear space   : transfer space   * the chair's route   @ where it parks
  """

// Each character stands for `width` by `2 * width` centimeters. The top row comes first.
type Canvas { bounds: Rect, width: Int, rows: List<List<u8>> }

// Leaves a border of one character around `shown`.
fn Canvas.new(shown: Rect) -> Canvas {
  width = max(narrowest_column, (shown.right - shown.left).ceil_div(most_columns))
  columns = (shown.right - shown.left).ceil_div(width) + 2
  rows = (shown.top - shown.bottom).ceil_div(2 * width) + 2
  (left, top) = (shown.left - width, shown.top + 2 * width)
  Canvas {
    bounds: Rect { left, bottom: top - rows * 2 * width, right: left + columns * width, top },
    width,
    rows: List.filled(rows, List.filled(columns, u8(' '))),
  }
}

// Marks each character that passes the test, which is given the floor that it stands for, and the
// square centimeter in the middle of that.
fn Canvas.paint(edit self, mark: u8, test: fn(Rect, Rect) -> Bool) {
  for row in 0..@rows.size {
    for column in 0..@rows[row].size {
      (left, top) = (@bounds.left + column * @width, @bounds.top - row * 2 * @width)
      whole = Rect { left, bottom: top - 2 * @width, right: left + @width, top }
      (x, y) = (left + @width / 2, top - @width)
      if test(whole, Rect { left: x, bottom: y, right: x + 1, top: y + 1 }) {
        @rows[row][column] = mark
      }
    }
  }
}

fn Canvas.fill(edit self, mark: u8, rect: Rect) {
  @paint(mark, (_, middle) => rect.overlaps(middle))
}

// Marks each character that any of these overlaps, however little.
fn Canvas.cover(edit self, mark: u8, rects: [Rect]) {
  @paint(mark, (whole, _) => rects.any(rect => rect.overlaps(whole)))
}

// A point that's off the canvas isn't drawn.
fn Canvas.dot(edit self, mark: u8, point: Point) {
  edit row = @rows.get((@bounds.top - point.y).floor_div(2 * @width)) else return
  edit character = row.get((point.x - @bounds.left).floor_div(@width)) else return
  character = mark
}

// The floor that's shown by the character which a dot here would replace.
fn Canvas.floor_around(self, point: Point) -> Rect {
  left = point.x - (point.x - @bounds.left).floor_mod(@width)
  top = point.y + (@bounds.top - point.y).floor_mod(2 * @width)
  Rect { left, bottom: top - 2 * @width, right: left + @width, top }
}

// In a wide room, a rectangle can fall between the middles of two characters, or share them all
// with a wall. Its mark then goes in its middle, or in a corner if that would hide one of `kept`.
fn Canvas.show_if_missing(edit self, mark: u8, rect: Rect, kept: [Rect]) {
  if @rows.any(row => row.has(mark)) { return }
  spots = [
    rect.middle(),
    Point { x: rect.left, y: rect.top },
    Point { x: rect.right - 1, y: rect.top },
    Point { x: rect.left, y: rect.bottom + 1 },
    Point { x: rect.right - 1, y: rect.bottom + 1 },
  ]

  clear = spots.first_where(spot => not kept.any(solid => solid.overlaps(@floor_around(spot))))
  if clear is some(spot) { @dot(mark, spot) }
}

fn Canvas.line(edit self, mark: u8, from: Point, to: Point) {
  steps = max(from.square_distance_to(to) / @width, 1)
  for step in 0..=steps {
    @dot(mark, Point {
      x: from.x + (to.x - from.x) * step / steps,
      y: from.y + (to.y - from.y) * step / steps,
    })
  }
}

pub fn draw(plan: Plan) -> Text {
  (room, layout) = (plan.room, plan.layout)
  arc = room.door.arc(layout.swing)
  var canvas = Canvas.new(room.outline.bounds().hull(arc?.square else room.door.threshold()))

  footprints = Kind.all.map(kind => layout.footprint(plan.needs, kind))
  if layout.turning_circle(plan.needs) is some(circle) {
    canvas.paint('.', (_, middle) => circle.overlaps(middle))
  }

  for footprint in footprints { canvas.fill('.', footprint.front) }
  for footprint in footprints {
    if footprint.transfer is some(space) { canvas.fill(':', space) }
  }

  canvas.paint('/', (_, middle) => room.door.sweeps(layout.swing, middle))
  for i, kind in Kind.all { canvas.fill(letter(kind), footprints[i].body) }
  screens = level_shower.screens(layout.shower.frame, plan.needs)
  canvas.cover('#', room.open_solids + screens)
  canvas.cover('X', room.obstacles)
  for i in 1..plan.trip.poses.size {
    canvas.line('*', plan.trip.poses[i - 1].at, plan.trip.poses[i].at)
  }

  for stop in plan.trip.stops { canvas.dot('@', stop.at) }
  for drain in room.drains { canvas.dot('O', drain.at) }
  kept = room.obstacles + screens
  for i, kind in Kind.all {
    canvas.show_if_missing(letter(kind), footprints[i].body, kept)
  }

  lines = canvas.rows.map(row => "{row.utf8_lossy().trim_end()}\n")
  "{lines.join("")}Each character is {canvas.width} cm wide and {2 * canvas.width} cm tall."
}
