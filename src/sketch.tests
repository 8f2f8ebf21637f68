import ./layout { Layout }
import ./model { edges_of, share_floor }
import ./needs { Needs, Screens }
import ./pilot { Pilot }
import ./printed { numbers, read_plans }
import ./samples { at, cottage, placed, plain_room, rect, roomy_layout, usual_needs }
import ./search
import ./shortfall
import ./sites { Site, bungalow_site, cluttered_site, real_site, roll_in_site }
import ./survey { Survey }

const expected: Str = embed "../test/roomy.txt"

test "a plan is drawn from above, with y running up" {
  room = plain_room(300, 300, [rect(0, 20, 10, 80)])
  trip = Pilot.new(room, usual_needs, roomy_layout.swing).trip(roomy_layout) else panic("no trip")
  plan = Plan.checked(room, usual_needs, roomy_layout, trip) else panic("no plan")
  expect "{draw(plan)}\n" == expected
}

// With no swing outside the walls, the room's top left corner is one character in and one down.
test "the drawing has each fixture and the transfer space just where the words put them" {
  site = Site { ..real_site(each(0..4)), swings: [:sliding] }
  [printed] = read_plans(site, 1) else panic("there's plenty of room")
  lines = draw(search.best_plans(site.survey(), 1)[0]).lines()
  expect lines.last() == "Each character is 5 cm wide and 10 cm tall."

  left = site.corners.map(corner => corner.x).min() else panic("it has corners")
  top = site.corners.map(corner => corner.y).max() else panic("it has corners")
  [toilet, basin, shower] = printed.stands else panic("there are three")
  transfer = toilet.transfer else panic("a toilet has one")
  marked: List<(u8, Rect)> = [
    ('T', toilet.body),
    ('B', basin.body),
    ('S', shower.body),
    (':', transfer),
  ]
  for row, line in lines[..lines.size - 1] {
    for column, character in line.bytes {
      if character is '*' | '@' | 'O' | '#' | 'X' { continue }
      (x, y) = (left + 5 * column - 3, top - 10 * row + 5)
      for (mark, box) in marked {
        expect (character == mark) == (box.left <= x < box.right and box.bottom <= y < box.top)
      }
    }
  }
}

// The room is 9 m wide, so a character is 24 cm tall. The `shallow` fixture is only 20 cm deep.
fn coarse_drawing(depth: Int, shallow: Kind) -> Text {
  room = plain_room(900, depth)
  var needs = usual_needs
  needs.fixture(shallow).size.depth = 20
  layout = Layout {
    swing: :sliding,
    toilet: placed(300, 0, :north),
    basin: placed(450, 0, :north),
    shower: placed(600, 0, :north),
  }

  trip = Pilot.new(room, needs, :sliding).trip(layout) else panic("no trip")
  draw(Plan.checked(room, needs, layout, trip) else panic("no plan"))
}

test "a shallow basin is drawn in a wide room" { expect coarse_drawing(321, :basin).contains("B") }

test "every fixture is drawn, wherever the rows of characters fall" {
  set_time_limit(120s)
  drawing = coarse_drawing(297 + 4 * each(0..6), each(Kind.all))
  expect ["T", "B", "S"].all(mark => drawing.contains(mark))
}

// The room's top left corner is one character in and one down, and each is `width` cm wide.
fn expect_screens_drawn(drawing: Str, corner: Point, width: Int, screens: [Rect]) {
  var count = 0
  for row, line in drawing.lines() {
    for column in 0..80 {
      (x, y) = (corner.x + width * (column - 1), corner.y - 2 * width * row)
      if screens.any(screen => share_floor(screen, rect(x, y, x + width, y + 2 * width))) {
        expect line[column] is '#' | '*' | '@' | 'O'
        count += 1
      }
    }
  }

  expect count >= 1
}

test "every character that a screen overlaps shows it, or else the route or a drain" {
  set_time_limit(120s)
  var site = Site { ..roll_in_site(each(0..4)), swings: [:sliding] }
  site.needs.screens = Screens { left: 1, right: 7 }
  [printed] = read_plans(site, 1) else panic("there's plenty of room")
  corner = Point {
    x: site.corners.map(point => point.x).min() else panic("it has corners"),
    y: site.corners.map(point => point.y).max() else panic("it has corners"),
  }

  screens = printed.stands[Int(Kind.shower)].screens.map(((_, screen)) => screen)
  expect_screens_drawn(draw(search.best_plans(site.survey(), 1)[0]), corner, 5, screens)
}

// A character is 12 cm wide here. The shower is narrower than two, and the basin is right beside
// it.
test "a letter that has to be squeezed in never hides a screen" {
  set_time_limit(120s)
  room = plain_room(900, 300)
  var needs = Needs { ..usual_needs, entry: :level, screens: Screens { left: 1, right: 1 } }
  (needs.basin.size.width, needs.basin.front.width) = (14, 14)
  (needs.shower.size.width, needs.shower.front.width) = (20, 20)
  (needs.basin.size.depth, needs.shower.size.depth) = (20, 20)
  x = 600 + each(0, 4, 8, 11)
  layout = Layout {
    swing: :sliding,
    toilet: placed(300, 0, :north),
    basin: placed(x - 14, 0, :north),
    shower: placed(x, 0, :north),
  }

  trip = Pilot.new(room, needs, :sliding).trip(layout) else panic("no trip")
  drawing = draw(Plan.checked(room, needs, layout, trip) else panic("no plan"))
  screens = [rect(x, 0, x + 1, 20), rect(x + 19, 0, x + 20, 20)]
  expect_screens_drawn(drawing, Point { x: 0, y: 300 }, 12, screens)
  expect drawing.contains("B")
}

// Judges every character of a drawing by the site as it's left. The door has to slide, so that the
// room's top left corner is one character in and one down.
fn expect_solids_drawn(drawing: Str, site: Site, bodies: [Rect], screens: [Rect]) {
  lines = drawing.lines()
  width = numbers(lines[lines.size - 1], "Each character is # cm wide and # cm tall.")[0]
  rows = lines[..lines.size - 1]
  left = site.corners.map(corner => corner.x).min() else panic("it has corners")
  top = site.corners.map(corner => corner.y).max() else panic("it has corners")
  walls = edges_of(site.corners).map(wall => wall.box(0, -1, wall.length(), 1))
  doorway = model.doorway(site)
  opening = doorway.box(0, -1, doorway.length(), 1)
  for row, line in rows {
    for column in 0..80 {
      (x, y) = (left + width * (column - 1), top - 2 * width * row)
      whole = rect(x, y, x + width, y + 2 * width)
      has_obstacle = site.obstacles.any(obstacle => share_floor(obstacle, whole))
      has_screen = screens.any(screen => share_floor(screen, whole))
      has_wall = walls.any(
        wall => share_floor(wall, whole) and not opening.contains(wall.intersection(whole))
      )
      character = line.get(column) else ' '
      if "TBS".find(character) is some(fixture) {
        expect share_floor(bodies[fixture], whole) and not has_obstacle and not has_screen
        expect not has_wall or rows.sum(other => other.bytes.count(byte => byte == character)) == 1
      } else if character is not '*' | '@' | 'O' {
        expect (character == 'X') == has_obstacle
        expect (character == '#') == (not has_obstacle and (has_wall or has_screen))
      }
    }
  }

  expect ["T", "B", "S"].all(mark => rows.any(line => line.contains(mark)))
}

test "each drawing shows its walls, its screens and the obstacles that its plan leaves" {
  set_time_limit(120s)
  site = Site { ..cluttered_site(each(0..5)), swings: [:sliding] }
  plans = search.best_plans(site.survey(), 2)
  for i, printed in read_plans(site, 2) {
    left = site.without(printed.taken_out)
    expect not printed.taken_out.is_empty() and left.obstacles.size > 1
    screens = printed.stands[Int(Kind.shower)].screens.map(((_, screen)) => screen)
    expect_solids_drawn(draw(plans[i]), left, printed.stands.map(stand => stand.body), screens)
  }
}

type Shift = Int where 0 <= it < 24

// In the wide room, a character is 12 by 24 cm. The basin is shallower than that.
test "an obstacle 1 cm thick is drawn beside a fixture or a wall, wherever the characters fall" (
  is_wide: Bool,
  across: Shift,
  up: Shift,
) {
  set_time_limit(120s)
  (width, depth, x) = (if is_wide { 900 } else { 380 }, 300 + up, 200 + across)
  var needs = Needs { ..usual_needs, entry: :level, screens: Screens { left: 1, right: 1 } }
  needs.basin.size.depth = 12
  layout = Layout {
    swing: :sliding,
    toilet: placed(70 + across, depth, :south),
    basin: placed(x, 0, :north),
    shower: placed(x + 130, depth, :south),
  }

  obstacles = [
    rect(x - 1, 0, x, 12),
    rect(x + 50, 0, x + 51, 1),
    rect(x + 130, depth - 90, x + 131, depth),
    rect(29 + across, depth - 70, 30 + across, depth),
    rect(0, 20, 1, 80),
    rect(20, 0, 80, 1),
  ]

  room = plain_room(width, depth, obstacles)
  trip = Pilot.new(room, needs, :sliding).trip(layout) else panic("no trip")
  site = Site {
    corners: [at(0, 0), at(width, 0), at(width, depth), at(0, depth)],
    obstacles: copy obstacles,
    drains: room.drains,
    door: (at(100, 0), at(180, 0)),
    leaf: 80,
    needs,
  }

  expect_solids_drawn(
    draw(Plan.checked(room, needs, layout, trip) else panic("no plan")),
    site,
    Kind.all.map(kind => layout.footprint(needs, kind).body),
    layout.shower.screens(needs),
  )
}

fn first_drawing(site: Site) -> Text { draw(search.best_plans(site.survey(), 1)[0]) }

test "a half wall beside the shower is drawn" {
  var site = bungalow_site()
  site.needs.shower.size.width = 95
  site.obstacles.push(rect(190, 150, 280, 155))
  expect first_drawing(site).lines()[10].ends_with(".XXXXXXXXXXXXXXXXXX#")
}

test "a radiator doesn't look like the wall that it shares its characters with" {
  var site = bungalow_site().with_cabinets([rect(190, 0, 270, 9)])
  site.corners = [at(0, 0), at(280, 0), at(280, 249), at(0, 249)]
  expect first_drawing(site).lines()[25].ends_with("/####XXXXXXXXXXXXXXXX###")
}

// The bottom row of characters is half in the room, and half in its wall.
test "the cottage's basin doesn't hide its wall" {
  set_time_limit(120s)
  attempt = shortfall.closest_attempt(Survey.read(cottage)) else panic("there's no attempt")
  lines = draw(attempt.plan).lines()
  expect lines[22].contains("BBBBBBBBB") and lines[23].starts_with("#".repeat(19))
}

test "the key tells a wall from an obstacle" { expect key.contains("   # wall   X obstacle   ") }
