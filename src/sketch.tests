import ./layout { Layout }
import ./model { edges_of, share_floor }
import ./needs { Needs, Screens }
import ./pilot { Pilot }
import ./printed { Printed, numbers, read_plans }
import ./room { Room }
import ./samples { at, cottage, placed, plain_room, rect, roomy_layout, usual_needs }
import ./search
import ./shortfall
import ./sites { Site, bare_site, bungalow_site, cluttered_site, real_site, roll_in_site }
import ./survey { Survey }

const expected: Str = embed "../test/roomy.txt"

fn draw_layout(room: Room, needs: Needs, layout: Layout) -> Text {
  trip = Pilot.new(room, needs, layout.swing).trip(layout) else panic("no trip")
  draw(Plan.checked(room, needs, layout, trip) else panic("no plan"))
}

fn first_drawing(site: Site) -> Text { draw(search.best_plans(site.survey(), 1)[0]) }

// The site of a `plain_room`.
fn plain_site(width: Int, depth: Int, obstacles: [Rect] = []) -> Site {
  Site {
    ..bare_site(width, depth, door: 100),
    obstacles: copy obstacles,
    door: (at(100, 0), at(180, 0)),
  }
}

// The floor that a character stands for, if each is `width` cm wide. The door has to slide, so that
// the room's top left corner is one character in and one down.
fn floor_at(site: Site, width: Int, row: Int, column: Int) -> Rect {
  Rect { left, top, .. } = site.bounds()
  (x, y) = (left + width * (column - 1), top - 2 * width * row)
  rect(x, y, x + width, y + 2 * width)
}

// Judges every character of a drawing by the site as it's left. Near a slanted wall, which is drawn
// as steps, any character may be a wall.
fn expect_solids_drawn(drawing: Str, site: Site, bodies: [Rect], screens: [Rect]) {
  lines = drawing.lines()
  width = numbers(lines[lines.size - 1], "Each character is # cm wide and # cm tall.")[0]
  rows = lines[..lines.size - 1]
  expect floor_at(site, width, rows.size - 1, 0).bottom < site.bounds().bottom

  edges = edges_of(site.corners)
  slanted = edges.filter(edge => edge.from.x != edge.to.x and edge.from.y != edge.to.y)
  walls = edges.filter(edge => not slanted.has(edge)).map(wall => wall.box(0, -1, wall.length(), 1))
  doorway = model.doorway(site)
  opening = doorway.box(0, -1, doorway.length(), 1)
  for row, line in rows {
    for column in 0..80 {
      whole = floor_at(site, width, row, column)
      has_obstacle = site.obstacles.any(obstacle => share_floor(obstacle, whole))
      has_screen = screens.any(screen => share_floor(screen, whole))
      has_wall = walls.any(
        wall => share_floor(wall, whole) and not opening.contains(wall.intersection(whole))
      )
      character = line.get(column) else ' '
      is_step =
        character == '#' and slanted.any(wall => wall.distance_to(whole.middle()) < F64(2 * width))
      if "TBS".find(character) is some(fixture) {
        expect share_floor(bodies[fixture], whole) and not has_obstacle and not has_screen
        expect not has_wall or rows.sum(other => other.bytes.count(byte => byte == character)) == 1
      } else if character is not '*' | '@' | 'O' {
        expect (character == 'X') == has_obstacle
        expect (character == '#') == (not has_obstacle and (has_wall or has_screen or is_step))
      }
    }
  }
}

fn has_every_letter(drawing: Str) -> Bool { ["T", "B", "S"].all(mark => drawing.contains(mark)) }

// Judges the drawing of a plan by the words that were printed with it.
fn expect_drawn_as_printed(drawing: Str, site: Site, printed: Printed) {
  bodies = printed.stands.map(stand => stand.body)
  screens = printed.stands[Int(Kind.shower)].screens.map(((_, screen)) => screen)
  expect_solids_drawn(drawing, site.without(printed.taken_out), bodies, screens)
  expect has_every_letter(drawing)
}

test "a plan is drawn from above, with y running up" {
  room = plain_room(300, 300, [rect(0, 20, 10, 80)])
  expect "{draw_layout(room, usual_needs, roomy_layout)}\n" == expected
}

test "the drawing has each fixture and the transfer space just where the words put them" {
  site = Site { ..real_site(each(0..4)), swings: [:sliding] }
  [printed] = read_plans(site, 1) else panic("there's plenty of room")
  lines = first_drawing(site).lines()
  expect lines.last() == "Each character is 5 cm wide and 10 cm tall."

  [toilet, basin, shower] = printed.stands else panic("there are three")
  transfer = toilet.transfer else panic("a toilet has one")
  marked: List<(u8, Rect)> = [
    ('T', toilet.body),
    ('B', basin.body),
    ('S', shower.body),
    (':', transfer),
  ]
  for row, line in lines[..lines.size - 1] {
    for column, character in line.bytes {
      if character is '*' | '@' | 'O' | '#' | 'X' { continue }
      whole = floor_at(site, 5, row, column)
      (x, y) = (whole.left + 2, whole.bottom + 5)
      for (mark, box) in marked {
        expect (character == mark) == (box.left <= x < box.right and box.bottom <= y < box.top)
      }
    }
  }
}

// The room is 9 m wide, so a character is 24 cm tall. The `shallow` fixture is only 20 cm deep.
fn coarse_drawing(depth: Int, shallow: Kind) -> Text {
  room = plain_room(900, depth)
  var needs = usual_needs
  needs.fixture(shallow).size.depth = 20
  layout = Layout {
    swing: :sliding,
    toilet: placed(300, 0, :north),
    basin: placed(450, 0, :north),
    shower: placed(600, 0, :north),
  }

  draw_layout(room, needs, layout)
}

test "a shallow basin is drawn in a wide room" { expect coarse_drawing(321, :basin).contains("B") }

test "every fixture is drawn, wherever the rows of characters fall" {
  set_time_limit(120s)
  expect has_every_letter(coarse_drawing(297 + 4 * each(0..6), each(Kind.all)))
}

test "every character that a screen overlaps shows it, or else the route or a drain" {
  set_time_limit(120s)
  var site = Site { ..roll_in_site(each(0..4)), swings: [:sliding] }
  site.needs.screens = Screens { left: 1, right: 7 }
  [printed] = read_plans(site, 1) else panic("there's plenty of room")
  expect printed.stands[Int(Kind.shower)].screens.size == 2
  expect_drawn_as_printed(first_drawing(site), site, printed)
}

// A character is 12 cm wide here. The shower is narrower than two, and the basin is right beside
// it.
test "a letter that has to be squeezed in never hides a screen" {
  set_time_limit(120s)
  room = plain_room(900, 300)
  var needs = Needs { ..usual_needs, entry: :level, screens: Screens { left: 1, right: 1 } }
  (needs.basin.size.width, needs.basin.front.width) = (14, 14)
  (needs.shower.size.width, needs.shower.front.width) = (20, 20)
  (needs.basin.size.depth, needs.shower.size.depth) = (20, 20)
  x = 600 + each(0, 4, 8, 11)
  layout = Layout {
    swing: :sliding,
    toilet: placed(300, 0, :north),
    basin: placed(x - 14, 0, :north),
    shower: placed(x, 0, :north),
  }

  drawing = draw_layout(room, needs, layout)
  expect drawing.ends_with("Each character is 12 cm wide and 24 cm tall.")

  bodies = Kind.all.map(kind => layout.footprint(needs, kind).body)
  screens = [rect(x, 0, x + 1, 20), rect(x + 19, 0, x + 20, 20)]
  expect_solids_drawn(drawing, plain_site(900, 300), bodies, screens)
  expect drawing.contains("B")
}

test "each drawing shows its walls, its screens and the obstacles that its plan leaves" {
  set_time_limit(120s)
  site = Site { ..cluttered_site(each(0..5)), swings: [:sliding] }
  plans = search.best_plans(site.survey(), 2)
  for i, printed in read_plans(site, 2) {
    expect not printed.taken_out.is_empty() and site.without(printed.taken_out).obstacles.size > 1
    expect_drawn_as_printed(draw(plans[i]), site, printed)
  }
}

type Shift = Int where 0 <= it < 24

// In the wide room, a character is 12 by 24 cm. The basin is shallower than that.
test "an obstacle 1 cm thick is drawn beside a fixture or a wall, wherever the characters fall" (
  is_wide: Bool,
  across: Shift,
  up: Shift,
) {
  set_time_limit(120s)
  (width, depth, x) = (if is_wide { 900 } else { 380 }, 300 + up, 200 + across)
  var needs = Needs { ..usual_needs, entry: :level, screens: Screens { left: 1, right: 1 } }
  needs.basin.size.depth = 12
  layout = Layout {
    swing: :sliding,
    toilet: placed(70 + across, depth, :south),
    basin: placed(x, 0, :north),
    shower: placed(x + 130, depth, :south),
  }

  obstacles = [
    rect(x - 1, 0, x, 12),
    rect(x + 50, 0, x + 51, 1),
    rect(x + 130, depth - 90, x + 131, depth),
    rect(29 + across, depth - 70, 30 + across, depth),
    rect(0, 20, 1, 80),
    rect(20, 0, 80, 1),
  ]

  drawing = draw_layout(plain_room(width, depth, obstacles), needs, layout)
  bodies = Kind.all.map(kind => layout.footprint(needs, kind).body)
  screens = level_shower.screens(layout.shower.frame, needs)
  expect_solids_drawn(drawing, plain_site(width, depth, obstacles), bodies, screens)
  expect has_every_letter(drawing)
}

test "a half wall beside the shower is drawn" {
  var site = bungalow_site()
  site.needs.shower.size.width = 95
  site.obstacles.push(rect(190, 150, 280, 155))
  expect first_drawing(site).lines()[10].ends_with(".XXXXXXXXXXXXXXXXXX#")
}

test "a radiator doesn't look like the wall that it shares its characters with" {
  var site = bungalow_site().with_cabinets([rect(190, 0, 270, 9)])
  site.corners = [at(0, 0), at(280, 0), at(280, 249), at(0, 249)]
  expect first_drawing(site).lines()[25].ends_with("/####XXXXXXXXXXXXXXXX###")
}

// The bottom row of characters is half in the room, and half in its wall.
test "the cottage's basin doesn't hide its wall" {
  set_time_limit(120s)
  attempt = shortfall.closest_attempt(Survey.read(cottage)) else panic("there's no attempt")
  lines = draw(attempt.plan).lines()
  expect lines[22].contains("BBBBBBBBB") and lines[23].starts_with("#".repeat(19))
}

test "the key tells a wall from an obstacle" { expect key.contains("   # wall   X obstacle   ") }
