import ./samples { at, rect }

fn fence(inside: Rect) -> List<Rect> {
  Rect { left, bottom, right, top } = inside
  [
    rect(left - 1, bottom, left, top),
    rect(right, bottom, right + 1, top),
    rect(left, bottom - 1, right, bottom),
    rect(left, top, right, top + 1),
  ]
}

fn floor_with(bounds: Rect, chair: Chair, solids: [Rect]) -> Floor {
  var floor = Floor.new(bounds, at(0, 0), chair)
  for solid in solids { floor.block(solid) }
  floor
}

const usual_chair = Chair { width: 60, length: 100, axle: 30 }
const eastward = Pose { at: at(0, 0), heading: 0 }

// Whether the chair can turn to face west, in a corridor with this much room on each side.
fn can_turn_around(half_width: Int) -> Bool {
  bounds = rect(-30, -half_width, 300, half_width)
  reach = floor_with(bounds, usual_chair, fence(bounds)).explore([eastward])
  not reach.poses_in(Berth { area: bounds, heading: 12 }).is_empty()
}

// The chair's diagonal is 117 cm, and turning on one spot takes 152 cm.
test "the chair turns around by going back and forth, if the corridor is wider than its diagonal" {
  expect not can_turn_around(58)
  expect can_turn_around(64)
}

test "the chair runs down a corridor of its own width, in one move" {
  bounds = rect(-30, -30, 370, 30)
  floor = floor_with(bounds, usual_chair, fence(bounds))
  end = Pose { at: at(300, 0), heading: 0 }
  expect floor.route(eastward, [end]) == [eastward, end]
  expect floor.route(eastward, [Pose { ..end, at: at(300 + pitch, 0) }]) is none
  expect floor.route(eastward, []) is none
}

type Spot = Int where -20 <= it <= 50

test "a pose is reached exactly if there's a route to it, and the route hits nothing" (
  posts: [(Spot, Spot); 4],
  column: u8,
  row: u8,
  heading: Heading,
) {
  chair = Chair { width: 13, length: 22, axle: 6 }
  bounds = rect(-20, -20, 50, 30)
  solids = fence(bounds) + posts.map(((x, y)) => rect(x, y, x + 5, y + 3))
  floor = floor_with(bounds, chair, solids)
  goal = Pose { at: at(Int(column) % 12 * pitch, Int(row) % 7 * pitch), heading }
  is_reached = floor.explore([eastward])
      .poses_in(Berth { area: Rect.between(goal.at, goal.at), heading })
    == [goal]
  route = floor.route(eastward, [goal])
  expect is_reached == (route is not none)
  if route is some(poses) {
    expect poses.first() == eastward and poses.last() == goal
    for i in 1..poses.size { expect chair.can_move(poses[i - 1], poses[i], solids) }
  }
}

fn all_poses(floor: Floor, area: Rect) -> List<List<Pose>> {
  reach = floor.explore([eastward])
  List.filled_by(heading_count, heading => reach.poses_in(Berth { area, heading }))
}

test "a floor that's kept to what the chair can reach is blocked by more posts as any other is" (
  posts: [(Spot, Spot); 4],
) {
  chair = Chair { width: 13, length: 22, axle: 6 }
  bounds = rect(-20, -20, 50, 30)
  solids = posts.map(((x, y)) => rect(x, y, x + 5, y + 3))
  var kept = floor_with(bounds, chair, fence(bounds) + solids[..2])
  kept.keep_to(kept.explore([eastward]))
  for solid in solids[2..] { kept.block(solid) }
  expect all_poses(kept, bounds)
    == all_poses(floor_with(bounds, chair, fence(bounds) + solids), bounds)
}

type Extent = Int where 1 <= it <= 30

test "a sliding post's core blocks only moves that the post blocks wherever it is" (
  corner: (Spot, Spot),
  width: Extent,
  depth: Extent,
  slack: Extent,
  is_upward: Bool,
) {
  chair = Chair { width: 13, length: 22, axle: 6 }
  bounds = rect(-20, -20, 50, 50)
  places = List.filled_by(slack + 1, offset => {
    (x, y) = if is_upward { (corner.0, corner.1 + offset) } else { (corner.0 + offset, corner.1) }
    rect(x, y, x + width, y + depth)
  })

  bare = floor_with(bounds, chair, [])
  var core = copy bare
  core.block(places[0].intersection(places[slack]))
  cells = List.filled_by(bare.grid.columns * bare.grid.rows, cell => cell)
  blocked = core.blocked.map(listed => cells.filter(cell => listed.has(cell)))
  for place in places {
    var floor = copy bare
    floor.block(place)
    for move, listed in floor.blocked { expect blocked[move].all(cell => listed.has(cell)) }
  }
}

// The post is 1 cm thick, and slides 10 cm.
test "a sliding post's core blocks a chair that spans its slide, either way" {
  bounds = rect(-30, -30, 370, 30)
  end = Pose { at: at(300, 0), heading: 0 }
  core = rect(200, 0, 201, 1).intersection(each(rect(210, 0, 211, 1), rect(200, 10, 201, 11)))
  expect floor_with(bounds, usual_chair, fence(bounds) + [core]).route(eastward, [end]) is none
}
