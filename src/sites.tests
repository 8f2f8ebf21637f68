// Bathrooms of real size, as a volunteer would measure them. model.tests judges plans against
// these, and not against what the program made of them.
import random
import ./chair { Chair }
import ./door { Swing }
import ./geometry { Point, Rect }
import ./model { edges_of }
import ./needs { Fixture, Needs, Screens, Space }
import ./room { Drain, Kind }
import ./samples { at, bungalow, cottage, rect, turned, turned_box }
import ./survey { Survey }

// The corners go counterclockwise, and so do the door's ends.
pub data Site {
  corners: List<Point>,
  obstacles: List<Rect> = [],
  // Those of the obstacles that may be taken out.
  removable: List<Rect> = [],
  drains: List<Drain>,
  door: (Point, Point),
  leaf: Int,
  thickness: Int? = none,
  swings: List<Swing> = [:in_left, :in_right, :out_left, :out_right],
  needs: Needs,
}

// The program's own reading of the site, by way of the file that a volunteer would write.
pub fn Site.survey(self) -> Survey {
  Needs { chair, toilet, basin, shower, transfer, transfer_side, turning_circle, .. } = @needs
  obstacles = @obstacles.map(box => {
    mark = if @removable.has(box) { `, "removable": true` } else { "" }
    "\{\"from\": [{box.right}, {box.bottom}], \"to\": [{box.left}, {box.top}]{mark}}"
  })

  drains = @drains.map(drain => {
    "\{\"at\": {pair(drain.at)}, \"serves\": [{quoted(drain.serves.map(kind => kind.name))}]}"
  })

  Survey.read("""
    \{
      "walls": [{@corners.map(pair).join(", ")}],
      "obstacles": [{obstacles.join(", ")}],
      "drains": [{drains.join(", ")}],
      "door": \{"from": {pair(@door.0)}, "to": {pair(@door.1)}, "leaf": {@leaf},
        {if @thickness is some(thickness) { "\"thickness\": {thickness}," } else { "" }}
        "swings": [{quoted(@swings.map(swing => swing.name))}]},
      "chair": \{"width": {chair.width}, "length": {chair.length}, "axle": {chair.axle}},
      {if turning_circle is some(diameter) { "\"turning_circle\": {diameter}," } else { "" }}
      "toilet": \{{fixture_fields(toilet)},
        "transfer": \{"side": "{transfer_side.name}", {space_fields(transfer)}}},
      "basin": \{{fixture_fields(basin)}},
      "shower": \{{fixture_fields(shower)}{entry_fields(@needs)}}
    }
    """)
}

fn pair(point: Point) -> Text { "[{point.x}, {point.y}]" }

fn quoted(names: [Str]) -> Text { names.map(name => "\"{name}\"").join(", ") }

fn space_fields(space: Space) -> Text { "\"width\": {space.width}, \"depth\": {space.depth}" }

fn fixture_fields(fixture: Fixture) -> Text {
  front = "\{{space_fields(fixture.front)}, \"may_shift\": {fixture.may_shift}}"
  "{space_fields(fixture.size)}, \"outlet\": {fixture.outlet}, \"front\": {front}"
}

fn entry_fields(needs: Needs) -> Text {
  if needs.entry is :step { return "" }
  var screens = List<Text>()
  if needs.screens.left > 0 { screens.push("\"left\": {needs.screens.left}") }
  if needs.screens.right > 0 { screens.push("\"right\": {needs.screens.right}") }
  ", \"entry\": \"{needs.entry.name}\", \"from_door\": {needs.from_door}"
    + ", \"screens\": \{{screens.join(", ")}}"
}

// The smallest rectangle around the room.
pub fn Site.bounds(self) -> Rect {
  (xs, ys) = (@corners.map(corner => corner.x).sorted(), @corners.map(corner => corner.y).sorted())
  rect(xs[0], ys[0], xs[xs.size - 1], ys[ys.size - 1])
}

// The same room, drawn a quarter turn further counterclockwise.
pub fn Site.turned(self) -> Site {
  Site {
    ..self,
    corners: @corners.map(turned),
    obstacles: @obstacles.map(turned_box),
    removable: @removable.map(turned_box),
    drains: @drains.map(drain => Drain { ..drain, at: turned(drain.at) }),
    door: (turned(@door.0), turned(@door.1)),
  }
}

// The same room with more obstacles, which are all removable.
pub fn Site.with_cabinets(self, cabinets: [Rect]) -> Site {
  Site { ..self, obstacles: @obstacles + cabinets, removable: @removable + cabinets }
}

// The same room once these obstacles have been taken out.
pub fn Site.without(self, taken_out: [Rect]) -> Site {
  Site {
    ..self,
    obstacles: @obstacles.filter(box => not taken_out.has(box)),
    removable: @removable.filter(box => not taken_out.has(box)),
  }
}

// The same room with a drain for each fixture, in the order of Kind.all, and no others.
pub fn Site.with_own_drains(self, spots: [Point]) -> Site {
  Site { ..self, drains: Kind.all.map(kind => Drain { at: spots[Int(kind)], serves: [kind] }) }
}

// The same room with one drain for everything, and no others.
pub fn Site.with_one_drain(self, spot: Point) -> Site {
  Site { ..self, drains: [Drain { at: spot, serves: Kind.all }] }
}

fn example_site(text: Str) -> Site {
  Survey { room, needs, .. } = Survey.read(text)
  Site {
    corners: room.outline.corners,
    obstacles: room.obstacles,
    drains: room.drains,
    door: (room.door.frame.origin, room.door.frame.point(room.door.width, 0)),
    leaf: room.door.leaf,
    needs,
  }
}

pub fn bungalow_site() -> Site { example_site(bungalow) }

pub fn cottage_site() -> Site { example_site(cottage) }

// An empty rectangle with the bungalow's needs, and one drain in the top wall at x = 60. The door
// is 82 cm wide, and begins at x = `door` in the bottom wall.
pub fn bare_site(width: Int, depth: Int, door: Int) -> Site {
  Site {
    corners: [at(0, 0), at(width, 0), at(width, depth), at(0, depth)],
    drains: [Drain { at: at(60, depth), serves: Kind.all }],
    door: (at(door, 0), at(door + 82, 0)),
    leaf: 82,
    needs: bungalow_site().needs,
  }
}

// A random room about 3 m across, with a radiator. It's a rectangle or an L, or if `may_slant`, it
// may have a corner cut off.
pub fn real_site(seed: Int, may_slant: Bool = true) -> Site {
  var rng = random.new(u64(seed))
  (width, depth) = (280 + rng.below(90), 280 + rng.below(90))
  (cut_x, cut_y) = (width - 30 - rng.below(60), depth - 30 - rng.below(60))
  far_corner: List<Point> = match seed % 3 {
    0 => [at(width, depth)]
    1 if may_slant => [at(width, cut_y), at(cut_x, depth)]
    else => [at(width, cut_y), at(cut_x, cut_y), at(cut_x, depth)]
  }

  (door_start, door_width) = (15 + rng.below(width - 130), 80 + rng.below(12))
  radiator = 100 + rng.below(100)
  var swings: List<Swing> = [:in_left, :in_right]
  if rng.below(2) == 0 {
    swings.push([Swing.out_left, :out_right, :sliding][rng.below(3)])
  }

  rng.shuffle(edit swings)

  var site = Site {
    corners: [at(0, depth), at(0, 0), at(width, 0)] + far_corner,
    obstacles: [rect(0, radiator, 10, radiator + 50)],
    drains: [
      Drain { at: at(rng.below(cut_x), depth), serves: [:toilet, :basin, :shower] },
      Drain { at: at(width, rng.below(cut_y)), serves: [:basin, :shower] },
      Drain { at: at(rng.below(width), rng.below(60)), serves: [:basin] },
    ],
    door: (at(door_start, 0), at(door_start + door_width, 0)),
    leaf: door_width + rng.below(6),
    swings,
    needs: real_needs(edit rng),
  }

  for _ in 0..seed % 4 { site = site.turned() }
  site
}

// The same with a level shower, which a drain near the door may draw into the chair's way.
pub fn level_site(seed: Int, may_slant: Bool = true) -> Site {
  var site = real_site(seed, may_slant), rng = random.new(u64(seed))
  site.needs.entry = :level
  site.needs.from_door = 1 + rng.below(120)
  site.needs.screens = Screens {
    left: if rng.below(3) == 0 { 0 } else { 1 + rng.below(8) },
    right: if rng.below(3) == 0 { 0 } else { 1 + rng.below(8) },
  }

  site.drains[2].serves.push(:shower)
  site
}

// The same with a roll-in shower, which is wide or deep enough for the chair's length.
pub fn roll_in_site(seed: Int, may_slant: Bool = true) -> Site {
  var site = level_site(seed, may_slant)
  site.needs.entry = :roll_in
  edit size = site.needs.shower.size
  if seed % 2 == 0 {
    size.width += 60
  } else {
    (size.width, size.depth) = (size.width + 5, size.depth + 40)
  }

  site
}

// Any of those, with removable obstacles. Some are along the walls, and some out on the floor.
pub fn cluttered_site(seed: Int) -> Site {
  site = match seed % 5 {
    3 => level_site(seed, may_slant: false)
    4 => roll_in_site(seed, may_slant: false)
    else => real_site(seed, may_slant: false)
  }

  var rng = random.new(u64(seed)), cabinets = List<Rect>()
  for wall in edges_of(site.corners) {
    cabinets.push(wall.box(rng.below(wall.length() - 25), 0, 25, 5 + rng.below(40)))
    cabinets.push(wall.box(rng.below(wall.length() - 10), 20 + rng.below(120), 10, 10))
  }

  site.with_cabinets(cabinets)
}

fn real_needs(edit rng: random.Rng) -> Needs {
  Needs {
    chair: Chair {
      width: 58 + rng.below(10),
      length: 90 + rng.below(16),
      axle: 28 + rng.below(20),
    },
    toilet: real_fixture(edit rng, Space { width: 36, depth: 62 }, Space { width: 70, depth: 70 }),
    basin: real_fixture(edit rng, Space { width: 45, depth: 35 }, Space { width: 70, depth: 105 }),
    shower: real_fixture(edit rng, Space { width: 85, depth: 75 }, Space { width: 95, depth: 75 }),
    transfer: about(edit rng, Space { width: 75, depth: 110 }),
    transfer_side: if rng.below(2) == 0 { :left } else { :right },
    turning_circle: if rng.below(2) == 0 { 140 + rng.below(20) } else { none },
  }
}

fn real_fixture(edit rng: random.Rng, size: Space, front: Space) -> Fixture {
  Fixture {
    size: about(edit rng, size),
    outlet: rng.below(size.depth / 2),
    front: about(edit rng, front),
    may_shift: rng.below(3) == 0,
  }
}

fn about(edit rng: random.Rng, least: Space) -> Space {
  Space { width: least.width + rng.below(12), depth: least.depth + rng.below(12) }
}
