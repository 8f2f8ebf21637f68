import ./model
import ./samples { at, bungalow, rect }
import ./sites { real_site }

// What's wrong with the example after one edit.
fn complaint(before: Str, after: Str) -> Text {
  expect bungalow.contains(before)
  _ = Survey.read(bungalow.replace(before, after)) catch e { return e.message }
  "nothing"
}

test "each number in the example ends up in its place" {
  Survey { room, needs, swings, removable } = Survey.read(bungalow)
  expect room.outline.bounds() == rect(0, 0, 280, 250)
  expect room.obstacles == [rect(0, 20, 10, 80)] and removable.is_empty()
  expect room.drains[1] == Drain { at: at(280, 140), serves: [:basin, :shower] }
  expect (room.door.frame.origin, room.door.width, room.door.leaf) == (at(90, 0), 82, 86)
  expect swings == [:in_left, :in_right, :out_left, :out_right]
  expect needs == Needs {
    chair: Chair { width: 66, length: 104, axle: 30 },
    toilet: Fixture {
      size: Space { width: 40, depth: 70 },
      outlet: 20,
      front: Space { width: 80, depth: 80 },
    },
    basin: Fixture { size: Space { width: 50, depth: 40 }, front: Space { width: 76, depth: 110 } },
    shower: Fixture {
      size: Space { width: 90, depth: 90 },
      outlet: 45,
      front: Space { width: 120, depth: 80 },
      may_shift: true,
    },
    transfer: Space { width: 80, depth: 120 },
    transfer_side: :left,
  }

  expect Survey.read(bungalow.replace(`"left"`, `"right"`)).needs.transfer_side == :right
  expect Survey.read(
    bungalow.replace(`"chair"`, `"turning_circle": 150, "chair"`)
  ).needs.turning_circle == 150
}

test "swings that hit an obstacle are left out" {
  blocked = bungalow.replace(`[10, 80]`, `[100, 80]`).replace(`[0, 20]`, `[0, 60]`)
  expect Survey.read(blocked).swings == [:in_right, :out_left, :out_right]
  expect Survey.read(blocked.replace(`86}`, `86, "swings": ["in_left"]}`)) fails BadSurvey {
    message: "door: each of its swings hits a wall or an obstacle",
  }
}

test "an obstacle is cleared from the room only if it's marked as removable" {
  expect Survey.read(bungalow.replace(`[10, 80]`, `[10, 80], "removable": false`))
    == Survey.read(bungalow)

  // This one is in the door's way, and its corners are given top right first.
  cabinet = `{"from": [100, 80], "to": [20, 60], "removable": true}, `
  expect Survey.read(bungalow.replace(`{"from": [0, 20]`, cabinet + `{"from": [0, 20]`))
    == Survey { ..Survey.read(bungalow), removable: [rect(20, 60, 100, 80)] }
}

test "removable is true or false, and nothing else" {
  value = each("null", "1", `"true"`, "[]")
  reason = if value == "null" { "is null" } else { "must be true or false" }
  expect complaint(`[10, 80]`, "[10, 80], \"removable\": {value}")
    == "line 3: obstacles[0].removable: {reason}"
}

// A post stands beside the hinge, and the thickest doors reach the next wall.
test "an inward swing is tried just if the door has room to stand open, or has no thickness" {
  var site = real_site(each(0..4))
  door = model.doorway(site)
  gap = each(0, 1, 9)
  (swing, along) = each((Swing.in_left, -gap - 1), (Swing.in_right, door.length() + gap))
  site.obstacles.push(door.box(along, site.leaf - each(0, 1), 1, 1))
  site.swings = [swing, :sliding]
  expect site.survey().swings == site.swings

  for thickness in 1..=300 {
    site.thickness = thickness
    strip = model.open_door(site, swing) else panic("it opens inward")
    expect site.survey().swings.has(swing) == model.is_free(site, :sliding, strip)
  }
}

test "a mistake is reported with its place" {
  expect complaint(`"side": "left", `, "") == "line 13: toilet.transfer.side: is needed"
  expect complaint(`"left"`, `"port"`) == "line 13: toilet.transfer.side: must be left or right"
  expect complaint(`"may_shift"`, `"may_shfit"`)
    == "shower.front.may_shfit: line 21: may_shfit isn't allowed here. Did you mean may_shift?"
  expect complaint(`"width": 66`, `"width": 0`) == "line 9: chair.width: must be 1 to 2000"
  expect complaint(`"width": 66`, `"width": 66.5`) == "line 9: chair.width: must be a whole number"
  expect complaint(`[280, 0]`, `[2800, 0]`) == "line 2: walls[1][0]: must be -2000 to 2000"
  expect complaint(`"axle": 30`, `"axle": 105`)
    == "line 9: chair: its axle must be within its length"
  expect complaint(`"outlet": 45`, `"outlet": 91`)
    == "line 19: shower: its outlet must be within its depth"
  expect complaint(`[10, 80]`, `[0, 80]`)
    == "line 3: obstacles[0]: must be two opposite corners of a rectangle"
  expect complaint(`86}`, `86, "swings": []}`) == "line 8: door: needs at least one swing"
  expect complaint(`86}`, `86, "thickness": 0}`) == "line 8: door.thickness: must be 1 to 2000"
  expect complaint(`86}`, `86, "thickness": 2001}`) == "line 8: door.thickness: must be 1 to 2000"
  expect complaint(`86}`, `86, "thickness": 4.5}`)
    == "line 8: door.thickness: must be a whole number"
  expect complaint(`86}`, `86, "thickness": null}`)
    == "line 8: door: its thickness must be 1 to 2000"
  expect complaint(`"toilet", `, "") == "drains: none of them serves the toilet"
  expect complaint(`[172, 0]`, `[172, 5]`)
    == "door: its ends must be two points on one wall, which can't be a slanted one"
  expect complaint(`[280, 0], [280, 250]`, `[280, 250], [280, 0]`)
    == "walls: two walls cross or touch. List the corners in order around the room"
  expect complaint(`30},`, `30}`) == "must be JSON, but has a syntax error at line 10, column 3"
}

// What's wrong with the example once its shower has these fields too.
fn shower_complaint(fields: Str) -> Text { complaint(`"outlet": 45`, "\"outlet\": 45, {fields}") }

fn needs_with(fields: Str) -> Needs {
  Survey.read(bungalow.replace(`"outlet": 45`, "\"outlet\": 45, {fields}")).needs
}

test "a shower has a step unless it's said to be level, and then keeps 60 cm from the door" {
  usual = Survey.read(bungalow).needs
  expect usual.entry == :step and needs_with(`"entry": "step"`) == usual
  expect needs_with(`"entry": "level"`) == Needs { ..usual, entry: :level, from_door: 60 }
  expect needs_with(`"entry": "level", "from_door": 2000`).from_door == 2000
}

const bad_lengths: List<(Text, Text)> = [
  ("0", "must be 1 to 2000"),
  ("2001", "must be 1 to 2000"),
  ("1.5", "must be a whole number"),
  (`"60"`, "must be a whole number"),
  ("null", "is null"),
]

test "only a level shower has a distance from the door, which is a whole number from 1 to 2000" {
  expect shower_complaint(each(`"from_door": 60`, `"entry": "step", "from_door": 60`))
    == "line 19: shower: with a step, it can't have from_door"
  (value, reason) = each(bad_lengths)
  expect shower_complaint("\"entry\": \"level\", \"from_door\": {value}")
    == "line 20: shower.from_door: {reason}"
  expect shower_complaint("\"entry\": {value}").starts_with("line 20: shower.entry: ")
  expect complaint(`"depth": 40`, `"depth": 40, "entry": "level"`).contains("isn't allowed here")
}

test "a level shower may have a screen on either side, or both, that leave it some floor" {
  (screens, left, right) = each(
    (`{"left": 4}`, 4, 0),
    (`{"right": 89}`, 0, 89),
    (`{"left": 4, "right": 1}`, 4, 1),
    (`{}`, 0, 0),
  )

  expect needs_with(`"entry": "level", "screens": ` + screens).screens == Screens { left, right }
  expect shower_complaint(`"screens": ` + screens)
    == "line 19: shower: with a step, it can't have screens"
  expect shower_complaint(`"entry": "level", "screens": {"left": 45, "right": 45}`)
    == "line 19: shower: its screens must leave a floor at least 1 cm wide"
}

test "a screen's thickness is a whole number from 1 to 2000" {
  (side, (value, reason)) = (each("left", "right"), each(bad_lengths))
  expect shower_complaint("\"entry\": \"level\", \"screens\": \{\"{side}\": {value}}")
    == "line 20: shower.screens.{side}: {reason}"
  expect shower_complaint("\"entry\": \"level\", \"screens\": {value}")
    .starts_with("line 20: shower.screens: ")
}

test "a roll-in shower is refused just if the chair can't park on its floor either way round" {
  (chair, floor, is_enough) = each(
    (66, (104, 66), true),
    (66, (66, 104), true),
    (65, (66, 104), true),
    (66, (103, 103), false),
    (66, (200, 65), false),
    (65, (200, 65), false),
    (65, (65, 200), false),
  )

  var site = real_site(0)
  site.needs.chair = Chair { width: chair, length: 104, axle: 30 }
  site.needs.shower.size = Space { width: floor.0 + 5, depth: floor.1 }
  (site.needs.entry, site.needs.screens) = (:level, Screens { left: 4, right: 1 })
  expect site.survey().needs == site.needs

  site.needs.entry = :roll_in
  if is_enough {
    expect site.survey().needs == site.needs
  } else {
    odd = if chair == 65 { ". Parked, it counts as 66 cm wide" } else { "" }
    expect site.survey() fails BadSurvey {
      message: "shower: its floor is {floor.0} by {floor.1} cm, too small to park a chair of {chair} by 104{odd}",
    }
  }
}

test "a damaged file is read or refused, and never causes a panic" (position: u16, byte: u8?) {
  var bytes = copy bungalow.bytes
  index = Int(position) % bytes.size
  if byte is some(new) { bytes[index] = new } else { bytes.truncate(index) }
  _ = Survey.read(bytes.utf8_lossy()) catch _ { return }
}
