// The file that a volunteer fills in, as JSON. README.md describes it.
import json { Json }
import scan
import ./chair { Chair }
import ./door { Swing }
import ./geometry { Point, Rect }
import ./needs { Entry, Fixture, Length, Needs, Screens, Side, Space, usual_from_door }
import ./outline { BadOutline, Outline }
import ./room { BadRoom, Drain, Kind, Room }

pub data Survey {
  // This is the room once it's cleared of every removable obstacle.
  room: Room,
  needs: Needs,
  // Those that the volunteer would accept and that room allows, the most welcome first.
  swings: List<Swing>,
  // The obstacles that may be taken out, in the file's order.
  removable: List<Rect> = [],
}

pub data BadSurvey { message: Text }

type Coordinate = Int where -2000 <= it <= 2000
type Distance = Int where 0 <= it <= 2000
type Spot = (Coordinate, Coordinate)

data SurveyForm is Json {
  walls: List<Spot>,
  obstacles: List<ObstacleForm> = [],
  drains: List<DrainForm>,
  door: DoorForm,
  chair: ChairForm,
  turning_circle: Length?,
  toilet: ToiletForm,
  basin: FixtureForm,
  shower: ShowerForm,
}

data ObstacleForm { from: Spot, to: Spot, removable: Bool = false }
  where from.0 != to.0 and from.1 != to.1, "must be two opposite corners of a rectangle"

data DrainForm { at: Spot, serves: List<Kind> }

data DoorForm {
  from: Spot,
  to: Spot,
  leaf: Length?,
  // The second `?` tells a null from a missing field, so that it can't pass for a 1 cm door.
  thickness: Length??,
  swings: List<Swing> = [:in_left, :in_right, :out_left, :out_right],
}
  where not swings.is_empty(), "needs at least one swing",
    thickness is not some(none), "its thickness must be 1 to 2000"

data ChairForm { width: Length, length: Length, axle: Distance }
  where axle <= length, "its axle must be within its length"

data FrontForm { width: Length, depth: Length, may_shift: Bool = false }
data TransferForm { side: Side, width: Length, depth: Length }

data FixtureForm { width: Length, depth: Length, outlet: Distance = 0, front: FrontForm }
  where outlet <= depth, "its outlet must be within its depth"

data ToiletForm {
  width: Length,
  depth: Length,
  outlet: Distance = 0,
  front: FrontForm,
  transfer: TransferForm,
} where outlet <= depth, "its outlet must be within its depth"

data ScreensForm { left: Length?, right: Length? }

ScreensForm is Json { null_is_none = false }

data ShowerForm {
  width: Length,
  depth: Length,
  outlet: Distance = 0,
  front: FrontForm,
  entry: Entry = :step,
  screens: ScreensForm?,
  from_door: Length?,
}
  where outlet <= depth, "its outlet must be within its depth",
    entry is not :step or from_door is none, "with a step, it can't have from_door",
    entry is not :step or screens is none, "with a step, it can't have screens",
    screens_of(screens).total() < width, "its screens must leave a floor at least 1 cm wide"

ShowerForm is Json { null_is_none = false }

fn screens_of(form: ScreensForm?) -> Screens {
  given = form else return Screens {}
  Screens { left: given.left else 0, right: given.right else 0 }
}

spec fn has_sizes(fixture: Fixture, width: Int, depth: Int, outlet: Int, front: FrontForm) -> Bool {
  (fixture.size.width, fixture.size.depth, fixture.outlet) == (width, depth, outlet)
    and (fixture.front.width, fixture.front.depth) == (front.width, front.depth)
    and fixture.may_shift == front.may_shift
}

spec fn SurveyForm.asks_for(self, needs: Needs) -> Bool {
  (chair, transfer) = (needs.chair, needs.transfer)
  has_sizes(needs.fixture(:toilet), @toilet.width, @toilet.depth, @toilet.outlet, @toilet.front)
    and has_sizes(needs.fixture(:basin), @basin.width, @basin.depth, @basin.outlet, @basin.front)
    and has_sizes(
      needs.fixture(:shower),
      @shower.width,
      @shower.depth,
      @shower.outlet,
      @shower.front,
    )
    and (transfer.width, transfer.depth) == (@toilet.transfer.width, @toilet.transfer.depth)
    and (chair.width, chair.length, chair.axle) == (@chair.width, @chair.length, @chair.axle)
    and needs.turning_circle == @turning_circle
    and needs.entry == @shower.entry
    and needs.screens.left == (@shower.screens?.left else 0)
    and needs.screens.right == (@shower.screens?.right else 0)
    and needs.from_door == (@shower.from_door else 60)
}

spec fn ObstacleForm.is_at(self, rect: Rect) -> Bool {
  (rect.left, rect.right) == (min(@from.0, @to.0), max(@from.0, @to.0))
    and (rect.bottom, rect.top) == (min(@from.1, @to.1), max(@from.1, @to.1))
}

pub fn Survey.read(text: Str) -> Survey {
  claim if succeeds and json.decode_strict<SurveyForm>(text) returns entered {
    result.needs.transfer_side == entered.toilet.transfer.side
      and every swing in result.swings { entered.door.swings.has(swing) }
  }

  // The claims about a plan get their sizes from these, so this ties them to the file.
  claim if succeeds and json.decode_strict<SurveyForm>(text) returns entered {
    entered.asks_for(result.needs)
      and result.room.door.thickness == (entered.door.thickness else none)
  }

  // Only what's marked as removable may be taken out, and every other obstacle is in the room.
  claim if succeeds and json.decode_strict<SurveyForm>(text) returns entered {
    every rect in result.removable {
      any obstacle in entered.obstacles { obstacle.removable and obstacle.is_at(rect) }
    }
  }

  claim if succeeds and json.decode_strict<SurveyForm>(text) returns entered {
    every obstacle in entered.obstacles {
      if obstacle.removable {
        any rect in result.removable { obstacle.is_at(rect) }
      } else {
        any rect in result.room.obstacles { obstacle.is_at(rect) }
      }
    }
  }

  form = json.decode_strict<SurveyForm>(text) catch e {
    fail BadSurvey { message: describe(e, text) }
  }

  room = form.room() catch e {
    fail BadSurvey {
      message: match e {
        BadOutline(bad) => bad.message
        BadRoom(bad) => bad.message()
      },
    }
  }

  var swings = List<Swing>()
  for swing in form.door.swings {
    if room.allows(swing) { swings.push_unique(swing) }
  }

  if swings.is_empty() {
    fail BadSurvey { message: "door: each of its swings hits a wall or an obstacle" }
  }

  needs = form.needs()
  if needs.entry is :roll_in { check_room_to_park(needs) }
  removable = form.obstacles.filter(obstacle => obstacle.removable).map(obstacle => obstacle.rect())
  Survey { room, needs, swings, removable }
}

fn check_room_to_park(needs: Needs) {
  Chair { width, length, .. } = needs.chair
  (across, depth) = (needs.shower.size.width - needs.screens.total(), needs.shower.size.depth)
  parked = width.round_up(2)
  if (parked <= across and length <= depth) or (length <= across and parked <= depth) { return }

  odd = if parked == width { "" } else { ". Parked, it counts as {parked} cm wide" }
  fail BadSurvey {
    message: "shower: its floor is {across} by {depth} cm, too small to park a chair of {width} by {length}{odd}",
  }
}

fn describe(mistake: json.Error, text: Str) -> Text {
  message = if mistake.path.is_empty() {
    "{mistake.reason}"
  } else {
    "{mistake.path}: {mistake.reason}"
  }

  offset = mistake.offset else return message
  line = "line {scan.position(text, offset).line}"
  if message.contains(line) { message } else { "{line}: {message}" }
}

fn point(spot: Spot) -> Point { Point { x: spot.0, y: spot.1 } }

fn ObstacleForm.rect(self) -> Rect { Rect.between(point(@from), point(@to)) }

fn SurveyForm.room(self) -> Room {
  claim if succeeds { result.door.thickness == (@door.thickness else none) }
  claim if succeeds {
    every obstacle in @obstacles {
      obstacle.removable or any rect in result.obstacles { obstacle.is_at(rect) }
    }
  }

  Room.new(
    Outline.new(@walls.map(point)),
    @obstacles.filter(obstacle => not obstacle.removable).map(obstacle => obstacle.rect()),
    @drains.map(drain => Drain { at: point(drain.at), serves: drain.serves }),
    (point(@door.from), point(@door.to)),
    @door.leaf,
    @door.thickness else none,
  )
}

fn SurveyForm.needs(self) -> Needs {
  ToiletForm { width, depth, outlet, front, transfer } = @toilet
  Needs {
    chair: Chair { width: @chair.width, length: @chair.length, axle: @chair.axle },
    toilet: FixtureForm { width, depth, outlet, front }.fixture(),
    basin: @basin.fixture(),
    shower: @shower.fixture(),
    transfer: Space { width: transfer.width, depth: transfer.depth },
    transfer_side: transfer.side,
    turning_circle: @turning_circle,
    entry: @shower.entry,
    screens: screens_of(@shower.screens),
    from_door: @shower.from_door else usual_from_door,
  }
}

fn ShowerForm.fixture(self) -> Fixture {
  FixtureForm { width: @width, depth: @depth, outlet: @outlet, front: @front }.fixture()
}

fn FixtureForm.fixture(self) -> Fixture {
  Fixture {
    size: Space { width: @width, depth: @depth },
    outlet: @outlet,
    front: Space { width: @front.width, depth: @front.depth },
    may_shift: @front.may_shift,
  }
}
