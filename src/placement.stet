// One fixture in its place: the floor that it takes, and whether it could stand there alone.
import ./align { Align }
import ./claim_geometry { has_size, is_against, is_beside, is_in_front }
import ./door { Swing }
import ./geometry { Frame, Rect }
import ./level_shower
import ./needs { Needs }
import ./room { Kind, Room }

// The frame is at the fixture's back left corner, and faces away from its wall.
pub data Placement { frame: Frame, align: Align = :middle_rounded_left }

// The floor that one fixture and its clear spaces take. Only the toilet has a transfer space.
pub data Footprint { body: Rect, front: Rect, transfer: Rect? }

pub spec fn Footprint.keeps_clear(self, x: Int, y: Int) -> Bool {
  @front.covers(x, y) or (@transfer is some(space) and space.covers(x, y))
}

pub fn Placement.footprint(self, needs: Needs, kind: Kind) -> Footprint {
  spec asked = needs.fixture(kind)
  spec facing = @frame.facing
  claim has_size(result.body, facing, asked.size.width, asked.size.depth)
  claim has_size(result.front, facing, asked.front.width, asked.front.depth)
  claim is_in_front(result.front, result.body, facing, @align is :flush_left | :flush_right)
  claim if kind is :toilet {
    result.transfer is some(space)
      and has_size(space, facing, needs.transfer.width, needs.transfer.depth)
      and is_beside(space, result.body, facing, needs.transfer_side)
  }

  // The claims about a level shower's floor are about the shower that a plan shows.
  claim if kind is :shower {
    every x: Int, y: Int {
      if level_shower.has_floor_at(@frame, needs, x, y) { result.body.covers(x, y) }
    }
  }

  fixture = needs.fixture(kind)
  front_start = @align.start(fixture)
  transfer_start = match needs.transfer_side {
    :left => -needs.transfer.width
    :right => fixture.size.width
  }

  transfer = @frame.rect(transfer_start, 0, needs.transfer.width, needs.transfer.depth)
  Footprint {
    body: @frame.rect(0, 0, fixture.size.width, fixture.size.depth),
    front: @frame.rect(front_start, fixture.size.depth, fixture.front.width, fixture.front.depth),
    transfer: if kind is :toilet { transfer } else { none },
  }
}

// The fixture and its clear spaces.
pub fn Footprint.rects(self) -> List<Rect> {
  if @transfer is some(space) { [@body, @front, space] } else { [@body, @front] }
}

// The floor that both take.
pub fn Footprint.intersection(self, other: Footprint) -> Footprint {
  Footprint {
    body: @body.intersection(other.body),
    front: @front.intersection(other.front),
    transfer: if @transfer is some(a) and other.transfer is some(b) {
      a.intersection(b)
    } else {
      none
    },
  }
}

pub fn Footprint.overlaps(self, rect: Rect) -> Bool {
  @body.overlaps(rect)
    or @front.overlaps(rect)
    or (@transfer is some(space) and space.overlaps(rect))
}

// Clear spaces may overlap each other, but nothing may overlap a fixture.
pub fn Footprint.clashes_with(self, other: Footprint) -> Bool {
  @overlaps(other.body) or other.overlaps(@body)
}

// The parts of the fixture that the chair can hit.
pub fn Placement.solids(self, needs: Needs, kind: Kind) -> List<Rect> {
  if needs.is_level(kind) {
    level_shower.screens(@frame, needs)
  } else {
    [@footprint(needs, kind).body]
  }
}

// Whether a fixture could stand here if it were the only one.
pub fn Placement.suits(self, room: Room, needs: Needs, kind: Kind, swing: Swing) -> Bool {
  spec placed = @footprint(needs, kind)
  claim if result {
    any wall in room.outline.walls() { is_against(placed.body, @frame.facing, wall) }
  }

  claim if result {
    is_in_front(placed.front, placed.body, @frame.facing, needs.fixture(kind).may_shift)
  }

  // It doesn't stand across the doorway.
  claim if result {
    every x: Int, y: Int { not (placed.body.covers(x, y) and room.door.spans(x, y, 0)) }
  }

  // A level shower is nowhere in line with the doorway, for as far as the survey says.
  claim if result and kind is :shower and needs.entry is not :step {
    every x: Int, y: Int, row: Int {
      if placed.body.covers(x, y) and room.door.spans(x, y, row) {
        not (0 <= row < needs.from_door)
      }
    }
  }

  fixture = needs.fixture(kind)
  footprint = @footprint(needs, kind)
  from_door = if needs.is_level(kind) { needs.from_door } else { 1 }
  (not @align.is_flush() or fixture.may_shift)
    and room.outline.walls().any(wall => wall.backs(@frame, fixture.size.width))
    and not footprint.body.overlaps(room.door.threshold(from_door))
    and footprint.rects().all(rect => room.has_free(rect) and not room.door.takes(swing, rect))
}
