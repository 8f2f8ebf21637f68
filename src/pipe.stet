import ./claim_geometry { is_outlet_of }
import ./geometry { Point, Rect }
import ./layout { Layout }
import ./needs { Needs }
import ./placement { Placement }
import ./room { Kind, Room }

// New pipe runs parallel to the walls, from a fixture's outlet to its drain.
pub data Pipe { outlet: Point, drain: Point }

pub fn Pipe.length(self) -> Int {
  spec span = Rect.between(@outlet, @drain)
  claim result == (span.right - span.left) + (span.top - span.bottom)

  @outlet.square_distance_to(@drain)
}

pub fn Pipe.of(placement: Placement, room: Room, needs: Needs, kind: Kind) -> Pipe {
  claim any drain in room.drains { drain.serves.has(kind) and drain.at == result.drain }
  claim every drain in room.drains {
    if drain.serves.has(kind) {
      result.length() <= result.outlet.square_distance_to(drain.at)
    }
  }

  // The outlet is as far from the wall as the survey says, and centered to half a centimeter.
  spec body = placement.footprint(needs, kind).body
  spec asked = needs.fixture(kind)
  claim is_outlet_of(body, placement.frame.facing, result.outlet, asked.size.depth - asked.outlet)

  fixture = needs.fixture(kind)
  outlet = placement.frame.point(fixture.size.width / 2, fixture.outlet)
  Pipe { outlet, drain: room.drain_for(kind, outlet) }
}

pub fn total_length(layout: Layout, room: Room, needs: Needs) -> Int {
  Kind.all.sum(kind => Pipe.of(layout.placement(kind), room, needs, kind).length())
}
