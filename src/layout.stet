// Where all three fixtures stand, and the rules that keep their clear spaces clear.
import ./align { Align }
import ./door { Swing }
import ./geometry { Circle, Point, Rect, Speck }
import ./needs { Needs }
import ./placement { Footprint, Placement }
import ./room { Kind, Room }

pub data Layout {
  swing: Swing,
  toilet: Placement,
  basin: Placement,
  shower: Placement,
  turning_spot: Point? = none,
}

pub fn Layout.placement(self, kind: Kind) -> edit Placement {
  match kind {
    :toilet => @toilet
    :basin => @basin
    :shower => @shower
  }
}

pub fn Layout.with_align(self, kind: Kind, align: Align) -> Layout {
  claim result.swing == @swing

  var layout = self
  layout.placement(kind).align = align
  layout
}

pub fn Layout.footprint(self, needs: Needs, kind: Kind) -> Footprint {
  @placement(kind).footprint(needs, kind)
}

pub fn Layout.turning_circle(self, needs: Needs) -> Circle? {
  Circle { center: try @turning_spot, diameter: try needs.turning_circle }
}

// Whether a fixture or a clear space overlaps `rect`.
pub fn Layout.overlaps(self, needs: Needs, rect: Rect) -> Bool {
  Kind.all.any(kind => @footprint(needs, kind).overlaps(rect))
}

pub fn Layout.circle_overlaps(self, needs: Needs, rect: Rect) -> Bool {
  @turning_circle(needs) is some(circle) and circle.overlaps(rect)
}

fn Layout.has_room_to_turn(self, room: Room, needs: Needs) -> Bool {
  if needs.turning_circle is none { return true }
  circle = @turning_circle(needs) else return false
  room.has_free_circle(circle, @swing)
    and Kind.all.all(kind => not circle.overlaps(@footprint(needs, kind).body))
}

// Whether the square centimeter at (x, y) is put to two uses that rule each other out.
pub spec fn Layout.is_contested(self, room: Room, needs: Needs, x: Int, y: Int) -> Bool {
  toilet = @footprint(needs, :toilet)
  basin = @footprint(needs, :basin)
  shower = @footprint(needs, :shower)
  fixtures =
    Int(toilet.body.covers(x, y)) + Int(basin.body.covers(x, y)) + Int(shower.body.covers(x, y))
  is_space = toilet.keeps_clear(x, y) or basin.keeps_clear(x, y) or shower.keeps_clear(x, y)
  is_swept = room.door.passes_over(@swing, x, y)
  is_solid = room.door.rests_on(@swing, x, y) or any solid in room.solids { solid.covers(x, y) }
  is_circle = @turning_circle(needs) is some(circle) and circle.touches(x, y)

  // The circle and the swing are both curved, so they can share a square without overlapping.
  // `fits` has a finer claim for them.
  fixtures + Int(is_space) + Int(is_swept or is_solid) > 1
    or (is_circle and (fixtures > 0 or is_solid))
}

pub fn Layout.fits(self, room: Room, needs: Needs) -> Bool {
  claim if result {
    every kind: Kind {
      any wall in room.outline.walls() {
        wall.backs(@placement(kind).frame, needs.fixture(kind).size.width)
      }
    }
  }

  claim if result {
    every kind: Kind { @placement(kind).suits(room, needs, kind, @swing) }
  }

  claim if result and needs.turning_circle is some(diameter) {
    @turning_circle(needs) is some(circle) and circle.diameter == diameter
  }

  claim if result {
    every x: Int, y: Int { not @is_contested(room, needs, x, y) }
  }

  claim if result and @turning_circle(needs) is some(circle) {
    every speck: Speck {
      not (circle.holds(speck) and room.door.passes_through(@swing, speck))
    }
  }

  // The door can open all the way.
  claim if result {
    every x: Int, y: Int {
      if room.door.passes_over(@swing, x, y) {
        every solid in room.open_solids { not solid.covers(x, y) }
      }
    }
  }

  // If its thickness was given, it has room to stand open too.
  claim if result and room.door.thickness is not none {
    every x: Int, y: Int {
      if room.door.rests_on(@swing, x, y) {
        every solid in room.solids { not solid.covers(x, y) }
      }
    }
  }

  toilet = @footprint(needs, :toilet)
  basin = @footprint(needs, :basin)
  shower = @footprint(needs, :shower)
  room.allows(@swing)
    and @toilet.suits(room, needs, :toilet, @swing)
    and @basin.suits(room, needs, :basin, @swing)
    and @shower.suits(room, needs, :shower, @swing)
    and not toilet.clashes_with(basin)
    and not toilet.clashes_with(shower)
    and not basin.clashes_with(shower)
    and @has_room_to_turn(room, needs)
}
