// The one way to get a Plan is to pass its checks, so the search needs no proof of its own.
import ./geometry { Rect }
import ./layout { Layout }
import ./needs { Needs }
import ./pipe
import ./room { Room }
import ./trip { Trip }

pub type Plan {
  // The room as it's left, once the obstacles in `taken_out` are gone.
  pub readonly room: Room,
  pub readonly needs: Needs,
  pub readonly layout: Layout,
  pub readonly trip: Trip,
  pub readonly taken_out: List<Rect>,
}
  claim @layout.fits(@room, @needs)
  claim @trip.works(@room, @needs, @layout)

pub fn Plan.checked(
  room: Room,
  needs: Needs,
  layout: Layout,
  trip: Trip,
  taken_out: [Rect] = [],
) -> Plan? {
  claim (result is not none) == (layout.fits(room, needs) and trip.works(room, needs, layout))
  claim if result is some(plan) {
    plan.room == room
      and plan.needs == needs
      and plan.layout == layout
      and plan.taken_out == taken_out
  }

  if not layout.fits(room, needs) or not trip.works(room, needs, layout) { return none }
  Plan { room, needs, layout, trip, taken_out: copy taken_out }
}

pub fn Plan.pipe_length(self) -> Int { pipe.total_length(@layout, @room, @needs) }
