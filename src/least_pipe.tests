// "The least pipe comes first, and no plan is missed", in rooms of real size. search.tests tries
// every layout in toy rooms, but with the search's own pilot. These tests share nothing with it.
import random
import ./door { Swing }
import ./driving { Course }
import ./geometry { Point }
import ./model { Stand, get_along }
import ./printed { read_plans }
import ./room { Kind }
import ./samples { at }
import ./sites { Site, bare_site, level_site, real_site, roll_in_site }

data Choice { pipe: Int, stands: List<Stand> }

// For each wall, the places on it with the least pipe first.
fn by_wall(site: Site, swing: Swing, kind: Kind) -> List<List<(Int, Stand)>> {
  priced =
    model.stands(site, swing, kind).map(stand => (model.least_pipe(site, kind, stand), stand))
  priced.sorted_by(((pipe, _)) => pipe).group_by(((_, stand)) => stand.wall).values()
}

// For each choice of walls, the layout with the least pipe that fits, whatever the chair can do.
// Those that need more than `most` are left out.
fn cheapest_fits(site: Site, swing: Swing, most: Int) -> List<Choice> {
  (basin_walls, shower_walls) = (by_wall(site, swing, :basin), by_wall(site, swing, :shower))
  var found = List<Choice>()
  for toilets in by_wall(site, swing, :toilet) {
    for basins in basin_walls {
      for showers in shower_walls {
        var best = Choice { pipe: most + 1, stands: [] }
        for (toilet_pipe, toilet) in toilets {
          beside_toilet = showers.filter(((pipe, shower)) => {
            toilet_pipe + basins[0].0 + pipe < best.pipe and get_along(toilet, shower)
          })

          for (basin_pipe, basin) in basins {
            if beside_toilet.is_empty() or not get_along(toilet, basin) { continue }
            for (shower_pipe, shower) in beside_toilet {
              pipe = toilet_pipe + basin_pipe + shower_pipe
              if pipe >= best.pipe { break }
              if get_along(basin, shower) {
                best = Choice { pipe, stands: [toilet, basin, shower] }
              }
            }
          }
        }

        if best.pipe <= most { found.push(best) }
      }
    }
  }

  found
}

fn walls_of(stands: [Stand]) -> List<Int> { stands.map(stand => stand.wall) }

// Returns how many layouts the program had to match.
fn compare_with_every_layout(take site: Site) -> Int {
  var matched = 0
  site.needs.turning_circle = none
  plans = read_plans(site, 4)
  expect Set.of(plans.map(plan => walls_of(plan.stands))).size == 4
  for rank, swing in site.swings {
    for choice in cheapest_fits(site, swing, plans[3].pipe - 1) {
      if not Course.new(site, swing, choice.stands).is_easy(none) { continue }
      plan = plans.first_where(plan => walls_of(plan.stands) == walls_of(choice.stands))
        else panic("a plan with {choice.pipe} cm of pipe was missed")
      expect plan.pipe <= choice.pipe
      if plan.pipe == choice.pipe { expect site.swings[..rank + 1].has(plan.swing) }
      matched += 1
    }
  }

  matched
}

test "no layout that a careful driver could use has less pipe than the plan on its walls" {
  set_time_limit(120s)
  first = each(20, 24, 28, 32)
  matched =
    List.filled_by(4, i => compare_with_every_layout(real_site(first + i, may_slant: false))).sum()
  expect matched >= 1
}

test "the same is true with a level or a roll-in shower" {
  set_time_limit(120s)
  is_roll_in = each(false, true)
  sites = List.filled_by(6, i => {
    if is_roll_in {
      roll_in_site(20 + i, may_slant: false)
    } else {
      level_site(20 + i, may_slant: false)
    }
  })

  expect sites.sum(site => compare_with_every_layout(site)) >= 1
}

// The center of the largest circle that fits, or of one nearly as large.
fn roomiest_spot(site: Site, swing: Swing, stands: [Stand]) -> Point {
  bodies = stands.map(stand => stand.body)
  var best = site.corners[1]
  for (step, count) in [(25, 15), (5, 5), (1, 5)] {
    side = 2 * count + 1
    around = List.filled_by(side * side, i => {
      at(best.x + (i / side - count) * step, best.y + (i % side - count) * step)
    })

    best =
      around.max_by(spot => model.clearance(site, swing, bodies, spot)) else panic("there's one")
  }

  best
}

// Picks a layout at random, and then puts a drain under each fixture and asks for the largest
// turning circle that it has room for. So there's a plan with no new pipe, and only just. Returns
// none if the room is too cramped for a careful driver.
fn planted_site(seed: Int) -> Site? {
  var site = real_site(seed, may_slant: false), rng = random.new(u64(seed))
  swing = site.swings[site.swings.size - 1]
  places = Kind.all.map(kind => model.stands(site, swing, kind))
  for _ in 0..200 {
    stands = places.map(list => list[rng.below(list.size)])
    if [(0, 1), (0, 2), (1, 2)].any(((i, j)) => not get_along(stands[i], stands[j])) { continue }
    spot = roomiest_spot(site, swing, stands)
    if not Course.new(site, swing, stands).is_easy(spot) { continue }

    radius = model.clearance(site, swing, stands.map(stand => stand.body), spot)
    site.needs.turning_circle = (2.0 * radius).floor().to_int(1, 2000) else panic("it's small")
    return site.with_own_drains(stands.map(stand => stand.outlet))
  }

  none
}

test "a layout that's planted on its own drains is found, with the largest circle that it allows" {
  set_time_limit(120s)
  first = each(40, 46, 52, 58)
  sites = List.filled_by(6, i => planted_site(first + i)).filter_map(site => site)
  expect sites.size >= 2
  for site in sites { expect read_plans(site, 1).map(plan => plan.pipe) == [0] }
}

// The toilet stands just inside the door, and juts 13 cm across it.
test "a layout is found if the chair has to come in to one side of the doorway" {
  site = planted_site(266) else panic("it has an easy layout")
  expect read_plans(site, 1).map(plan => plan.pipe) == [0]
}

// The chair's grid follows the door, and these doors put it in each of its three places.
test "a turning circle as wide as the room fits, wherever the door is" {
  var site = bare_site(180, 400, door: each(48, 49, 50))
  site.needs.turning_circle = 180
  if each(false, true) { site = site.turned() }
  expect read_plans(site, 1).map(plan => plan.pipe) == [358]
}
