# Notes

## Open questions about the spec
- The turning circle never moves onto an obstacle that would otherwise stay, even to spare two others, or one that's earlier in the survey. Would you rather it did?

## Rules that must always hold
1. No clear space is ever taken up by a fixture, a wall or the door's swing.
2. Every fixture stands inside the room with its back to a wall, clear of the others and of the door.
3. In every plan I'm offered, my chair can get from the door to each fixture and back out without hitting anything.
4. The toilet's transfer space is on the side that I need.
5. The first plan is the one that needs the least new pipe, going by the routes on the 3 cm grid.
6. If nothing fits, going by the routes on the 3 cm grid, I'm told the least that all of my sizes would have to shrink together, and the sizes that I'm given do have a plan. A `roll_in` shower may keep its full size while the others shrink. That attempt is never passed off as a plan.
7. Nothing in a plan, my chair included, is ever where my door stands open, at the thickness that I gave.
8. My chair never crosses a screen or a step, and never parks on the shower's floor to use the toilet or the basin.
9. With `roll_in`, every plan takes all of my chair into the shower and back out.
10. A survey with a `step` shower gets the same answer as it did before there were level ones, but for the faults that have been mended since.
11. I'm never told to take out an obstacle that I didn't mark as removable.
12. Each drawing shows exactly the obstacles that its plan leaves in the room, however thin, unless the route or a drain covers them.
13. A survey with no removable obstacle gets the same answer as it did before there were removable ones, but for the faults that have been mended since.
14. If the doorway and the fixtures are of even width, a survey and its mirror image get the same lengths of pipe, or the same worst lack.
15. I'm never told to take out an obstacle that moving the turning circle would spare.

## Other rules
- New pipe is the sum of three runs, each parallel to the axes, from a fixture's outlet to its drain. Runs aren't shared or routed around anything, and a toilet's counts the same as the others.
- No two plans have all three fixtures on the same walls. Of two with as much pipe, the one whose swing is listed first wins.
- The transfer side's left and right are the resident's own, as they sit on the toilet with their back to the wall.
- A front space that can't be centered exactly is half a centimeter to one side, in closest attempts too. That's the left, with the resident's back to the wall, unless only the right suits the layout in the cleared room.
- An outlet in a fixture of odd width is half a centimeter to the left.
- The toilet, the basin and a `step` shower are solid, so the chair can't roll onto or under them.
- The chair may roll and turn on the floor of a `level` or `roll_in` shower, and cross any side of it that has no screen. No other fixture, clear space, turning circle, swing or open door may overlap that shower.
- A screen stands inside the shower's width, for its whole depth. The floor is what the screens leave, and must be at least 1 cm wide.
- `screens` or `from_door` with a `step` shower is bad input, and so is `null` for any of the shower's fields. `"screens": {}` means no screens.
- The chair comes in forwards, and may reverse out. In the hall, it keeps to a strip as wide as the doorway.
- The middle of its axle keeps to a 3 cm grid.
- The chair backs in beside the toilet, within 10 cm of it and of the wall behind.
- It faces the basin, within 10 cm of its front and of its middle.
- It parks square to a `step` or `level` shower, any way round, within 10 cm of its front and with its own middle within the shower's width, or within 10 cm of the shower's middle. That needn't be on the shower's clear space.
- At a `roll_in` shower, it parks wholly on the floor, square to it, any way round. If it's too large to, the survey is refused, with both sizes.
- Wherever it parks, it's clear of the doorway and the swing, so the door can be shut. No wall or obstacle stands between any part of it and the fixture.
- It starts square to the doorway, anywhere across its width. It can't go back out to line up afresh.
- It rolls straight, or turns on the spot around the middle of its axle. It may touch things, but not overlap them.
- In the doorway and where it parks, a chair of odd width counts as half a centimeter wider on each side. So it needs a doorway 1 cm wider than itself.
- A turning circle is centered on a whole centimeter, so an odd diameter needs 1 cm more between two walls. The chair has to be able to bring the middle of its axle within 1 cm each way of that center.
- An inward door stands open at a right angle for the whole trip, on a strip that's as thick as the door and as long as its leaf. The strip is beside the clear opening, on the hinge's side, and things may touch it. A closest attempt never cuts the thickness.
- If no thickness is given, the strip is 1 cm thick, and a wall or an obstacle may be flush with the opening. A thickness of `null` is bad input.
- A swing that hits a wall or an obstacle that isn't removable isn't tried. If a thickness is given, nor is one whose strip overlaps either. If no swing is left, the survey is refused.
- `removable` is `true` or `false`. Anything else, `null` included, is bad input.
- Plans and the closest attempt are looked for as if every removable obstacle were gone. The fixtures, the clear spaces, the swing, the pipe, the order of the plans and what's lacking are those of that cleared room.
- Each plan, or closest attempt, takes out the removable obstacles that its fixtures or clear spaces overlap, each one whole. Touching isn't overlapping.
- It also takes out one that stops its door from swinging, or from standing open at a thickness that was given, or that leaves the chair no way to do all that these rules ask, or the turning circle no place that the chair can get to. The rest stay.
- The swing is never changed to spare an obstacle.
- The chair goes around a removable obstacle if it can. The turning circle stays where it is in the cleared room, unless moving it lets one more obstacle stay. If it could spare either of two but not both, the earlier in the survey stays.
- If the chair needs just one of several obstacles out, the one on its route in the cleared room goes, or else the later in the survey. Nothing that's taken out could stay by itself, but another choice might take out fewer.
- Each obstacle that's taken out gets a line just before the toilet's, in the survey's order, with its lower left corner first.
- No fixture stands across the doorway or around a corner.
- A slanted wall is treated as steps, which take up to 2 cm of the room.
- A closest attempt's worst lack is the least amount that lets a plan fit when it's cut from the fixtures, the chair, the clear spaces and any turning circle together. No size goes below 1 cm. That isn't how far a wall would have to move.
- Screens and `from_door` are never cut, and the shower's floor stays at least 1 cm wide.
- With a `roll_in` shower, each amount is tried twice: first with the shower at full size and all else cut, its space in front included, and then with it cut too. The first try that has a plan gives the worst lack.
- Sizes are then given back where they can be, in this order: fixtures, chair, transfer space, front spaces, turning circle. The last one that lacks the worst amount keeps its cut, even if it could do with less. The chair is shortened from its front. A cut that goes past the axle or an outlet moves that too, and the report says so.
- Giving sizes back never lowers the worst lack, even if a smaller cut to just some sizes has a plan.
- If `roll_in` has no plan but `level` would, the notes above the drawing end by saying so.
- The search has no time limit.
- The picture shows an inward door's strip in brown, if a thickness was given. The terminal's drawing never does.
- The terminal's drawing has `X` in every character that a staying obstacle overlaps, and `#` in every other that a wall or a screen does. Only the route, a parking place or a drain covers those.
- A fixture that would then have no letter gets one, which may cover a wall, but no obstacle or screen. In a wide room, that can still leave it with none.
- The picture draws screens like obstacles, and labels the shower "level shower" or "roll-in shower".
- `--svg` replaces its file, unless that's the survey. It's written for a closest attempt too.
