# Notes

## Open questions about the spec
- An obstacle can cut the chair off from the turning circle without overlapping it, as a bar across an alcove does. If the circle's only other place has an obstacle on it too, the one that's tried first stays (see "Removable obstacles" for the order). So in that one case, the circle can move onto an obstacle that would have stayed had the bar gone. Should the bar always be the one to go?

## Rules that must always hold
1. No clear space is ever taken up by a fixture, a wall or the door's swing.
2. Every fixture stands inside the room with its back to a wall, clear of the others and of the door.
3. In every plan I'm offered, my chair can get from the door to each fixture and back out without hitting anything.
4. The toilet's transfer space is on the side that I need.
5. The first plan is the one that needs the least new pipe, going by the routes on the 3 cm grid.
6. If nothing fits, going by the routes on the 3 cm grid, I'm told the least that all of my sizes would have to shrink together, and the sizes that I'm given do have a plan. A `roll_in` shower may keep its full size while the others shrink. That attempt is never passed off as a plan.
7. Nothing in a plan, my chair included, is ever where my door stands open, at the thickness that I gave.
8. My chair never crosses a screen or a step, and never parks on the shower's floor to use the toilet or the basin.
9. With `roll_in`, every plan takes all of my chair into the shower and back out.
10. I'm never told to take out an obstacle that I didn't mark as removable.
11. Each drawing shows exactly the obstacles that its plan leaves in the room, however thin, unless the route or a drain covers them.
12. If the doorway and the fixtures are of even width, a survey and its mirror image get the same lengths of pipe, or the same worst lack.
13. I'm never told to take out an obstacle that the turning circle could spare by moving to floor that's free. To get off one obstacle, the circle never moves onto another that would otherwise stay, even to spare two, or one that's earlier in the survey.

## Other rules
These are the ones that SPEC.md and README.md don't give.

### The survey
- `null` is bad input for `door.thickness`, for `removable` and for any of the shower's fields. `"screens": {}` means no screens.
- A survey is refused if no swing is left to try, or if the chair is too large to park in its `roll_in` shower. That message gives both sizes.
- A slanted wall is treated as steps, which take up to 2 cm of the room.

### Fixtures, spaces and pipe
- New pipe is the sum of three runs, each parallel to the axes, from a fixture's outlet to its drain. Runs aren't shared or routed around anything, and a toilet's counts the same as the others.
- No two plans have all three fixtures on the same walls. Of two with as much pipe, the one whose swing is listed first wins.
- No fixture stands around a corner.
- A front space that can't be centered exactly is half a centimeter to the left, with the resident's back to the wall, unless only the right suits the layout in the cleared room. That goes for closest attempts too.
- An outlet in a fixture of odd width is half a centimeter to the left.
- A screen runs the shower's whole depth.
- A turning circle is centered on a whole centimeter, so an odd diameter needs 1 cm more between two walls. The chair has to be able to bring the middle of its axle within 1 cm each way of that center.
- Things that only touch don't overlap. That goes for the chair and the open door too.

### The door
- An inward door stands open at a right angle for the whole trip, on a strip that's as long as its leaf.
- A swing isn't tried if it hits a wall or an obstacle that isn't removable. If a thickness is given, nor is one whose strip overlaps either. If none is given, they may be flush with the opening.

### The chair
- It comes in forwards, square to the doorway and anywhere across its width, and may reverse out. In the hall, it keeps to a strip as wide as the doorway, and it can't go back out to line up afresh.
- It rolls straight, or turns on the spot around the middle of its axle.
- It can't roll onto or under the toilet, the basin or a `step` shower. It may cross any side of another shower that has no screen.
- It backs in beside the toilet, within 10 cm of it and of the wall behind.
- It faces the basin, within 10 cm of its front and of its middle.
- It parks square to a shower, any way round. At a `step` or `level` one, it's within 10 cm of the front, with its own middle within the shower's width or within 10 cm of the shower's middle. That needn't be on the shower's clear space.
- In the doorway and where it parks, a chair of odd width counts as half a centimeter wider on each side. So it needs a doorway 1 cm wider than itself.

### Removable obstacles
- The fixtures, the clear spaces, the swing, the pipe, the order of the plans and what's lacking are all those of the cleared room. None of them changes to spare an obstacle.
- The obstacles that no fixture or clear space overlaps are put back one at a time, each one whole. Those off the chair's route are tried first, then those on it, and last those under the turning circle, each group in the survey's order. One stays if the door can still swing, and stand open at a thickness that was given, the chair can still do all that these rules ask, and the circle has a place that the chair can get to. So nothing that's taken out could stay by itself, but another choice might take out fewer.
- The turning circle stays where it is in the cleared room, unless moving it lets one more obstacle stay.
- Each obstacle that's taken out gets a line just before the toilet's, in the survey's order, with its lower left corner first.

### Closest attempts
- The cut is made to the fixtures, the chair, the clear spaces and any turning circle, but never to screens, `from_door` or the door's thickness. No size goes below 1 cm, and nor does the floor between screens. When a `roll_in` shower is tried at full size, the space in front of it is still cut. The first try that has a plan gives the worst lack.
- Sizes are then given back where they can be, in this order: fixtures, chair, transfer space, front spaces, turning circle. That never lowers the worst lack, since the last size that lacks that much keeps its cut, even if it could do with less.
- The chair is shortened from its front. A cut that goes past the axle or an outlet moves that too, and the report says so.
- The note that a `level` shower would have a plan is the last one above the drawing.

### Drawings
- In the terminal, `X` wins over `#`, and only the route, a parking place or a drain covers either. But a fixture that would then have no letter gets one, which may cover a wall, though no obstacle or screen. In a wide room, that can still leave it with none.
- The picture shows an inward door's strip in brown, if a thickness was given. The terminal's drawing never does.
- The picture draws screens like obstacles, and labels the shower "level shower" or "roll-in shower".
- `--svg` replaces its file, unless that's the survey. It's written for a closest attempt too.
