# Reviews

## 2027-01-08, after removable obstacles

Each input below is examples/bungalow.json, with just the changes that are given.

### Bugs

**1. The terminal's drawing can leave out the whole of an obstacle that stays.**
- Input: a half wall beside the shower. Set `shower.width` to 95, and add the obstacle `{"from": [190, 150], "to": [280, 155]}`.
- Right answer: Plan 1 leaves that wall, so its drawing shows it. Must-hold rule 12 says that each drawing shows exactly the obstacles that its plan leaves. README.md only warned that a fixture may hide an obstacle's edge.
- What it did: there's no `#` anywhere along the 90 cm wall. The shower is drawn over all of it, so that side of the shower looks open.
- It happens to a removable one too. Add only `{"from": [240, 147], "to": [280, 150], "removable": true}`, and run with `-n 1`. The obstacle stays, and the output is the same to the byte as without it.
- It also happens with no fixture near. Make the room 249 deep in place of 250, and add a radiator, `{"from": [190, 0], "to": [270, 9], "removable": true}`. All three plans leave it, and all three drawings are the same to the byte as without it.
- The SVG picture has the obstacle in those last two cases.

**2. A roll-in shower that's too tight to enter takes minutes to report, and longer the more room there is.**
- Input: make the walls `[[0, 0], [400, 0], [400, 400], [0, 400]]`, and give the shower `"entry": "roll_in", "width": 120, "screens": {"left": 4, "right": 4}`. That's a common size of shower, in a room with plenty of space.
- Right answer: the same report, in seconds. The room isn't what's short: the bungalow's own walls give the same lacks (11 cm at worst, and 20 in all). With `level`, or with the smaller chair that the report gives, this room is planned in half a second.
- What it did: it printed nothing for 3 min 48 s. The bungalow's own walls took 32 s, a room 3 m square took 67 s, and I stopped one 4.5 m square at 280 s. Other runs shared the machine, with a core each.
- README.md does warn of minutes with a roll-in shower, and the owner wants no time limit. But a volunteer meets this just by trying a shower that's a little too small.

### For the owner to decide

These are all as README.md or NOTES.md says, but could cost a user something.
- **The turning circle has things torn out that it could easily miss.** Make the room 400 square, with the door from (290, 0) to (372, 0), one drain at (200, 400) for everything, and `"turning_circle": 150`. Mark the radiator as removable. Plan 1 says to take it out, only because the circle is around (76, 75). If it isn't marked, the plan is the same but for the circle, which is 9 cm to the right. In 46 of 731 random surveys with a plan, Plan 1 took out something for the circle that a plan with no more pipe would spare. Should the circle move first?
- **A cabinet is torn out to keep the most welcome swing.** Add `{"from": [174, 0], "to": [200, 20], "removable": true}`. Plan 1 takes it out, though an outward door spares it with the same 148 cm of pipe. That happened in 11 of the 731. It's the second open question in NOTES.md. In 8 more, another layout with as much pipe would have spared something that only the door or the chair needed out.
- **With a tight roll-in shower, 1 cm in the door's place can cost 70 cm of pipe.** Give the shower `"entry": "roll_in", "depth": 104, "screens": {"left": 4, "right": 4}`. Plan 1 has 148 cm of pipe, 218 with the door 1 cm to the right, and 148 again with it 2 cm to the right. That's the 3 cm grid. Should the report say when it's that close?
- **An obstacle out in the hall is accepted, but isn't drawn properly.** Add `{"from": [200, -200], "to": [260, -30]}`. The terminal leaves it out, and in the picture it runs down into the lines of text. The hall isn't meant to be measured, so should that be refused?

### What else was tried, with no fault found
- About 850 random surveys, with square, L-shaped, slanted and partitioned rooms, every kind of shower, thick doors and removable obstacles. None panicked. Apart from nine that took over 8 s, each had the cleared room's fixtures, swings and pipe, and took out all that they overlap, in the survey's order. Turning the room by a quarter or a half never changed the pipe or the worst lack.
- 286 closest attempts in smaller rooms. The sizes that each gave were entered as a new survey, and gave that very plan. None took out a fixed obstacle.
- Odd files: cut short, empty, doubled, with a byte order mark, and the program's own output. Odd fields: repeated, misspelled, `null`, fractions and quoted numbers.
- `--svg` onto the survey through a symbolic link, a hard link and standard input, and into a missing folder. A full disk, `-n 0` and a huge `-n`.

Not tried: the 40 m room of slow/largest.sh, and looking at the picture as an image, since there was nothing here to render it with.

## 2027-01-08, a second look

The code is the same as above, so those two bugs still stand. Each input is again examples/bungalow.json, with just the changes that are given.

### Bugs

**3. A room can have three plans for a left transfer and "No plan fits" for a right one, though it's the same on both sides.**
- Input: make the walls `[[0, 0], [230, 0], [230, 200], [0, 200]]`, with no obstacle, one drain at (115, 200) for everything, and `"door": {"from": [74, 0], "to": [156, 0]}`. Set `toilet.front.width` to 81, and `toilet.transfer.side` to `right`.
- Right answer: a plan with 383 cm of pipe. With `left`, it gives three plans, and the first has that much. The room, the door, the drain and the 3 cm grid are all their own mirror images, so that plan's mirror image serves `right`. Its toilet is from (20, 0) to (60, 70), and the space in front from (0, 70) to (81, 150). That's centered to half a centimeter, as README.md asks, and just as nearly as in the `left` plan. Must-hold rules 5 and 6 allow only for the grid.
- What it did: "No plan fits. The closest attempt lacks 1 cm", with exit code 1. With a width of 80, both sides get the same three lengths of pipe.
- It can cost pipe too, with no warning. Make the room 230 by 250, with one drain at (60, 250) for everything, and set `toilet.front.width` to 81. Plan 1 has 460 cm. In that survey's mirror image, with the transfer on the `right`, it has 656.

**4. A long room with a step shower can take minutes, though it has plans.**
- Input: make the walls `[[0, 0], [510, 0], [510, 225], [0, 225]]`, with no obstacle, one floor drain at (230, 100) for everything, and `"door": {"from": [10, 0], "to": [92, 0]}`. The chair is 76 by 122, with its axle at 35. Give the toilet's and the basin's `front` `"may_shift": true`.
- Right answer: the same plans, in seconds. If the room is 300 deep, it takes 2 s, and Plan 1 has the same 374 cm of pipe. README.md warns only of a near miss, and of minutes only with a roll-in shower. This is neither, so it isn't bug 2.
- What it did: it printed nothing for 102 s, or 42 s with `-n 1`. A room 450 by 220 took 77 s. One 600 by 225, with the drain at (300, 110), took 152 s. Other runs shared the machine, with a core each.
- These are the worst that I could find. Of 900 random plain rooms, up to 550 by 260, ten took about 20 s or more, and the slowest 51 s.

### For the owner to decide

These are all as README.md or NOTES.md allows, but could cost a user something.
- **Plan 1 may take dozens of changes between forward and reverse.** Make the room 230 by 260, with the drains at (60, 260) and (230, 140). Plan 1 takes 26, and Plan 2 takes 4 for 46 cm more pipe. Of 440 random surveys with a plan, 74 had ten or more in Plan 1, and one had 101. The count is printed, but only in the plan's last line. Should there be a limit, or a warning?
- **A removable obstacle stays, however hard it makes the trip.** Add `{"from": [170, 60], "to": [190, 80], "removable": true}`. Plan 1 leaves it, and goes from 6 changes to 22. Nothing says that taking it out would help.
- **A wall that's 1 cm out of square takes no fixture, and the plans don't say so.** Make the last corner (0, 251). Plan 1 goes from 148 to 268 cm of pipe. The note about slanted walls is printed only when nothing fits. Should it come with plans too?
- **"Lacks 3 cm" reads like how far to move a wall.** examples/cottage.json says that, but has no plan until its top wall moves 10 cm, or its right wall 17. Only NOTES.md says that it isn't that distance. Should the report?

### What else was tried, with no fault found
- 700 random surveys, in rooms with chimney breasts, recesses, bays, partitions and two notches, and the door on any wall. None panicked. Every printed fixture and space was inside the room, and clear of the other fixtures and of the obstacles that stay. Every plan and closest attempt kept the survey's transfer side, kind of shower and choice of swings.
- Nearly all of those were also run as mirror images, which found bug 3. A doorway of odd width can change the answer in a mirror too, but the grid isn't symmetrical there, and README.md warns of the grid.
- In over 200 closest attempts, no size that was listed as lacking could be given back whole by itself and still have a plan.
- Common small bathrooms, such as 152 by 244, with and without a turning circle. A curved wall of 60 sides, sizes typed ten times too large, an axle at either end of the chair, and all 44 of the bungalow's plans.
- The 40 m room of slow/largest.sh, which passed in 6 min 28 s.
- `--svg` through a link to an old picture, and onto a folder. One picture was looked at as an image, with its shapes but not its lettering.
