# Reviews

## 2027-01-08, after removable obstacles

Each input below is examples/bungalow.json, with just the changes that are given.

### Bugs

**1. The terminal's drawing can leave out the whole of an obstacle that stays.**
- Input: a half wall beside the shower. Set `shower.width` to 95, and add the obstacle `{"from": [190, 150], "to": [280, 155]}`.
- Right answer: Plan 1 leaves that wall, so its drawing shows it. Must-hold rule 12 says that each drawing shows exactly the obstacles that its plan leaves. README.md only warned that a fixture may hide an obstacle's edge.
- What it did: there's no `#` anywhere along the 90 cm wall. The shower is drawn over all of it, so that side of the shower looks open.
- It happens to a removable one too. Add only `{"from": [240, 147], "to": [280, 150], "removable": true}`, and run with `-n 1`. The obstacle stays, and the output is the same to the byte as without it.
- It also happens with no fixture near. Make the room 249 deep in place of 250, and add a radiator, `{"from": [190, 0], "to": [270, 9], "removable": true}`. All three plans leave it, and all three drawings are the same to the byte as without it.
- The SVG picture has the obstacle in those last two cases.

**2. A roll-in shower that's too tight to enter takes minutes to report, and longer the more room there is.**
- Input: make the walls `[[0, 0], [400, 0], [400, 400], [0, 400]]`, and give the shower `"entry": "roll_in", "width": 120, "screens": {"left": 4, "right": 4}`. That's a common size of shower, in a room with plenty of space.
- Right answer: the same report, in seconds. The room isn't what's short: the bungalow's own walls give the same lacks (11 cm at worst, and 20 in all). With `level`, or with the smaller chair that the report gives, this room is planned in half a second.
- What it did: it printed nothing for 3 min 48 s. The bungalow's own walls took 32 s, a room 3 m square took 67 s, and I stopped one 4.5 m square at 280 s. Other runs shared the machine, with a core each.
- README.md does warn of minutes with a roll-in shower, and the owner wants no time limit. But a volunteer meets this just by trying a shower that's a little too small.

### For the owner to decide

These are all as README.md or NOTES.md says, but could cost a user something.
- **The turning circle has things torn out that it could easily miss.** Make the room 400 square, with the door from (290, 0) to (372, 0), one drain at (200, 400) for everything, and `"turning_circle": 150`. Mark the radiator as removable. Plan 1 says to take it out, only because the circle is around (76, 75). If it isn't marked, the plan is the same but for the circle, which is 9 cm to the right. In 46 of 731 random surveys with a plan, Plan 1 took out something for the circle that a plan with no more pipe would spare. Should the circle move first?
- **A cabinet is torn out to keep the most welcome swing.** Add `{"from": [174, 0], "to": [200, 20], "removable": true}`. Plan 1 takes it out, though an outward door spares it with the same 148 cm of pipe. That happened in 11 of the 731. It's the second open question in NOTES.md. In 8 more, another layout with as much pipe would have spared something that only the door or the chair needed out.
- **With a tight roll-in shower, 1 cm in the door's place can cost 70 cm of pipe.** Give the shower `"entry": "roll_in", "depth": 104, "screens": {"left": 4, "right": 4}`. Plan 1 has 148 cm of pipe, 218 with the door 1 cm to the right, and 148 again with it 2 cm to the right. That's the 3 cm grid. Should the report say when it's that close?
- **An obstacle out in the hall is accepted, but isn't drawn properly.** Add `{"from": [200, -200], "to": [260, -30]}`. The terminal leaves it out, and in the picture it runs down into the lines of text. The hall isn't meant to be measured, so should that be refused?

### What else was tried, with no fault found
- About 850 random surveys, with square, L-shaped, slanted and partitioned rooms, every kind of shower, thick doors and removable obstacles. None panicked. Apart from nine that took over 8 s, each had the cleared room's fixtures, swings and pipe, and took out all that they overlap, in the survey's order. Turning the room by a quarter or a half never changed the pipe or the worst lack.
- 286 closest attempts in smaller rooms. The sizes that each gave were entered as a new survey, and gave that very plan. None took out a fixed obstacle.
- Odd files: cut short, empty, doubled, with a byte order mark, and the program's own output. Odd fields: repeated, misspelled, `null`, fractions and quoted numbers.
- `--svg` onto the survey through a symbolic link, a hard link and standard input, and into a missing folder. A full disk, `-n 0` and a huge `-n`.

Not tried: the 40 m room of slow/largest.sh, and looking at the picture as an image, since there was nothing here to render it with.
