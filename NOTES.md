# Notes

## Open questions about the spec
- **Whose left?** The transfer side is taken to be the resident's own, as they sit on the toilet with their back to the wall.
- **May the chair roll into the shower, or under the basin?** The spec keeps clear spaces off every fixture, so all three are taken to be solid. That can refuse a room that a level-entry shower would rescue.
- **Must the chair leave facing forwards?** It's taken that it may reverse out. It always comes in forwards, and never turns in the hall, which nobody has measured.

## Rules that must always hold
1. No clear space is ever taken up by a fixture, a wall or the door's swing.
2. Every fixture stands inside the room with its back to a wall, clear of the others and of the door.
3. In every plan I'm offered, my chair can get from the door to each fixture and back out without hitting anything.
4. The toilet's transfer space is on the side that I need.
5. The first plan is the one that needs the least new pipe.
6. If nothing fits, I'm told how many centimeters are lacking, and that attempt is never passed off as a plan.
