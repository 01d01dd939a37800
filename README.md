# One Long Ladder

A game for the terminal. A steeplejack enters a ruined tower with one rigid ladder and three sandbags. Swing the ladder through doorways, lay it over gaps and lean it on ledges to reach the weathervane, and then carry it back to her cart.

    stet build
    tmp/main        # a random tower
    tmp/main 2      # tower number 2

It's best at 80 by 24 or larger, in a font that has Braille characters.

| Key | What it does |
|-|-|
| ← → | Walk |
| ↑ ↓ | Climb a rung |
| Z X | Swing the ladder anticlockwise or clockwise |
| W A S D | Slide it through her hands |
| Space | Lean it, lay it flat or pick it up |
| B G | Put a sandbag on its foot, or gather one |
| U | Undo |
| H | Hint |
| Shift-R, Shift-N | Start over, or go to the next tower |
| ?, Q | Help, quit |

Tilt the ladder toward a ledge, and a dotted line shows where it would lean. The line under the picture says how high it will hold, as in `Holds to rung 3 of 7`. A steeper angle, a rougher floor and sandbags all raise that number. The angle also decides which patch of floor the foot lands on, and a sandbag stays behind when she climbs, so the steepest lean isn't always the best. A move takes a second, and a slip takes a minute.

## What's proved
- **The ladder never passes through masonry.** No point of it is in a block at any instant of a shift or a swing, and every move that she makes with it, even a slip, is made of those. That it's refused only when it really would hit is tested, against a model.
- **The ladder is the same length at every angle.**
- **The highest rung is right.** For a given angle, height, floor and number of sandbags, the forces balance within the floor's grip on every rung up to that number, and on none between it and the ledge. She slips just when she steps above it, from either end, and it can't change while she's on the ladder. Finding those four facts from where the ladder stands, and printing the number, are only tested.
- **A sandbag, a rougher floor or a lower rung never causes a slip.**
- **A slip costs a minute, and undo puts back everything else** but the count of slips. A move that's refused changes nothing.
- **The weathervane counts only once she has stood beside it.**

## What's checked as it runs
Each tower is played through to the finish, by the game's own moves and without a slip, before it's shown.

## What's only tested
Walking, picking up and setting down, where she lands in a slip, where the sandbags go, the finish, the hints and the screen. The tests wander at random through real towers and compare each scene with a model, and a script plays a whole tower in the built program. A hint's search can miss a way that depends on moving sandbags about.
