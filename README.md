# One Long Ladder

A game for the terminal. A steeplejack enters a ruined tower with one rigid ladder and three sandbags. Swing the ladder through doorways, lay it over gaps and lean it on ledges to reach the weathervane, and then carry it back to her cart.

    stet build
    tmp/main        # the game under way that you played last, or else a random tower
    tmp/main 2      # tower number 2

It's best at 80 by 24 or larger, in a font that has Braille characters.

| Key | What it does |
|-|-|
| ← → | Walk |
| ↑ ↓ | Climb a rung |
| Z X | Swing the ladder anticlockwise or clockwise |
| F | Swing it level, at a second for each Z or X that it saves |
| W A S D | Slide it through her hands |
| Space | Lean it, lay it flat or pick it up |
| B G | Put a sandbag on its foot, or gather one |
| U | Undo |
| H | Hint |
| L | Logbook |
| Shift-R, Shift-N | Start over, or go to the next tower |
| ?, Q | Help, quit |

While a game is under way, Shift-R asks first. Y drops that game, and any other key plays on. Ctrl-C always quits at once.

Tilt the ladder toward a ledge, and a dotted line shows where it would lean. The line under the picture says how high it will hold, as in `Holds to rung 3 of 7`. A steeper angle, a rougher floor and sandbags all raise that number. The angle also decides which patch of floor the foot lands on, and a sandbag stays behind when she climbs, so the steepest lean isn't always the best. A move other than F takes a second, and a slip takes a minute.

F brings the ladder's higher end down on the side that it's tilted toward, or on her right if it's upright. It takes as long as the presses of Z or X would, and one U takes it all back, though not its time. If masonry is in the way of any part of the swing, the ladder doesn't move.

## The logbook
Each tower keeps its game under way, which is saved at every key, and its best finish. L lists them, and Enter there opens a tower. Once H has shown a route, that game earns two stars at most, and any finish without hints beats it.

The logbook is in the folder `one-long-ladder` under XDG_STATE_HOME, or else in `~/.local/state/one-long-ladder`. If it's damaged, can't be read or written, or is held by another running copy, the game says that it can't be used. The rest of that run is unsaved, so Q and Shift-N ask first too.

Quitting or killing the game loses nothing, but a power cut may lose the last moves. A logbook over 64 MiB can't be used. That's about 16,000 towers that each have 500 moves under way.

A damaged logbook is left untouched. **To start afresh,** quit the game, and remove that folder or move it elsewhere. The new logbook has no games and no bests.

## What's proved
These hold in any tower, after any moves and undos. They cover calls that return, so that the game never panics or hangs is only tested.

- **The ladder never passes through masonry.** It starts clear of the game's own tower. Each move leaves it alone, shifts it or swings it a notch, and F or a slip is a chain of those. No point of it is in a block at any instant on the way, or where it ends up. That it's refused only when it really would hit is tested, against a model.
- **The ladder is the same length at every angle.**
- **F levels the ladder in her hands, at a second a notch.** She stays where she is and keeps the same rung, and the higher end comes out on the side that it was tilted toward, or on her right if it was upright. It's always refused if she isn't carrying the ladder or it's level already, and otherwise only for masonry. No route that the search finds, for a par or a hint, has F in it. That masonry stops F just when it would stop Z or X is only tested.
- **The highest rung is right.** The forces balance within the floor's grip on every rung up to that number, and on none between it and the ledge. She slips just when she steps above it, from either end, and it can't change while she's on the ladder. The weights and grips are the code's own, and a test compares them with a separate copy.
- **That number is for the ladder where it really stands.** It uses the ladder's own angle, the floor under its foot, the sandbags in that block, and a ledge whose corner it meets to within 1/2210 of a block. Setting it down gives just what was previewed. That a lean is found when there is one is only tested, and the forces ignore anything else that the ladder touches.
- **The line under the picture begins with that number,** whenever the ladder is leaning or would lean, even just after a slip. The picture's digit is the number for the lean that it marks, and of the rungs below the ledge, just those up to the number that it's given get the safe color. Choosing that lean and number, and getting any of it onto the screen, are only tested.
- **A ladder that a slip doesn't move still leans just as it did,** and one that moves no longer leans. Of a ladder that's neither leaning nor carried, that line says that it holds only if it lies flat with a floor under each end, that it skids only if a slip has just moved it, and that it has fallen only if it's level. The message below, which says whether it jolted or slipped, is only tested.
- **A sandbag, a rougher floor or a lower rung never causes a slip.**
- **No sandbag appears or vanishes.** She starts with three, and each is in her hands or on a floor. One moves only when she drops it on the foot, from beside the foot or the ledge, or gathers it from beside her. She can always do those, unless she's on a rung. A slip moves none.
- **She never stands in stone or on thin air.** She's on a floor, on a rung of the leaning ladder, or on the ladder laid flat with a floor under each end. A ladder that she carries is in her hands.
- **Nothing jumps.** She walks a block or climbs a rung at a time, steps on or off the ladder only at its foot or its ledge, and falls straight down in a slip. The ladder moves three blocks at most as she lifts it or sets it down, and stays where she left it unless it slips. That she's allowed each step that she should be is only tested.
- **She finishes only at home with the ladder in her hands,** after standing beside the weathervane in a move that hasn't been undone. Walking or climbing to it always counts, and coming home with the ladder then always finishes.
- **A slip costs a minute, and undo puts back everything else** but the count of slips. Any move can be undone until the game is over. A move that's refused changes nothing.
- **A game that's under way is lost only by a yes to the question.** In an unsaved run, nothing else marks it as quit, changes its tower or puts its clock back. In a saved run, nothing else takes it out of the logbook or puts its clock back there, until it's finished. Asking and then saying no changes nothing. That the question is on the screen, that only Y says yes, that a yes goes ahead and that no other key but Ctrl-C ends the program are only tested.
- **A resumed game is the one that was left,** with the same scene, clock, slips, hinted mark and undos. The logbook in memory always has the open tower's game as it stands, and no key changes another tower's. That it gets to the file and back, and that a sound saved game is never refused, are only tested.
- **Whatever the logbook holds, every scene is one that her own moves and undos lead to** from the tower's start.
- **A tower's best is the best of its logged finishes.** Unhinted beats hinted, otherwise the lower clock wins, and a tie keeps the old. Once a game is finished in a saved run, the tower's best is at least as good, and nothing but finishing changes a best. This too is of the logbook in memory. That the finish is logged with no better a clock or stars than it had, and what the notice and the page say of it, are only tested.
- **A game in which a hint has given a route is hinted, stays so, and earns two stars at most.**

## What's checked as it runs
Each tower is played through to the finish, by the game's own moves and without a slip, before it's shown. That it has a floor at home, and room there for her and the ladder, is checked at the start of each game.

## What's only tested
Besides what's named above: which key does what, which of several places the ladder is set down in, how far it skids, the hints, the advice, the rest of the screen, the logbook's file and the order of its towers, and that the generator finds a tower. The tests wander at random through real towers and jumbled yards and compare each scene with a model, read the digit and the rungs' colors back off the picture, compare F with pressing Z or X, compare six towers and their hints with those from before there was F, answer the question with each key, read the heading and the message at each width, and play a whole tower in the built program. For the logbook, they compare it with a model, open two that were written before there was F, damage each byte of a file, run two copies at once, kill the program or fail the disk as it writes, and time it with 1,000 towers logged. A hint's search fetches sandbags that she has left about, but doesn't try every way to place them, so it could still miss a route.
