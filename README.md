# One Long Ladder

A game for the terminal. A steeplejack enters a ruined tower with one rigid ladder and three sandbags. Swing the ladder through doorways, lay it over gaps and lean it on ledges to reach the weathervane, and then carry it back to her cart.

    stet build
    tmp/main        # the game under way that you played last, or else a random tower
    tmp/main 2      # tower number 2

It's best at 80 by 24 or larger, in a font that has Braille characters.

| Key | What it does |
|-|-|
| ← → | Walk |
| ↑ ↓ | Climb a rung |
| Z X | Swing the ladder anticlockwise or clockwise |
| F | Swing it level, at a second for each Z or X that it saves |
| W A S D | Slide it through her hands |
| Space | Lean it, lay it flat or pick it up |
| B G | Put a sandbag on its foot, or gather one |
| U | Undo |
| H | Hint |
| L | Logbook |
| Shift-R, Shift-N | Start over, or go to the next tower |
| ?, Q | Help, quit |

While a game is under way, Shift-R asks first. Y drops that game, and any other key plays on. Ctrl-C always quits, as soon as any hint or tower that's being worked out is ready.

Tilt the ladder toward a ledge, and a dotted line shows where it would lean. The line under the picture says how high it will hold, as in `Holds to rung 3 of 7`. A steeper angle, a rougher floor and sandbags all raise that number. The angle also decides which patch of floor the foot lands on, and a sandbag stays behind when she climbs, so the steepest lean isn't always the best. A move other than F takes a second, and a slip takes a minute.

F brings the ladder's higher end down on the side that it's tilted toward, or on her right if it's upright. It takes as long as the presses of Z or X would, and one U takes it all back, though not its time. If masonry is in the way of any part of the swing, the ladder doesn't move.

H gives a route home, and fetches any sandbags that it needs from wherever she has left them. **Hints try no route with a slip,** so H can give up on a game that could still be won by slipping on purpose, or by undoing. The search leaves out nothing else, though its route isn't always the quickest.

## The logbook
Each tower keeps its game under way, which is saved at every key, and its best finish. L lists them, and Enter there opens a tower. Once H has shown a route, that game earns two stars at most, and any finish without hints beats it.

The logbook is in the folder `one-long-ladder` under XDG_STATE_HOME, or else in `~/.local/state/one-long-ladder`. If it's damaged, can't be read or written, or is held by another running copy, the game says that it can't be used. The rest of that run is unsaved, so `Not saved` stays on the screen, and Q and Shift-N ask first too.

The warning doesn't give its cause. **Before you start afresh, rule out a second running copy, and a `logbook` that's a link** to a file in another folder. Either makes a sound logbook unusable for as long as it lasts. A link to the whole folder works.

If the logbook is removed, replaced or changed during play, the next move notices, and so do Q, Shift-N, L and Enter on its page, which then returns to her game. The run is unsaved from there, and the other logbook is left as it is. An exact copy counts as the same logbook. The game goes by the file's identity, size and times, so it can miss an overwrite that comes while it's saving, or one of the same size within a tick of the disk's clock after that. A tick is a few milliseconds on most disks, and up to two seconds on FAT.

Quitting or killing the game loses nothing, but a power cut may lose moves that were made since the last quit. The file can't show what spoiled it, so there's one rule. **Whatever was there when the game was last quit must be sound, or the logbook is damaged. Of what was added since, the first spoiled change and all after it are dropped,** with no warning, and saving goes on. Ctrl-C counts as quitting. If a quit can't rewrite the file, as on a full disk, what's in it is still safe from a power cut, but counts as added since.

A logbook over 64 MiB can't be used. That's about 16,000 towers that each have 500 moves under way.

A damaged logbook is left untouched. **To start afresh,** quit the game, and remove that folder or move it elsewhere. The new logbook has no games and no bests.

## What's proved
These rules hold in any tower, after any moves and undos. Three things are only tested, for all of them: that the game never panics or hangs, that each key makes the right move, and that the right words and picture reach the screen.

### The ladder
- **It never passes through masonry,** at any instant of any move, including F and a slip. That a move is blocked only when it really would hit is only tested.
- **It's the same length at every angle.**
- **F levels it in her hands, at a second for each Z or X that it saves.** She keeps her place and her rung. The higher end comes out on the side that it was tilted toward, or on her right if it was upright. F is refused if she isn't carrying the ladder, or it's level already. No par or hint uses F. That masonry stops F just when it would stop Z or X is only tested.
- **If a slip doesn't move it, it leans just as it did.** If it moves at all, it no longer leans.

### The highest rung
- **The number is right.** The floor grips with her on any rung up to that number, and on none between it and the ledge. She slips just when she steps on a rung above it, going up or down. It can't change while she's on the ladder. The forces ignore anything that the ladder touches but its floor and its ledge, and that the weights and grips have the intended values is only tested.
- **It's for the ladder where it really stands:** its angle, its ledge, and the floor and sandbags at its foot. Setting the ladder down gives just the lean that was previewed. That a lean is found whenever there is one is only tested.
- **The line under the picture gives that number first,** whenever the ladder is leaning or would lean, even just after a slip. If the ladder is lying loose, that line says that it holds only if it's flat with a floor under each end, that it skids only if a slip has just moved it, and that it has fallen only if it's level.
- **The picture's digit is a lean's number,** and the rungs below the ledge are green up to a number and red above it. That the picture uses the right lean and number for these is only tested.
- **Another sandbag, a rougher floor or a lower rung never causes a slip.**

### Her moves
- **She never stands in stone or on thin air.** She's on a floor, on a rung of the leaning ladder, or on the ladder laid flat with a floor under each end. A ladder that she carries is in her hands.
- **Nothing jumps.** She walks a block or climbs a rung at a time, and falls straight down in a slip. She gets on or off a leaning ladder only at its foot or its ledge. The ladder moves three blocks at most as she lifts it or sets it down, and stays where she left it unless it slips. That she can walk wherever she should be able to is only tested.
- **No sandbag appears or vanishes.** She starts with three, and each is in her hands or on a floor. She can drop one on a leaning ladder's foot from beside the foot or the ledge, and gather one that's beside her, unless she's on a rung. No other move shifts one, and nor does a slip.
- **She finishes only at home with the ladder in her hands, after standing beside the weathervane.** A visit that's been undone doesn't count. Any other walk or climb to it does, and coming home with the ladder then always finishes the game.
- **A slip costs a minute, and a move that's refused changes nothing.**
- **Any move can be undone until the game is over.** That puts her, the ladder and the sandbags back as they were. The clock and the count of slips don't go back.

### Saved games and bests
These are proved of the logbook that the running program holds in memory. Writing it to its file and reading it back are only tested, so no proof says that a game or a best survives quitting, a kill or a power cut.

- **A game that's under way is thrown away only if you're asked and say yes.** Otherwise it stays in the logbook, or stays open if the run is unsaved, and its clock never goes back. Saying no changes nothing. If the logbook's file is found to be gone or changed as you leave such a game, it stays open too, though finding that is only tested. Ctrl-C is outside this rule, and loses an unsaved game. That only Y says yes, that a yes goes ahead and that no other key ends the program unasked are only tested.
- **A resumed game is the one that was left,** with everything in the same place, and the same clock, slips and undos. The logbook always has the open tower's game as it stands, and no key changes another tower's. That a good saved game is never taken for damage, and that a tower is the same in a later version, are only tested.
- **Whatever the logbook holds, it can only open a game that her own moves and undos lead to** from the tower's start.
- **A tower's best is the best of its logged finishes.** A finish without hints beats one with them. Otherwise the lower clock wins, and a tie keeps the old. Finishing in a saved run leaves a best that's at least as good as that finish, and nothing else changes a best. That a finish is logged with no better a clock or stars than it earned is only tested.
- **Once a hint has given a route, that game earns two stars at most,** even after an undo or when it's resumed. A hint at 0:00 is forgotten if she leaves before moving.

## What's checked as it runs
Each tower is played through to the finish, by the game's own moves and without a slip, before it's shown. That it has a floor at home, and room there for her and the ladder, is checked at the start of each game.

## What's only tested
Besides what's named above: which key does what, which of several places the ladder is set down in, how far it skids, the hints, the advice, the rest of the screen, the logbook's file and the order of its towers, and that the generator finds a tower. The tests wander at random through real towers and jumbled yards and compare each scene with a model, read the digit and the rungs' colors back off the picture, compare F with pressing Z or X, compare six towers and their hints with those from before there was F, follow hints after leaving sandbags at random, answer the question with each key, read the heading and the message at each width, and look for `Not saved` at many sizes. In the built program, they play a whole tower, time a hint, and hold keys down. For the logbook, they compare it with a model, open two that were written before there was F, damage each byte of a file, run two copies at once, replace or remove it before each key, kill the program, cut the power or fail the disk as it writes, and time it with 1,000 towers logged.
