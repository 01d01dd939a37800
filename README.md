# One Long Ladder

One Long Ladder is a puzzle game for the terminal. A steeplejack enters a ruined tower with one rigid ladder and three sandbags. You swing the ladder through doorways, lay it over gaps and lean it on ledges to get her to the weathervane. Then you bring her home to her cart, with the ladder.

## A first climb
The game is best in a terminal of 80 by 24 or larger, with a font that has Braille characters. Build it, and open tower 8:

    stet build
    tmp/main 8

Then press these keys, without Shift. `D×4` means four presses of D. If you've played this tower before, first press Shift-R to start over, and Y if it asks.

| Press | What happens |
|-|-|
| →×14 | She walks to the edge of a pit. |
| D×4 Space | She slides the ladder out, and lays it over the pit. |
| →×6 Space | She crosses, and picks it up. |
| Z D×2 Z×3 D×3 | She raises it toward a ledge, and a dotted line shows where it would lean. |
| Space | She leans it there. The line under the picture says `Holds to rung 6 of 8`, so she'd slip on the seventh. |
| B | She puts a sandbag on its foot, and the line says `Holds to rung 8 of 8`. |
| ↑×9 | She climbs the eight rungs, and steps onto the ledge. |

From there, H shows a way on, and Q quits and keeps your game. Each number gives its own tower. With no number, `tmp/main` opens the game under way that you played last, or else a random tower.

## How to play
| Key | What it does |
|-|-|
| ← → | Walk |
| ↑ ↓ | Climb a rung |
| Z X | Swing the ladder anticlockwise or clockwise |
| F | Swing it level |
| W A S D | Slide it through her hands |
| Space | Lean it, lay it flat or pick it up |
| B G | Put a sandbag on its foot, or gather one |
| U | Undo |
| H | Hint |
| L | Logbook |
| Shift-R, Shift-N | Start over, or go to the next tower |
| ?, Q | Help, quit |

**Leaning.** Before each climb, the line under the picture says how high the ladder will hold. A steeper angle, a rougher floor and sandbags all raise that number. The angle also decides which patch of floor the foot lands on, and a sandbag stays behind when she climbs, so the steepest lean isn't always the best.

**Leveling.** F brings the ladder's higher end down on the side that it's tilted toward, or on her right if it's upright. It's one move, but it takes as long as the presses of Z or X would. If masonry is in the way of any part of that swing, the ladder doesn't move.

**Time and stars.** The clock runs only when she moves. A move other than F takes a second, and a slip takes a minute. U takes back a move or a slip, but not its time. Each tower has a par. A finish in up to one and a half times par earns three stars, one in up to three times par earns two, and any other earns one.

**Hints.** H gives a route home, and fetches any sandbags that it needs from wherever she has left them. Once it has shown a route, that game earns two stars at most. Hints try no route with a slip, so H can give up on a game that could still be won by slipping on purpose, or by undoing. The search leaves out nothing else, though its route isn't always the quickest.

**Leaving.** While a game is under way, Shift-R asks first. Y drops that game, and any other key plays on. Ctrl-C always quits without asking, as soon as any hint or tower that's being worked out is ready.

## The logbook
Each tower keeps its game under way, which is saved at every key, and its best finish. A finish without hints beats one with them, and otherwise the lower clock wins. L lists the towers, and Enter there opens one. The logbook is in the folder `one-long-ladder` under XDG_STATE_HOME, or else in `~/.local/state/one-long-ladder`.

If the logbook is damaged, can't be read or written, or is held by another running copy, the game says that it can't be used, but not why. For the rest of that run `Not saved` stays on the screen, and Q and Shift-N ask first too. A damaged logbook is left untouched. To start afresh, with no games and no bests, quit and then move or remove its folder. **First rule out a second running copy, and a `logbook` that's a link** to a file in another folder, since either makes a sound logbook unusable while it lasts. A link to the whole folder works.

The logbook's other limits are at the end of this page.

## What's proved
These rules hold in any tower, after any moves and undos. They stop short of the keyboard, the screen and the logbook's file, and don't rule out a panic or a hang. "What's only tested" says what each group leaves out.

### The ladder
- **It never passes through masonry,** at any instant of any move, including F and a slip.
- **It's the same length at every angle.**
- **F levels it in her hands, at a second for each Z or X that it saves.** She keeps her place and her rung. The higher end comes out on the side that it was tilted toward, or on her right if it was upright. F is refused if she isn't carrying the ladder, or it's level already. No par or hint uses F.
- **If a slip doesn't move it, it leans just as it did.** If it moves at all, it no longer leans.

### The highest rung
- **The number is right.** The floor grips with her on any rung up to that number, and on none between it and the ledge. She slips just when she steps on a rung above it, going up or down. It can't change while she's on the ladder. The forces ignore anything that the ladder touches but its floor and its ledge.
- **It's for the ladder where it really stands,** with its angle, its ledge, and the floor and sandbags at its foot. Setting the ladder down gives just the lean that was previewed.
- **The line under the picture gives that number first,** whenever the ladder is leaning or would lean, even just after a slip. If the ladder is lying loose, that line says that it holds only if it's flat with a floor under each end, that it skids only if a slip has just moved it, and that it has fallen only if it's level.
- **The picture's digit is a lean's number,** and the rungs below the ledge are green up to a number and red above it.
- **Another sandbag, a rougher floor or a lower rung never causes a slip.**

### Her moves
- **She never stands in stone or on thin air.** She's on a floor, on a rung of the leaning ladder, or on the ladder laid flat with a floor under each end. A ladder that she carries is in her hands.
- **Nothing jumps.** She walks a block or climbs a rung at a time, and falls straight down in a slip. She gets on or off a leaning ladder only at its foot or its ledge. The ladder moves three blocks at most as she lifts it or sets it down, and stays where she left it unless it slips.
- **No sandbag appears or vanishes.** She starts with three, and each is in her hands or on a floor. She can drop one on a leaning ladder's foot from beside the foot or the ledge, and gather one that's beside her, unless she's on a rung. No other move shifts one, and nor does a slip.
- **She finishes only at home with the ladder in her hands, after standing beside the weathervane.** A visit that's been undone doesn't count. Any other walk or climb to it does, and coming home with the ladder then always finishes the game.
- **A slip costs a minute, and a move that's refused changes nothing.**
- **Any move can be undone until the game is over.** That puts her, the ladder and the sandbags back as they were. The clock and the count of slips don't go back.

### Saved games and bests
These are proved of the logbook that the running program holds in memory. No proof says that a game or a best survives quitting, a kill or a power cut.

- **A game that's under way is thrown away only if you're asked and say yes.** Otherwise it stays in the logbook, or stays open if the run is unsaved, and its clock never goes back. It also stays open unless the logbook's file is found intact as you leave. Saying no changes nothing. Ctrl-C is outside this rule, and loses an unsaved game.
- **A resumed game is the one that was left,** with everything in the same place, and the same clock, slips and undos. The logbook always has the open tower's game as it stands, and no key changes another tower's.
- **Whatever the logbook holds, it can only open a game that her own moves and undos lead to** from the tower's start.
- **A tower's best is the best of its logged finishes,** and a tie keeps the old one. Finishing in a saved run leaves a best that's at least as good as that finish, and nothing else changes a best.
- **Once a hint has given a route, that game earns two stars at most,** even after an undo or when it's resumed. A hint at 0:00 is forgotten if she leaves before moving.

## What's checked as it runs
Each tower is played through to the finish, by the game's own moves and without a slip, before it's shown. That it has a floor at home, and room there for her and the ladder, is checked at the start of each game.

## What's only tested
- **The whole program.** It never panics or hangs. The tests wander at random through real towers and jumbled yards, and compare each scene with a model. In the built program they play a whole tower, time a hint and hold keys down.
- **The ladder.** A move is blocked only when it really would hit, and masonry stops F just when it would stop Z or X. Which of several places the ladder is set down in, and how far it skids, are only tested too.
- **The highest rung.** The weights and grips have the intended values, and a lean is found whenever there is one. The picture uses the right lean and number, which the tests read back off it.
- **Her moves.** She can walk wherever she should be able to.
- **The keys.** Each key does the right thing. Only Y says yes, a yes goes ahead, and no key but Ctrl-C ends the program unasked when that would lose a game. The tests answer the question with each key.
- **The screen.** The right words, picture and advice reach it. The tests read the heading and the message at each width, and look for `Not saved` at many sizes.
- **Towers and hints.** The generator finds a tower, a number gives the same tower in every version, and a hint leads home. The tests compare six towers and their hints with an earlier version's, and follow hints after leaving sandbags at random.
- **Saved games and bests.** A good saved game is never taken for damage, a finish is logged with no better a clock or stars than it earned, and the towers are listed in the right order. The tests compare the logbook with a model.
- **The logbook's file.** It's written and read back, and the game notices if it's gone or changed. The tests open two that an earlier version wrote, damage each byte of one, run two copies at once, and replace or remove it before each key. They also kill the program, cut the power or fail the disk as it writes, and time it with 1,000 towers logged.

`stet prove --thorough` runs the proofs, and `stet test --thorough --scripts` runs the tests.

## The logbook's limits
- **Size.** A logbook over 64 MiB can't be used. That's about 16,000 towers that each have 500 moves under way.
- **Power cuts.** Quitting or killing the game loses nothing, but a power cut may lose moves since the last quit or Ctrl-C. What was there at that quit must be sound, or the logbook is damaged. Of what was added since, the first spoiled change and all after it are dropped with no warning, and saving goes on. If a quit can't rewrite the file, as on a full disk, its contents are still safe from a power cut, but count as added since.
- **Changes during play.** If the file is removed, replaced or changed, the next move notices, and so do Q, Shift-R, Shift-N, L and Enter on the page, which then returns to her game. The run is unsaved from there, and the other logbook is left alone. An exact copy counts as the same logbook. The game goes by the file's identity, size and times, so it can miss an overwrite during a save, or one of the same size within a tick of the disk's clock after it. A tick is a few milliseconds on most disks, and up to two seconds on FAT.
