# Reviews

## 2027-01-07, at d53da76
Two bugs were found.

### 1. A power cut can cost every game and best in the logbook
**Input.** Finish tower 4, and quit. Play 300 moves of tower 2, and lose power, so that the disk has the later moves but not some earlier ones. To get that file by hand, kill the program, and overwrite bytes 4096 to 8191 of `logbook` with zeros. Then start tower 4, and press L.

**Right answer.** Tower 4's best is listed, since it was safe on the disk before that run began, and tower 2 resumes at some earlier move. README.md and the owner's ticket say only that a power cut may lose the last moves.

**What it did.** It says `The logbook can't be used, so this game won't be saved.`, for L and for each tower, at every start. README.md's only remedy is to start afresh, with no games and no bests.

No real power was cut, but Stet's simulated disk leaves such a file by itself. In a scenario test, play → and Q in tower 99. Then, inside `simulate` with power loss left in, start it again, type →← 15 times and kill it. With the faults `crash(Disk.write_at, 5), torn_power_loss(crash, 1)`, the next start can't use the logbook. A file that's only cut short, or has zeros only at its end, opens as it should.

### 2. The hint gives up on a game that can be won, if two sandbags have to be fetched
**Input.** In tower 5095, these keys put a needless sandbag under each of the first two leans, and then walk back to between them, at 2:52:

    →×13 D×5 Space →×8 Space →×19 Z D×4 Z D Z D Z → Z → Z → Z×6 Space B ↑×9 ← Space
    Z ← Z ← Z ←×4 Z ←×3 A×10 Space ←×6 Space ←×5 X A×2 X A X A X ← X ← X ← X×6 Space B
    Space Z →×2 Z → Z → Z → Z → Z → Z×2 → Z×4 D×4 Space →×8 H

**Right answer.** A hint. After just ←×4, H gives one, and its route ends with `Home in 10:25, without a slip!`, with no undo. README.md warns that the search doesn't try every way to place sandbags, but says that it fetches those that she has left about, which is all that's needed here.

**What it did.** `No way on was found from here. U undoes, and Shift-R starts over.` A player who believes it throws away a good game. It's rare: random play met it once in about 6,600 hints.

### For the owner to decide
- **Should Q and Shift-N check that the game is still saved?** If the logbook is removed or replaced by an older copy after her last move, as a backup or sync tool might do, both leave without a question or a warning, and those moves are gone. NOTES.md promises to notice only at the next write.
- **Should the warning say why the logbook can't be used?** A sound logbook gets the same words as a damaged one if another copy is open, or if `logbook` is a link to a file in another folder. A player who takes that for damage and starts afresh loses everything. A link to the whole folder works.

### What else was tried, with nothing found
- About 1,600 towers were generated, the slowest in 0.8 s. Random play with slips in about 230 towers, drawn at random sizes down to nothing, never panicked. The slowest hint took 1.4 s.
- Wherever else the hint gave up, a search that keeps each sandbag's place found no route either. In one case it was too large to finish: tower 1050, with her in the pit after a slip.
- In the built program: finishing and then pressing more keys, Shift-R twice, keys typed after Q, the largest tower number and Shift-N from it, scrolling a page of 30 towers, and resizing from 1 by 1 to 300 by 100.
- For the logbook: a kill, a closed terminal, two copies at once, folders with odd names or no HOME, and a game of 6,000 moves, which reopened in 0.2 s.
