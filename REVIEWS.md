# Reviews
The three bugs below have been mended, and README.md and NOTES.md have the owner's answers to the questions.

## 2027-01-07, at d53da76
Two bugs were found.

### 1. A power cut can cost every game and best in the logbook
**Input.** Finish tower 4, and quit. Play 300 moves of tower 2, and lose power, so that the disk has the later moves but not some earlier ones. To get that file by hand, kill the program, and overwrite bytes 4096 to 8191 of `logbook` with zeros. Then start tower 4, and press L.

**Right answer.** Tower 4's best is listed, since it was safe on the disk before that run began, and tower 2 resumes at some earlier move. README.md and the owner's ticket say only that a power cut may lose the last moves.

**What it did.** It says `The logbook can't be used, so this game won't be saved.`, for L and for each tower, at every start. README.md's only remedy is to start afresh, with no games and no bests.

No real power was cut, but Stet's simulated disk leaves such a file by itself. In a scenario test, play → and Q in tower 99. Then, inside `simulate` with power loss left in, start it again, type →← 15 times and kill it. With the faults `crash(Disk.write_at, 5), torn_power_loss(crash, 1)`, the next start can't use the logbook. A file that's only cut short, or has zeros only at its end, opens as it should.

### 2. The hint gives up on a game that can be won, if two sandbags have to be fetched
**Input.** In tower 5095, these keys put a needless sandbag under each of the first two leans, and then walk back to between them, at 2:52:

    →×13 D×5 Space →×8 Space →×19 Z D×4 Z D Z D Z → Z → Z → Z×6 Space B ↑×9 ← Space
    Z ← Z ← Z ←×4 Z ←×3 A×10 Space ←×6 Space ←×5 X A×2 X A X A X ← X ← X ← X×6 Space B
    Space Z →×2 Z → Z → Z → Z → Z → Z×2 → Z×4 D×4 Space →×8 H

**Right answer.** A hint. After just ←×4, H gives one, and its route ends with `Home in 10:25, without a slip!`, with no undo. README.md warns that the search doesn't try every way to place sandbags, but says that it fetches those that she has left about, which is all that's needed here.

**What it did.** `No way on was found from here. U undoes, and Shift-R starts over.` A player who believes it throws away a good game. It's rare: random play met it once in about 6,600 hints.

### For the owner to decide
- **Should Q and Shift-N check that the game is still saved?** If the logbook is removed or replaced by an older copy after her last move, as a backup or sync tool might do, both leave without a question or a warning, and those moves are gone. NOTES.md promises to notice only at the next write.
- **Should the warning say why the logbook can't be used?** A sound logbook gets the same words as a damaged one if another copy is open, or if `logbook` is a link to a file in another folder. A player who takes that for damage and starts afresh loses everything. A link to the whole folder works.

### What else was tried, with nothing found
- About 1,600 towers were generated, the slowest in 0.8 s. Random play with slips in about 230 towers, drawn at random sizes down to nothing, never panicked. The slowest hint took 1.4 s.
- Wherever else the hint gave up, a search that keeps each sandbag's place found no route either. In one case it was too large to finish: tower 1050, with her in the pit after a slip.
- In the built program: finishing and then pressing more keys, Shift-R twice, keys typed after Q, the largest tower number and Shift-N from it, scrolling a page of 30 towers, and resizing from 1 by 1 to 300 by 100.
- For the logbook: a kill, a closed terminal, two copies at once, folders with odd names or no HOME, and a game of 6,000 moves, which reopened in 0.2 s.

## 2027-01-07, at ecc5698
A second review of the same code, which looked where the first didn't. One more bug was found, and it loses no data. The two above are still open.

### 1. Holding Shift-N freezes the game, and Ctrl-C has to wait
**Input.** Start tower 2, and hold Shift-N for two seconds, at 30 repeats a second, as a player might to skip ahead. Let go, and press Ctrl-C.

**Right answer.** It quits at once. NOTES.md says that held keys don't lag, and both it and README.md say that Ctrl-C always quits at once. The same freeze was mended for H, in 18ce178.

**What it did.** When the key was let go, the screen had reached only tower 13, of 60 presses. It ran on through towers for another 4 seconds before it quit. Holding the key for three seconds left it running for 6, and five seconds for 7. That was on an idle machine, with an empty logbook.

### For the owner to decide
- **Should the screen go on saying that the run is unsaved?** When a write fails, the warning lasts only until her next different key, as NOTES.md says, so a quick player can miss it. Under `ulimit -f 1`, tap → and ← by turns in tower 2. The warning shows at 0:30, and is gone at 0:31. Q would still ask, but after Ctrl-C or a kill, the game reopens at 0:29, however long she played.
- **Should a logbook that's replaced by another of the same size be noticed?** It isn't, and the moves that follow can spoil it. Make two logbooks in tower 2, one with →×3, Q and one with ←×3, Q. Start on the first, copy the second over it, and play →×10, D×5, Space, Q. There's no warning, but that game is lost, and tower 2 then opens with `The logbook can't be used`. NOTES.md names this gap, and it takes a coincidence of sizes.
- **Should the hint say that only routes without a slip were tried?** In tower 39, the keys below end in `No way on was found from here.` I finished that game with no undo, by slipping six more times on purpose, in 18:54. Of 4,000 hints just after a slip, 363 gave up, and 6 of those games could be won by a search that may slip.

      →×14 D×5 Space →×8 Space →×8 Z →×5 D×4 →×5 Z D Z D Z → Z×6 Space B×2 ↑×8 Space
      Z×2 ← Z ← Z ← Z ←×4 Z ←×5 Z A×2 Z A×3 Z ← Z A Z×2 Space ↓ →×16 G×2 ←×18 Space Z → Z×3 Space ↑×3 H

- **May a fallen ladder hang in the air?** In tower 302, the keys below leave it level, with about two of its ten blocks on a heap and the rest over nothing. She can't walk on it, so it only looks wrong.

      →×14 D×2 Space →×5 Space →×7 Z →×4 X →×13 X×4 ← X ← X Space ↑×9 Space
      Z×2 ← Z ← Z ← Z ←×3 Z×2 A Z A Z×2 Space ↑×2

### What else was tried, with nothing found
- In each of 400 towers, a search went through the places that she and the ladder can reach, slips included, and nothing panicked. Of 2,400 hints on the way home, 3 gave up, and a search that may slip found no way either. The picture's digit is sometimes hidden, as when she stands in front of it, but the line under the picture has the number.
- Holding the arrows, H, L, ? and Shift-R doesn't lag. Nor does walking at 480 by 135. With 16,000 towers of 500 steps logged, starting took 0.3 s, and held keys fell at most 0.3 s behind. README.md's figure for 64 MiB is right.
- XDG_STATE_HOME empty, relative, or with `..` in it, a linked `~/.local`, and a logbook with a second hard link all work. A logbook that's a pipe, a folder, an empty file or a dead link gets the warning.
- Ctrl-Z and `fg`, with a resize or a second copy in between. Pastes, Ctrl-S and Ctrl-\ in the game, and a pasted Y at the question. Bad tower numbers. The page's order after several runs, and resizing while it's open. The help at 60 by 18, where Page Down scrolls it and the arrows don't.
