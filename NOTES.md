# Notes

## Rules that must always hold
1. The ladder is rigid, and never passes through masonry, even partway through a swing.
2. What the screen says of the ladder is true of where it stands. Whenever she can climb it, even just after a slip, the number is shown and is right: every rung up to it holds, and the next one slips.
3. A slip costs time, and undo puts everything else back as it was.
4. Every tower can be finished with the sandbags that she's given.
5. She finishes only by reaching the weathervane and then bringing the ladder home.
6. No sandbag appears or vanishes, and she never stands in stone or on thin air.
7. Ctrl-C aside, no key loses a game that's under way, or leaves one that's no longer saved, unless the player has just been asked and has answered Y.
8. However the program ends, even by a kill or a power cut, the logbook isn't damaged, and keeps all that was in it at the last quit. Short of a power cut, it also keeps every move, undo and hint that the screen has shown in a game under way, unless the run is unsaved.
9. A resumed game is the one that was left: the same scene, clock, slips and hinted mark, and every undo back to the first move.
10. A tower's best is always the best of its logged finishes.
11. Whatever the logbook's files contain, the game never crashes, or opens a scene that legal moves couldn't reach. A damaged logbook is left untouched.
12. For as long as a run is unsaved, `Not saved` is on the screen, except under the help.
13. In every version, a tower's number gives the same tower, par and rung numbers, a hint that gave a route gives the same one, and an earlier version's logbook opens with all of its games and bests.
14. Tests never touch the player's own logbook.

## Other rules
### The ladder
- It's 10 blocks long, with a rung at each block. It's held at one of 32 angles, by a rung or an end, two blocks above her feet.
- It may rest on a block's top, but not touch its sides or its underside. It has no thickness: the second rail in the picture is only for show.
- It keeps its angle when it's set down or picked up, and moves in a straight line to the nearest place that fits. A level ladder only goes straight down to her feet.
- It's laid flat only with a floor under each end, and then it always holds. She can't lift it while it's holding her up.
- It leans only on the corner of a ledge that's 2 to 9 blocks above its foot, with room for her on every rung. It won't lean on a bare wall or stand upright.
- A foot that's exactly on the joint between two blocks is on the one that it would skid onto. A ladder that touches two ledges leans on the lower.
- A blocked F says `Clunk!`, as any blocked move does. It says `It's level already.` of a level ladder, and what Z says if she isn't carrying it.

### Climbing and slipping
- She's three blocks tall, steps up or down one block, and never jumps or walks off an edge. She reaches the foot, the top, a sandbag or the weathervane from the same block or the next.
- She weighs 60 kg, the ladder 12 and a sandbag 20. Friction is 0.85 on rubble, 0.55 on stone, 0.40 on boards, 0.22 on moss and 0.14 on ice. The ledge's corner is smooth. The sandbags that she carries don't count, and a ladder with nobody on it stays put.
- Only the rungs below the ledge count toward the number, since she steps off there. 0 means that not even the first will hold.
- In a slip the ladder skids until it lies flat, jams or comes to the edge of its floor, and may end with most of its length over nothing. She can carry on from there, if she can reach it.
- A ladder that a slip doesn't move, because of a wall or a drop behind its foot, is said to jolt. One that moves and doesn't end level is said to have slipped.
- After any slip, ↑ and ↓ do nothing until she has tried another move, undone or asked for a hint, so a held key costs one minute only.

### Finishing and hints
- Her home is under the HOME sign. The sandbags needn't come home, and nothing can be undone once she has finished.
- Par is the time of the route that the generator found.
- A finished game's notice says `with hints` if H showed a route in it. In a saved run it adds `A new best!`, or else the best's time.
- A hint takes no time on the clock. It stays the same for as long as she follows it, so F ends it, even where one Z or X would have done the same. One that has to fetch several sandbags may have her gather more than she needs.

### The keys and the screen
- A game is under way when its clock is past 0:00 and it isn't finished. Q, Shift-R and Shift-N never ask about any other. Q in the help only closes the help.
- The question is in the message's line, and Y answers it in either case. Any other key closes it and does nothing else, even the one that asked, Ctrl-Y or Ctrl-Z. Resizing the terminal doesn't answer it, and nor does a paste, or a key that the terminal library doesn't know, such as the keypad's middle one.
- Every press of Shift-N goes on one tower, even while it's held. The towers that the screen can't keep up with are passed over without being opened.
- Within a second of letting go of any key, the screen is still, and Ctrl-C has acted. The one exception is a hint's search, which Ctrl-C waits for, and which takes three seconds at most.
- The advice under the picture offers a key only if its move would be allowed.
- In the picture, a cell that has both a rung that holds and one that doesn't is red.
- A heading, a message or a row of the logbook that doesn't fit has `…` in the last column. The ladder's line and the line of keys are just cut.

### The logbook
- Opening a tower in any way resumes its game under way, with `She carries on where she left off.` A hint's route and a slip's news aren't kept. A finished tower next opens at 0:00.
- Only a move or an undo counts as playing a tower, and not a hint, a move that's refused or starting over.
- L opens the page, except from the help or a question. It lists each tower that has a best or a game under way, last played first, with the top row selected. ↑ and ↓ stop at the ends, and Enter opens even the tower that's open already. Esc, L or Q closes the page, and leaves the game and its message as they were. No other key but Ctrl-C acts there, not even Ctrl-Z.
- With 1,000 towers logged, starting and opening the page each take under a second.
- A change is spoiled if its line is cut short, fails its checksum or holds anything but a change. A saved game whose lines are all sound but that can't be played again is damage, and is found when its tower opens.
- A run with neither XDG_STATE_HOME nor HOME is unsaved.
- `The logbook can't be used, so this game won't be saved.` shows when that's found, when a tower opens or starts over, and for L. It covers any other message but a question, until she tries a move, an undo or a hint. When a write has just failed, repeating her last move or undo doesn't clear it, so a held key can't hide it.
- `Not saved` is at the right of the picture's top row, and moves left to clear the ladder or its preview. At 80 by 24 it hides none of the heading, the three lines at the bottom, her or the ladder. On a screen too short for a picture, it covers the end of the heading.
