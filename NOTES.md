# Notes

## Open questions about the spec
- **Should the lines under the picture end in `…` too, when they don't fit?** Here only the heading does. They all fit in 80 columns, but on a narrower screen a hint's `→ 13 times` can be cut to `→ 1`.

## Rules that must always hold
1. The ladder never passes through masonry, even partway through a swing.
2. The ladder is rigid: it's the same length at every angle.
3. Whenever she can climb the ladder, even just after a slip, the number is shown and is right: every rung up to it holds, and the next one slips.
4. A slip costs time, and undo puts everything else back as it was.
5. Every tower can be finished with the sandbags that she's given.
6. She finishes only by reaching the weathervane and then bringing the ladder home.
7. No sandbag appears or vanishes, and she never stands in stone or on thin air.
8. What the screen says of the ladder is true of where it stands.
9. Ctrl-C aside, no key loses a game that's under way unless the player has just been asked and has answered Y.

## Other rules
- The ladder is 10 blocks long, with a rung at each block. It's held at one of 32 angles, by a rung or an end, two blocks above her feet.
- It may rest on a block's top, but not touch its sides or its underside. It has no thickness: the second rail in the picture is only for show.
- It keeps its angle when it's set down or picked up, and moves at most three blocks in a straight line, to the nearest place that fits. A level ladder only goes straight down to her feet.
- It leans only on the corner of a ledge that's 2 to 9 blocks above its foot, with room for her on every rung. It won't lean on a bare wall or stand upright.
- Only the rungs below the ledge count toward the number, since she steps off there. 0 means that not even the first will hold.
- A foot that's exactly on the joint between two blocks is on the one that it would skid onto. A ladder that touches two ledges leans on the lower.
- In the picture, a cell that has both a rung that holds and one that doesn't is red.
- The ladder is laid flat only with a floor under each end, and then it always holds. She can't lift it while it's holding her up.
- She weighs 60 kg, the ladder 12 and a sandbag 20. Friction is 0.85 on rubble, 0.55 on stone, 0.40 on boards, 0.22 on moss and 0.14 on ice. The ledge's corner is smooth. The sandbags that she carries don't count, and a ladder with nobody on it stays put.
- She's three blocks tall, steps up or down one block, and never jumps or walks off an edge.
- She reaches the foot, the top, a sandbag or the weathervane from the same block or the next. From the ledge she can drop a sandbag on the foot, but not get it back.
- A wall or a drop behind the foot changes no number. Above that number she still falls, loses a minute and counts a slip.
- In a slip she falls straight down, and the ladder skids until it lies flat, jams or comes to the edge of its floor. Its sandbags stay where they were. She can carry on from there, if she can reach it.
- A ladder that a slip doesn't move at all is said to jolt, and is still leaning like any other. One that moves, however little, no longer leans. It's said to have fallen only if it ends level, and otherwise to have slipped.
- After any slip, ↑ and ↓ do nothing until she has tried another move, undone or asked for a hint, so a held key costs one minute only.
- Undo doesn't give back a slip's minute, or any other time.
- The game ends when she's under the HOME sign with the ladder, after the weathervane. The sandbags needn't come home, and nothing can be undone after that.
- A game is under way when its clock is past 0:00 and it isn't finished. Q, Shift-R and Shift-N then ask first, in the message's line, and otherwise act at once. Ctrl-C always quits at once, and Q in the help only closes the help.
- Y, in either case, answers yes. Any other key closes the question and does nothing else, even the one that asked, Ctrl-Y or Ctrl-Z. Resizing the terminal doesn't answer it, and nor does a paste, or a key that the terminal library doesn't know, such as the keypad's middle one.
- A heading that doesn't fit has `…` in the last column.
- The advice under the picture offers a key only if its move would be allowed.
- A hint is free, and never includes a slip. It stays the same for as long as she follows it.
- Par is the time of the route that the generator found. Up to one and a half times par earns three stars, and up to three times par earns two.
- Nothing is saved. A tower's number always gives the same tower.
