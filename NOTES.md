# Notes

## Rules that must always hold
1. The ladder never passes through masonry, even partway through a swing.
2. The ladder is rigid: it's the same length at every angle.
3. Whenever she can climb the ladder, even just after a slip, the number is shown and is right: every rung up to it holds, and the next one slips.
4. A slip costs time, and undo puts everything else back as it was.
5. Every tower can be finished with the sandbags that she's given.
6. She finishes only by reaching the weathervane and then bringing the ladder home.
7. No sandbag appears or vanishes, and she never stands in stone or on thin air.
8. What the screen says of the ladder is true of where it stands.
9. Ctrl-C aside, no key loses a game that's under way, or leaves one that's no longer saved, unless the player has just been asked and has answered Y.
10. However the program ends, even if it's killed, but short of a power cut, no move, undo or hint that the screen has shown in a game under way is lost, unless the run is unsaved. Being killed never damages the logbook.
11. A resumed game is the one that was left: the same scene, clock, slips and hinted mark, and every undo back to the first move.
12. A tower's best is always the best of its logged finishes.
13. Whatever the logbook's files contain, the game never crashes, or opens a scene that legal moves couldn't reach. A damaged logbook is left untouched.
14. Tests never touch the player's own logbook.
15. A tower's number always gives the same tower, par and rung numbers, in every version, and a hint that gave a route gives the same one.
16. A logbook that an earlier version wrote opens with all of its games and bests.
17. A power cut never makes the logbook unusable, or costs anything that was in it when the game was last quit.
18. For as long as a run is unsaved, `Not saved` is on the screen, except under the help.

## Other rules
- The ladder is 10 blocks long, with a rung at each block. It's held at one of 32 angles, by a rung or an end, two blocks above her feet.
- F swings it level about the rung or end that she's holding. The higher end comes out on the side that it was tilted toward, or on her right if it's upright. That's one move, which one U takes back, and it costs a second for each press of Z or X that it stands for.
- F is refused whole, with the usual `Clunk!`, if any of those presses would hit masonry. It never tries the other way round. If the ladder is level in her hands it says `It's level already.`, and if she isn't carrying it, what Z says.
- The ladder may rest on a block's top, but not touch its sides or its underside. It has no thickness: the second rail in the picture is only for show.
- It keeps its angle when it's set down or picked up, and moves at most three blocks in a straight line, to the nearest place that fits. A level ladder only goes straight down to her feet.
- It leans only on the corner of a ledge that's 2 to 9 blocks above its foot, with room for her on every rung. It won't lean on a bare wall or stand upright.
- Only the rungs below the ledge count toward the number, since she steps off there. 0 means that not even the first will hold.
- A foot that's exactly on the joint between two blocks is on the one that it would skid onto. A ladder that touches two ledges leans on the lower.
- In the picture, a cell that has both a rung that holds and one that doesn't is red.
- The ladder is laid flat only with a floor under each end, and then it always holds. She can't lift it while it's holding her up.
- She weighs 60 kg, the ladder 12 and a sandbag 20. Friction is 0.85 on rubble, 0.55 on stone, 0.40 on boards, 0.22 on moss and 0.14 on ice. The ledge's corner is smooth. The sandbags that she carries don't count, and a ladder with nobody on it stays put.
- She's three blocks tall, steps up or down one block, and never jumps or walks off an edge.
- She reaches the foot, the top, a sandbag or the weathervane from the same block or the next. From the ledge she can drop a sandbag on the foot, but not get it back.
- A wall or a drop behind the foot changes no number. Above that number she still falls, loses a minute and counts a slip.
- In a slip she falls straight down, and the ladder skids until it lies flat, jams or comes to the edge of its floor. Its sandbags stay where they were. She can carry on from there, if she can reach it.
- A ladder that a slip doesn't move at all is said to jolt, and is still leaning like any other. One that moves, however little, no longer leans. It's said to have fallen only if it ends level, and otherwise to have slipped. A fallen ladder may lie with most of its length over nothing.
- After any slip, ↑ and ↓ do nothing until she has tried another move, undone or asked for a hint, so a held key costs one minute only.
- Undo doesn't give back a slip's minute, or any other time.
- The game ends when she's under the HOME sign with the ladder, after the weathervane. The sandbags needn't come home, and nothing can be undone after that.
- A game is under way when its clock is past 0:00 and it isn't finished. Shift-R then asks first, in the message's line, and Y drops that tower's saved game. Q and Shift-N ask too, but only in an unsaved run. Otherwise all three act at once. Ctrl-C always quits without asking, and Q in the help only closes the help.
- Y, in either case, answers yes. Any other key closes the question and does nothing else, even the one that asked, Ctrl-Y or Ctrl-Z. Resizing the terminal doesn't answer it, and nor does a paste, or a key that the terminal library doesn't know, such as the keypad's middle one.
- A heading or a message that doesn't fit has `…` in the last column, and a row of the logbook ends in one too. The ladder's line and the line of keys are just cut.
- The advice under the picture offers a key only if its move would be allowed.
- No hint keeps her waiting more than three seconds. One that has to fetch several sandbags may have her gather more than she needs.
- A hint takes no time on the clock, and never includes a slip or F. It stays the same for as long as she follows it, so F ends it, even where one Z or X would have done the same.
- Par is the time of the route that the generator found. Up to one and a half times par earns three stars, and up to three times par earns two.
- A game is hinted once H has shown a route in it, and undo and resuming don't clear that. It earns two stars at most, and its notice says `with hints`. A hint at 0:00 is saved with her first move, so it isn't kept if she leaves before that.
- Each tower keeps its own game under way, and opening it in any way resumes that, with `She carries on where she left off.` A hint's route and a slip's news aren't kept. A finished tower next opens at 0:00.
- With no number, the program opens the game under way that was played last, or else a random tower. Only a move or an undo counts as playing, and not a hint, a move that's refused or starting over.
- A finish becomes the tower's best if it has none, or beats the old one: unhinted beats hinted, and otherwise the lower clock wins. A tie keeps the old. The notice adds `A new best!`, or else the best's time.
- L opens the logbook's page, except from the help or a question. It lists each tower that has a best or a game under way, last played first, with the top row selected. ↑ and ↓ stop at the ends, and Enter opens that tower, even the one that's open already. Esc, L or Q closes the page, and leaves the game and its message as they were. No other key but Ctrl-C acts there, not even Ctrl-Z.
- With 1,000 towers logged, starting and opening the page each take under a second. Held keys don't lag: within a second of letting go of any key, the screen is still, and Ctrl-C has acted. The one exception is that Ctrl-C waits for a hint's search.
- Every press of Shift-N goes on one tower, even while it's held. The towers that the screen can't keep up with are passed over without being opened.
- If the logbook is damaged, is over 64 MiB, can't be read or written, or is held by another running copy, the rest of that run is unsaved, and its notices name no best. So is a run with neither XDG_STATE_HOME nor HOME.
- A change is spoiled if its line is cut short, fails its checksum or holds anything but a change. A saved game whose lines are all sound but that can't be played again is damage, which no power cut can do, and is found when its tower opens.
- `Not saved` is at the right of the picture's top row, and moves left to clear the ladder or its preview. At 80 by 24 it hides none of the heading, the three lines at the bottom, her or the ladder. On a screen too short for a picture, it covers the end of the heading.
- Shift-R notices a logbook that has been removed or changed, as Q does. On the page only Enter notices.
- `The logbook can't be used, so this game won't be saved.` shows when that's found, when a tower opens or starts over, and for L. It covers any other message but a question, until she tries a move, an undo or a hint. When a write has just failed, repeating her last move or undo doesn't clear it, so a held key can't hide it.
