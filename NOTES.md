# Notes

## Open questions about the spec
- **Does undoing a slip give the time back?** Here it doesn't. Undo puts everything back but the clock, since a slip would otherwise cost nothing.
- **What is "the highest rung" of a ladder that sticks up past its ledge?** Here only the rungs below the ledge count, since she steps off there. 0 means that not even the first will hold.

## Rules that must always hold
1. The ladder never passes through masonry, even partway through a swing.
2. The ladder is rigid: it's the same length at every angle.
3. The number shown before a climb is right: every rung up to it holds, and the next one slips.
4. A slip costs time, and undo puts everything else back as it was.
5. Every tower can be finished with the sandbags that she's given.
6. She finishes only by reaching the weathervane and then bringing the ladder home.
7. No sandbag appears or vanishes, and she never stands in stone or on thin air.
