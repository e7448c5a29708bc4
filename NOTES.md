# Notes

## Open questions
SPEC.md is a brief, so these were decided here. The owner may want them otherwise.
- **Can fighters jump or change sides?** No. They move along one line and never pass each other. A pose can lift its boxes off the floor, but there are no jumps, projectiles or knockouts.
- **What is a safe move?** One that no answer can hit once its last strike has been blocked or has missed. A safe move may still have counters that beat it by starting earlier.
- **Does "in time" include entering the gesture?** No. The lab gives the frames on which an answer has to start, and assumes that its gesture was entered by then.
- **How long does an input made during a freeze last?** It counts as made on the first frame after the freeze, and then waits as long as any other. So a defender's input lapses if the stun outlasts the buffer.

## Rules that must always hold
1. Neither side has an edge: swapping the players and mirroring their inputs mirrors the bout exactly.
2. A strike connects at most once.
3. When two strikes land on the same frame, both count.
4. When several gestures match, I get the move that the designer ranked highest, even if I entered them during a freeze.
5. A gesture is recognized exactly when I made its steps, in order and in time.
6. The table tells the truth: a counter that it lists works in a real bout, and a move that it calls safe can't be punished.
7. A damaged move table is refused, and never crashes the game.
