# Notes

## Open questions
SPEC.md is a brief, so these were decided here. The owner may want them otherwise.
- **Can fighters jump or change sides?** No. They move along one line and never pass each other. A pose can lift its boxes off the floor, but there are no jumps, projectiles or knockouts.
- **What is a safe move?** One that no answer can hit once its last strike has been blocked or has missed. A safe move may still have counters that beat it by starting earlier. The defender stands its ground and guards until it answers, so the lab doesn't try walking in or a string of moves, and the attacker doesn't cancel.
- **Does "in time" include entering the gesture?** No. The lab gives the frames on which an answer has to start, and assumes that its gesture was entered by then.
- **Can one double tap dash twice?** Yes. A last step with no button is made again on each frame that the stick stays there, until its time limit is up. With the default limit of 8 and a buffer of 3, a dash of 10 frames or fewer starts twice. Giving that step `within: 1` prevents it. The alternative is for a move to use up the inputs that started it.
- **How long does an input made during a freeze last?** It counts as made on the first frame after the freeze, and then waits as long as any other. So a defender's input lapses if the stun outlasts the buffer.

## Rules that must always hold
1. Neither side has an edge: swapping the players and mirroring their inputs mirrors the bout exactly.
2. A strike connects at most once.
3. When two strikes land on the same frame, both count.
4. When several gestures match, I get the move that the designer ranked highest, even if I entered them during a freeze.
5. A gesture is recognized exactly when I made its steps, in order and in time.
6. The table tells the truth: a counter that it lists works in a real bout, and no move of a guarding defender can punish one that it calls safe. The open questions say what that leaves out.
7. A move table that makes no sense is refused, and never crashes the game.

## Other rules
- Opposite directions on one stick cancel out. Up does nothing, except in gestures.
- Each step of a gesture takes a frame of its own, so a button that goes with the last direction belongs in that step.
- A gesture's time limits count every frame, frozen or not. A recognized gesture then waits for the table's `buffer`, which doesn't count frozen frames.
- A tie in priority goes to the move that's earlier in the table. A move that can't start doesn't hold back one of lower priority that can.
- Starting a move drops all other waiting gestures. Being hit doesn't.
- A move shows its first frame on the frame that it's chosen, and the next can start on the frame after its last.
- A move can be canceled from when a strike connects, even if it's blocked, until the frame after that strike's last contact frame.
- Holding back guards, and holding down as well guards low. A standing guard walks backward, except while the other fighter is in a windup or a contact.
- A fighter in block stun goes on guarding, and can switch between high and low. A block does no damage.
- A fighter's damage adds up, and stops at the largest Int.
- A hit ends the victim's move and leaves it standing, but one who was crouching stays down. A new stun replaces the one before.
- An impact freezes both fighters, from the next frame. When two strikes land together, the longer freeze is used.
- Fighters who would overlap each give way by half, rounded up, unless one is against its wall. Pushback that a wall stops is lost.
- Two histories of different lengths are refused.
- The lab's defender holds one guard, standing or low, and only leaves it on a frame where it would be hit. So it ducks a high throw, which is charted as a miss.
- An attack is safe only if neither guard can punish it, whether or not a strike is ducked. A trial is for the standing guard, unless only the low one can punish.
- In the lab, a trade isn't a counter, and nor is a hit that lands after the attack has ended.
- A packed table has no checksum, so damage that leaves it valid isn't noticed.
