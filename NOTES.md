# Notes

## Open questions
None.

## Rules that must always hold
1. Neither side has an edge: swapping the players and mirroring their inputs mirrors the bout exactly.
2. A strike connects at most once, and when two land on the same frame, both count.
3. A gesture is recognized exactly when I made its steps, in order and in time. When several match, I get the move that the designer ranked highest, even if I entered them during a freeze.
4. The chart tells the truth: a counter that it lists works in a real bout, and no move of a defender who holds either guard, standing or low, can punish an attack that it calls safe. README.md says which defenders are tried.
5. A hidden move is never listed as a counter, and a move that a guarding player can enter is never taken for hidden.
6. A move that I didn't choose is never listed as a counter, and choosing all of the moves gives just what I get with no choice.
7. A listed combo works in a real bout: started on its frames, it does its damage, whatever the victim enters after the first hit. No combo within the limit does more, with dashes or without.
8. A move table that makes no sense is refused, and never crashes the game.
9. A program that uses any part of the package can be released.

## Other rules
### Gestures
- Opposite directions on one stick cancel out. Up does nothing, except in gestures.
- Each step of a gesture takes a frame of its own, so a button that goes with the last direction belongs in that step.
- A gesture's time limits count every frame, frozen or not.
- An input made during a freeze counts as made on the first frame after it, and then waits as long as any other. So a defender's input lapses if the stun outlasts the buffer, though being hit doesn't drop a waiting gesture.
- A tie in priority goes to the move that's earlier in the table.

### Bouts and tables
- Fighters move along one line and never pass each other. A pose can lift its boxes off the floor, but there are no jumps, projectiles or knockouts.
- A move shows its first frame on the frame that it's chosen, and the next can start on the frame after its last.
- A move can be canceled from when a strike connects, even if it's blocked, until the frame after that strike's last contact frame.
- Holding back guards, and holding down as well guards low. A standing guard walks backward, except while the other fighter is in a windup or a contact.
- A fighter in block stun goes on guarding, and can switch between high and low. A block does no damage.
- A fighter's damage adds up, and stops at the largest Int.
- A hit ends the victim's move and leaves it standing, but one who was crouching stays down. A new stun replaces the one before.
- An impact freezes both fighters, from the next frame. When two strikes land together, the longer freeze is used.
- Fighters who would overlap each give way by half, rounded up, unless one is against its wall. Pushback that a wall stops is lost.
- A packed table has no checksum, so damage that leaves it valid isn't noticed.

### Hidden moves
- A move is hidden if one of its steps has no directions, or if each button of its last step is *taken*. So a jab on A and a one-two on B together hide a rush on A+B, since whichever button comes last, one of them starts.
- An outranking move takes the buttons of its own last step, if they're all among those, and its gesture otherwise matches the move's last steps, one for one. A move whose last step has no buttons is hidden by one that outranks it and matches.
- Two steps match if the outranking one allows the same directions or more, and they have the same buttons, hold and time limit. The outranking gesture's first time limit doesn't count.
- A hidden move's table still loads, it's still tried as an attack, a cancel can still reach it, and it keeps its place in a trial's `answers`, with its `together`.
- A hidden move can only follow in a combo by a cancel, and not even then if one of its steps has no directions, or if the moves that the same cancel allows are enough to hide it.

### The lab
- A trade isn't a counter, and nor is a hit that lands after the attack has ended.
- A low guard ducks a high throw, which is charted as a miss.
- A trial with a choice has one answer for each chosen move, in the table's order, with its place in the whole table. A move that's given twice counts once.
- A bad choice is refused even if there's no attack or distance to try, and an empty one even for a table with no moves. The message gives the first place that isn't in the table.

### Combos
- A hit on the first frame that the victim can act, or later, doesn't count, even from a move that's already under way. A hit that does no damage is still a hit.
- After a move's hit, the next move starts by a cancel or on any frame when the fighter can act. After a dash, it starts on any frame when the fighter can act.
- A tie for the best combo goes to fewer moves, dashes included. Then, at the first move where they differ, the earlier start wins, and then the earlier place in the table.
- A risk may begin on any of its punish's frames, from the guard that the attack's trial is for.
- Combos take no choice of moves.
