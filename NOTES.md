# Notes

## Open questions
None.

## Rules that must always hold
1. Neither side has an edge: swapping the players and mirroring their inputs mirrors the bout exactly.
2. A strike connects at most once.
3. When two strikes land on the same frame, both count.
4. When several gestures match, I get the move that the designer ranked highest, even if I entered them during a freeze.
5. A gesture is recognized exactly when I made its steps, in order and in time.
6. The table tells the truth: a counter that it lists works in a real bout, and no move of a defender who holds either guard, standing or low, can punish an attack that it calls safe. "The lab" below says what's tried.
7. A move table that makes no sense is refused, and never crashes the game.
8. A hidden move is never listed as a counter, and a move that a guarding player can enter is never taken for hidden. README.md says which moves are hidden.
9. A listed combo works in a real bout: started on its frames, it does its damage, whatever the victim enters after the first hit.
10. No combo within the limit does more damage than the one listed, with dashes or without.
11. A move that I didn't choose is never listed as a counter.
12. Choosing all of the moves gives just what I get with no choice.
13. A program that uses any part of the package can be released.

## Other rules
### Bouts and tables
- Fighters move along one line and never pass each other. A pose can lift its boxes off the floor, but there are no jumps, projectiles or knockouts.
- Opposite directions on one stick cancel out. Up does nothing, except in gestures.
- Each step of a gesture takes a frame of its own, so a button that goes with the last direction belongs in that step.
- A gesture's time limits count every frame, frozen or not. A recognized gesture then waits for the table's `buffer`, which doesn't count frozen frames.
- An input made during a freeze counts as made on the first frame after it, and then waits as long as any other. So a defender's input lapses if the stun outlasts the buffer.
- A held direction goes on completing a gesture. A last step with no button is made again on each frame that the stick stays there, until its time limit is up.
- A tie in priority goes to the move that's earlier in the table. A move that can't start doesn't hold back one of lower priority that can.
- Starting a move drops all other waiting gestures. Being hit doesn't.
- A move shows its first frame on the frame that it's chosen, and the next can start on the frame after its last.
- A move can be canceled from when a strike connects, even if it's blocked, until the frame after that strike's last contact frame.
- Holding back guards, and holding down as well guards low. A standing guard walks backward, except while the other fighter is in a windup or a contact.
- A fighter in block stun goes on guarding, and can switch between high and low. A block does no damage.
- A fighter's damage adds up, and stops at the largest Int.
- A hit ends the victim's move and leaves it standing, but one who was crouching stays down. A new stun replaces the one before.
- An impact freezes both fighters, from the next frame. When two strikes land together, the longer freeze is used.
- Fighters who would overlap each give way by half, rounded up, unless one is against its wall. Pushback that a wall stops is lost.
- Two histories of different lengths are refused.
- A packed table has no checksum, so damage that leaves it valid isn't noticed.

### The lab
- A move is safe if no answer can hit it once its last strike has been blocked or has missed. It may still have counters that beat it by starting earlier.
- The lab's defender holds one guard, standing or low, and only leaves it on a frame where it would be hit. So it ducks a high throw, which is charted as a miss.
- An attack is safe only if neither guard can punish it, whether or not a strike is ducked. A trial is for the standing guard, unless only the low one has a punish to list.
- The lab's defender takes no hit that it could avoid. So a move is safe even if one who lets it hit could punish it.
- The lab's defender doesn't walk backward, though holding back through a recovery would do that in a bout. So an answer that only hits from further away can punish a safe move.
- A defender who changes guards between strikes isn't tried, unless that avoids a hit.
- A trial's interrupts are only those of its own guard.
- The defender stands its ground until it answers, so a trial doesn't try walking in, or a string of moves. In a trial, the attacker doesn't cancel.
- No time is allowed for entering a gesture. The lab gives the frames on which an answer has to start, and assumes that its gesture was entered by then.
- A trade isn't a counter, and nor is a hit that lands after the attack has ended.
- The packed format, the arguments of `chart.text` and the time that very long attacks take are settled. README.md says where the last two can surprise.

### A choice of moves
- A survey or a trial can be given a choice of the defender's moves, by their places in its table. Combos take no choice.
- Each trial is then what I'd get if the table had only those moves, its guard included. But the whole table decides whether the attack is safe, and which moves are hidden.
- So an attack that only a move that I didn't choose can punish is charted "no", with "-" under "punished by". And a chosen move is no counter if it's hidden by moves that I didn't choose.
- A trial has one answer for each chosen move, in the table's order, with its place in the whole table. A move that's given twice counts once.
- An empty choice is refused, even for a table with no moves. So is a place that isn't in the table, and the message gives the first such place. Both are refused even if there's no attack or distance to try.

### Combos
- A combo is a run of one fighter's moves, from its first hit until the victim can act. A hit on the first frame that the victim can act, or later, doesn't count, even from a move that's already under way.
- Each of its moves that has strikes has to land a hit that counts, the last one too. A hit that does no damage is still a hit.
- The next move starts after that hit, by a cancel or on any frame when the fighter can act. The fighter may wait, but never walks, and no time is allowed for entering a gesture.
- A *dash*, which is any move with no strikes, may come between two moves that hit. It's never first or last, and never follows another. It starts as any next move does, counts toward the limit and in ties, and is listed like the others. The move after it starts on any frame when the fighter can act.
- A hidden move can only follow by a cancel, and not even then if one of its steps has no directions, or if the moves that the same cancel allows are enough to hide it. It's still tried as the attack.
- The limit is from 1 to 16 moves, and any other is refused.
- The best combo does the most damage within the limit. A tie goes to fewer moves. Then, at the first move where they differ, the earlier start wins, and then the earlier place in the table.
- An attack's reward is the best combo that begins with it on frame 0, against a defender who stands and does nothing. There's none if it misses.
- Its risk is the defender's best combo that begins with any punish that its trial lists, on any of that punish's frames, from the trial's guard. There's none exactly when the trial is safe.
- A reward or a risk says whether any combo that begins that way, the best or not, has more moves than the limit.
