# Reviews

## 2027-01-08, at ce79371
**No bug was found.**

### What was tried
- About 11,000 trials, of 48 pairs of fighters like the benchmark's, with 8 to 60 moves. Half had odd moves too: no strikes, no stun or freeze, backward travel, gaps between boxes and long recoveries. With a choice and without, near the walls and far from them, each trial's guard, verdict and counters matched real bouts.
- About 4,500 of their combos, with limits drawn from 2 to 16. Each did its damage in a real bout while the victim entered random inputs. 202 rewards were compared with a full search of real bouts, and none could be beaten.
- Choices that are out of order, repeated, empty, negative and huge. Tables with no moves, no distances, a distance twice, and 65,535. Names that are empty or wide, or have control characters. Surveys of 10 to 4,000 distances, whose time grows in proportion.
- The demo Karateka's packed table, cut at every byte, doubled, and with each bit flipped. Each was refused, or else loaded, packed back to the same bytes and was charted with no panic.
- README.md's three charts, the first from another project, and the balance pass's times.

### For the owner to decide
README.md or NOTES.md names each of these gaps, so they aren't counted as bugs.
1. **Combos away from a corner can take minutes.** `bench/combo_pass.stet 16 1000 1000` took 34 to 87 s for each of the 7 pairings with Dara, under 2 s for the rest, and 900 MB. Those rooms are a `Stage`'s defaults, and README.md's table has no row for them at that limit. With `16 300 300`, the first three pairings took 48 to 154 s each, and the run was stopped at 7 minutes and 2 GB. Three runs shared four cores. Should the search have a bound?
2. **A two-button move that nobody can enter is listed as a counter.** Give the Boxer's rush the gesture A+B and the default priority, so that the jab on A and the one-two on B both outrank it. The Karateka's sweep at 80 is charted "no", punished by that move on 34-36, with a risk of 90. In a bout, none of 4,096 runs of buttons from the low guard started it on frame 34. The rule for hidden moves doesn't cover this, but it's an easy slip for a designer, and it goes against rule 6's "a counter that it lists works".
3. **With a choice, a row isn't always that of a table with only those moves,** as the ticket asked. Against just the Boxer's hammer at 30, the kick, the sweep and the palm are "no" with no punish listed. With the rush at priority 0 and chosen alone, the sweep at 80 is "yes". These are the two open questions in NOTES.md.
4. **A chart with its tables the wrong way round looks right.** `chart.text(karateka, boxer, …)` of the Boxer's attacks prints the Boxer's figures under the Karateka's names, with no warning. The opposite slip panics.
5. **A safe move can, rarely, be punished by a defender who takes its hit.** Of 2,041 safe trials of fighters like the benchmark's, one was punished that way by holding back throughout, and one by holding down-back. None was punished by a defender who held either and took no hit.
