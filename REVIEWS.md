# Reviews

## 2027-01-08, at ce79371
**No bug was found.**

### What was tried
- About 11,000 trials, of 48 pairs of fighters like the benchmark's, with 8 to 60 moves. Half had odd moves too: no strikes, no stun or freeze, backward travel, gaps between boxes and long recoveries. With a choice and without, near the walls and far from them, each trial's guard, verdict and counters matched real bouts.
- About 4,500 of their combos, with limits drawn from 2 to 16. Each did its damage in a real bout while the victim entered random inputs. 202 rewards were compared with a full search of real bouts, and none could be beaten.
- Choices that are out of order, repeated, empty, negative and huge. Tables with no moves, no distances, a distance twice, and 65,535. Names that are empty or wide, or have control characters. Surveys of 10 to 4,000 distances, whose time grows in proportion.
- The demo Karateka's packed table, cut at every byte, doubled, and with each bit flipped. Each was refused, or else loaded, packed back to the same bytes and was charted with no panic.
- README.md's three charts, the first from another project, and the balance pass's times.

### For the owner to decide
README.md or NOTES.md names each of these gaps, so they aren't counted as bugs.
1. **Combos away from a corner can take minutes.** `bench/combo_pass.stet 16 1000 1000` took 34 to 87 s for each of the 7 pairings with Dara, under 2 s for the rest, and 900 MB. Those rooms are a `Stage`'s defaults, and README.md's table has no row for them at that limit. With `16 300 300`, the first three pairings took 48 to 154 s each, and the run was stopped at 7 minutes and 2 GB. Three runs shared four cores. Should the search have a bound?
2. **A two-button move that nobody can enter is listed as a counter.** Give the Boxer's rush the gesture A+B and the default priority, so that the jab on A and the one-two on B both outrank it. The Karateka's sweep at 80 is charted "no", punished by that move on 34-36, with a risk of 90. In a bout, none of 4,096 runs of buttons from the low guard started it on frame 34. The rule for hidden moves doesn't cover this, but it's an easy slip for a designer, and it goes against rule 6's "a counter that it lists works".
3. **With a choice, a row isn't always that of a table with only those moves,** as the ticket asked. Against just the Boxer's hammer at 30, the kick, the sweep and the palm are "no" with no punish listed. With the rush at priority 0 and chosen alone, the sweep at 80 is "yes". These are the two open questions in NOTES.md.
4. **A chart with its tables the wrong way round looks right.** `chart.text(karateka, boxer, …)` of the Boxer's attacks prints the Boxer's figures under the Karateka's names, with no warning. The opposite slip panics.
5. **A safe move can, rarely, be punished by a defender who takes its hit.** Of 2,041 safe trials of fighters like the benchmark's, one was punished that way by holding back throughout, and one by holding down-back. None was punished by a defender who held either and took no hit.

## 2027-01-08, at a53a74a
**One bug was found.** No wrong frame, trial or combo was.

### The bug: a program that plays a bout can't be released
- **Input.** Run `stet new game tool`, and in that project, `stet add DIR dojo/sparring`. Delete the starter's src/rules.stet, src/main.tests and test/, and make README.md's first example its src/main.stet. Run `stet needs src/main.stet --fix`, and then `stet release`.
- **The right answer.** It's released. SPEC.md asks for "a package that other programs import", and this is README.md's own way to do that.
- **What happened.** It exits with 1 and builds nothing: "release: FAILED: 11 claims aren't proved". All are in the package, such as engine/contact.stet:174, engine/ring.stet:204 and lab.stet:576. Each says "the prover wasn't run on it, because it assumes a claim that isn't confirmed". The game's `stet prove` fails in the same way, with `--thorough` or without.
- **How far it goes.** A program that just loads a table and calls `Bout.step` or `Bout.play` fails too, with 9 claims. One that only unpacks, loads or calls `lab.survey` is released. The game's `stet run`, `stet build` and `stet prove deps` pass, and so does the package's own `stet release`. That was with stet 20270105-b000e3838, and whether the package or the toolchain is at fault wasn't looked into.

### What was tried
A built program in another project was compared with a new model in Python, which packed its own tables from the format in packed.stet. The tables were random, and some had numbers at the format's limits. Nothing differed.
- **Bouts:** 1,012 of 4,200 frames each, with 0 to 255 moves, by a mix of `step`, `play`, refused histories and going back to snapshots. They had 2,230 trades, 190 tables too large to unroll, and 330,000 moves started by gestures that are followed on every frame. Gestures were entered at their time limits, and a frame off. `hurt_boxes` and `hit_boxes` were compared 150,000 times.
- **The lab:** 19,380 trials, with `Trial.counters`, on both sides of its limits of 256 frames and 32 boxes.
- **Combos:** 3,209 rewards and risks of three-move fighters against a full search, with their ties and their "+". 871 had over 4 moves, and 184 had 16. The model was too slow for 9 more pairings.

Also, 200 bouts and surveys that shared two tables gave the same answers in parallel as in turn, and a bout played past frame 2^32 just as a new one does. With random sticks and 60 moves a side, bouts ran at 32 million frames a second with a buffer of 255, and 12 million with 60-frame charges. Contrived gestures of 12 loose steps with that buffer ran at 0.3 million, which README.md's Speed doesn't list.

### For the owner to decide
README.md or NOTES.md names each of these gaps, so they aren't counted as bugs. The fighters are the demo's, at 30 unless it says otherwise.
1. **A loop through a dash gets no "+",** though README.md says that's how to spot a loop. Give the Karateka a dash on D in the special group, of 4 frames that each travel 4. With a limit of 16, its jab's reward is still "180". In a bout, A on every 16th frame and D 12 frames later landed 100 jabs in a row, for 3,000, on a Boxer who held back after the first. Walking beats a reward too, with no change to the tables: at 36 the jab's is 150, but jabs on 0, 21 and 42, with a step forward on 20 and 41, and then the palm do 180.
2. **Just holding back can punish a safe move,** against rule 6 as it's worded. Leave the Boxer only its jab, with its limb from 85 to 110 forward. The rising fist is "-21" on guard and "yes", with no risk. A Boxer who holds back throughout blocks it, walks back into range, and punishes it from any frame of 32-49.
3. **So can ducking one strike and standing for the next.** Give the Karateka a move whose first strike is its jab's, at heights 130 to 155 and with a push of 3. Its second is heavy and reaches 150, with 12 frames of windup, 6 of contact at those heights and 1 at 90 to 115. It recovers in 14, and is charted "yes". A Boxer who holds down-back for 8 frames and then back punishes it with a jab on 44-47.
4. **Interrupts that need the low guard aren't shown.** Put the Karateka's jab at heights 130 to 155, with 9 frames of contact and 2 of recovery. Make the Boxer's jab crouch until its recovery, and hit at 70 to 95. The row is "0", "yes", "-" and "jab 0-3", with no sign that it can be ducked. From the low guard, the jab wins on all of 0-11.
5. **A listed combo may be impossible to enter,** against rule 9 as it's worded. Give the rush a recovery of 12 and a charge of 55. With the Karateka cornered and a limit of 4, its reward is "330+", by "rush 0, jab 38 > rush 49, one-two 87". That leaves under 50 frames for the second charge.
