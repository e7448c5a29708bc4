# sparring
A two-player sparring machine for tuning a martial arts game's moves one frame at a time. It takes packed move tables and both players' joystick histories, recognizes gestures, plays the moves and returns each frame's state. Its lab tries every pair of moves, on every frame that an answer could start, to chart the safe moves and their counters. It also finds each attack's best combo, and what its punish costs.

Add it to a program with `stet add DIR dojo/sparring`, where DIR is this folder. The program's first `stet prove` or `stet release` takes about half a minute, since it proves some of the package's claims again.

```stet
import dojo/sparring { Bout, MoveTable, Stage }
import dojo/sparring/chart
import dojo/sparring/joystick
import dojo/sparring/lab
import dojo/sparring/moves { ContactPose, Effect, Move, MoveSet, Pose, Rect, Step, Strike }
import dojo/sparring/packed

const body = Rect { back: -40, front: 0, bottom: 0, top: 170 }
const fist = Rect { back: 0, front: 60, bottom: 100, top: 125 }

fn main() {
  punch = Move {
    name: "punch",
    gesture: [Step { buttons: joystick.a }],
    strikes: [
      Strike {
        windup: [Pose { frames: 3, hurt: [body] }],
        contact: [ContactPose { pose: Pose { frames: 2, hurt: [body] }, hit: [fist] }],
        effect: Effect { damage: 30, freeze: 8, hit_stun: 16, block_stun: 10 },
      },
    ],
    recovery: [Pose { frames: 14, hurt: [body] }],
  }

  bytes = packed.pack(MoveSet {
    name: "Student",
    walk_forward: 4,
    walk_back: 3,
    buffer: 3,
    standing: [body],
    crouching: [Rect { ..body, top: 110 }],
    moves: [punch],
  })

  student = MoveTable.load(bytes)
  var bout = Bout(student, student, Stage { distance: 50 })
  frames = bout.play([joystick.a, 0, 0, 0], [0, 0, 0, 0])
  Console.print("damage: {frames[3].right.damage}")
  Console.print(chart.text(student, student, lab.survey(student, student, [50, 70])))
}
```
```text
damage: 30
attack  distance  on hit  on guard  safe  punished by  interrupted by
punch         50      +1        -5  no    punch 22-23  -
punch         70  misses    misses  yes   -            -
```
"On hit" and "on guard" are how many frames sooner than the defender the attacker can act again. The numbers after a counter are the frames on which it can start and be in time, where the attack starts on frame 0 and frozen frames count. So a blocked punch can be punished by one that starts on frame 22 or 23.

A move is "safe" only if neither a standing guard nor a low one can punish it. A row is for the standing guard. But if only the low guard can punish the move, by ducking it or blocking it sooner, the row is for that guard, and "on guard" gives both figures with the standing one first, as in "+2, misses crouching". A `Trial` has them as `guarded_standing` and `guarded`. A row's interrupts are only those of its own guard, so the other guard may have more.

"Safe" only covers the defenders that the lab tries. They don't walk backward, so an answer that only hits from further away can punish a "safe" move. Nor do they change guards between strikes, except to avoid a hit, or take a hit that they could have avoided.

A *hidden* move is one that a guarding player can't enter, so it's never a counter and makes nothing unsafe. A move is hidden if one of its steps has no directions, or if a move that outranks it has a gesture which matches its last steps, one for one. Two steps match if the outranking one allows the same directions or more, and they have the same buttons, hold and time limit. The outranking gesture's first time limit doesn't count. So a jab on A hides a charge that ends with A, unless the charge outranks it.

A move is also hidden if its last step has buttons, and each of them is *taken*. An outranking move takes the buttons of its own last step, if they're all among those and its gesture otherwise matches. So a jab on A and a one-two on B together hide a rush on A+B, since whichever button comes last, one of them starts.

A hidden move's table still loads, it's still tried as an attack, a cancel can still reach it, and it keeps its place in a trial's `answers`, with its `together`. Other gestures that can't be entered aren't noticed, such as one whose directions are shared out between two moves that outrank it.

| Module | What it has |
|-|-|
| sparring | `MoveTable`, and `Bout`, with `step` for one frame, `play` for two histories, and boxes to draw. engine/frame.stet describes a `Frame`. |
| joystick | An input is a byte, with bits for four directions and four buttons. |
| moves | What a designer writes: gestures, priorities, cancels, poses, boxes and strikes. |
| packed | `pack` and `unpack`. The format is at the top of packed.stet. It has a byte for each count, so a fighter has at most 255 moves. |
| lab | `survey` for every attack at chosen distances, and `trial` for one, as in a corner. `survey_chosen` and `trial_chosen` take a choice of the defender's moves. `Trial.counters(reaction)` allows for a player's reaction time. |
| combos | Each attack's reward and risk, by `survey` for every attack at chosen distances, or `stakes` for one. |
| chart | The lab's findings as text, by `text`, and the combos by `combos_text`. |

`stet run demo/main.stet` plays and charts two fuller fighters, with motion and charge gestures, and a cancel entered during a freeze. It charts their combos too, in the open and cornered. NOTES.md has the finer rules.

## Choosing the defender's moves
To see what just a few moves counter, give their places in the defender's table, which count from 0. This charts the demo's Karateka against the Boxer's one-two and rush:
```stet
trials = lab.survey_chosen(karateka, boxer, [30], choice: [1, 3])
Console.print(chart.text(karateka, boxer, trials))
```
```text
attack       distance  on hit  on guard  safe  punished by                interrupted by
jab                30      +5        +2  yes   -                          -
kick               30      +5        -3  no    -                          one-two 0-3
sweep              30      -5       -13  no    one-two 34-41, rush 34-36  one-two 0-1
palm               30      +2        -6  no    one-two 35                 one-two 0-2
rising fist        30     -13       -21  no    one-two 31-46, rush 31-41  -
```
`lab.trial_chosen(attacker, attack, defender, stage, choice)` tries one attack on any stage. A trial has one answer for each chosen move, in the table's order, and a move that's given twice counts once. Each answer keeps its place in the whole table, so chart it with that table. An empty choice, or a place that isn't in the table, fails with `BadChoice`. Combos take no choice.

Each row is what you'd get if the table had only those moves, so it's for the low guard if they can only punish from that one. But the whole table still decides two things, so that the chart holds in a real bout:
- **Whether an attack is safe.** The kick above has "no" with nothing under "punished by", because the Boxer's jab punishes it. Such a trial has `is_punished_only_by_unchosen` set.
- **Which moves are hidden.** A chosen move that an unchosen one hides is still no counter.

Every move is still tried, so a choice saves no time. With 2 of 60 moves, a survey takes about a quarter longer, since more of its trials need the low guard.

## Combos
With `import dojo/sparring/combos`, this charts the demo's fighters at a distance of 30, with combos of up to 4 moves and the defender's back to the wall:
```stet
found = combos.survey(karateka, boxer, [30], limit: 4, left_room: 1000, right_room: 0)
Console.print(chart.combos_text(karateka, boxer, found))
```
```text
attack       distance  reward  combo                             risk  punish
jab                30    180+  jab 0, jab 20, jab 40 > palm 52      -  -
kick               30    240+  kick 0, jab 39, jab 59 > palm 71   180  jab 36, jab 56, jab 76 > rush 87
sweep              30      90  sweep 0                            270  one-two 34, jab 86, jab 106 > rush 117
palm               30      90  palm 0                            270+  one-two 35, jab 87, jab 107 > rush 118
rising fist        30      90  rising fist 0                     330+  hammer 31, one-two 74, jab 126 > rush 137
```
The *reward* is the damage of the best combo that begins with the attack, against a defender who stands and does nothing. The *risk* is that of the defender's best combo that begins with any punish in the attack's trial. Each move has the frame that it starts on, counted as in a trial, and " > " comes before a cancel. A "+" says that some combo which begins that way has more moves than the limit, which is how to spot a loop. It misses a loop that needs walking, a strike that misses, or two dashes in a row. An attack that misses has no reward, and a safe one has no risk.

A combo lasts from its first hit until the victim can act, and each move that has strikes has to land a hit in that time. The fighter may wait, but never walks, and no time is allowed for entering a gesture. So a listed combo may ask for a gesture that there's no time to enter, such as a charge. A hidden move only follows by a cancel, and not if the moves which that cancel allows are enough to hide it, as by taking all of its buttons. One with a step that has no directions never follows. NOTES.md says how ties are settled.

A *dash*, which is any move with no strikes, may come between two moves that hit, as in "jab 0 > dash 12, jab 16". It's never first or last, and never follows another dash. It starts as any next move does, and counts toward the limit and in ties. The move after it starts on any frame when the fighter can act.

The limit is from 1 to 16, and any other fails with `BadLimit`. A high one can be slow: with 16, and 1,000 behind each fighter, one of the benchmark's pairings took up to 76 seconds (see Speed). `left_room` is behind the attacker and `right_room` behind the defender, and if they're left out, the walls are as far away as they can be. Like `chart.text`, `chart.combos_text` has to be given the tables that were surveyed, the same way round.

## A double tap that dashes once
A direction that's held goes on completing a gesture until its last step's time limit is up, so a short dash can start twice. Give that step `within: 1`:
```stet
const double_tap: List<Step> = [
  Step { directions: moves.any_of([:forward]) },
  Step { directions: moves.any_of([:neutral]) },
  Step { directions: moves.any_of([:forward]), within: 1 },
]
```
The second tap then only counts on the frame after the stick was neutral.

## Speed
`stet build bench/balance_pass.stet -o tmp/pass && tmp/pass` times a team's balance pass over four fighters of 60 moves. On four cores of a shared Xeon it takes about half a second, or up to twice that when the machine is busy, and 16 MB:

| Part | Time |
|-|-|
| Surveys of 16 pairings at 10 distances | 45 ms |
| Their charts | 6 ms |
| 18 million frames by `play` | 210 ms, or 85 million frames a second |
| 18 million frames by `step` | 175 ms, or 100 million frames a second |

A bout uses one core. A large survey or chart uses them all, and with `STET_CORES=1` the pass's surveys take about 140 ms and its peak is 11 MB. bench/bouts_and_surveys.stet has random and very busy joysticks, which run at 20 to 30 million frames a second with 255 moves a side.

Some tables get the same answers by slower ways:
- A gesture is followed on every frame if it has over 12 steps, if it can take over 192 frames, if a hold and the next step's time limit add up to over 63, if its last hold is over 62, or if it ends with neither a button nor a turn of the stick. A turn is a step of one frame that shares no direction with the step before. One such gesture makes a bout about two and a half times slower. A frame's time, and a table's memory, then grow with the total of their holds and time limits. With all of those at the format's limits, a table takes about 230 MB, and a frame takes milliseconds.
- A bout follows the plain rules if a fighter's moves and stuns unroll to over 65,535 rows. The benchmark's fighters have about a tenth of that.
- The lab plays its races one by one near a wall, for an attack of over 256 frames, and for poses of more than about 32 boxes. That's about 50 times slower, and grows with the square of the moves' length: a survey of 60 moves that each last 550 frames takes 15 seconds at 10 distances.

### Combos
`stet build bench/combo_pass.stet -o tmp/combos && tmp/combos 8 1000 0` times the combos of the same 16 pairings at their 10 distances. Its arguments are the limit, the room behind the attacker and the defender, and how many dashes to give each fighter, which is none if it's left out. The search uses one core.

| Stage | Limit | One pairing | Peak memory |
|-|-|-|-|
| In the open, or with 1,000 behind each | 8 | 0.2 to 0.9 s | 25 MB |
| The defender cornered, and 1,000 behind the attacker | 8 | 0.7 to 1.1 s | 28 MB |
| The attacker cornered, and 1,000 behind the defender | 8 | 1 to 17 s | 300 MB |
| 300 behind each | 8 | 2 s to over 2 minutes | 1.3 GB |
| In the open | 16 | 0.2 to 1.7 s | 46 MB |
| Either one cornered, and 1,000 behind the other | 16 | 1 to 47 s | 550 MB |
| 1,000 behind each | 16 | up to 76 s | 900 MB |
| In the open, with a dash each way | 8 | 0.4 to 1.7 s | 44 MB |
| The same | 16 | 0.8 to 3.5 s | 87 MB |
| The defender cornered, and 1,000 behind the attacker, with a dash each way | 8 | 3 to 12 s | 200 MB |

What's slow is a wall that a combo can carry the victim to, but that it doesn't start against. Each distance from that wall is then searched by itself, and kept until the survey ends. That's so for an attacker who has stepped out of its corner. Dashes lead to more such distances, and a higher limit brings further walls into reach. With a dash each way, a limit of 16 and a wall within 1,000, a pairing can take over 100 s. Longer stuns and more moves are slower too: fighters of 255 moves take about 12 s in the open with a limit of 16, and 15 s with the defender cornered and a limit of 8. A risk also needs the attack's trial, so what slows the lab slows this. Nothing bounds the time or the memory, so try a low limit first on a table with very long stuns and reaches.

## What's proved
These hold for any tables, stage and inputs. Most of the claims about bouts are in proved.stet.

### Bouts
- **A bout follows the plain rules.** The *plain rules*, in engine/fight.stet, take one frame to the next. `Bout.step` and `Bout.play` take shortcuts, but return exactly the frames of engine/plain_bout.stet, which takes none. That those rules are the ones in NOTES.md is only tested, apart from what's listed here.
- **Neither side has an edge.** Swapping the players and mirroring their inputs mirrors every frame, by `step` or by `play`.
- **A strike connects at most once** each time that its move is started.
- **Simultaneous strikes both count.** On each frame that isn't frozen, a strike that hasn't connected yet lands exactly when its boxes touch the other fighter's, whatever the other's strike does. It's blocked exactly when it meets the right guard. Its boxes, stun, push and damage are the designer's, and the freeze lasts at least as long as the designer asked.
- **A gesture is recognized exactly when its steps were made,** in order and in time, as engine/history.stet defines that. It then *waits* for the table's `buffer`, or until a move starts. Less is proved of a table with a gesture that's followed on every frame (see Speed): its other gestures are recognized whenever they're made. Recognizing that one, and that none in the table is recognized by mistake, are only tested.
- **A freeze loses no gesture.** One that's waiting, or is completed during the freeze, uses up none of its buffer until the freeze is over.
- **Priority decides.** Of the moves whose gestures are waiting and that can start, the highest ranked one starts, though it may be hit on its first frame.
- **The victim of a hit is helpless.** Until its stun is over, every frame is the same whatever it enters.
- `Bout.step` never allocates, and `Bout.play` refuses two histories exactly when their lengths differ.

### The lab and combos
Their main findings are only tested: that a safe move is safe, that a counter or a combo works, and that a combo is the best. This much is proved:
- **A move that the lab finds to be hidden is never listed as a counter,** with a choice or without. Any inputs that make its gesture also make, on the same frame, the gesture of a move that outranks it. That the lab finds every hidden move is only tested.
- **A move that wasn't chosen is never listed as a counter.** A choice is refused exactly when it's empty or has a place that isn't in the table. That each chosen move gets its answer is only tested.
- **A listed combo keeps to the limit,** and has at least one move. A limit is refused exactly when it isn't from 1 to 16.

### Crashes
- **No bytes make `unpack` or `MoveTable.load` panic.**
- **No table crashes a bout, the lab or the search for combos.** That covers `Bout.new`, `step`, `play`, `hurt_boxes` and `hit_boxes`, the lab's surveys and trials, and `combos.survey` and `combos.stakes`. It doesn't cover the charts.
- **`step`, `play`, the lab and the search always end,** though that can take a long time (see Speed).

These leave out running out of memory or stack, trying an attack that isn't in the table, and a bout of over 2^55 frames. Little stack is needed: the gesture matcher's recursion is shallow, and the search's is about 70 calls deep.

## What's only tested
- That the plain rules are the ones in NOTES.md: walking, walls, how long a stun lasts, when a move can be canceled, and which direction a stick points in. So is that a move goes through all of its poses, since the proof only shows that each pose it has is one of the designer's. Whole bouts are compared with a slow model that shares none of their code, on random tables whose numbers go up to the format's limits.
- Recognizing the gestures that are followed on every frame. Gestures of both kinds are compared with a plain search of the history, and long gestures are entered slowly in real bouts, on both sides of each limit.
- That the lab tells the truth. All that's in a trial is compared with what's found by playing real bouts with joysticks: its advantages, `together`, and the frames of each interrupt and punish. That's done near the walls and far from them. Defenders who just hold a guard, high or low, also try to punish each safe move that they block or duck. The counters are compared with the moves that a guarding player gets by trying every run of three inputs, and every change of its four buttons. Surveys are compared with a plain version too.
- The rest of a trial with a choice. It's compared with the plain version's trial of a table that has only those moves, where the whole table says what's safe and hidden. Defenders in real bouts try all of their moves on each attack that it calls safe. Choosing all of the moves is compared with making no choice.
- That a listed combo works, that none within the limit does more, and the rest of a reward and a risk: their dashes, their ties, their "+", which hidden moves can follow, and when there's none. On random tables, they're compared with what's found by trying every stick on every frame of real bouts, with limits up to 4, near the walls and far from them. Each of those combos is then replayed while its victim enters random inputs. Cancels into gestures of several buttons are compared with real bouts too. Higher limits have examples. The search reuses what it found further from a wall. It's proved that a wall makes no difference to a frame that doesn't reach it, but the reuse is tested, against a new search as a wall closes in.
- The chart of combos, which has examples.
- The first chart, which is compared with a plain version, and has examples worked by hand. Its indexes and sums are checked at run time, but it can't tell if it's given trials of other tables, or the two tables the wrong way round. It then prints the wrong names, or panics.
- Where `hurt_boxes` and `hit_boxes` put a box on the stage.
- That unpacking undoes packing, and that a damaged table is refused with the place of the fault. test/largest.stet takes the format's limits to their largest values.
- That a program which uses the package can be released. test/release_example.sh releases the first example above, and slow/release_each_part.sh releases a program for each public function, and one that calls them all.
