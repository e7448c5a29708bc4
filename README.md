# sparring
This package helps a martial arts game's team to tune its moves, one frame at a time. It does three jobs:
- **It plays bouts.** It takes two fighters' move tables and joystick inputs, and returns the state of each frame.
- **Its lab charts which moves are safe,** and which moves counter them, by trying every pair on every frame that an answer could start.
- **It finds each attack's best combo,** and what the attack costs if it's punished.

## A first bout and chart
Add the package to a Stet program with `stet add DIR dojo/sparring`, where DIR is this folder. Make this its src/main.stet, and run it with `stet run src/main.stet`. It defines a fighter who has one punch, plays four frames, and charts the punch at two distances.

```stet
import dojo/sparring { Bout, MoveTable, Stage }
import dojo/sparring/chart
import dojo/sparring/joystick
import dojo/sparring/lab
import dojo/sparring/moves { ContactPose, Effect, Move, MoveSet, Pose, Rect, Step, Strike }
import dojo/sparring/packed

const body = Rect { back: -40, front: 0, bottom: 0, top: 170 }
const fist = Rect { back: 0, front: 60, bottom: 100, top: 125 }

fn main() {
  punch = Move {
    name: "punch",
    gesture: [Step { buttons: joystick.a }],
    strikes: [
      Strike {
        windup: [Pose { frames: 3, hurt: [body] }],
        contact: [ContactPose { pose: Pose { frames: 2, hurt: [body] }, hit: [fist] }],
        effect: Effect { damage: 30, freeze: 8, hit_stun: 16, block_stun: 10 },
      },
    ],
    recovery: [Pose { frames: 14, hurt: [body] }],
  }

  bytes = packed.pack(MoveSet {
    name: "Student",
    walk_forward: 4,
    walk_back: 3,
    buffer: 3,
    standing: [body],
    crouching: [Rect { ..body, top: 110 }],
    moves: [punch],
  })

  student = MoveTable.load(bytes)
  var bout = Bout(student, student, Stage { distance: 50 })
  frames = bout.play([joystick.a, 0, 0, 0], [0, 0, 0, 0])
  Console.print("damage: {frames[3].right.damage}")
  Console.print(chart.text(student, student, lab.survey(student, student, [50, 70])))
}
```
```text
damage: 30
attack  distance  on hit  on guard  safe  punished by  interrupted by
punch         50      +1        -5  no    punch 22-23  -
punch         70  misses    misses  yes   -            -
```

The program's first `stet prove` or `stet release` takes about half a minute, since it proves some of the package's claims again.

### Reading the chart
"On hit" and "on guard" are how many frames sooner than the defender the attacker can act again.

The last two columns list the *counters*, which are the moves that hit the attacker in time. An *interrupt* starts while the attack still has a strike to come, and a *punish* starts after that. The numbers are the frames on which a counter can start, where the attack starts on frame 0 and frozen frames count. So a blocked punch is punished by one that starts on frame 22 or 23. The lab assumes that the counter's gesture has been entered by then.

An attack is *safe* if no move can punish it once its last strike has been blocked or has missed, from either a standing guard or a low one. That only covers the defenders that the lab tries, who stand their ground and answer with one move. They don't walk backward, so an answer that only hits from further away can punish a "safe" move. They only change guards to avoid a hit, and never take a hit that they could have avoided. The attacker doesn't cancel.

A row is for the standing guard, unless only the low guard can punish the attack. "On guard" then gives both figures, with the standing one first, as in "+2, misses crouching". A row's interrupts are only those of its own guard, so the other guard may have more.

A *hidden* move is one that a guarding player can't enter, so it's never a counter and makes nothing unsafe. For example, a jab on A hides a charge that ends with A, unless the charge outranks it. The lab doesn't notice every gesture that can't be entered, such as one whose directions are shared out between two moves that outrank it. NOTES.md says just which moves are hidden, and has the other finer rules.

## The modules
| Module | What it has |
|-|-|
| sparring | A `MoveTable` holds a fighter's moves. A `Bout` plays one frame by `step` or two histories by `play`, and gives the boxes to draw. engine/frame.stet describes a `Frame`. |
| joystick | An input is a byte, with bits for four directions and four buttons. |
| moves | These are the types that a designer writes: gestures, priorities, cancels, poses, boxes and strikes. |
| packed | `pack` and `unpack` convert a fighter to and from bytes. The format is at the top of packed.stet, and allows 255 moves. |
| lab | `survey` tries every attack at chosen distances, and `trial` tries one on any stage, as in a corner. engine/trial.stet describes a `Trial`, whose `counters` can allow for a player's reaction time. |
| combos | `survey` finds every attack's reward and risk at chosen distances, and `stakes` finds those of one. |
| chart | `text` writes the lab's findings, and `combos_text` writes the combos. Give each the tables that were surveyed, the same way round. It can't tell if you don't, and then prints the wrong names or panics. |

## Two fuller fighters
demo/roster.stet has a Karateka and a Boxer, with motion and charge gestures. In this folder, `stet run demo/main.stet` plays a bout between them, and charts their moves and combos. The next two examples use them too. To run one, save it here as demo/example.stet, and use `stet run demo/example.stet`.

### Choosing the defender's moves
To see what just a few moves counter, give their places in the defender's table, which count from 0. This charts the Karateka against the Boxer's one-two and rush:
```stet
import ../chart
import ../lab
import ../sparring { MoveTable }
import ./roster

fn main() {
  (karateka, boxer) = (MoveTable(roster.karateka()), MoveTable(roster.boxer()))
  trials = lab.survey_chosen(karateka, boxer, [30], choice: [1, 3])
  Console.print(chart.text(karateka, boxer, trials))
}
```
```text
attack       distance  on hit  on guard  safe  punished by                interrupted by
jab                30      +5        +2  yes   -                          -
kick               30      +5        -3  no    -                          one-two 0-3
sweep              30      -5       -13  no    one-two 34-41, rush 34-36  one-two 0-1
palm               30      +2        -6  no    one-two 35                 one-two 0-2
rising fist        30     -13       -21  no    one-two 31-46, rush 31-41  -
```

Each row is what you'd get if the table had only those moves, its guard included. But the whole table still decides which moves are hidden, and whether an attack is safe. So the kick has "no" with nothing under "punished by", because the Boxer's jab punishes it.

`lab.trial_chosen` does the same for one attack. Both fail with `BadChoice` if the choice is empty, or has a place that isn't in the table. Every move is still tried, so a choice saves no time. With 2 of 60 moves, a survey takes about a quarter longer.

### Combos
This charts combos of up to 4 moves at a distance of 30. `left_room` is the room behind the attacker and `right_room` that behind the defender, who here has its back to the wall. If they're left out, the walls are as far away as they can be.
```stet
import ../chart
import ../combos
import ../sparring { MoveTable }
import ./roster

fn main() {
  (karateka, boxer) = (MoveTable(roster.karateka()), MoveTable(roster.boxer()))
  found = combos.survey(karateka, boxer, [30], limit: 4, left_room: 1000, right_room: 0)
  Console.print(chart.combos_text(karateka, boxer, found))
}
```
```text
attack       distance  reward  combo                             risk  punish
jab                30    180+  jab 0, jab 20, jab 40 > palm 52      -  -
kick               30    240+  kick 0, jab 39, jab 59 > palm 71   180  jab 36, jab 56, jab 76 > rush 87
sweep              30      90  sweep 0                            270  one-two 34, jab 86, jab 106 > rush 117
palm               30      90  palm 0                            270+  one-two 35, jab 87, jab 107 > rush 118
rising fist        30      90  rising fist 0                     330+  hammer 31, one-two 74, jab 126 > rush 137
```

The *reward* is the damage of the best combo that begins with the attack, against a defender who stands and does nothing. The *risk* is that of the defender's best combo that begins with any of the attack's punishes. An attack that misses has no reward, and a safe one has no risk. Each move is listed with the frame that it starts on, counted as in the lab, and " > " comes before a cancel.

A combo is a run of one fighter's moves. It lasts from its first hit until the victim can act, and each move that has strikes has to land a hit in that time. A move with no strikes is a *dash*, which can only come between two moves that hit, as in "jab 0 > dash 12, jab 16". The fighter may wait, but never walks. No time is allowed for entering a gesture, so a listed combo may ask for one that there's no time to enter, such as a charge.

The limit is from 1 to 16 moves, dashes included, and any other fails with `BadLimit`. A high one can take minutes near a wall (see Speed). A "+" says that some combo which begins that way, the best or not, has more moves than the limit, which is how to spot a loop. It misses a loop that needs walking, a strike that misses, or two dashes in a row.

## What's proved
These hold for any tables, stage and inputs. Most of the claims about bouts are in proved.stet.

### Bouts
- **A bout follows the plain rules,** which are in engine/fight.stet. `Bout.step` and `Bout.play` take shortcuts, but return exactly the frames of engine/plain_bout.stet, which takes none. That those rules are the ones in NOTES.md is only tested, apart from what's listed here.
- **Neither side has an edge.** Swapping the players and mirroring their inputs mirrors every frame, by `step` or by `play`.
- **A strike connects at most once** each time that its move is started.
- **Simultaneous strikes both count.** On each frame that isn't frozen, a strike that hasn't connected yet lands exactly when its boxes touch the other fighter's, whatever the other's strike does. It's blocked exactly when it meets the right guard. Its boxes, stun, push and damage are the designer's, and the freeze lasts at least as long as the designer asked.
- **A gesture is recognized exactly when its steps were made,** in order and in time, as engine/history.stet defines that. It then *waits* for the table's `buffer`, or until any move starts. Less is proved of a table with a gesture that's followed on every frame (see Speed): its other gestures are recognized whenever they're made. Recognizing that one, and that none in the table is recognized by mistake, are only tested.
- **A freeze loses no gesture.** One that's waiting, or is completed during the freeze, uses up none of its buffer until the freeze is over.
- **Priority decides.** Of the moves whose gestures are waiting and that can start, the highest ranked one starts, though it may be hit on its first frame.
- **The victim of a hit is helpless.** Until its stun is over, every frame is the same whatever it enters.
- `Bout.step` never allocates, and `Bout.play` refuses two histories exactly when their lengths differ.

### The lab and combos
Their main findings are only tested: that a safe move is safe, that a counter or a combo works, and that a combo is the best. This much is proved:
- **A move that the lab finds to be hidden is never listed as a counter,** with a choice or without. Any inputs that make its gesture also make, on the same frame, the gesture of a move that outranks it. That the lab finds every hidden move is only tested.
- **A move that wasn't chosen is never listed as a counter.** A choice is refused exactly when it's empty or has a place that isn't in the table. That each chosen move gets its answer is only tested.
- **A listed combo keeps to the limit,** and has at least one move. A limit is refused exactly when it isn't from 1 to 16.

### Crashes
- **No bytes make `unpack` or `MoveTable.load` panic.**
- **No table crashes a bout, the lab or the search for combos.** That covers `Bout.new`, `step`, `play`, `hurt_boxes` and `hit_boxes`, the lab's surveys and trials, and `combos.survey` and `combos.stakes`. It doesn't cover the charts.
- **`step`, `play`, the lab and the search always end,** though that can take a long time (see Speed).

These leave out running out of memory or stack, trying an attack that isn't in the table, and a bout of over 2^55 frames. Little stack is needed: the gesture matcher's recursion is shallow, and the search's is about 90 calls deep.

## What's only tested
- **The plain rules** are compared with a slow model that shares none of their code, in whole bouts on random tables whose numbers go up to the format's limits. That covers walking, walls, stuns, cancels, the stick's directions, and that a move goes through all of its poses.
- **Both gesture matchers** are compared with a plain search of the history. Long gestures are also entered slowly in real bouts, on both sides of each limit.
- **The lab's trials** are compared with a plain version, and with real bouts played by joystick, near the walls and far from them. Defenders who just hold a guard try to punish each safe move, and the counters are compared with the moves that a guarding player gets from short runs of inputs.
- **A trial with a choice** is compared with the plain version's trial of a table that has only those moves. Choosing all of the moves is compared with making no choice.
- **Combos** with limits up to 4 are compared with what's found by trying every stick on every frame of real bouts. Each is then replayed while its victim enters random inputs. Higher limits have examples. The search reuses what it found further from a wall, and that's compared with a new search as the wall closes in.
- **The charts** have examples, as do `hurt_boxes` and `hit_boxes`. The lab's chart is also compared with a plain version.
- **Unpacking** is tested to undo packing, and to give the place of the fault in a damaged table. test/largest.stet takes the format's limits to their largest values.
- **Releasing a game** is tested by test/readme_examples.sh, which also checks what the three programs above print. slow/release_each_part.sh releases a game for each public function.

## Speed
With fighters of 60 moves, a bout plays 85 to 100 million frames a second on one core, or 20 to 30 million with 255 moves and very busy joysticks. A survey of 60 moves at 10 distances takes about 3 ms on four cores. bench/README.md has the figures, and says how to measure them.

Some tables get the same answers by slower ways:
- A gesture is followed on every frame if it has over 12 steps, if it can take over 192 frames, if a hold and the next step's time limit add up to over 63, if its last hold is over 62, or if it ends with neither a button nor a turn of the stick. A turn is a step of one frame that shares no direction with the step before. One such gesture makes a bout about two and a half times slower. A frame's time, and a table's memory, then grow with the total of their holds and time limits. With all of those at the format's limits, a table takes about 230 MB, and a frame takes milliseconds.
- A bout follows the plain rules if a fighter's moves and stuns unroll to over 65,535 rows. The benchmark's fighters have about a tenth of that.
- The lab plays its races one by one near a wall, for an attack of over 256 frames, and for poses of more than about 32 boxes. That's about 50 times slower, and grows with the square of the moves' length: a survey of 60 moves that each last 550 frames takes 15 seconds at 10 distances.

The search for the combos of fighters with 60 moves takes about a second in the open, on one core. It's much slower near a wall that a combo can carry the victim to, but doesn't start against. With 300 behind each fighter and a limit of 8, it can take over 2 minutes and 1.3 GB. Higher limits, dashes, longer stuns and more moves all slow it further, as does whatever slows the lab. Nothing bounds the time or the memory, so try a low limit first.

## A double tap that dashes once
A direction that's held goes on completing a gesture until its last step's time limit is up, so a short dash can start twice. Give that step `within: 1`:
```stet
const double_tap: List<Step> = [
  Step { directions: moves.any_of([:forward]) },
  Step { directions: moves.any_of([:neutral]) },
  Step { directions: moves.any_of([:forward]), within: 1 },
]
```
The second tap then only counts on the frame after the stick was neutral.
