# sparring
A two-player sparring machine for tuning a martial arts game's moves one frame at a time. It takes packed move tables and both players' joystick histories, recognizes gestures, plays the moves and returns each frame's state. Its lab tries every pair of moves, on every frame that an answer could start, to chart the safe moves and their counters.

Add it to a program with `stet add DIR dojo/sparring`, where DIR is this folder.

```stet
import dojo/sparring { Bout, MoveTable, Stage }
import dojo/sparring/chart
import dojo/sparring/joystick
import dojo/sparring/lab
import dojo/sparring/moves { ContactPose, Effect, Move, MoveSet, Pose, Rect, Step, Strike }
import dojo/sparring/packed

const body = Rect { back: -40, front: 0, bottom: 0, top: 170 }
const fist = Rect { back: 0, front: 60, bottom: 100, top: 125 }

fn main() {
  punch = Move {
    name: "punch",
    gesture: [Step { buttons: joystick.a }],
    strikes: [
      Strike {
        windup: [Pose { frames: 3, hurt: [body] }],
        contact: [ContactPose { pose: Pose { frames: 2, hurt: [body] }, hit: [fist] }],
        effect: Effect { damage: 30, freeze: 8, hit_stun: 16, block_stun: 10 },
      },
    ],
    recovery: [Pose { frames: 14, hurt: [body] }],
  }

  bytes = packed.pack(MoveSet {
    name: "Student",
    walk_forward: 4,
    walk_back: 3,
    buffer: 3,
    standing: [body],
    crouching: [Rect { ..body, top: 110 }],
    moves: [punch],
  })

  student = MoveTable.load(bytes)
  var bout = Bout(student, student, Stage { distance: 50 })
  frames = bout.play([joystick.a, 0, 0, 0], [0, 0, 0, 0])
  Console.print("damage: {frames[3].right.damage}")
  Console.print(chart.text(student, student, lab.survey(student, student, [50, 70])))
}
```
```text
damage: 30
attack  distance  on hit  on guard  safe  punished by  interrupted by
punch         50      +1        -5  no    punch 22-23  -
punch         70  misses    misses  yes   -            -
```
"On hit" and "on guard" are how many frames sooner than the defender the attacker can act again. The numbers after a counter are the frames on which it can start and be in time, where the attack starts on frame 0 and frozen frames count. So a blocked punch can be punished by one that starts on frame 22 or 23.

A move is "safe" only if neither a standing guard nor a low one can punish it. A row is for the standing guard. But if only the low guard can punish the move, by ducking it or blocking it sooner, the row is for that guard, and "on guard" gives both figures with the standing one first, as in "+2, misses crouching". A `Trial` has them as `guarded_standing` and `guarded`. Either defender leaves its guard only to avoid a hit, so one who switches guards just to time a block isn't tried, and nor is one who takes a hit that it could have avoided.

A *hidden* move is one that a guarding player can't enter, so it's never a counter and makes nothing unsafe. A move is hidden if one of its steps has no directions, or if a move that outranks it has a gesture which matches its last steps, one for one. Two steps match if the outranking one allows the same directions or more, and they have the same buttons, hold and time limit. The outranking gesture's first time limit doesn't count. So a jab on A hides a charge that ends with A, unless the charge outranks it. A hidden move's table still loads, it's still tried as an attack, a cancel can still reach it, and it keeps its place in a trial's `answers`, with its `together`. Other gestures that can't be entered aren't noticed, such as one whose directions are shared out between two moves that outrank it.

| Module | What it has |
|-|-|
| sparring | `MoveTable`, and `Bout`, with `step` for one frame, `play` for two histories, and boxes to draw. engine/frame.stet describes a `Frame`. |
| joystick | An input is a byte, with bits for four directions and four buttons. |
| moves | What a designer writes: gestures, priorities, cancels, poses, boxes and strikes. |
| packed | `pack` and `unpack`. The format is at the top of packed.stet. It has a byte for each count, so a fighter has at most 255 moves. |
| lab | `survey` for every attack at chosen distances, and `trial` for one, as in a corner. `Trial.counters(reaction)` allows for a player's reaction time. |
| chart | The lab's findings as text. |

`stet run demo/main.stet` plays and charts two fuller fighters, with motion and charge gestures, and a cancel entered during a freeze. NOTES.md has the finer rules.

## A double tap that dashes once
A direction that's held goes on completing a gesture until its last step's time limit is up, so a short dash can start twice. Give that step `within: 1`:
```stet
const double_tap: List<Step> = [
  Step { directions: moves.any_of([:forward]) },
  Step { directions: moves.any_of([:neutral]) },
  Step { directions: moves.any_of([:forward]), within: 1 },
]
```
The second tap then only counts on the frame after the stick was neutral.

## Speed
`stet build bench/balance_pass.stet -o tmp/pass && tmp/pass` times a team's balance pass over four fighters of 60 moves. On four cores of a shared Xeon it takes about half a second, or up to twice that when the machine is busy, and 16 MB:

| Part | Time |
|-|-|
| Surveys of 16 pairings at 10 distances | 45 ms |
| Their charts | 6 ms |
| 18 million frames by `play` | 210 ms, or 85 million frames a second |
| 18 million frames by `step` | 175 ms, or 100 million frames a second |

A bout uses one core. A large survey or chart uses them all, and with `STET_CORES=1` the pass's surveys take about 140 ms and its peak is 11 MB. bench/main.stet has random and very busy joysticks, which run at 20 to 30 million frames a second with 255 moves a side.

Some tables get the same answers by slower ways:
- A gesture is followed on every frame if it has over 12 steps, if it can take over 192 frames, if a hold and the next step's time limit add up to over 63, if its last hold is over 62, or if it ends with neither a button nor a turn of the stick. A turn is a step of one frame that shares no direction with the step before. One such gesture makes a bout about two and a half times slower. A frame's time, and a table's memory, then grow with the total of their holds and time limits. With all of those at the format's limits, a table takes about 230 MB, and a frame takes milliseconds.
- A bout follows the plain rules if a fighter's moves and stuns unroll to over 65,535 rows. The benchmark's fighters have about a tenth of that.
- The lab plays its races one by one near a wall, for an attack of over 256 frames, and for poses of more than about 32 boxes. That's about 50 times slower, and grows with the square of the moves' length: a survey of 60 moves that each last 550 frames takes 15 seconds at 10 distances.

## What's proved
These hold for any tables, stage and inputs, of the `Bout` that a game runs. The *plain rules* are those of engine/fight.stet, which take one frame to the next. Most of the laws are in proved.stet.
- **A bout follows the plain rules.** `Bout.step` and `Bout.play` return exactly the frames of the bout in engine/plain_bout.stet, which applies those rules on every frame, with no shortcuts.
- **Neither side has an edge.** Swapping the players and mirroring their inputs mirrors every frame, by `step` or by `play`.
- **A strike connects at most once** each time that its move is started.
- **Simultaneous strikes both count.** On each frame that isn't frozen, a strike that hasn't connected yet lands exactly when its boxes touch the other fighter's, whatever the other's strike does. It's blocked exactly when it meets the right guard. Its boxes, stun, push and damage are those of the designer's move, and the freeze is at least as long as its own.
- **Priority decides.** The move that starts is the highest ranked of those that are waiting and can start. If there is one, it does start, though it may be hit out of its first frame.
- **A freeze drops no waiting gesture,** and ages none. One that's completed during a freeze waits too.
- **A gesture waits exactly when its steps were made,** in order and in time, and then for the table's `buffer`, or until a move starts. engine/history.stet says what making the steps means. This leaves out the gestures that are followed on every frame (see Speed). In a table that has one, every other gesture is still proved to be recognized, but not that the second matcher reports nothing false.
- **A move that's taken for hidden is never listed as a counter,** by `lab.survey` or `lab.trial`. And it really is shut out: any inputs that make its gesture also make, on the same frame, that of a move which outranks it. Finding all of the hidden moves is only tested.
- **No table crashes a bout or the lab.** No bytes can make `unpack` or `MoveTable.load` panic. Nor can any table make `Bout.new`, `step`, `play`, `hurt_boxes`, `hit_boxes`, `lab.survey` or `lab.trial` panic, and `step`, `play` and the lab always end. This leaves out a bout of over 2^55 frames, a `trial` of a move that isn't in the table, and running out of memory, or of stack in the gesture matcher's shallow recursion.
- `Bout.step` never allocates, and `Bout.play` refuses two histories exactly when their lengths differ.

## What's only tested
- That the plain rules are the ones in NOTES.md: walking, walls, how long a stun lasts, when a move can be canceled, and which direction a stick points in. So is that a move goes through all of its poses, since the proof only shows that each pose it has is one of the designer's. Whole bouts are compared with a slow model that shares none of their code, on random tables whose numbers go up to the format's limits.
- What the frame-by-frame matcher finds. Both matchers are compared with a plain search of the history, and long gestures are entered slowly in real bouts, on both sides of each limit.
- That the lab tells the truth. All that's in a trial is compared with what's found by playing real bouts with joysticks: its advantages, `together`, and the frames of each interrupt and punish. That's done near the walls and far from them. Defenders who just hold a guard, high or low, also try to punish each safe move that they block or duck. The counters are compared with the moves that a guarding player gets by trying every run of three inputs. Surveys are compared with a plain version too.
- The chart, which is compared with a plain version, and has examples worked by hand. Its indexes and sums are checked at run time, but it can't tell if it's given trials of other tables, or the two tables the wrong way round. It then prints the wrong names, or panics.
- Where `hurt_boxes` and `hit_boxes` put a box on the stage.
- That unpacking undoes packing, and that a damaged table is refused with the place of the fault. test/largest.stet takes the format's limits to their largest values.
