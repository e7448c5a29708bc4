# sparring
A two-player sparring machine for tuning a martial arts game's moves one frame at a time. It takes packed move tables and both players' joystick histories, recognizes gestures, plays the moves and returns each frame's state. Its lab tries every pair of moves, on every frame that an answer could start, to chart the safe moves and their counters.

Add it to a program with `stet add DIR dojo/sparring`, where DIR is this folder.

```stet
import dojo/sparring { Bout, MoveTable, Stage }
import dojo/sparring/chart
import dojo/sparring/joystick
import dojo/sparring/lab
import dojo/sparring/moves { ContactPose, Effect, Move, MoveSet, Pose, Rect, Step, Strike }
import dojo/sparring/packed

const body = Rect { back: -40, front: 0, bottom: 0, top: 170 }
const fist = Rect { back: 0, front: 60, bottom: 100, top: 125 }

fn main() {
  punch = Move {
    name: "punch",
    gesture: [Step { buttons: joystick.a }],
    strikes: [
      Strike {
        windup: [Pose { frames: 3, hurt: [body] }],
        contact: [ContactPose { pose: Pose { frames: 2, hurt: [body] }, hit: [fist] }],
        effect: Effect { damage: 30, freeze: 8, hit_stun: 16, block_stun: 10 },
      },
    ],
    recovery: [Pose { frames: 14, hurt: [body] }],
  }

  bytes = packed.pack(MoveSet {
    name: "Student",
    walk_forward: 4,
    walk_back: 3,
    buffer: 3,
    standing: [body],
    crouching: [Rect { ..body, top: 110 }],
    moves: [punch],
  })

  student = MoveTable.load(bytes)
  var bout = Bout(student, student, Stage { distance: 50 })
  frames = bout.play([joystick.a, 0, 0, 0], [0, 0, 0, 0])
  Console.print("damage: {frames[3].right.damage}")
  Console.print(chart.text(student, student, lab.survey(student, student, [50, 70])))
}
```
```text
damage: 30
attack  distance  on hit  on guard  safe  punished by  interrupted by
punch         50      +1        -5  no    punch 22-23  -
punch         70  misses    misses  yes   -            -
```
"On hit" and "on guard" are how many frames sooner than the defender the attacker can act again. The numbers after a counter are the frames on which it can start and be in time, where the attack starts on frame 0 and frozen frames count. So a blocked punch can be punished by one that starts on frame 22 or 23.

| Module | What it has |
|-|-|
| sparring | `MoveTable`, and `Bout`, with `step` for one frame, `play` for two histories, and boxes to draw. engine/frame.stet describes a `Frame`. |
| joystick | An input is a byte, with bits for four directions and four buttons. |
| moves | What a designer writes: gestures, priorities, cancels, poses, boxes and strikes. |
| packed | `pack` and `unpack`. The format is at the top of packed.stet. It has a byte for each count, so a fighter has at most 255 moves. |
| lab | `survey` for every attack at chosen distances, and `trial` for one, as in a corner. `Trial.counters(reaction)` allows for a player's reaction time. |
| chart | The lab's findings as text. |

`stet run demo/main.stet` plays and charts two fuller fighters, with motion and charge gestures, and a cancel entered during a freeze. NOTES.md has the finer rules.

## Speed
`stet build bench/balance_pass.stet -o tmp/pass && tmp/pass` times a team's balance pass over four fighters of 60 moves. On four cores of a shared Xeon it takes about half a second, or up to twice that when the machine is busy, and 16 MB:

| Part | Time |
|-|-|
| Surveys of 16 pairings at 10 distances | 35 ms |
| Their charts | 6 ms |
| 18 million frames by `play` | 210 ms, or 85 million frames a second |
| 18 million frames by `step` | 175 ms, or 100 million frames a second |

A bout uses one core. A large survey or chart uses them all, and with `STET_CORES=1` the pass's surveys take about 110 ms and its peak is 11 MB. bench/main.stet has random and very busy joysticks, which run at 20 to 30 million frames a second with 255 moves a side.

Some tables get the same answers by slower ways:
- A gesture is followed on every frame if it has over 12 steps, if it can take over 192 frames, if a hold and the next step's time limit add up to over 63, or if it ends with neither a button nor a turn of the stick. One such gesture makes a bout about two and a half times slower. A frame's time, and a table's memory, then grow with the total of their holds and time limits. With all of those at the format's limits, a table takes about 230 MB, and a frame takes milliseconds.
- A bout follows the plain rules if a fighter's moves and stuns unroll to over 65,536 rows. The benchmark's fighters have about a tenth of that.
- The lab plays its races one by one near a wall, for an attack of over 256 frames, and for poses of more than about 32 boxes.

## What's proved
These cover the calls that return. The *plain rules* are those of engine/fight.stet, which take one frame to the next. Bouts and the lab usually get their results by faster ways, and that those agree with the plain rules is only tested.
- By the plain rules, swapping the fighters and what they want to do mirrors the next frame, for any tables and frame (proved.stet).
- By the plain rules, until a fighter starts another move, none of its strikes connects twice (proved.stet).
- When the strikes of a frame are settled, each that hasn't connected yet lands exactly when it touches the other fighter's boxes, whatever the other's strike does. It then stuns, and does its damage unless it's blocked. Which boxes and damage a pose has, which guard blocks what, and that a bout only skips this when the fighters are out of reach, are only tested.
- No bytes can make `unpack` panic, and `Bout.step` never allocates.

## What's only tested
- Swapping the players and mirroring their inputs mirrors every frame of a bout.
- Priority decides among the gestures that are waiting, and a freeze drops none. The choice among those that were stored in engine/requests.stet is proved, but most are chosen without being stored.
- Both gesture matchers are compared with a plain search of the history. Whole bouts are compared with the plain rules and with a slow model, frame by frame, on random tables.
- Surveys and charts are compared with plain versions, and the lab's counters with those found by playing real bouts with joysticks. Its advantages and its chart have examples worked by hand.
- Unpacking undoes packing, and a damaged table is refused with the place of the fault.
- Indexes and sums outside packed.stet and joystick.stet are checked at run time where the compiler can't prove them. test/largest.stet takes the format's limits to their largest values.
