# sparring
A two-player sparring machine for tuning a martial arts game's moves one frame at a time. It takes packed move tables and both players' joystick histories, recognizes gestures, plays the moves and returns each frame's state. Its lab tries every pair of moves, on every frame that an answer could start, to chart the safe moves and their counters.

Add it to a program with `stet add DIR dojo/sparring`, where DIR is this folder.

```stet
import dojo/sparring { Bout, MoveTable, Stage }
import dojo/sparring/chart
import dojo/sparring/joystick
import dojo/sparring/lab
import dojo/sparring/moves { ContactPose, Effect, Move, MoveSet, Pose, Rect, Step, Strike }
import dojo/sparring/packed

const body = Rect { back: -40, front: 0, bottom: 0, top: 170 }
const fist = Rect { back: 0, front: 60, bottom: 100, top: 125 }

fn main() {
  punch = Move {
    name: "punch",
    gesture: [Step { buttons: joystick.a }],
    strikes: [
      Strike {
        windup: [Pose { frames: 3, hurt: [body] }],
        contact: [ContactPose { pose: Pose { frames: 2, hurt: [body] }, hit: [fist] }],
        effect: Effect { damage: 30, freeze: 8, hit_stun: 16, block_stun: 10 },
      },
    ],
    recovery: [Pose { frames: 14, hurt: [body] }],
  }

  bytes = packed.pack(MoveSet {
    name: "Student",
    walk_forward: 4,
    walk_back: 3,
    buffer: 3,
    standing: [body],
    crouching: [Rect { ..body, top: 110 }],
    moves: [punch],
  })

  student = MoveTable.load(bytes)
  var bout = Bout(student, student, Stage { distance: 50 })
  frames = bout.play([joystick.a, 0, 0, 0], [0, 0, 0, 0])
  Console.print("damage: {frames[3].right.damage}")
  Console.print(chart.text(student, student, lab.survey(student, student, [50, 70])))
}
```
```text
damage: 30
attack  distance  on hit  on guard  safe  punished by  interrupted by
punch         50      +1        -5  no    punch 22-23  -
punch         70  misses    misses  yes   -            -
```
"On hit" and "on guard" are how many frames sooner than the defender the attacker can act again. The numbers after a counter are the frames on which it can start and be in time, where the attack starts on frame 0 and frozen frames count. So a blocked punch can be punished by one that starts on frame 22 or 23.

| Module | What it has |
|-|-|
| sparring | `MoveTable`, and `Bout`, with `step` for one frame, `play` for two histories, and boxes to draw. engine/frame.stet describes a `Frame`. |
| joystick | An input is a byte, with bits for four directions and four buttons. |
| moves | What a designer writes: gestures, priorities, cancels, poses, boxes and strikes. |
| packed | `pack` and `unpack`. The format is at the top of packed.stet. It has a byte for each count, so a fighter has at most 255 moves. |
| lab | `survey` for every attack at chosen distances, and `trial` for one, as in a corner. `Trial.counters(reaction)` allows for a player's reaction time. |
| chart | The lab's findings as text. |

`stet run demo/main.stet` plays and charts two fuller fighters, with motion and charge gestures, and a cancel entered during a freeze. NOTES.md has the finer rules.

## Speed
`stet build bench/main.stet -o tmp/bench && tmp/bench` times one core, with random and very busy joysticks. On a shared Xeon:

| Moves for each fighter | Frames a second | Every pair at 10 distances |
|-|-|-|
| 5 | 9 million | 3 ms |
| 50 | 7 million | 0.25 s |
| 255 | 3 million | 7 s |

A frame's time, and a table's memory, grow with the total of its gestures' holds and time limits. With all of those at the format's limits, a table takes about 230 MB, and a frame takes milliseconds.

## What's proved
These cover the calls that return.
- Swapping the players and mirroring their inputs mirrors every frame of a bout, for any tables, stage and histories (proved.stet).
- Until a fighter starts another move, none of its strikes connects twice (proved.stet).
- Once the fighters have moved, each strike that hasn't connected yet lands exactly when it touches the other fighter's boxes, whatever the other's strike does on that frame. It then stuns, and does its damage unless it's blocked. Which boxes a fighter is showing, and which guard blocks what, are only tested.
- Of the moves that are waiting and can start, the one that's chosen has the highest priority, and one is chosen if there is any. A frozen frame drops none that's waiting. Recognizing the gestures, in a freeze or not, and when a move can start, are only tested.
- No bytes can make `unpack` panic, and `Bout.step` never allocates.

## What's only tested
- The gesture matcher is compared with a plain search of the history, and whole bouts are compared with a slow model, frame by frame, on random tables.
- The lab's counters are compared with those found by playing real bouts with joysticks. Its advantages and its chart have examples worked by hand.
- Unpacking undoes packing, and a damaged table is refused with the place of the fault.
- Indexes and sums outside packed.stet and joystick.stet are checked at run time where the compiler can't prove them. test/largest.stet takes the format's limits to their largest values.
