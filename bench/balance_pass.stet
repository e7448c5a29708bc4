// Times a team's balance pass: four fighters of 60 moves are loaded, surveyed and charted in every
// pairing, and 6,000 recorded bouts are replayed. An argument says how many passes to make.
//
// The digest on standard output covers the answers, so that two builds can be compared.

import random
import ../chart
import ../joystick { Input }
import ../lab
import ../packed
import ../sparring { Bout, Frame, MoveTable, Stage }
import ./team

const bouts = 6000
const frames = 6000
const distances: List<u16> = [0, 20, 40, 60, 80, 100, 120, 140, 160, 180]

// Each bout takes a different stretch of a long recording, which keeps the benchmark's own memory
// small. A fighter has one for each side of the stage.
const recorded_frames = 200_000

data Files { table: List<u8>, on_left: List<Input>, on_right: List<Input> }

fn main() {
  passes = Env.args().first()?.to_int() else 1
  var rng = random.new(1)
  files = ["Aiko", "Bruno", "Chen", "Dara"].map(name => {
    set = team.fighter(edit rng, name)
    Files {
      table: packed.pack(set),
      on_left: team.recording(edit rng, set, recorded_frames),
      on_right: team.recording(edit rng, set, recorded_frames).map(joystick.mirror),
    }
  })

  var stopwatch = Stopwatch {}, digest: u64 = 0
  for _ in 0..passes {
    tables = stopwatch.time("load", () => files.map(file => MoveTable.load(file.table)))
    for attacker in tables {
      for defender in tables {
        trials = stopwatch.time("survey", () => lab.survey(attacker, defender, distances))
        text = stopwatch.time("chart", () => chart.text(attacker, defender, trials))
        digest = mixed(digest, text.size + trials.sum(trial => trial.counters(15).size))
      }
    }

    for index in 0..bouts {
      (one, two) = (index / 2 % 4, index / 8 % 4)
      left = files[one].on_left[rng.below(recorded_frames - frames)..][..frames]
      right = files[two].on_right[rng.below(recorded_frames - frames)..][..frames]
      total = if index % 2 == 0 {
        stopwatch.time("play", () => by_histories(tables[one], tables[two], left, right))
      } else {
        stopwatch.time("step", () => by_frames(tables[one], tables[two], left, right))
      }

      digest = mixed(digest, total)
    }
  }

  for part, total in stopwatch.totals { Log.line("{part}: {(total / passes).ms()} ms") }
  Console.print("digest {digest.hex(16)}")
}

const stage = Stage { distance: 120, left_room: 300, right_room: 300 }

fn by_histories(one: MoveTable, two: MoveTable, left: [Input], right: [Input]) -> Int {
  var bout = Bout(one, two, stage), total = 0
  for frame in bout.play(left, right) { total += read_state(frame) }
  total
}

fn by_frames(one: MoveTable, two: MoveTable, left: [Input], right: [Input]) -> Int {
  var bout = Bout(one, two, stage), total = 0
  for at, input in left { total += read_state(bout.step(input, right[at])) }
  total
}

fn read_state(frame: Frame) -> Int {
  var total = frame.distance + frame.left.room + Int(frame.is_frozen)
  for fighter in [frame.left, frame.right] {
    total += fighter.damage + Int(fighter.landed is not none)
    if fighter.action is :performing(progress) { total += Int(progress.move) + progress.frame }
  }

  total
}

fn mixed(digest: u64, number: Int) -> u64 { (digest ^ u64(number)) *% 0x100_0000_01b3 }

type Stopwatch { totals: Map<Text, Duration> = Map() }

fn Stopwatch.time<T: Owned, E>(edit self, part: Str, work: fn() -> T fails E) -> T fails E {
  start = Clock.monotonic()
  answer = work()
  @totals.get_or_insert(part, 0s) += Clock.monotonic() - start
  answer
}
