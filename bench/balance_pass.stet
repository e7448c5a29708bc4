// Times a team's balance pass: four fighters of 60 moves are loaded, surveyed and charted in every
// pairing, and 6,000 recorded bouts are replayed. An argument says how many passes to make. It
// prints a digest of the answers.

import random
import ../chart
import ../joystick { Input }
import ../lab
import ../packed
import ../sparring { Bout, Frame, MoveTable, Stage }
import ./pass { Digest, distances, recorded_frames }

const bouts = 6000
const frames = 6000

fn main() {
  passes = Env.args().first()?.to_int() else 1
  var rng = random.new(pass.seed)
  members = pass.members(edit rng)
  files = members.map(member => packed.pack(member.set))

  var stopwatch = Stopwatch {}, digest = Digest {}
  for _ in 0..passes {
    tables = stopwatch.time("load", () => files.map(file => MoveTable.load(file)))
    for attacker in tables {
      for defender in tables {
        trials = stopwatch.time("survey", () => lab.survey(attacker, defender, distances))
        text = stopwatch.time("chart", () => chart.text(attacker, defender, trials))
        digest.add(text.size + trials.sum(trial => trial.counters(15).size))
      }
    }

    // Each bout takes a different stretch of a long recording, which keeps the benchmark's own
    // memory small.
    for index in 0..bouts {
      (one, two) = (index / 2 % 4, index / 8 % 4)
      left = members[one].on_left[rng.below(recorded_frames - frames)..][..frames]
      right = members[two].on_right[rng.below(recorded_frames - frames)..][..frames]
      total = if index % 2 == 0 {
        stopwatch.time("play", () => by_histories(tables[one], tables[two], left, right))
      } else {
        stopwatch.time("step", () => by_frames(tables[one], tables[two], left, right))
      }

      digest.add(total)
    }
  }

  for part, total in stopwatch.totals { Log.line("{part}: {(total / passes).ms()} ms") }
  digest.print()
}

const stage = Stage { distance: 120, left_room: 300, right_room: 300 }

fn by_histories(one: MoveTable, two: MoveTable, left: [Input], right: [Input]) -> Int {
  var bout = Bout(one, two, stage), total = 0
  for frame in bout.play(left, right) { total += read_state(frame) }
  total
}

fn by_frames(one: MoveTable, two: MoveTable, left: [Input], right: [Input]) -> Int {
  var bout = Bout(one, two, stage), total = 0
  for at, input in left { total += read_state(bout.step(input, right[at])) }
  total
}

fn read_state(frame: Frame) -> Int {
  var total = frame.distance + frame.left.room + Int(frame.is_frozen)
  for fighter in [frame.left, frame.right] {
    total += fighter.damage + Int(fighter.landed is not none)
    if fighter.action is :performing(progress) { total += Int(progress.move) + progress.frame }
  }

  total
}

type Stopwatch { totals: Map<Text, Duration> = Map() }

fn Stopwatch.time<T: Owned, E>(edit self, part: Str, work: fn() -> T fails E) -> T fails E {
  start = Clock.monotonic()
  answer = work()
  @totals.get_or_insert(part, 0s) += Clock.monotonic() - start
  answer
}
