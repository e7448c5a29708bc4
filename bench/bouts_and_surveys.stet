// Times bouts with very busy joysticks, and surveys, with the demo's fighters and larger move sets.

import random
import ../demo/roster
import ../joystick { Input }
import ../lab
import ../moves { MoveSet }
import ../sparring { Bout, MoveTable, Stage }

const frames = 20_000_000

fn main() {
  var rng = random.new(1)
  (left, right) = (history(edit rng), history(edit rng))
  for count in [5, 50, 255] {
    (one, two) = (widened(roster.karateka(), count), widened(roster.boxer(), count))
    time_bout(one, two, left, right)
    time_survey(one, two)
  }
}

// Each input is held for one to six frames, which is busier than a person.
fn history(edit rng: random.Rng) -> List<Input> {
  var inputs = List<Input>()
  while inputs.size < frames { inputs.grow_by(rng.between(1, 6), u8(rng.below(256))) }
  inputs.truncate(frames)
  inputs
}

fn widened(take set: MoveSet, count: Size) -> MoveTable {
  set.moves = List.filled_by(count, index => set.moves[index % set.moves.size])
  MoveTable(set)
}

fn time_bout(one: MoveTable, two: MoveTable, left: [Input], right: [Input]) {
  var bout = Bout(one, two, Stage { distance: 40, left_room: 100, right_room: 100 }), impacts = 0
  start = Clock.monotonic()
  for at, input in left {
    impacts += Int(bout.step(input, right[at]).left.landed is not none)
  }

  rate = F64(left.size) / (Clock.monotonic() - start).float_seconds() / 1e6
  Console.print(
    "{one.set.moves.size} moves each: {rate.to_fixed(1)} million frames a second ({impacts} impacts)"
  )
}

fn time_survey(one: MoveTable, two: MoveTable) {
  start = Clock.monotonic()
  trials = lab.survey(one, two, List.filled_by(10, index => u16(15 * index)))
  took = Clock.monotonic() - start
  Console.print(
    "  every pair at 10 distances: {took} ({trials.count(trial => trial.is_safe())} safe)"
  )
}
