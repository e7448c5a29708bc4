// Compares the counters that the lab lists with the moves that a guarding player can really get,
// which are found by trying every short run of inputs in a bout.

import random { Rng }
import ../joystick { Input, a, b, down, left, right }
import ../lab
import ../moves { Directions, Move, Step, any_direction, any_of }
import ../sparring { Bout, MoveId, MoveTable, Stage }
import ./fixtures { move, move_set, strike }

const stage = Stage { distance: 20 }

// The defender can act again on this frame.
const first_free_frame = 7

// It lands on frame 0, and any jab is in time to punish it.
fn blunder() -> MoveTable {
  var attack = move("blunder", a, [strike(0, 1)], 20)
  edit effect = attack.strikes[0].effect
  (effect.freeze, effect.hit_stun, effect.block_stun) = (0, 6, 6)
  MoveTable(move_set([attack]))
}

// Its moves differ only in their gestures and priorities.
fn jabber(edit rng: Rng, gesture: fn(edit Rng) -> List<Step>) -> MoveTable {
  jabs = List.filled_by(rng.between(2, 8), _ => {
    steps = gesture(edit rng)
    Move { ..move("jab", a, [strike(2, 3)], 4), gesture: steps, priority: u8(rng.below(3)) }
  })

  MoveTable(move_set(jabs, u8(rng.below(3))))
}

fn listed(defender: MoveTable) -> Set<MoveId> {
  Set.of(lab.trial(blunder(), 0, defender, stage).counters().map(answer => answer.move))
}

// Returns each move that the defender can start as its block ends, by its last three inputs.
fn entered(defender: MoveTable) -> Set<MoveId> {
  var bout = Bout(blunder(), defender, stage), found = Set<MoveId>()
  _ = bout.step(a, right)
  for _ in 1..=first_free_frame - 3 { _ = bout.step(0, 0) }
  try_inputs(bout, 3, edit found)
  found
}

fn try_inputs(bout: Bout, frames: Int, edit started: Set<MoveId>) {
  if frames == 0 {
    if bout.frame.right.action is :performing(progress) { _ = started.add(progress.move) }
    return
  }

  for stick in [0, down, down | left] {
    for buttons in [0, a, b, a | b] {
      var next = copy bout
      _ = next.step(0, stick | buttons)
      try_inputs(next, frames - 1, edit started)
    }
  }
}

// Each has the one before it, so two gestures never share the work of shutting out a third.
const nested: List<Directions> = [0, any_of([:down]), any_of([:down, :down_forward]), any_direction]

// A quick motion that ends with a button. The lab only promises to notice some of the ways in which
// a gesture can be shut out, and these have no others.
fn motion(edit rng: Rng) -> List<Step> {
  var steps = List.filled_by(rng.between(1, 3), _ => {
    Step { directions: nested[if rng.chance(0.05) { 0 } else { rng.between(1, 3) }], within: 1 }
  })

  // A motion that began with any direction would be made without trying.
  if steps.size > 1 { steps[0].directions &= nested[2] }
  steps[0].within = u8(rng.between(1, 3))
  steps[steps.size - 1].buttons = if rng.chance(0.8) { a } else { b }
  steps
}

test "the counters are just the moves that a guarding player can enter" (seed: u32) {
  var rng = random.new(seed)
  defender = jabber(edit rng, motion)
  expect listed(defender) == entered(defender)
}

// These are mostly alike, so that one often comes close to shutting out another.
fn any_gesture(edit rng: Rng) -> List<Step> {
  List.filled_by(rng.between(1, 2), _ => {
    var step = Step {
      directions: nested[2],
      buttons: if rng.chance(0.5) { a } else { 0 },
      within: 1,
    }

    match rng.below(8) {
      0 => step.directions = u16(rng.below(512))
      1 => step.buttons = [b, a | b][rng.below(2)]
      2 => step.hold = 2
      3 => step.within = 2
      else => {}
    }

    step
  })
}

test "a move that a guarding player can enter is a counter, whatever its gesture" (seed: u32) {
  var rng = random.new(seed)
  defender = jabber(edit rng, any_gesture)
  expect listed(defender).has_all(entered(defender))
}
