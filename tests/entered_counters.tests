// Compares the counters that the lab lists with the moves that a guarding player can really get,
// which are found by trying every short run of inputs in a bout. Does the same for a combo's
// cancels.

import random { Rng }
import ../combos
import ../joystick { Input, a, b, down, left, right, up }
import ../lab
import ../moves { Directions, Move, Step, any_direction, any_of }
import ../sparring { Bout, MoveId, MoveTable, Stage }
import ./fixtures { jab, move, move_set, strike }
import ./plain_hidden

const stage = Stage { distance: 20 }

// The defender can act again on this frame.
const first_free_frame = 7

const sticks: List<Input> = [0, down, down | left]

// It lands on frame 0, and any jab is in time to punish it.
fn blunder() -> MoveTable {
  var attack = move("blunder", a, [strike(0, 1)], 20)
  edit effect = attack.strikes[0].effect
  (effect.freeze, effect.hit_stun, effect.block_stun) = (0, 6, 6)
  MoveTable(move_set([attack]))
}

// Its moves differ only in their gestures and priorities.
fn jabber(edit rng: Rng, gesture: fn(edit Rng) -> List<Step>) -> MoveTable {
  jabs = List.filled_by(rng.between(2, 8), _ => {
    steps = gesture(edit rng)
    Move { ..jab(), gesture: steps, priority: u8(rng.below(3)) }
  })

  MoveTable(move_set(jabs, u8(rng.below(3))))
}

fn listed(defender: MoveTable) -> Set<MoveId> {
  Set.of(lab.trial(blunder(), 0, defender, stage).counters().map(answer => answer.move))
}

// Returns each move that the defender can start as its block ends, by its last three inputs.
fn entered(defender: MoveTable) -> Set<MoveId> {
  var bout = Bout(blunder(), defender, stage), found = Set<MoveId>()
  _ = bout.step(a, right)
  for _ in 1..=first_free_frame - 3 { _ = bout.step(0, 0) }
  try_inputs(bout, 3, edit found)
  found
}

fn try_inputs(bout: Bout, frames: Int, edit started: Set<MoveId>) {
  if frames == 0 {
    if bout.frame.right.action is :performing(progress) { _ = started.add(progress.move) }
    return
  }

  for stick in sticks {
    for buttons in [0, a, b, a | b] {
      var next = copy bout
      _ = next.step(0, stick | buttons)
      try_inputs(next, frames - 1, edit started)
    }
  }
}

// Each has the one before it, so two gestures never share the work of shutting out a third.
const nested: List<Directions> = [0, any_of([:down]), any_of([:down, :down_forward]), any_direction]

// A quick motion that ends with a button. The lab only promises to notice some of the ways in which
// a gesture can be shut out, and these have no others.
fn motion(edit rng: Rng) -> List<Step> {
  var steps = List.filled_by(rng.between(1, 3), _ => {
    Step { directions: nested[if rng.chance(0.05) { 0 } else { rng.between(1, 3) }], within: 1 }
  })

  // A motion that began with any direction would be made without trying.
  if steps.size > 1 { steps[0].directions &= nested[2] }
  steps[0].within = u8(rng.between(1, 3))
  steps[steps.size - 1].buttons = if rng.chance(0.8) { a } else { b }
  steps
}

test "the counters are just the moves that a guarding player can enter" (seed: u32) {
  var rng = random.new(seed)
  defender = jabber(edit rng, motion)
  expect listed(defender) == entered(defender)
}

// These are mostly alike, so that one often comes close to shutting out another.
fn any_gesture(edit rng: Rng) -> List<Step> {
  List.filled_by(rng.between(1, 2), _ => {
    var step = Step {
      directions: nested[2],
      buttons: if rng.chance(0.5) { a } else { 0 },
      within: 1,
    }

    match rng.below(8) {
      0 => step.directions = u16(rng.below(512))
      1 => step.buttons = [b, a | b][rng.below(2)]
      2 => step.hold = 2
      3 => step.within = 2
      else => {}
    }

    step
  })
}

test "a move that a guarding player can enter is a counter, whatever its gesture" (seed: u32) {
  var rng = random.new(seed)
  defender = jabber(edit rng, any_gesture)
  expect listed(defender).has_all(entered(defender))
}

// A motion of one or two steps that ends with any of the buttons together.
fn chord(edit rng: Rng) -> List<Step> {
  var steps = motion(edit rng)
  steps.truncate(if rng.chance(0.7) { 1 } else { 2 })
  edit last = steps[steps.size - 1]
  last.buttons = 0
  for _ in 0..[1, 1, 2, 5][rng.below(4)] { last.buttons |= a << rng.below(4) }
  steps
}

// Takes a bout after its frame 0, and returns each move that the right fighter can start on
// `first_free_frame`. It holds any buttons until then, and then any others.
fn entered_by_chords(start: Bout) -> Set<MoveId> {
  var found = Set<MoveId>()
  all_chords = List.filled_by(16, buttons => u8(buttons) << 4)
  for held in all_chords {
    for first_stick in sticks {
      var bout = copy start
      for _ in 1..first_free_frame - 1 { _ = bout.step(0, held) }
      _ = bout.step(0, first_stick | held)
      for input in sticks.flat_map(stick => all_chords.map(buttons => stick | buttons)) {
        var next = copy bout
        if next.step(0, input).right.action is :performing(progress) and progress.frame == 0 {
          _ = found.add(progress.move)
        }
      }
    }
  }

  found
}

test "with several buttons, the counters are just those that can be entered" (seed: u32) {
  var rng = random.new(seed)
  defender = jabber(edit rng, chord)
  var bout = Bout(blunder(), defender, stage)
  _ = bout.step(a, right)
  expect listed(defender) == entered_by_chords(bout)
}

test "a combo cancels into just the moves that a player can enter" (seed: u32) {
  var rng = random.new(seed)
  var set = copy jabber(edit rng, chord).set.value
  for edit follower in set.moves {
    (follower.groups, follower.strikes[0].effect.damage) = (u8(rng.below(8)), 0)
  }

  // Nothing can follow it but a cancel, on `first_free_frame`.
  opener = u8(set.moves.size)
  set.moves.push(Move {
    ..move("opener", a, [strike(first_free_frame - 1, 1)], 30),
    gesture: [Step { directions: any_of([:up]) }],
    cancels_into: u8(rng.below(8)),
  })

  set.moves[opener].strikes[0].effect.freeze = 0

  // A move is in the best combo if it's the only one that adds any damage, and can follow.
  followers = List.filled_by(opener, index => u8(index)).filter(follower => {
    var favoring = copy set
    favoring.moves[follower].strikes[0].effect.damage = 1
    combos.stakes(MoveTable(favoring), opener, blunder(), stage, 2).reward?.links.size == 2
  })

  var bout = Bout(blunder(), MoveTable(set), stage)
  _ = bout.step(0, up)
  expect Set.of(followers) == entered_by_chords(bout)
}

fn any_chord(edit rng: Rng) -> List<Step> {
  var steps = any_gesture(edit rng)
  steps[steps.size - 1].buttons = [0, a, b, a | b][rng.below(4)]
  steps
}

test "where gestures nearly match, the rule hides the same moves as its plain version" (seed: u32) {
  var rng = random.new(seed)
  defender = jabber(edit rng, any_chord)
  all = List.filled_by(defender.set.moves.size, index => u8(index))
  expect listed(defender)
    == Set.of(all.filter(id => not plain_hidden.is_hidden(defender.set.moves, id)))
  expect listed(defender).has_all(entered(defender))
}
