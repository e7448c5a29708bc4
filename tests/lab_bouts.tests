// Checks the lab's findings by playing them out with joysticks.

import random { Rng }
import ../joystick { Input, down, right }
import ../lab
import ../moves { Step }
import ../sparring { Bout, MoveTable }
import ./random_bouts

fn button(move: Int) -> Input { joystick.a << move }

// Each move has a button to itself.
fn one_button_table(edit rng: Rng) -> MoveTable {
  var set = random_bouts.move_set(edit rng)
  set.moves.truncate(4)
  set.buffer = 0
  for index, edit move in set.moves { move.gesture = [Step { buttons: button(index) }] }
  MoveTable(set)
}

// Whether pressing the answer's button now hits the attacker out of its move, at no cost.
fn is_in_time(take bout: Bout, attack: Input, answer: Input) -> Bool {
  if bout.frame.freeze_left > 0 { return false }
  var frame = bout.step(attack, answer)
  while frame.left.landed is none and frame.right.action is :performing(_) {
    if frame.right.landed is some(impact) { return impact.kind == :counter_hit }
    frame = bout.step(0, 0)
  }

  false
}

// Returns the first of a neutral stick, a high guard and a low guard that avoids a hit.
fn best_defense(bout: Bout, attack: Input) -> Input {
  for stick in [0, right, right | down] {
    var attempt = copy bout
    if attempt.step(attack, stick).left.landed?.kind != :hit { return stick }
  }

  0
}

test "the lab lists exactly the frames on which an answer works in a real bout" (seed: u32) {
  var rng = random.new(seed)
  (attacker, defender) = (one_button_table(edit rng), one_button_table(edit rng))
  (stage, attack) = (random_bouts.stage(edit rng), rng.below(attacker.set.moves.size))
  found = lab.trial(attacker, u8(attack), defender, stage)

  var bout = Bout(attacker, defender, stage), last_impact = -1, is_punished = false
  var working = List.filled(defender.set.moves.size, List<Int>())
  for at in 0..100 {
    press = if at == 0 { button(attack) } else { 0 }
    for move, edit frames in working {
      if is_in_time(bout, press, button(move)) { frames.push(at) }
    }

    frame = bout.step(press, best_defense(bout, press))
    if frame.left.landed is not none { last_impact = at }
    if frame.left.action is :performing(progress) and progress.phase == :recovery {
      is_punished = is_punished or working.any(frames => frames.has(at))
    }
  }

  expect found.answers.map(answer => answer.interrupts + answer.punishes) == working
  expect found.answers.all(answer => answer.punishes.all(at => at > last_impact))
  if is_punished { expect not found.is_safe() }
}
