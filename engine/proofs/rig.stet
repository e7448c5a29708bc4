// The words in a Rig's claims: what its trials hold, and why playing an attack out comes to an end.

part of rig

pub spec fn has_no_hidden_counter(trial: Trial, defender: MoveTable) -> Bool {
  every answer in trial.answers {
    if is_hidden(defender, answer.move) {
      answer.interrupts.is_empty() and answer.punishes.is_empty()
    }
  }
}

pub spec fn has_real_moves(trial: Trial, defender: MoveTable) -> Bool {
  every answer in trial.answers { answer.move < defender.set.moves.size }
}

spec fn Rig.allows(self, frame: Frame) -> Bool { fight.is_possible(frame, @attacker, @defender) }

// Whether this can be the state before frame number `at`. No freeze takes over 255 frames.
spec fn Rig.allows_at(self, frame: Frame, at: Int) -> Bool {
  @allows(frame)
    and (at > 0 or (frame.left.action is :ready(_) and frame.freeze_left == 0))
    and if frame.left.action is :performing(progress) {
      progress.move == @attack and at + frame.freeze_left <= 256 * (progress.frame + 1)
    }
}

// Whether the attacker has to have been busy for its attack to be under way on the next frame.
spec fn Rig.carries_on(self, before: Frame, after: Frame) -> Bool {
  if after.left.action is :performing(_)
      and before.left.action is :performing(progress)
      and before.freeze_left == 0 {
    progress.frame + 1 < races.frames_of(@attacker, @attack)
  }
}

// How many frames of the attack are still to come, counting this one.
spec fn Rig.attack_left(self, frame: Frame) -> Int {
  if frame.left.action is :performing(progress) {
    max(races.frames_of(@attacker, @attack) - progress.frame, 1)
  } else {
    0
  }
}

// Whether a frame after the first has brought the attack, or else a freeze or a stun, nearer its
// end.
spec fn Rig.gets_on(self, before: Frame, after: Frame) -> Bool {
  if before.freeze_left > 0 {
    return (after.left.action, after.right.action) == (before.left.action, before.right.action)
      and after.freeze_left < before.freeze_left
  }

  before.left.action is not :performing(_) or @attack_left(after) < @attack_left(before)
}

spec fn is_one_sided(frame: Frame) -> Bool {
  frame.left.action is not :stunned(_) and frame.right.action is not :performing(_)
}

spec fn stun_left(frame: Frame) -> Int {
  if frame.right.action is :stunned(stun) { stun.frames_left } else { 0 }
}

// Whether a defender who makes no move is left alone once the attack is over.
spec fn is_winding_down(before: Frame, after: Frame, at: Int) -> Bool {
  is_one_sided(after)
    and if at > 0 and before.freeze_left == 0 and before.left.action is not :performing(_) {
      after.left.action is not :performing(_)
        and after.freeze_left == 0
        and stun_left(after) == max(stun_left(before) - 1, 0)
    }
}

spec fn Rig.allows_all(self, frames: [Frame]) -> Bool {
  frames.size > 0
    and (every at, frame in frames { @allows_at(frame, at) })
    and every at in 1..frames.size { @carries_on(frames[at - 1], frames[at]) }
}
