// What the lab finds out about one attack.
//
// Times count from the attack's first frame, which is 0, and include frozen frames.

import ./frame { Stance }
import ./move_table { MoveId }

// What's known of one attack at one distance.
pub data Trial {
  attack: MoveId,
  distance: u16,
  // The guard that `guarded` and `answers` are for, which the defender only leaves to avoid a hit.
  // It's the low one if that's the only one from which an answer can punish the attack.
  guard: Stance = :standing,
  // How it ends against a defender who does nothing, and against one who stands its ground and
  // picks the right guard for each strike. Each is none if the attack misses.
  unguarded: Ending?,
  guarded: Ending?,
  // How it ends against the standing guard, whichever one the trial is for.
  guarded_standing: Ending?,
  // There's one for each of the defender's moves, or each that was chosen, in the table's order.
  answers: List<Answer>,
  // Whether no answer punishes the attack, but a move that wasn't chosen does, from either guard.
  is_punished_only_by_unchosen: Bool = false,
}

pub data Ending {
  // Whether every strike that connected was blocked.
  is_blocked: Bool,
  // How many frames sooner than the defender the attacker can act again.
  advantage: Int,
}

// The defender guards until it starts its answer. An answer is in time if it hits the attacker
// before the attack is over, and the defender isn't hit first or on the same frame.
pub data Answer {
  move: MoveId,
  // What happens if both moves start on frame 0.
  together: Clash,
  // The frames on which it can start and be in time, in order. An interrupt starts while the attack
  // still has a strike to come, and a punish starts after that. A move that's hidden, as
  // hidden.stet defines that, has neither.
  interrupts: List<Int> = [],
  punishes: List<Int> = [],
}

// Which move hits the other while both are under way.
pub type Clash = answer_wins | attack_wins | trade | neither

internal table clash(attack_landed: Bool, answer_landed: Bool) -> Clash {
  true  | true  => :trade
  true  | false => :attack_wins
  false | true  => :answer_wins
  false | false => :neither
}

// Whether the attacker has nothing to fear once its strikes have been blocked or have missed. That
// goes for all of the defender's moves, chosen or not.
pub fn Trial.is_safe(self) -> Bool { not @lists_punish() and not @is_punished_only_by_unchosen }

internal fn Trial.lists_punish(self) -> Bool {
  @answers.any(answer => not answer.punishes.is_empty())
}

// Returns the answers that a defender who needs `reaction` frames can still make in time.
pub fn Trial.counters(self, reaction: Int = 0) -> List<Answer> {
  @answers.filter(answer => answer.last_chance() is some(frame) and frame >= reaction)
}

// Returns the last frame on which the answer can start and be in time.
pub fn Answer.last_chance(self) -> Int? { @punishes.last() else @interrupts.last() }
