// Finds what an attack can win and what it can cost, as the best combo that each fighter gets.
//
// A combo is a run of one fighter's moves, from its first hit until the victim can act. Each move
// has to land a hit, and the next starts after that, by a cancel or on any frame when the fighter
// can act. The fighter may wait, but never walks. As in the lab, no time is allowed for entering a
// gesture, and times count from the attack's first frame and include frozen frames.
//
// The exception is a dash, which is any move with no strikes. One may come between two moves that
// hit, and it counts as a move.

pub module

import ./engine/fight { Intent }
import ./engine/rig { Opening, Rig, sticks_for }
import ./engine/search { Search, Start }
import ./lab { Answer }
import ./sparring { Frame, MoveId, MoveTable, Stage }

pub type Combo = search.Combo
pub type Link = search.Link

// What's at stake in one attack at one distance. The best combo does the most damage within the
// limit. A tie goes to fewer moves, and then, at the first move where they differ, to the earlier
// start and then the earlier place in the table.
pub data Stakes {
  attack: MoveId,
  distance: u16,
  // The best combo that begins with the attack, against a defender who stands and does nothing.
  // It's none if the attack misses.
  reward: Combo?,
  // The defender's best combo that begins with any punish in the attack's trial, from that trial's
  // guard. It's none if the trial is safe.
  risk: Combo?,
}

spec fn Stakes.keeps_to(self, limit: Int) -> Bool {
  (if @reward is some(combo) { 1 <= combo.links.size <= limit })
    and if @risk is some(combo) { 1 <= combo.links.size <= limit }
}

// The most moves that a caller can ask for in a combo.
pub const max_limit = search.max_limit

pub data BadLimit { limit: Int }

BadLimit is Shown {
  fn text(self) -> Text {
    "a combo's limit has to be from 1 to {max_limit} moves, not {@limit}"
  }
}

// Tries each of the attacker's moves at each distance, with combos of up to `limit` moves. The
// results are in the order of `lab.survey`. The attacker is on the left, so a `right_room` of 0
// corners the defender. By default, the walls are as far away as they can be.
pub fn survey(
  attacker: MoveTable,
  defender: MoveTable,
  distances: [u16],
  limit: Int,
  left_room: u16 = u16.max_value(),
  right_room: u16 = u16.max_value(),
) -> List<Stakes> fails BadLimit {
  claim never panics except ["deep recursion"]
  claim terminates
  claim fails == not (1 <= limit <= 16)
  claim if succeeds {
    every found in result { found.keeps_to(limit) }
  }

  var pairing = Pairing(attacker, defender, limit), all = List<Stakes>()
  for attack in 0..attacker.set.moves.size {
    for distance in distances {
      all.push(pairing.stakes(u8(attack), Stage { distance, left_room, right_room }))
    }
  }

  all
}

// Tries one attack on any stage. A survey is faster than doing this for each.
pub fn stakes(
  attacker: MoveTable,
  attack: MoveId,
  defender: MoveTable,
  stage: Stage,
  limit: Int,
) -> Stakes fails BadLimit {
  require attack < attacker.set.moves.size
  claim never panics except ["deep recursion"]
  claim terminates
  claim fails == not (1 <= limit <= 16)
  claim if succeeds { result.keeps_to(limit) }

  var pairing = Pairing(attacker, defender, limit)
  pairing.stakes(attack, stage)
}

// Its searches keep what they find from one attack to the next.
type Pairing { limit: Int, rewards: Search, risks: Search }
  claim 1 <= @limit <= max_limit
  claim identical((@rewards.fighter, @rewards.victim), (@risks.victim, @risks.fighter))

fn Pairing.new(attacker: MoveTable, defender: MoveTable, limit: Int) -> Pairing fails BadLimit {
  if not (1 <= limit <= max_limit) { fail BadLimit { limit } }
  Pairing { limit, rewards: Search(attacker, defender), risks: Search(defender, attacker) }
}

fn Pairing.stakes(edit self, attack: MoveId, stage: Stage) -> Stakes {
  proved require attack < @rewards.fighter.set.moves.size
  claim result.keeps_to(@limit) and identical(@rewards.fighter, old @rewards.fighter)

  (attacker, defender) = (@rewards.fighter, @rewards.victim)
  first = fight.next_frame(Frame(stage), attacker, defender, Intent { move: attack }, Intent {})
  punishes = punish_starts(attacker, attack, defender, stage)
  Stakes {
    attack,
    distance: stage.distance,
    reward: @rewards.best_combo([Start { at: 0, frame: first }], @limit),
    risk: @risks.best_combo(punishes, @limit),
  }
}

// Returns the first frame of each punish that an attack's trial lists, in order of time and then of
// the table. They're mirrored, so that the defender is on the left.
fn punish_starts(
  attacker: MoveTable,
  attack: MoveId,
  defender: MoveTable,
  stage: Stage,
) -> List<Start> {
  proved require attack < attacker.set.moves.size
  claim every start in result { start.is_for(defender, attacker) }

  found = lab.trial(attacker, attack, defender, stage)
  rig = Rig(attacker, attack, defender)
  var frames = List<Frame>(), starts = List<Start>()
  rig.play_out(stage, sticks_for(found.guard), edit frames)
  for Opening { at, .. } in rig.openings(frames) {
    for Answer { move, punishes, .. } in found.answers {
      if not punishes.has(at) { continue }
      starts.push(Start { at, frame: rig.next(frames[at], at, Intent { move }).mirrored() })
    }
  }

  starts
}
