// Plays every move of one fighter against every move of another, started on every frame, to find
// which attacks are safe and which answers come in time. It uses the same rules as a Bout, but
// starts moves directly, as if their gestures had been entered in time. So it has to leave out the
// hidden moves, which no guarding player can start.
//
// Times count from the attack's first frame, which is 0, and include frozen frames.

pub module

import parallel
import ./engine/choice as choices { Chosen, is_choice_from, keeps_to }
import ./engine/rig { Rig, has_no_hidden_counter, has_real_moves }
import ./engine/trial as results
import ./sparring { MoveId, MoveTable, Stage }

// engine/trial.stet describes these.
pub type Trial = results.Trial
pub type Ending = results.Ending
pub type Answer = results.Answer
pub type Clash = results.Clash

// A choice is refused if it's `:empty`, or with `:no_such_place` and its first place that isn't in
// the defender's table.
pub type BadChoice = choices.BadChoice

// Tries each of the attacker's moves at each distance, with the walls as far away as they can be.
// The trials of one move are together, in the order of the distances. A large survey uses all
// cores.
pub fn survey(attacker: MoveTable, defender: MoveTable, distances: [u16]) -> List<Trial> {
  claim never panics
  claim terminates
  claim every trial in result { has_no_hidden_counter(trial, defender) }

  all_trials(attacker, defender, distances, none)
}

// This is `survey` against just the defender's moves that are at the places in `choice`. The other
// moves still count toward whether an attack is safe, and still hide the moves that they outrank.
pub fn survey_chosen(
  attacker: MoveTable,
  defender: MoveTable,
  distances: [u16],
  choice: [Int],
) -> List<Trial> fails BadChoice {
  claim never panics
  claim terminates
  claim fails == not is_choice_from(defender, choice)
  claim if succeeds {
    every trial in result {
      has_no_hidden_counter(trial, defender) and keeps_to(trial, choice)
    }
  }

  all_trials(attacker, defender, distances, Chosen(defender, choice))
}

fn all_trials(
  attacker: MoveTable,
  defender: MoveTable,
  distances: [u16],
  chosen: Chosen?,
) -> List<Trial> {
  claim every trial in result { has_no_hidden_counter(trial, defender) }
  claim if chosen is some(choice) {
    every trial in result { keeps_to(trial, choice.places) }
  }

  stages = distances.map(distance => {
    Stage { distance, left_room: u16.max_value(), right_room: u16.max_value() }
  })

  attacks = attacker.set.moves.size
  answers = i128(attacks * defender.set.moves.size) * stages.size
  by_attack = if answers < answers_worth_sharing {
    List.filled_by(attacks, attack => Rig(attacker, u8(attack), defender).trials(stages, chosen))
  } else {
    parallel.filled_by(
      attacks,
      attack => Rig(attacker, u8(attack), defender).trials(stages, chosen),
    )
  }

  var trials = List<Trial>()
  trials.reserve_exact(attacks * stages.size)
  for group in take by_attack { trials.append(group) }
  trials
}

// Fewer than this take less time than waking the other cores does.
const answers_worth_sharing = 2000

// Tries one attack. The attacker is on the left, so a `right_room` of 0 corners the defender.
pub fn trial(attacker: MoveTable, attack: MoveId, defender: MoveTable, stage: Stage) -> Trial {
  require attack < attacker.set.moves.size
  claim never panics
  claim terminates
  claim has_no_hidden_counter(result, defender) and has_real_moves(result, defender)

  var trials = Rig(attacker, attack, defender).trials([stage], none)
  trials.remove(0)
}

// This is `trial` against a choice of the defender's moves, as in `survey_chosen`.
pub fn trial_chosen(
  attacker: MoveTable,
  attack: MoveId,
  defender: MoveTable,
  stage: Stage,
  choice: [Int],
) -> Trial fails BadChoice {
  require attack < attacker.set.moves.size
  claim never panics
  claim terminates
  claim fails == not is_choice_from(defender, choice)
  claim if succeeds {
    has_no_hidden_counter(result, defender) and keeps_to(result, choice)
  }

  var trials = Rig(attacker, attack, defender).trials([stage], Chosen(defender, choice))
  trials.remove(0)
}
