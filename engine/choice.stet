// A choice of the defender's moves, which a trial lists in place of them all.

import ./move_table { MoveTable }
import ./trial { Trial }

pub type BadChoice = empty | no_such_place(Int)

BadChoice is Shown {
  fn text(self) -> Text {
    match self {
      :empty => "a choice needs at least one of the defender's moves"
      :no_such_place(place) => "the defender's table has no move in place {place}"
    }
  }
}

pub spec fn is_choice_from(defender: MoveTable, choice: [Int]) -> Bool {
  choice.size > 0 and every place in choice { 0 <= place < defender.set.moves.size }
}

pub spec fn keeps_to(trial: Trial, choice: [Int]) -> Bool {
  every answer in trial.answers { choice.has(Int(answer.move)) }
}

pub type Chosen {
  // Whether each of the defender's moves was chosen.
  moves: [Bool; 256],
  pub readonly places: ProofOnly<List<Int>>,
}
  claim every move in 0..256 { @moves[move] == @places.has(move) }

pub fn Chosen.new(defender: MoveTable, choice: [Int]) -> Chosen fails BadChoice {
  claim fails == not is_choice_from(defender, choice)
  claim if succeeds { result.places == choice }

  if choice.is_empty() { fail :empty }
  var moves = [false; 256]
  for place in choice {
    if not (0 <= place < defender.set.moves.size) { fail :no_such_place(place) }
    moves[place] = true
  }

  Chosen { moves, places: proof_only(choice) }
}

pub fn drop_unchosen(edit trial: Trial, chosen: Chosen?) {
  Chosen { moves, .. } = chosen else return
  is_punished = trial.lists_punish()

  // `retain` would keep room for the whole table in every trial.
  trial.answers = trial.answers.filter(answer => moves[answer.move])
  trial.is_punished_only_by_unchosen = is_punished and not trial.lists_punish()
}
