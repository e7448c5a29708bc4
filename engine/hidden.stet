// Finds the *hidden* moves, which a fighter who is free to act can never start. Either the gesture
// can't be made, or making it also makes one that outranks it. A cancel may still reach the second
// kind, since the move that outranks it may not be in the cancel's groups.
//
// Which move that is can depend on the button that goes down last, so each button is tried in turn.

must only panic explicitly

part proofs/hidden

import ../joystick { Input, a, b, c, d }
import ../moves { Buttons, Many, Move, OneOrMore, Step }
import ./history { ends_on, input_on, is_made, leads_up }
import ./lookback { Groups }
import ./move_table { MoveId, MoveTable }
import ./requests { ranks_first }

const each_button: [Input; 4] = [a, b, c, d]

pub fn is_hidden(moves: MoveTable, move: MoveId) -> Bool { moves.hidden[move] }

// For each button, the groups of the moves that would start in one move's place.
pub type HidingGroups { by_button: [u8; 4] }

pub fn HidingGroups.new(moves: MoveTable, move: MoveId) -> HidingGroups {
  proved require move < moves.set.moves.size

  set = moves.set.moves
  if not is_hidden(moves, move) { return HidingGroups { by_button: [0; 4] } }
  if is_impossible(set[move].gesture) { return HidingGroups { by_button: [u8.max_value(); 4] } }
  var by_button = [u8(0); 4]
  for other in 0..set.size {
    for index, button in each_button {
      if takes(set, other, move, button) { by_button[index] |= set[other].groups }
    }
  }

  HidingGroups { by_button }
}

// Whether a cancel into these groups can't reach the move, whichever button goes down last.
pub fn HidingGroups.shut_out(self, groups: Groups) -> Bool {
  @by_button.all(hiding => hiding & groups != 0)
}

// Returns whether each move is hidden.
pub fn find_all(moves: Many<Move>) -> [Bool; 256] {
  claim are_shut_out(result, moves)

  var found = [false; 256]
  for move in 0..moves.size { found[move] = is_shut_out(moves, move) }
  found
}

pub spec fn are_shut_out(hidden: [Bool; 256], moves: [Move]) -> Bool {
  opaque

  every move in 0..256 {
    hidden[move] == (move < moves.size and is_shut_out(moves, move))
  }
}

fn is_shut_out(moves: [Move], move: Size) -> Bool {
  proved require move < moves.size
  claim if result and not is_impossible(moves[move].gesture) {
    every button in each_button { is_taken(moves, move, button) }
  }

  is_impossible(moves[move].gesture) or each_button.all(button => is_taken(moves, move, button))
}

fn is_impossible(gesture: [Step]) -> Bool { gesture.any(step => step.directions == 0) }

fn is_taken(moves: [Move], move: Size, button: Input) -> Bool {
  proved require move < moves.size

  for other in 0..moves.size {
    if takes(moves, other, move, button) { return true }
  }

  false
}

// Whether `other` starts in a move's place when this button goes down last. If the move doesn't end
// with that button, `other` needn't either. So one that ends with none is hidden by a single move.
fn takes(moves: [Move], other: Size, move: Size, button: Input) -> Bool {
  proved require other < moves.size and move < moves.size

  (outranking, gesture) = (moves[other].gesture, moves[move].gesture)
  outranks(moves, other, move)
    and are_among(button & last_buttons(gesture), last_buttons(outranking))
    and matches_end(outranking, gesture)
}

fn last_buttons(gesture: OneOrMore<Step>) -> Buttons { gesture[gesture.size - 1].buttons }

fn are_among(buttons: Input, others: Input) -> Bool { buttons & ~others == 0 }

fn outranks(moves: [Move], one: Size, other: Size) -> Bool {
  proved require one < moves.size and other < moves.size

  moves[one].priority > moves[other].priority
    or (moves[one].priority == moves[other].priority and one < other)
}

// Whether a gesture matches the last steps of another, one for one. Its first step can begin at any
// time, so that one's time limit doesn't count. Its last step can have just some of the buttons.
fn matches_end(outranking: [Step], gesture: [Step]) -> Bool {
  if outranking.size > gesture.size { return false }
  for index, wide in outranking {
    step = gesture[gesture.size - outranking.size + index]
    if not covers(wide, step) or (index > 0 and wide.within != step.within) { return false }
    if index < outranking.size - 1 and wide.buttons != step.buttons { return false }
  }

  true
}

fn covers(wide: Step, step: Step) -> Bool {
  step.directions & ~wide.directions == 0
    and are_among(wide.buttons, step.buttons)
    and wide.hold == step.hold
}
