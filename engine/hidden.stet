// Finds the *hidden* moves, which a fighter who is free to act can never start. A move is hidden if
// its gesture is impossible, or if each press that can finish it is *taken* by a move that outranks
// it, and that would start in its place. A cancel may still reach the second kind, since the moves
// that take those presses may not be in the cancel's groups.

must only panic explicitly

part proofs/hidden

import ../joystick { Input, a, b, c, d }
import ../moves { Buttons, Many, Move, OneOrMore, Step }
import ./history { ends_on, input_on, is_made, leads_up }
import ./lookback { Groups }
import ./move_table { MoveId, MoveTable }
import ./requests { ranks_first }

const each_button: [Input; 4] = [a, b, c, d]
const no_button: Input = 0

pub fn is_hidden(moves: MoveTable, move: MoveId) -> Bool { moves.hidden[move] }

// Returns whether each move is hidden.
pub fn find_all(moves: Many<Move>) -> [Bool; 256] {
  claim marks_hidden(result, moves)

  var found = [false; 256]
  for move in 0..moves.size { found[move] = is_hidden_among(moves, move) }
  found
}

pub spec fn marks_hidden(marks: [Bool; 256], moves: [Move]) -> Bool {
  opaque

  every move in 0..256 {
    marks[move] == (move < moves.size and is_hidden_among(moves, move))
  }
}

fn is_hidden_among(moves: [Move], move: Size) -> Bool {
  proved require move < moves.size
  claim if result and not is_impossible(moves[move].gesture) {
    every press in last_presses(moves[move].gesture) { is_taken(moves, move, press) }
  }

  gesture = moves[move].gesture
  is_impossible(gesture) or last_presses(gesture).all(press => is_taken(moves, move, press))
}

fn is_impossible(gesture: [Step]) -> Bool { gesture.any(step => step.directions == 0) }

// Returns the presses that can finish a gesture. Any of its last buttons can be the one that goes
// down last, and a gesture that ends with none is finished by the stick alone.
fn last_presses(gesture: OneOrMore<Step>) -> List<Input> {
  buttons = last_buttons(gesture)
  if buttons == 0 { [no_button] } else { each_button.filter(button => buttons & button != 0) }
}

fn is_taken(moves: [Move], move: Size, press: Input) -> Bool {
  proved require move < moves.size

  for other in 0..moves.size {
    if takes(moves, other, move, press) { return true }
  }

  false
}

// Whether `other` starts in a move's place when this press finishes the move's gesture. Its own
// last buttons have to include that press, and none that the move's don't.
fn takes(moves: [Move], other: Size, move: Size, press: Input) -> Bool {
  proved require other < moves.size and move < moves.size

  (outranking, gesture) = (moves[other].gesture, moves[move].gesture)
  outranks(moves, other, move)
    and are_among(press, last_buttons(outranking))
    and are_among(last_buttons(outranking), last_buttons(gesture))
    and matches_end(outranking, gesture)
}

fn last_buttons(gesture: OneOrMore<Step>) -> Buttons { gesture[gesture.size - 1].buttons }

fn are_among(buttons: Input, others: Input) -> Bool { buttons & ~others == 0 }

fn outranks(moves: [Move], one: Size, other: Size) -> Bool {
  proved require one < moves.size and other < moves.size

  moves[one].priority > moves[other].priority
    or (moves[one].priority == moves[other].priority and one < other)
}

// Whether a gesture matches the last steps of another, one for one. Its first step can begin at any
// time, so that one's time limit doesn't count. Its last step's buttons are left to `takes`.
fn matches_end(outranking: [Step], gesture: [Step]) -> Bool {
  if outranking.size > gesture.size { return false }
  for index, wide in outranking {
    step = gesture[gesture.size - outranking.size + index]
    matches = step.directions & ~wide.directions == 0
      and wide.hold == step.hold
      and (index == 0 or wide.within == step.within)
      and (index == outranking.size - 1 or wide.buttons == step.buttons)
    if not matches { return false }
  }

  true
}

// How a move is hidden, which decides the cancels that can still reach it.
pub type Hiding =
  | not_hidden
  | impossible
  // For each press that can finish its gesture, the groups of the moves that take it.
  | taken_by(List<u8>)

pub fn hiding_of(moves: MoveTable, move: MoveId) -> Hiding {
  proved require move < moves.set.moves.size

  set = moves.set.moves
  if not is_hidden(moves, move) { return :not_hidden }
  if is_impossible(set[move].gesture) { return :impossible }
  :taken_by(last_presses(set[move].gesture).map(press => groups_that_take(set, move, press)))
}

fn groups_that_take(moves: [Move], move: Size, press: Input) -> u8 {
  proved require move < moves.size

  var groups: u8 = 0
  for other in 0..moves.size {
    if takes(moves, other, move, press) { groups |= moves[other].groups }
  }

  groups
}

// Whether a cancel into these groups can't reach the move, whichever press finishes its gesture.
pub fn Hiding.stops_cancel(self, into: Groups) -> Bool {
  match self {
    :not_hidden => false
    :impossible => true
    :taken_by(by_press) => by_press.all(groups => groups & into != 0)
  }
}
