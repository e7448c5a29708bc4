// Finds the *hidden* moves, which a fighter who is free to act can never start. Either the gesture
// can't be made, or making it also makes one that outranks it. A cancel may still reach the second
// kind, since the move that outranks it may not be in the cancel's groups.

must only panic explicitly

part proofs/hidden

import ../joystick { Input }
import ../moves { Many, Move, Step }
import ./history { ends_on, is_made, leads_up }
import ./move_table { MoveId, MoveTable }
import ./requests { ranks_first }

pub fn is_hidden(moves: MoveTable, move: MoveId) -> Bool { moves.hidden[move] }

// Returns the groups that a cancel mustn't allow if it's to reach this move. Each has a move that
// hides it, which would start in its place.
pub fn hiding_groups(moves: MoveTable, move: MoveId) -> u8 {
  proved require move < moves.set.moves.size

  if not is_hidden(moves, move) { return 0 }
  gesture = moves.set.moves[move].gesture
  if gesture.any(step => step.directions == 0) { return u8.max_value() }
  var groups: u8 = 0
  for index, other in moves.set.moves {
    if outranks(moves.set.moves, index, move) and matches_end(other.gesture, gesture) {
      groups |= other.groups
    }
  }

  groups
}

// Returns whether each move is hidden.
pub fn find_all(moves: Many<Move>) -> [Bool; 256] {
  claim are_shut_out(result, moves)

  var found = [false; 256]
  for move in 0..moves.size { found[move] = is_shut_out(moves, move) }
  found
}

pub spec fn are_shut_out(hidden: [Bool; 256], moves: [Move]) -> Bool {
  opaque

  every move in 0..256 {
    hidden[move] == (move < moves.size and is_shut_out(moves, move))
  }
}

fn is_shut_out(moves: [Move], move: Size) -> Bool {
  proved require move < moves.size

  gesture = moves[move].gesture
  if gesture.any(step => step.directions == 0) { return true }
  for other in 0..moves.size {
    if outranks(moves, other, move) and matches_end(moves[other].gesture, gesture) { return true }
  }

  false
}

fn outranks(moves: [Move], one: Size, other: Size) -> Bool {
  proved require one < moves.size and other < moves.size

  moves[one].priority > moves[other].priority
    or (moves[one].priority == moves[other].priority and one < other)
}

// Whether a gesture matches the last steps of another, one for one. Its first step can begin at any
// time, so that one's time limit doesn't count.
fn matches_end(outranking: [Step], gesture: [Step]) -> Bool {
  if outranking.size > gesture.size { return false }
  for index, wide in outranking {
    step = gesture[gesture.size - outranking.size + index]
    if not covers(wide, step) or (index > 0 and wide.within != step.within) { return false }
  }

  true
}

fn covers(wide: Step, step: Step) -> Bool {
  step.directions & ~wide.directions == 0
    and wide.buttons == step.buttons
    and wide.hold == step.hold
}
