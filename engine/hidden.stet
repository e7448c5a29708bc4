// Finds the *hidden* moves, which a fighter who is free to act can never start. Either the gesture
// can't be made, or making it also makes one that outranks it. A cancel may still reach the second
// kind, since the move that outranks it may not be in the cancel's groups.

must only panic explicitly

import ../moves { Move, Step }
import ./move_table { MoveId, MoveTable }

pub fn is_hidden(moves: MoveTable, move: MoveId) -> Bool {
  proved require move < moves.set.moves.size

  moves.hidden[move]
}

// Returns whether each move is hidden.
pub fn find_all(moves: [Move]) -> List<Bool> {
  claim result.size == moves.size

  List.filled_by(moves.size, move => is_shut_out(moves, move))
}

fn is_shut_out(moves: [Move], move: Size) -> Bool {
  proved require move < moves.size

  gesture = moves[move].gesture
  if gesture.any(step => step.directions == 0) { return true }
  for other in 0..moves.size {
    if outranks(moves, other, move) and matches_end(moves[other].gesture, gesture) { return true }
  }

  false
}

fn outranks(moves: [Move], one: Size, other: Size) -> Bool {
  proved require one < moves.size and other < moves.size

  moves[one].priority > moves[other].priority
    or (moves[one].priority == moves[other].priority and one < other)
}

// Whether a gesture matches the last steps of another, one for one. Its first step can begin at any
// time, so that one's time limit doesn't count.
fn matches_end(outranking: [Step], gesture: [Step]) -> Bool {
  if outranking.size > gesture.size { return false }
  for index, wide in outranking {
    step = gesture[gesture.size - outranking.size + index]
    if not covers(wide, step) or (index > 0 and wide.within != step.within) { return false }
  }

  true
}

fn covers(wide: Step, step: Step) -> Bool {
  step.directions & ~wide.directions == 0
    and wide.buttons == step.buttons
    and wide.hold == step.hold
}
