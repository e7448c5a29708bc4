// The moves that a player has asked for and that haven't started yet.

import ../moves { Move }
import ./move_table { MoveId }

pub type Requests {
  // How many frames have been played, apart from frozen ones. So no request ages in a freeze.
  clock: Int = 0,
  // For each move, the time at which its latest request lapses.
  deadlines: List<Int>,
  // The last of those, which saves looking at any of them on most frames.
  last_deadline: Int = 0,
}

pub fn Requests.new(moves: Size) -> Requests { Requests { deadlines: List.filled(moves, 0) } }

// Asks for a move on the next frame that isn't frozen, and on `buffer` more after that.
pub fn Requests.add(edit self, move: Size, buffer: u8) {
  deadline = @clock + 1 + buffer
  @deadlines[move] = deadline
  @last_deadline = max(@last_deadline, deadline)
}

pub fn Requests.is_empty(self) -> Bool { @last_deadline <= @clock }

// Returns the move with the highest priority among those that are asked for and allowed. Every
// request is kept until then, so a move that can't start doesn't hide one that can.
pub fn Requests.best(self, moves: [Move], is_allowed: pure fn(Move) -> Bool) -> MoveId? {
  require moves.size == @deadlines.size

  var best: MoveId? = none, best_priority = -1
  for index, deadline in @deadlines {
    if deadline > @clock and moves[index].priority > best_priority and is_allowed(moves[index]) {
      best = u8(index)
      best_priority = moves[index].priority
    }
  }

  best
}

pub fn Requests.clear(edit self) {
  @deadlines.fill(0)
  @last_deadline = 0
}

// Counts a frame that wasn't frozen.
pub fn Requests.tick(edit self) { @clock += 1 }
