// The moves that a player has asked for and that haven't started yet.

import ../moves { Move }
import ./move_table { MoveId }

pub type Requests {
  // How many frames have been played, apart from frozen ones. So no request ages in a freeze.
  clock: Int = 0,
  // For each move, the time at which its latest request lapses.
  deadlines: List<Int>,
  // The last of those, which saves looking at any of them on most frames.
  last_deadline: Int = 0,
}
  claim @clock >= 0 and every deadline in @deadlines { deadline <= @last_deadline }

pub spec fn Requests.has(self, move: Int) -> Bool {
  0 <= move < @deadlines.size and @deadlines[move] > @clock
}

// Whether the designer ranks one move at least as high as another.
pub spec fn ranks_first(moves: [Move], one: Int, other: Int) -> Bool {
  moves[one].priority > moves[other].priority
    or (moves[one].priority == moves[other].priority and one <= other)
}

pub fn Requests.new(moves: Size) -> Requests { Requests { deadlines: List.filled(moves, 0) } }

// Asks for a move on the next frame that isn't frozen, and on `buffer` more after that.
pub fn Requests.add(edit self, move: Size, buffer: u8) {
  claim every other: Int { @has(other) == (other == move or (old self).has(other)) }

  deadline = @clock + 1 + buffer
  @deadlines[move] = deadline
  @last_deadline = max(@last_deadline, deadline)
}

pub fn Requests.is_empty(self) -> Bool { @last_deadline <= @clock }

// Returns the move with the highest priority among those that are asked for and allowed. Every
// request is kept until then, so a move that can't start doesn't hide one that can.
pub fn Requests.best(self, moves: [Move], is_allowed: pure fn(Move) -> Bool) -> MoveId? {
  require moves.size == @deadlines.size

  claim if result is some(move) { @has(move) and is_allowed(moves[move]) }
  claim every other in 0..moves.size {
    if @has(other) and is_allowed(moves[other]) {
      result is some(move) and ranks_first(moves, move, other)
    }
  }

  var best: MoveId? = none, best_priority = -1
  for index, deadline in @deadlines {
    invariant if best is some(move) {
      move < index
        and @has(move)
        and is_allowed(moves[move])
        and best_priority == moves[move].priority
    } else {
      best_priority == -1
    }

    invariant every other in 0..index {
      if @has(other) and is_allowed(moves[other]) {
        best is some(move) and ranks_first(moves, move, other)
      }
    }

    if deadline > @clock and moves[index].priority > best_priority and is_allowed(moves[index]) {
      best = u8(index)
      best_priority = moves[index].priority
    }
  }

  best
}

pub fn Requests.clear(edit self) {
  @deadlines.fill(0)
  @last_deadline = 0
}

// Counts a frame that wasn't frozen.
pub fn Requests.tick(edit self) { @clock += 1 }
