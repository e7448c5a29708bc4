// The moves that a player has asked for and that haven't started yet. Times are on a clock that
// counts the frames that aren't frozen, so no request ages in a freeze.

must only panic explicitly

import masks
import ../moves { Move }
import ./fallback_matcher { Matches }
import ./lookback { Groups, any_move }
import ./move_table { MoveId }

pub type Requests {
  // For each move, the last time at which its latest request counts, or -1.
  last_chances: List<Int>,
  // The last of those, which saves looking at any of them on most frames.
  last: Int = -1,
}
  claim @last_chances.size <= 255
  claim every last_chance in @last_chances { last_chance <= @last }

pub spec fn Requests.has(self, move: Int, clock: Int) -> Bool {
  0 <= move < @last_chances.size and @last_chances[move] >= clock
}

// Whether the designer ranks one move at least as high as another.
pub spec fn ranks_first(moves: [Move], one: Int, other: Int) -> Bool {
  moves[one].priority > moves[other].priority
    or (moves[one].priority == moves[other].priority and one <= other)
}

pub fn is_in(move: Move, groups: Groups) -> Bool { (any_move | move.groups) & groups != 0 }

pub spec fn Requests.size(self) -> Int { @last_chances.size }

pub fn Requests.new(moves: u8) -> Requests { Requests { last_chances: List.filled(moves, -1) } }

pub fn Requests.add(edit self, move: Size, last_chance: Int) {
  proved require move < @size()
  claim @size() == (old self).size()
  claim every other: Int {
    every clock: Int {
      @has(other, clock)
        == ((other == move and clock <= last_chance) or (old self).has(other, clock))
    }
  }

  @last_chances[move] = max(@last_chances[move], last_chance)
  @last = max(@last, last_chance)
}

// Asks for each of the table's moves that has matched.
pub inline fn Requests.add_all(edit self, matches: Matches, last_chance: Int) {
  claim @has_added(old self, matches, 256, last_chance)

  for word, bits in matches.words {
    invariant @has_added(old self, matches, 64 * word, last_chance)

    var left = bits
    loop {
      spec next = masks.first_set_bit(left)

      invariant @has_added(old self, matches, 64 * word + next, last_chance)
      invariant every bit in 0..64 { has_bit(left, bit) == (bit >= next and has_bit(bits, bit)) }
      decreases left

      move = 64 * word + masks.first_set_bit(left)
      if left == 0 or move >= @last_chances.size { break }
      @add(move, last_chance)
      left = masks.clear_first_set_bit(left)
    }
  }
}

// Whether the matches before the move `end` have been added.
spec fn Requests.has_added(
  self,
  before: Requests,
  matches: Matches,
  end: Int,
  last_chance: Int,
) -> Bool {
  @size() == before.size() and every move in 0..@size() {
    every clock: Int {
      @has(move, clock)
        == ((move < end and matches.has(u8(move)) and clock <= last_chance)
          or before.has(move, clock))
    }
  }
}

pub fn Requests.is_empty(self, clock: Int) -> Bool { @last < clock }

// Returns the move with the highest priority among those that are asked for and in the groups.
// Every request is kept until then, so a move that can't start doesn't hide one that can.
pub fn Requests.take_best(edit self, clock: Size, moves: [Move], groups: Groups) -> MoveId? {
  require moves.size == @last_chances.size

  claim if result is some(move) { (old self).has(move, clock) and is_in(moves[move], groups) }
  claim every other in 0..moves.size {
    if (old self).has(other, clock) and is_in(moves[other], groups) {
      result is some(move) and ranks_first(moves, move, other)
    }
  }

  claim @size() == (old self).size()
  claim every move in 0..moves.size {
    every later: Int {
      if later >= 0 {
        @has(move, later) == (result is none and (old self).has(move, later))
      }
    }
  }

  if @is_empty(clock) { return none }
  var best: MoveId? = none, best_priority = -1
  for index, last_chance in @last_chances {
    invariant if best is some(move) {
      move < index
        and @has(move, clock)
        and is_in(moves[move], groups)
        and best_priority == moves[move].priority
    } else {
      best_priority == -1
    }

    // The best so far outranks every other move that has been looked at.
    invariant every other in 0..index {
      if @has(other, clock) and is_in(moves[other], groups) {
        best is some(move) and ranks_first(moves, move, other)
      }
    }

    if last_chance >= clock
        and moves[index].priority > best_priority
        and is_in(moves[index], groups) {
      best = u8(index)
      best_priority = moves[index].priority
    }
  }

  // Otherwise a gesture that lost on priority could come out after the one that won.
  if best is not none {
    @last_chances.fill(-1)
    @last = -1
  }

  best
}
