// What a player's joystick asks for, worked out in the plainest way. It's only for claims, which
// hold the real Player to it.
//
// Times are on a clock that counts the frames that aren't frozen, so no request ages in a freeze.

import ../joystick { Input }
import ./fight { Intent }
import ./frame { Action }
import ./fallback_matcher { Recognizer }
import ./history { ends_on }
import ./lookback { Groups, can_match }
import ./move_table { MoveId, MoveTable }
import ./player { open_groups }
import ./requests { is_in, ranks_first }

pub spec data PlainPlayer {
  history: List<Input>,
  // This follows the gestures that are too long to look back for. What it finds is only tested.
  recognizer: Recognizer,
  // For each move, the last time at which its latest gesture counts, or -1.
  last_chances: List<Int>,
}

pub spec fn PlainPlayer.new(moves: MoveTable) -> PlainPlayer {
  PlainPlayer {
    history: [],
    recognizer: Recognizer(moves.patterns),
    last_chances: range_list(0, moves.set.moves.size).map(_ => -1),
  }
}

pub spec fn PlainPlayer.is_waiting(self, move: Int, clock: Int) -> Bool {
  0 <= move < @last_chances.size and @last_chances[move] >= clock
}

// Takes the input of a frame, frozen or not, and asks for each move whose gesture it completes.
pub spec fn PlainPlayer.listen(self, moves: MoveTable, input: Input, clock: Int) -> PlainPlayer {
  @look_back(moves, input, clock).follow(moves, clock)
}

pub spec fn PlainPlayer.look_back(self, moves: MoveTable, input: Input, clock: Int) -> PlainPlayer {
  history = @history + [input]
  last_chances = range_list(0, @last_chances.size).map(move => {
    if is_entered(moves, move, history, @history.size) {
      clock + moves.set.buffer
    } else {
      @last_chances[move]
    }
  })

  PlainPlayer { ..self, history, last_chances }
}

// Whether a move's gesture can be matched by looking back, and ends on this frame.
pub spec fn is_entered(moves: MoveTable, move: Int, history: [Input], frame: Int) -> Bool {
  opaque

  0 <= move < moves.set.moves.size
    and can_match(moves.set.moves[move].gesture)
    and ends_on(moves.set.moves[move].gesture, history, frame)
}

// Asks for the moves that the frame-by-frame matcher reports. A real player's is always the one for
// its table.
pub spec fn PlainPlayer.follow(self, moves: MoveTable, clock: Int) -> PlainPlayer {
  if moves.patterns.is_empty() or not @recognizer.is_for(moves.patterns) { return self }
  (recognizer, found) = @recognizer.fed(moves.patterns, @latest())
  last_chances = range_list(0, @last_chances.size).map(move => {
    if found is some(matches) and move < 256 and matches.has(u8(move)) {
      clock + moves.set.buffer
    } else {
      @last_chances[move]
    }
  })

  PlainPlayer { ..self, recognizer, last_chances }
}

pub spec fn PlainPlayer.offers(
  self,
  moves: MoveTable,
  move: Int,
  groups: Groups,
  clock: Int,
) -> Bool {
  @is_waiting(move, clock) and move < moves.set.moves.size and is_in(moves.set.moves[move], groups)
}

// Returns the highest ranked of the first `count` moves that's waiting and is in one of the groups.
pub spec fn PlainPlayer.best(
  self,
  moves: MoveTable,
  groups: Groups,
  clock: Int,
  count: Int,
) -> MoveId? {
  require 0 <= count <= moves.set.moves.size
  decreases count
  claim if result is some(move) { move < count and @offers(moves, move, groups, clock) }
  claim every other in 0..count {
    if @offers(moves, other, groups, clock) {
      result is some(move) and ranks_first(moves.set.moves, move, other)
    }
  }

  if count == 0 { return none }
  (last, earlier) = (count - 1, @best(moves, groups, clock, count - 1))
  if earlier is some(move) and ranks_first(moves.set.moves, move, last) { return earlier }
  if @offers(moves, last, groups, clock) { u8(last) } else { earlier }
}

pub spec fn PlainPlayer.choice(self, moves: MoveTable, groups: Groups, clock: Int) -> MoveId? {
  @best(moves, groups, clock, moves.set.moves.size)
}

// Returns what a fighter who has just shown this action wants on a frame that isn't frozen.
pub spec fn PlainPlayer.intent(self, moves: MoveTable, action: Action, clock: Int) -> Intent {
  require moves.allows(action)
  claim result.is_for(moves)

  Intent {
    direction: joystick.direction(@latest()),
    move: @choice(moves, open_groups(moves, action), clock),
  }
}

pub spec fn PlainPlayer.latest(self) -> Input { history.input_on(@history, @history.size - 1) }

// Starting a move drops every gesture that's waiting.
pub spec fn PlainPlayer.after(self, choice: MoveId?) -> PlainPlayer {
  if choice is none {
    self
  } else {
    PlainPlayer { ..self, last_chances: @last_chances.map(_ => -1) }
  }
}

// A move is in the groups that are open just when the plain rules let it start.
pub proof fn groups_are_right(moves: MoveTable, action: Action) {
  require moves.allows(action)
  claim every move in moves.set.moves {
    is_in(move, open_groups(moves, action)) == fight.can_start(moves, action, move)
  }
}
