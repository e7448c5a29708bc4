// Turns one player's joystick into what their fighter wants to do. It's the same on both sides, as
// it always sees the stick of a fighter who faces right.

import ../joystick { Input }
import ./fight { Intent }
import ./frame { Action }
import ./gestures { Recognizer }
import ./move_table { MoveId, MoveTable }
import ./requests { Requests }

pub type Player { pub readonly moves: MoveTable, recognizer: Recognizer, requests: Requests }

pub fn Player.new(moves: MoveTable) -> Player {
  Player { moves, recognizer: Recognizer(moves.patterns), requests: Requests(moves.set.moves.size) }
}

// Takes the next input, for a fighter who has just shown this action. A freeze stops the fighter
// but not the player, so gestures are still recognized, and the choice among them waits.
pub fn Player.play(edit self, input: Input, action: Action, is_frozen: Bool) -> Intent {
  // Nothing that's been asked for is lost in a freeze.
  claim if is_frozen {
    every move: Int {
      if (old @requests).has(move) { @requests.has(move) }
    }
  }

  @listen(input)
  if is_frozen { return Intent {} }
  Intent { direction: joystick.direction(input), move: @take_request(action) }
}

fn Player.listen(edit self, input: Input) {
  buffer = @moves.set.buffer
  @recognizer.feed(@moves.patterns, input, move => @requests.add(move, buffer))
}

// Returns the move to start on a frame that isn't frozen.
fn Player.take_request(edit self, action: Action) -> MoveId? {
  spec moves = (old @moves).set.moves
  claim if result is some(move) {
    (old @requests).has(move) and fight.can_start(@moves, action, moves[move])
  }

  claim every other in 0..moves.size {
    if (old @requests).has(other) and fight.can_start(@moves, action, moves[other]) {
      result is some(move) and requests.ranks_first(moves, move, other)
    }
  }

  move = @choose(action)

  // Otherwise a gesture that lost on priority could come out after the one that won.
  if move is not none { @requests.clear() }
  @requests.tick()
  move
}

fn Player.choose(self, action: Action) -> MoveId? {
  // On most frames, these save a look at every move.
  if @requests.is_empty() { return none }
  if not fight.is_free(@moves, action) and fight.cancel_groups(@moves, action) == 0 { return none }

  @requests.best(@moves.set.moves, move => fight.can_start(@moves, action, move))
}

// This is `play` in a form that claims can call.
pub fn Player.after_playing(
  take self,
  input: Input,
  action: Action,
  is_frozen: Bool,
) -> (Player, Intent) {
  intent = @play(input, action, is_frozen)
  (self, intent)
}
