// Turns one player's joystick into what their fighter wants to do. It's the same on both sides, as
// it always sees the stick of a fighter who faces right.

import ../joystick { Input }
import ./fight { Intent }
import ./frame { Action }
import ./gestures { Recognizer }
import ./move_table { MoveId, MoveTable }
import ./requests { Requests }

pub type Player { pub readonly moves: MoveTable, recognizer: Recognizer, requests: Requests }

pub fn Player.new(moves: MoveTable) -> Player {
  Player { moves, recognizer: Recognizer(moves.patterns), requests: Requests(moves.set.moves.size) }
}

// Takes the next input, for a fighter who has just shown this action. A freeze stops the fighter
// but not the player, so gestures are still recognized, and the choice among them waits.
pub fn Player.play(edit self, input: Input, action: Action, is_frozen: Bool) -> Intent {
  buffer = @moves.set.buffer
  @recognizer.feed(@moves.patterns, input, move => @requests.add(move, buffer))
  if is_frozen { return Intent {} }

  move = @choose(action)

  // Otherwise a gesture that lost on priority could come out after the one that won.
  if move is not none { @requests.clear() }
  @requests.tick()
  Intent { direction: joystick.direction(input), move }
}

// This is `play` in a form that claims can call.
pub fn Player.after_playing(
  take self,
  input: Input,
  action: Action,
  is_frozen: Bool,
) -> (Player, Intent) {
  intent = @play(input, action, is_frozen)
  (self, intent)
}

fn Player.choose(self, action: Action) -> MoveId? {
  // On most frames, these save a look at every move.
  if @requests.is_empty() { return none }
  if not fight.is_free(@moves, action) and fight.cancel_groups(@moves, action) == 0 { return none }

  @requests.best(@moves.set.moves, move => fight.can_start(@moves, action, move))
}
