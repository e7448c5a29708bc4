// Turns one player's joystick into the moves that their fighter starts. It's the same on both
// sides, as it always sees the stick of a fighter who faces right.
//
// Most frames only record the input. It isn't looked at until the fighter can act on it, and by
// then most have lapsed. The few gestures that can't be matched by looking back are followed on
// every frame.

import ../joystick { Input }
import ./fight { Intent }
import ./frame { Action }
import ./gestures { Recognizer }
import ./lookback { Groups, Lookback, any_move, window }
import ./move_table { MoveId, MoveTable }
import ./requests { Requests }
import ./timeline { Position, Timeline, stretch }

pub type Player {
  pub readonly moves: MoveTable,
  // The gestures that ended at this position or earlier were used, have lapsed or are in
  // `requests`.
  heard: Position = stretch,
  recognizer: Recognizer,
  requests: Requests,
  inputs: [Input; stretch + window] = [0; stretch + window],
  history: ProofOnly<List<Input>> = proof_only([]),
}

pub fn Player.new(moves: MoveTable) -> Player {
  Player { moves, recognizer: Recognizer(moves.patterns), requests: Requests(moves.set.moves.size) }
}

pub inline fn Player.record(edit self, at: Size, input: Input) {
  @inputs[at] = input
  @history = proof_only(@history + [input])
}

// Returns the input of the frame before this one.
pub inline fn Player.input_before(self, at: Position) -> Input { @inputs[at + 1] }

// Takes it as known that no gesture ended between the last call of `take_move` and this frame.
pub inline fn Player.skip_to(edit self, at: Position) { @heard = min(@heard, at + 1) }

// Matches the gestures that have to be followed on every frame, frozen or not. Returns whether any
// request is waiting.
pub fn Player.follow(edit self, time: Timeline) -> Bool {
  (clock, buffer) = (time.clock(), @moves.set.buffer)
  @recognizer.feed(@moves.patterns, @inputs[time.at], move => @requests.add(move, clock + buffer))
  not @requests.is_empty(clock)
}

// Makes room for another stretch of inputs.
pub fn Player.rewind(edit self, time: Timeline) {
  @hear_inputs(time)
  @inputs.copy_items(time.at, stretch, window)
  @heard = stretch
}

// Returns what a fighter who has just shown this action does on a frame that isn't frozen.
pub fn Player.intent(edit self, time: Timeline, action: Action) -> Intent {
  groups = if fight.is_free(@moves, action) {
    any_move
  } else {
    u16(fight.cancel_groups(@moves, action))
  }

  move = if groups == 0 { none } else { @take_move(time, groups) }
  Intent { direction: joystick.direction(@inputs[time.at]), move }
}

// Returns the move to start on a frame that isn't frozen, if there's one in these groups.
pub inline fn Player.take_move(edit self, time: Timeline, groups: Groups) -> MoveId? {
  // Usually the answer is the first gesture that fits, and the others needn't be tried.
  if @requests.is_empty(time.clock()) {
    table = @moves.lookback
    var best = table.size()
    each_ending(table, @inputs, @heard, @moves.set.buffer, time, (at, _) => {
      best = table.find(@inputs[at..at + window], time.played(at), groups, 0, best, @history)
    })

    if best < table.size() or groups == any_move {
      @heard = time.at
      return if best < table.size() { table.move(best) } else { none }
    }
  }

  @take_request(time, groups)
}

fn Player.take_request(edit self, time: Timeline, groups: Groups) -> MoveId? {
  @hear_inputs(time)
  @requests.take_best(time.clock(), @moves.set.moves, groups)
}

// Asks for every move whose gesture was completed by an input that's still waiting.
fn Player.hear_inputs(edit self, time: Timeline) {
  table = @moves.lookback
  each_ending(table, @inputs, @heard, @moves.set.buffer, time, (at, last_chance) => {
    var from = 0
    loop {
      rank = table.find(
        @inputs[at..at + window],
        time.played(at),
        any_move,
        from,
        table.size(),
        @history,
      )
      if rank == table.size() { break }
      @requests.add(table.move(rank), last_chance)
      from = rank + 1
    }
  })

  @heard = time.at
}

// Calls `found` with the position of each input that may end a gesture, and that hasn't been heard
// or lapsed, and with the last time on the clock at which it counts.
inline fn each_ending(
  table: Lookback,
  inputs: [Input; stretch + window],
  heard: Position,
  buffer: u8,
  time: Timeline,
  found: fn(Position, Int),
) {
  var frames_left = Int(buffer)
  for at in time.at..heard {
    if table.may_end(inputs[at], inputs[at + 1]) { found(at, time.clock() + frames_left) }
    frames_left -= Int(not time.was_frozen(at + 1))
    if frames_left < 0 { return }
  }
}
