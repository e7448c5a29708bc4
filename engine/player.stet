// Turns one player's joystick into the moves that their fighter starts. It's the same on both
// sides, as it always sees the stick of a fighter who faces right.
//
// Most frames only record the input. It isn't looked at until the fighter can act on it, and by
// then most have lapsed. The few gestures that can't be matched by looking back are followed on
// every frame.

must only panic explicitly

part proofs/player

import ../joystick { Input }
import ./fight { Intent }
import ./frame { Action }
import ./fallback_matcher { Recognizer }
import ./history { input_on, looks_back }
import ./lookback { Groups, Rank, any_move, window }
import ./move_table { MoveId, MoveTable }
import ./plain_player { PlainPlayer, is_entered }
import ./requests { Requests }
import ./timeline { Position, Timeline, stretch }

pub type Player {
  pub readonly moves: MoveTable,
  // The gestures that ended at this position or earlier were used, have lapsed or are in
  // `requests`.
  heard: Position = stretch,
  recognizer: Recognizer,
  requests: Requests,
  inputs: [Input; stretch + window] = [0; stretch + window],
  // What a player who looked at every input at once would know, and when each was recorded.
  pub readonly plain: ProofOnly<PlainPlayer>,
  times: ProofOnly<Times> = proof_only(Times { clocks: [], earlier: 0 }),
}
  claim identical(@recognizer, @plain.recognizer) and @recognizer.is_for(@moves.patterns)
  claim @plain.last_chances.size == @moves.set.moves.size
  claim has_inputs(@inputs, @plain.history, @times) and @times.at() <= @heard
  claim has_requests(@moves, @requests, @plain, @times, @times.played(@heard))

pub fn Player.new(moves: MoveTable) -> Player {
  claim identical(result.moves, moves) and identical(result.plain, PlainPlayer.new(moves))
  claim result.is_in_step(Timeline())

  Player {
    moves,
    recognizer: Recognizer(moves.patterns),
    requests: Requests(u8(moves.set.moves.size)),
    plain: proof_only(PlainPlayer.new(moves)),
  }
}

// Whether it has recorded an input for each frame so far.
pub spec fn Player.is_in_step(self, time: Timeline) -> Bool {
  @times.clocks == time.clocks and @times.earlier == time.earlier
}

pub spec fn Player.is_a_frame_behind(self, time: Timeline) -> Bool {
  @times.clocks + [time.clock()] == time.clocks
    and @times.earlier == time.earlier
    and time.at < stretch
}

// Whether the current frame's input has been recorded, and nothing has been made of the frame yet.
pub spec fn Player.is_listening(self, time: Timeline) -> Bool {
  @is_in_step(time) and time.is_undecided() and has_heard(@moves, @plain, time.clock())
}

pub inline fn Player.record(edit self, time: Timeline, input: Input) {
  proved require @is_a_frame_behind(time) and time.is_undecided()
  claim identical(@plain, (old @plain).look_back(@moves, input, time.clock()))
  claim @is_listening(time) and @plain.latest() == input
  claim if (old self).is_idle(time.clock()) { @was_idle(time.clock()) }

  proof records(@moves, @requests, @plain, @times, @times.played(@heard), input, time.clock())
  @inputs[time.at] = input
  @plain = proof_only(@plain.look_back(@moves, input, time.clock()))
  @times = proof_only(Times { clocks: time.clocks, earlier: time.earlier })
}

// Returns the input of the frame before this one.
pub inline fn Player.input_before(self, at: Position) -> Input { @inputs[at + 1] }

// Takes it as known that no gesture ended between the last call of `take_move` and this frame.
pub inline fn Player.skip_to(edit self, time: Timeline) {
  proved require @is_listening(time) and @was_idle(time.clock())
  claim @is_listening(time)

  @heard = min(@heard, time.at + 1)
}

// Matches the gestures that have to be followed on every frame, frozen or not. Returns whether any
// request is waiting.
pub fn Player.follow(edit self, time: Timeline) -> Bool {
  proved require @is_listening(time)
  claim identical(@plain, (old @plain).follow(@moves, time.clock())) and @is_listening(time)
  claim if not result and (old self).was_idle(time.clock()) { @was_idle(time.clock()) }

  (clock, buffer) = (time.clock(), @moves.set.buffer)
  if not @moves.patterns.is_empty() {
    spec before = old self
    prove @inputs[time.at] == @plain.latest()
    found = @recognizer.feed(@moves.patterns, @inputs[time.at])
    prove identical((@recognizer, found), before.recognizer.fed(@moves.patterns, @inputs[time.at]))
    if found is some(matches) { @requests.add_all(matches, clock + buffer) }
    @plain = proof_only(@plain.follow(@moves, clock))
    prove has_requests(@moves, @requests, @plain, @times, @times.played(@heard))
    prove if @requests.is_empty(clock) { @plain.last_chances == before.plain.last_chances }
  }

  not @requests.is_empty(clock)
}

// Makes room for another stretch of inputs.
pub fn Player.rewind(edit self, time: Timeline) {
  proved require @is_listening(time) and time.at == 1
  claim identical(@plain, old @plain) and @is_rewound(time)

  @hear_inputs(time)
  @inputs.copy_items(time.at, stretch, window)
  @heard = stretch
  @times = proof_only(Times { ..@times, earlier: time.played(time.at) })
}

pub spec fn Player.is_rewound(self, time: Timeline) -> Bool {
  @times.clocks == time.clocks and @times.earlier == time.clocks.size
}

// Returns what a fighter who has just shown this action does on a frame that isn't frozen.
pub fn Player.intent(edit self, time: Timeline, action: Action) -> Intent {
  proved require @is_listening(time) and @moves.allows(action)
  claim result == (old @plain).intent(@moves, action, time.clock())
  claim identical(@plain, (old @plain).after(result.move)) and @is_in_step(time)

  groups = open_groups(@moves, action)
  move = if groups == 0 { none } else { @take_move(time, groups) }
  Intent { direction: joystick.direction(@inputs[time.at]), move }
}

// Returns the groups of the moves that can follow this action.
pub fn open_groups(moves: MoveTable, action: Action) -> Groups {
  proved require moves.allows(action)

  if fight.is_free(moves, action) { any_move } else { u16(fight.cancel_groups(moves, action)) }
}

// Returns the move to start on a frame that isn't frozen, if there's one in these groups.
pub inline fn Player.take_move(edit self, time: Timeline, groups: Groups) -> MoveId? {
  proved require @is_listening(time)
  claim result == (old @plain).choice(@moves, groups, time.clock())
  claim identical(@plain, (old @plain).after(result)) and @is_in_step(time)
  claim if result is none and groups == any_move { @is_idle(time.clock()) }

  // Usually the answer is the first gesture that fits, and the others needn't be tried.
  if @requests.is_empty(time.clock()) {
    best = @best_unheard(time, groups)
    if best is not none or groups == any_move {
      proof if best is none { finds_nothing(@moves, @plain, time.clock()) }
      @heard = time.at
      @plain = proof_only(@plain.after(best))
      return best
    }
  }

  @take_request(time, groups)
}

// Returns the best move whose gesture was completed by an input that's still waiting.
inline fn Player.best_unheard(self, time: Timeline, groups: Groups) -> MoveId? {
  proved require @is_listening(time) and @requests.is_empty(time.clock())
  claim result == @plain.choice(@moves, groups, time.clock())

  table = @moves.lookback
  past = @past()
  spec var oldest = @plain.history.size
  var best = table.size(), frames_left = Int(@moves.set.buffer)
  for at in time.at..@heard {
    invariant oldest == time.played(at) and best <= table.size() and frames_left >= 0
    invariant if at < @heard {
      time.clocks[oldest - 1] + @moves.set.buffer == time.clock() + frames_left
    }

    // The gestures from `oldest` on all still count, and `best` is the first rank among them.
    invariant is_best_since(@moves, best, groups, past, oldest)

    proof sees_window(self, time, at)
    proof table.ends_only_so(past, oldest - 1)
    if table.may_end(@inputs[at], @inputs[at + 1]) {
      best = table.find(@inputs[at..at + window], time.played(at), groups, 0, best, past)
    }

    spec oldest -= 1
    frames_left -= Int(not time.was_frozen(at + 1))
    if frames_left < 0 { break }
  }

  proof chooses(@moves, @requests, @plain, @times, time.played(@heard), oldest, groups, best)
  if best < table.size() { table.move(best) } else { none }
}

fn Player.past(self) -> ProofOnly<List<Input>> {
  claim result == @plain.history

  proof_only(@plain.history)
}

fn Player.take_request(edit self, time: Timeline, groups: Groups) -> MoveId? {
  proved require @is_listening(time)
  claim result == (old @plain).choice(@moves, groups, time.clock())
  claim identical(@plain, (old @plain).after(result)) and @is_in_step(time)
  claim if result is none and groups == any_move { @is_idle(time.clock()) }

  @hear_inputs(time)

  best = @requests.take_best(time.clock(), @moves.set.moves, groups)
  @plain = proof_only(@plain.after(best))
  best
}

// Asks for every move whose gesture was completed by an input that's still waiting.
fn Player.hear_inputs(edit self, time: Timeline) {
  proved require @is_listening(time)
  claim @heard == time.at

  table = @moves.lookback
  past = @past()
  spec var oldest = @plain.history.size
  var frames_left = Int(@moves.set.buffer)
  for at in time.at..@heard {
    invariant oldest == time.played(at) and frames_left >= 0
    invariant if at < @heard {
      time.clocks[oldest - 1] + @moves.set.buffer == time.clock() + frames_left
    }

    invariant has_added_since(@moves, old @requests, @requests, past, time.clocks, oldest)

    spec before = @requests
    proof sees_window(old self, time, at)
    proof table.ends_only_so(past, oldest - 1)
    proof ranks_are_moves(@moves, past, oldest - 1)
    if table.may_end(@inputs[at], @inputs[at + 1]) {
      inputs = @inputs[at..at + window]
      ask(edit @requests, @moves, inputs, time.played(at), time.clock() + frames_left, past)
    }

    spec oldest -= 1
    prove has_added_since(@moves, old @requests, @requests, past, time.clocks, oldest)
    frames_left -= Int(not time.was_frozen(at + 1))
    if frames_left < 0 { break }
  }

  proof hears(@moves, old @requests, @requests, @plain, @times, time.played(@heard), oldest)
  @heard = time.at
}

// Asks for every move whose gesture ends on the frame of `inputs[0]`.
inline fn ask(
  edit requests: Requests,
  moves: MoveTable,
  inputs: [Input],
  played: Size,
  last_chance: Int,
  past: ProofOnly<List<Input>>,
) {
  proved require inputs.size == window and looks_back(inputs, past, played)
  proved require requests.size() == moves.set.moves.size
  claim requests.size() == (old requests).size()
  claim every move in 0..moves.set.moves.size {
    every clock: Int {
      requests.has(move, clock)
        == ((old requests).has(move, clock)
          or (clock <= last_chance and is_entered(moves, move, past, played - 1)))
    }
  }

  table = moves.lookback
  proof ranks_are_moves(moves, past, played - 1)
  var from: Rank = 0
  loop {
    invariant from <= table.size() and requests.size() == moves.set.moves.size
    invariant every move in 0..moves.set.moves.size {
      every clock: Int {
        requests.has(move, clock)
          == ((old requests).has(move, clock)
            or (clock <= last_chance and any rank in 0..from {
              table.move(rank) == move and table.is_match(rank, any_move, past, played - 1)
            }))
      }
    }

    decreases table.size() - from

    rank = table.find(inputs, played, any_move, from, table.size(), past)
    if rank == table.size() { break }
    requests.add(table.move(rank), last_chance)
    from = rank + 1
  }
}
