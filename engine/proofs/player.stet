// Why a player who only looks at its inputs when it must still chooses as a plain one would.

part of player

// A player's copy of the timeline, as it was at its last input.
spec data Times { clocks: List<Int>, earlier: Int }

spec fn Times.at(self) -> Int { stretch - (@clocks.size - @earlier) }

spec fn Times.played(self, at: Int) -> Int { @earlier + stretch - at }

spec fn Times.now(self) -> Int { @clocks.last() else 0 }

// Whether the buffer has the history's last inputs, going back in time.
spec fn has_inputs(inputs: [Input; stretch + window], past: [Input], times: Times) -> Bool {
  past.size == times.clocks.size
    and 1 <= times.at() <= stretch
    and times.earlier >= 0
    and every at in times.at()..stretch + window {
      inputs[at] == input_on(past, times.played(at) - 1)
    }
}

// Whether the plain player's requests are just the stored ones, and those that end on the frames
// from `heard` on. It says nothing of times that have gone by.
spec fn has_requests(
  moves: MoveTable,
  stored: Requests,
  plain: PlainPlayer,
  times: Times,
  heard: Int,
) -> Bool {
  opaque

  stored.size() == moves.set.moves.size
    and plain.last_chances.size == moves.set.moves.size
    and 0 <= times.now() < 1 << 57
    and (every last_chance in plain.last_chances { last_chance <= times.now() + moves.set.buffer })
    and every move in 0..moves.set.moves.size {
      every clock: Int {
        if clock >= times.now() {
          plain.is_waiting(move, clock)
            == (stored.has(move, clock)
              or counts_since(moves, move, plain.history, times.clocks, heard, clock))
        }
      }
    }
}

// Whether a gesture that was entered on the frame `oldest` or later still counts at this time.
spec fn counts_since(
  moves: MoveTable,
  move: Int,
  past: [Input],
  clocks: [Int],
  oldest: Int,
  clock: Int,
) -> Bool {
  any frame in max(oldest, 0)..clocks.size {
    is_entered(moves, move, past, frame) and clocks[frame] + moves.set.buffer >= clock
  }
}

// Whether each gesture that ends on the latest frame is waiting.
spec fn has_heard(moves: MoveTable, plain: PlainPlayer, clock: Int) -> Bool {
  every move in 0..moves.set.moves.size {
    if is_entered(moves, move, plain.history, plain.history.size - 1) {
      plain.is_waiting(move, clock)
    }
  }
}

// Whether nothing is waiting, and no gesture ended on the latest frame.
pub spec fn Player.is_idle(self, clock: Int) -> Bool { is_idle(@moves, @plain, clock) }

spec fn is_idle(moves: MoveTable, plain: PlainPlayer, clock: Int) -> Bool {
  every move in 0..moves.set.moves.size {
    not plain.is_waiting(move, clock)
      and not is_entered(moves, move, plain.history, plain.history.size - 1)
  }
}

// Whether that was so until the latest input.
pub spec fn Player.was_idle(self, clock: Int) -> Bool { was_idle(@moves, @plain, clock) }

spec fn was_idle(moves: MoveTable, plain: PlainPlayer, clock: Int) -> Bool {
  every move in 0..moves.set.moves.size {
    not is_entered(moves, move, plain.history, plain.history.size - 2)
      and if plain.is_waiting(move, clock) {
        is_entered(moves, move, plain.history, plain.history.size - 1)
          and plain.last_chances[move] == clock + moves.set.buffer
      }
  }
}

proof fn records(
  moves: MoveTable,
  stored: Requests,
  plain: PlainPlayer,
  times: Times,
  heard: Int,
  input: Input,
  clock: Int,
) {
  require has_requests(moves, stored, plain, times, heard) and times.now() <= clock < 1 << 57
  require 0 <= heard <= plain.history.size and plain.history.size == times.clocks.size

  spec next = plain.look_back(moves, input, clock)
  claim has_requests(moves, stored, next, Times { ..times, clocks: times.clocks + [clock] }, heard)
  claim has_heard(moves, next, clock)
  claim if is_idle(moves, plain, clock) { was_idle(moves, next, clock) }

  prove every move in 0..moves.set.moves.size {
    every frame in -1..plain.history.size {
      is_entered(moves, move, next.history, frame) == is_entered(moves, move, plain.history, frame)
    }
  } by {
    history.past_is_fixed(moves.set.moves[move].gesture, plain.history, input, frame)
  }
}

proof fn finds_nothing(moves: MoveTable, plain: PlainPlayer, clock: Int) {
  require plain.choice(moves, any_move, clock) is none and has_heard(moves, plain, clock)
  claim is_idle(moves, plain, clock)
}

proof fn sees_window(player: Player, time: Timeline, at: Int) {
  require player.is_in_step(time) and time.at <= at <= stretch

  spec played = time.played(at)
  claim looks_back(player.inputs[at..at + window], player.plain.history, played)
  claim player.inputs[at] == input_on(player.plain.history, played - 1)
  claim player.inputs[at + 1] == input_on(player.plain.history, played - 2)
}

// A lookback's matches are the moves that were entered.
proof fn ranks_are_moves(moves: MoveTable, past: [Input], frame: Int) {
  spec table = moves.lookback
  claim every rank in 0..table.size() {
    table.move(rank) < moves.set.moves.size
      and table.is_match(rank, any_move, past, frame)
        == is_entered(moves, table.move(rank), past, frame)
  }

  claim every move in 0..moves.set.moves.size {
    if is_entered(moves, move, past, frame) {
      any rank in 0..table.size() { table.move(rank) == move }
    }
  }
}

// Whether `best` is the first rank that matches on the frame `oldest` or later, or the table's
// size.
spec fn is_best_since(
  moves: MoveTable,
  best: Int,
  groups: Groups,
  past: [Input],
  oldest: Int,
) -> Bool {
  table = moves.lookback
  (best == table.size()
      or any frame in oldest..past.size { table.is_match(best, groups, past, frame) })
    and every rank in 0..best {
      every frame in oldest..past.size { not table.is_match(rank, groups, past, frame) }
    }
}

// Whether the frames from `heard` up to `oldest` are too old to count.
spec fn have_lapsed(moves: MoveTable, times: Times, heard: Int, oldest: Int) -> Bool {
  0 <= heard <= oldest <= times.clocks.size
    and every frame in heard..oldest { times.clocks[frame] + moves.set.buffer < times.now() }
}

proof fn chooses(
  moves: MoveTable,
  stored: Requests,
  plain: PlainPlayer,
  times: Times,
  heard: Int,
  oldest: Int,
  groups: Groups,
  best: Rank,
) {
  require has_requests(moves, stored, plain, times, heard)
    and plain.history.size == times.clocks.size
  require every move in 0..moves.set.moves.size { not stored.has(move, times.now()) }
  require have_lapsed(moves, times, heard, oldest) and best <= moves.lookback.size()
  require every frame in oldest..times.clocks.size {
    times.clocks[frame] + moves.set.buffer >= times.now()
  }

  require is_best_since(moves, best, groups, plain.history, oldest)
  claim plain.choice(moves, groups, times.now())
    == if best < moves.lookback.size() { moves.lookback.move(best) } else { none }

  (table, past, now) = (moves.lookback, plain.history, times.now())
  prove every move in 0..moves.set.moves.size {
    plain.is_waiting(move, now)
      == any frame in oldest..past.size { is_entered(moves, move, past, frame) }
  }

  prove every rank in 0..table.size() {
    plain.offers(moves, table.move(rank), groups, now)
      == any frame in oldest..past.size { table.is_match(rank, groups, past, frame) }
  }
}

// Whether the requests have gained just the gestures that end on the frame `oldest` or later.
spec fn has_added_since(
  moves: MoveTable,
  before: Requests,
  after: Requests,
  past: [Input],
  clocks: [Int],
  oldest: Int,
) -> Bool {
  after.size() == moves.set.moves.size and every move in 0..moves.set.moves.size {
    every clock: Int {
      after.has(move, clock)
        == (before.has(move, clock) or counts_since(moves, move, past, clocks, oldest, clock))
    }
  }
}

proof fn hears(
  moves: MoveTable,
  before: Requests,
  after: Requests,
  plain: PlainPlayer,
  times: Times,
  heard: Int,
  oldest: Int,
) {
  require has_requests(moves, before, plain, times, heard)
    and have_lapsed(moves, times, heard, oldest)
  require has_added_since(moves, before, after, plain.history, times.clocks, oldest)
  claim has_requests(moves, after, plain, times, times.clocks.size)
}

// A player with nothing waiting still has none, unless the stick or a button says that it may.
pub proof fn Player.stays_idle(self, time: Timeline) {
  require @is_listening(time) and @was_idle(time.clock())

  spec input = @plain.latest()
  spec before = @input_before(time.at)
  claim if not @moves.lookback.may_newly_end(input, before) { @is_idle(time.clock()) }
  claim if not @moves.lookback.has_turns() and not lookback.is_press(input, before) {
    @is_idle(time.clock())
  }

  frame = @plain.history.size - 1
  sees_window(self, time, time.at)
  @moves.lookback.ends_only_so(@plain.history, frame)
}
