// What it means for a script to be right, in the pieces that it's built in.

part of script

spec fn has_free_rows(rows: [Row], set: MoveSet) -> Bool {
  rows.size >= 16 and every stick in 0..16 { rows[stick] == free_row(set, u8(stick)) }
}

spec fn has_stun_rows(rows: [Row], stuns: [Stuns]) -> Bool {
  opaque

  every stun: Stun {
    if stun.push < stuns.size and stun.frames_left < stuns[stun.push].frames {
      at = row_of_stun(stuns[stun.push], stun)
      at < rows.size and rows[at] == stun_row(stun)
    }
  }
}

spec fn row_of_stun(runs: Stuns, stun: Stun) -> Int {
  runs.first
    + (if stun.is_blocking { 2 * runs.frames } else { 0 })
    + (if stun.stance == :crouching { runs.frames } else { 0 })
    + stun.frames_left
}

// Whether there are rows for both of the stuns that this effect can cause.
spec fn covers(stuns: [Stuns], effect: Effect) -> Bool {
  effect.push < stuns.size and max(effect.hit_stun, effect.block_stun) < stuns[effect.push].frames
}

spec fn covers_strikes(stuns: [Stuns], set: MoveSet) -> Bool {
  every move in set.moves {
    every strike in move.strikes { covers(stuns, strike.effect) }
  }
}

// Whether each move that has been added has all its takes.
spec fn Script.has_takes(self, set: MoveSet, reel: Reel) -> Bool {
  @starts.size <= set.moves.size and every move in 0..@starts.size {
    every spent in 0..=set.moves[move].strikes.size { @has_take(set, reel, move, spent) }
  }
}

spec fn Script.has_take(self, set: MoveSet, reel: Reel, move: Int, spent: Int) -> Bool {
  if not (0 <= move < min(@starts.size, set.moves.size) and spent >= 0) { return false }
  first_strike = @starts[move].first_strike
  if first_strike + spent > @strikes.size { return false }
  found = if spent == 0 { @starts[move] } else { @strikes[first_strike + spent - 1] }
  found.first_strike == first_strike
    and found.cancels_into == set.moves[move].cancels_into
    and found.plays(@rows, reel, move, spent)
}

// Whether a take has the row for each frame of a move, and says when it ends and can be canceled.
spec fn Take.plays(self, rows: [Row], reel: Reel, move: Int, spent: Int) -> Bool {
  opaque

  every progress: Progress {
    if reel.has(progress) and progress.move == move and progress.spent == spent {
      (at, cel) = (@origin + progress.frame, reel.cels[progress.cel])
      0 <= at <= @last < rows.size
        and rows[at] == move_row(reel, progress)
        and (at == @last) == (cel.ends_move and progress.frame + 1 == cel.end)
        and (at < @cancel_end) == can_cancel(cel, progress.spent, @cancels_into)
    }
  }
}

proof fn take_is_kept(kept: Take, rows: [Row], more: [Row], reel: Reel, move: Int, spent: Int) {
  about kept.plays(rows, reel, move, spent), rows.is_prefix_of(more)

  require rows.is_prefix_of(more) and kept.plays(rows, reel, move, spent)

  claim kept.plays(more, reel, move, spent)
}

proof fn stuns_are_kept(stuns: [Stuns], rows: [Row], more: [Row]) {
  about has_stun_rows(rows, stuns), rows.is_prefix_of(more)

  require rows.is_prefix_of(more) and has_stun_rows(rows, stuns)

  claim has_stun_rows(more, stuns)
}

// How many rows the first `takes` takes have for the cels in `from..to`.
spec fn rows_of_cels(reel: Reel, from: Int, to: Int, takes: Int) -> Int {
  decreases to
  claim if takes >= 0 { result >= 0 }
  claim if takes == 0 { result == 0 }

  if not (0 <= from < to <= reel.cels.size) { return 0 }
  cel = reel.cels[to - 1]
  rows_of_cels(reel, from, to - 1, takes) + min(takes, takes_with(cel)) * (cel.end - cel.start)
}

const all_takes = 256

spec fn rows_of_move(reel: Reel, move: MoveId, takes: Int) -> Int {
  if move >= reel.first_cels.size { return 0 }
  rows_of_cels(reel, reel.first_cels[move], reel.end_of(move), takes)
}

// How many rows one take has before a cel.
spec fn rows_of_take(reel: Reel, move: MoveId, to: Int, spent: Int) -> Int {
  require move < reel.first_cels.size

  from = reel.first_cels[move]
  rows_of_cels(reel, from, to, spent + 1) - rows_of_cels(reel, from, to, spent)
}

spec fn rows_of_moves(reel: Reel, moves: Int) -> Int {
  decreases moves
  claim result >= 0

  if not (0 < moves <= 255) { return 0 }
  rows_of_moves(reel, moves - 1) + rows_of_move(reel, u8(moves - 1), all_takes)
}

proof fn more_moves_take_more_rows(reel: Reel, fewer: Int, more: Int) {
  require 0 <= fewer <= more <= 255
  decreases more
  claim rows_of_moves(reel, fewer) <= rows_of_moves(reel, more)

  if fewer < more { more_moves_take_more_rows(reel, fewer, more - 1) }
}

proof fn more_takes_take_more_rows(reel: Reel, from: Int, to: Int, takes: Int) {
  require 0 <= from <= to <= reel.cels.size and 0 <= takes <= all_takes
  decreases to

  spec all = rows_of_cels(reel, from, to, all_takes)
  claim rows_of_cels(reel, from, to, takes) <= all
  claim if every index in from..to { takes_with(reel.cels[index]) <= takes } {
    rows_of_cels(reel, from, to, takes) == all
  }

  if from < to { more_takes_take_more_rows(reel, from, to - 1, takes) }
}

// A move has one more take than it has strikes.
proof fn counts_takes(set: MoveSet, reel: Reel, move: MoveId) {
  require reel.lays_out(set.moves) and move < set.moves.size

  spec all = rows_of_move(reel, move, all_takes)
  claim every takes in 0..=all_takes { rows_of_move(reel, move, takes) <= all } by {
    more_takes_take_more_rows(reel, reel.first_cels[move], reel.end_of(move), takes)
  }

  claim rows_of_move(reel, move, set.moves[move].strikes.size + 1) == all by {
    more_takes_take_more_rows(
      reel,
      reel.first_cels[move],
      reel.end_of(move),
      set.moves[move].strikes.size + 1,
    )
  }
}

pub spec fn Script.has_start(self, move: MoveId) -> Bool { move < @starts.size }

pub spec fn Script.has_room_for_stuns(self) -> Bool {
  every runs in @stuns { runs.first + 4 * runs.frames <= max_rows }
}

// The take that a fighter is on when its move has got this far.
pub spec fn Script.is_take_of(self, found: Take, progress: Progress) -> Bool {
  progress.move < @starts.size
    and if progress.spent == 0 {
      found == @starts[progress.move]
    } else {
      @strikes.get(@starts[progress.move].first_strike + progress.spent - 1) == found
    }
}

pub proof fn has_move_row(moves: MoveTable, found: Take, progress: Progress) {
  require not moves.script.rows.is_empty()
  require moves.reel.has(progress) and moves.script.is_take_of(found, progress)

  spec at = found.origin + progress.frame
  spec action = Action.performing(progress)
  claim 0 <= at <= found.last < moves.script.rows.size
  claim moves.script.rows[at] == move_row(moves.reel, progress)
  claim (at == found.last) == fight.is_free(moves, action)
  claim (if at < found.cancel_end { found.cancels_into } else { 0 })
    == fight.cancel_groups(moves, action)
  claim at >= found.cancel_end or found.cancels_into != 0

  prove moves.script.has_take(moves.set, moves.reel, progress.move, progress.spent)
}

pub proof fn has_take_after(moves: MoveTable, current: Take, progress: Progress) {
  require not moves.script.rows.is_empty() and progress.phase == :contact
  require moves.reel.has(progress) and moves.script.is_take_of(current, progress)
  claim progress.strike < 255 and moves.script.has_after(current, progress.strike)
  claim moves.script.is_take_of(moves.script.after(current, progress.strike), Progress {
    ..progress,
    spent: progress.strike + 1,
  })
}

pub spec fn Script.has_after(self, current: Take, strike: u8) -> Bool {
  current.first_strike + strike < @strikes.size
}

pub spec fn Script.has_stun(self, stun: Stun) -> Bool {
  stun.push < @stuns.size and stun.frames_left < @stuns[stun.push].frames
}

// Whether a stun's last row and its offset for a crouch are these.
pub spec fn Script.has_stun_at(self, stun: Stun, row: Int, crouch_offset: Int) -> Bool {
  if not @has_stun(stun) { return false }
  (runs, stance) = (@stuns[stun.push], if stun.is_blocking { Stance.standing } else { stun.stance })
  row == row_of_stun(runs, Stun { ..stun, stance, frames_left: 0 })
    and crouch_offset == if stun.is_blocking { runs.frames } else { 0 }
}

pub proof fn has_stun_row(moves: MoveTable, stun: Stun, row: Int, crouch_offset: Int) {
  require not moves.script.rows.is_empty() and moves.script.has_stun_at(stun, row, crouch_offset)

  spec at = row + stun.frames_left + if stun.stance == :crouching { crouch_offset } else { 0 }
  claim 0 <= at < moves.script.rows.size and moves.script.rows[at] == stun_row(stun)
}

// The row that shows an action, for a fighter whose stick is here.
pub spec fn row_of(moves: MoveTable, action: Action, input: Input) -> Row {
  require moves.allows(action)

  match action {
    :performing(progress) => move_row(moves.reel, progress)
    :stunned(stun) => stun_row(stun)
    :ready(_) | :guarding(_) => free_row(moves.set, input & 15)
  }
}

// Whether a row moves a fighter as the plain rules do, and reaches as far as its boxes.
pub spec fn Row.shows(
  self,
  moves: MoveTable,
  action: Action,
  direction: joystick.Direction,
) -> Bool {
  opaque

  @action == action
    and moves.allows(action)
    and @lets_retreat == (if fight.is_attacking(action) { 0 } else { 0xff })
    and (every opponent: Action {
      fight.travel(moves, action, direction, opponent)
        == @travel - if fight.is_attacking(opponent) { 0 } else { @retreat }
    })
    and (every box in contact.hurt_boxes(moves, action) { box.front - striking <= @reach })
    and if action is :performing(progress) and contact.is_live(progress) {
      every box in contact.hit_boxes(moves, action) { box.front + striking <= @reach }
    }
}

pub proof fn row_shows(moves: MoveTable, action: Action, input: Input) {
  require moves.allows(action) and row_of(moves, action, input).action == action
  claim row_of(moves, action, input).shows(moves, action, joystick.direction(input))
}
