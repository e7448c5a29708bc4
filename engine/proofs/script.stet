// What it means for a script to be right, in the pieces that it's built in.

part of script

spec fn has_free_rows(rows: [Row], set: MoveSet) -> Bool {
  rows.size >= 16 and every stick in 0..16 { rows[stick] == free_row(set, u8(stick)) }
}

spec fn has_stun_rows(rows: [Row], stuns: [Stuns]) -> Bool {
  opaque

  every stun: Stun {
    if stun.push < stuns.size and stun.frames_left < stuns[stun.push].frames {
      at = row_of_stun(stuns[stun.push], stun)
      at < rows.size and rows[at] == stun_row(stun)
    }
  }
}

spec fn row_of_stun(runs: Stuns, stun: Stun) -> Int {
  runs.first
    + (if stun.is_blocking { 2 * runs.frames } else { 0 })
    + (if stun.stance == :crouching { runs.frames } else { 0 })
    + stun.frames_left
}

// Whether there are rows for both of the stuns that this effect can cause.
spec fn covers(stuns: [Stuns], effect: Effect) -> Bool {
  effect.push < stuns.size and max(effect.hit_stun, effect.block_stun) < stuns[effect.push].frames
}

spec fn covers_strikes(stuns: [Stuns], set: MoveSet) -> Bool {
  every move in set.moves {
    every strike in move.strikes { covers(stuns, strike.effect) }
  }
}

// Whether each move that has been added has all its takes.
spec fn Script.has_takes(self, set: MoveSet, reel: Reel) -> Bool {
  @starts.size <= set.moves.size and every move in 0..@starts.size {
    every spent in 0..=set.moves[move].strikes.size { @has_take(set, reel, move, spent) }
  }
}

spec fn Script.has_take(self, set: MoveSet, reel: Reel, move: Int, spent: Int) -> Bool {
  if not (0 <= move < min(@starts.size, set.moves.size) and spent >= 0) { return false }
  first_strike = @starts[move].first_strike
  if first_strike + spent > @strikes.size { return false }
  found = if spent == 0 { @starts[move] } else { @strikes[first_strike + spent - 1] }
  found.first_strike == first_strike
    and found.cancels_into == set.moves[move].cancels_into
    and found.plays(@rows, reel, move, spent)
}

// Whether a take has the row for each frame of a move, and says when it ends and can be canceled.
spec fn Take.plays(self, rows: [Row], reel: Reel, move: Int, spent: Int) -> Bool {
  opaque

  every progress: Progress {
    if reel.has(progress) and progress.move == move and progress.spent == spent {
      (at, cel) = (@origin + progress.frame, reel.cels[progress.cel])
      0 <= at <= @last < rows.size
        and rows[at] == move_row(reel, progress)
        and (at == @last) == (cel.ends_move and progress.frame + 1 == cel.end)
        and (at < @cancel_end) == can_cancel(cel, progress.spent, @cancels_into)
    }
  }
}

proof fn take_is_kept(kept: Take, rows: [Row], more: [Row], reel: Reel, move: Int, spent: Int) {
  about kept.plays(rows, reel, move, spent), rows.is_prefix_of(more)

  require rows.is_prefix_of(more) and kept.plays(rows, reel, move, spent)

  claim kept.plays(more, reel, move, spent)
}

proof fn stuns_are_kept(stuns: [Stuns], rows: [Row], more: [Row]) {
  about has_stun_rows(rows, stuns), rows.is_prefix_of(more)

  require rows.is_prefix_of(more) and has_stun_rows(rows, stuns)

  claim has_stun_rows(more, stuns)
}
