// Everything that a fighter can show, unrolled into a row for each frame, so that playing a move is
// just going on to the next row.
//
// A stun's rows are in the script of the fighter who caused it, which knows how far it pushes.
//
// A move's rows say which strikes are spent. So it has several *takes*: one from its start, and one
// from each strike's first contact frame, which a fighter switches to when that strike connects.

must only panic explicitly

part proofs/script

import ../joystick { Input }
import ../moves { Effect, Move, MoveSet, Rect, Strike }
import ./contact
import ./fight
import ./frame { Action, Progress, Stance, Stun }
import ./move_table { MoveId, MoveTable }
import ./reel { Cel, Reel }

// A fighter with more rows than this has no script, and plays by the plain rules.
const max_rows = 65_535

pub type RowNumber = u16

pub data Row {
  action: Action,
  travel: i16 = 0,
  // How far it walks back, unless the other fighter is attacking.
  retreat: u8 = 0,
  // It's 0 in a windup or a contact, and otherwise 0xff, as a mask for the other's `retreat`.
  lets_retreat: u8 = 0xff,
  // Two fighters can't touch unless the distance is less than the sum of their rows' reaches.
  reach: i32,
}

// A reach is the front of the furthest box that can still connect, plus this. With no such strike,
// it's the front of the furthest box that can be hit, less this. So two fighters who aren't
// striking are out of reach on any stage.
const striking: i32 = 1 << 20

pub data Take {
  // The row of the move's frame 0, even if the take begins later.
  origin: i32,
  last: RowNumber,
  // These groups can cancel it on the frame after it has shown a row before `cancel_end`.
  cancels_into: u8 = 0,
  cancel_end: RowNumber = 0,
  // Where the takes for the move's strikes begin.
  first_strike: u16 = 0,
}

// There are four runs of `frames` rows: standing and crouching in hit stun, and then in block stun.
// Each goes by how many frames are left.
type Stuns { first: RowNumber = 0, frames: RunLength = 0 }

type RunLength = u16 where it <= 256

// The first 16 rows are those of a free fighter, for each position of the stick.
pub type Script {
  pub readonly rows: List<Row> = [],
  // The takes from the start of each move, and from each of their strikes.
  starts: List<Take> = [],
  strikes: List<Take> = [],
  // For each push, where the stuns that its strikes cause begin.
  stuns: List<Stuns> = [],
}

// Returns a script with no rows if there would be too many.
pub fn Script.new(set: MoveSet, reel: Reel) -> Script {
  proved require reel.lays_out(set.moves)
  claim result.rows.is_empty() or result.unrolls(set, reel)

  var script = Script {}, rows = 16
  for move in 0..set.moves.size {
    invariant rows == 16 + rows_of_moves(reel, move) and rows <= 16 + (move << 48)

    rows += count_rows(reel, u8(move))
  }

  stuns = stuns_of(set)
  rows += stuns.sum(of_push => 4 * Int(of_push.frames))
  if rows > max_rows { return script }

  script.rows.reserve_exact(rows)
  for stick in 0..16 {
    invariant script.rows.size == stick
    invariant every done in 0..stick { script.rows[done] == free_row(set, u8(done)) }

    script.rows.push(free_row(set, u8(stick)))
  }

  for push, of_push in stuns {
    invariant script.rows.size == 16 + stuns[..push].sum(done => 4 * Int(done.frames))
    invariant every done in 0..push { script.stuns[done].frames == stuns[done].frames }

    script.add_stuns(u8(push), of_push.frames)
  }

  for move in 0..set.moves.size {
    invariant has_free_rows(script.rows, set) and has_stun_rows(script.rows, script.stuns)
    invariant script.rows.size
      == rows - rows_of_moves(reel, set.moves.size) + rows_of_moves(reel, move)

    proof more_moves_take_more_rows(reel, move + 1, set.moves.size)
    script.add_move(set, reel, u8(move))
  }

  script
}

// Whether the script has the row for all that this fighter can do, and for each stun that it can
// cause.
pub spec fn Script.unrolls(self, set: MoveSet, reel: Reel) -> Bool {
  @rows.size <= max_rows
    and has_free_rows(@rows, set)
    and has_stun_rows(@rows, @stuns)
    and @has_room_for_stuns()
    and covers_strikes(@stuns, set)
    and @starts.size == set.moves.size
    and @has_takes(set, reel)
}

pub fn Script.start(self, move: MoveId) -> Take {
  proved require @has_start(move)

  @starts[move]
}

// Returns the take that carries on from this one once a strike has connected.
pub fn Script.after(self, current: Take, strike: u8) -> Take {
  proved require @has_after(current, strike)

  @strikes[Int(current.first_strike) + strike]
}

// Returns the last row of a stun that one of this fighter's strikes has caused, and how much
// further on its crouching rows are, if the other fighter can switch to that.
pub fn Script.stun(self, stun: Stun) -> (RowNumber, u16) {
  proved require @has_stun(stun) and @has_room_for_stuns()
  claim @has_stun_at(stun, result.0, result.1)

  Stuns { first, frames } = @stuns[stun.push]
  run = if stun.is_blocking { 2 } else { Int(stun.stance) }
  (u16(first + run * frames), if stun.is_blocking { frames } else { 0 })
}

fn stuns_of(set: MoveSet) -> List<Stuns> {
  claim covers_strikes(result, set) and result.size <= 256

  var stuns = List<Stuns>()
  for move in set.moves {
    for Strike { effect, .. } in move.strikes {
      stuns.grow_to(Int(effect.push) + 1, Stuns {})
      edit frames = stuns[effect.push].frames
      frames = max(frames, u16(max(effect.hit_stun, effect.block_stun)) + 1)
    }
  }

  stuns
}

fn Script.add_stuns(edit self, push: u8, frames: RunLength) {
  proved require @stuns.size == push and has_stun_rows(@rows, @stuns)
  proved require @has_room_for_stuns() and @rows.size + 4 * frames <= max_rows
  claim @has_room_for_stuns() and @rows.size == old @rows.size + 4 * frames
  claim has_stun_rows(@rows, @stuns) and (old @rows).is_prefix_of(@rows)
  claim @stuns.size == push + 1 and @stuns[..push] == old @stuns and @stuns[push].frames == frames

  first = u16(@rows.size)
  @stuns.push(Stuns { first, frames })
  add_run(edit @rows, false, :standing, push, frames)
  add_run(edit @rows, false, :crouching, push, frames)
  add_run(edit @rows, true, :standing, push, frames)
  add_run(edit @rows, true, :crouching, push, frames)
}

fn add_run(edit rows: List<Row>, is_blocking: Bool, stance: Stance, push: u8, frames: RunLength) {
  claim rows.size == old rows.size + frames and (old rows).is_prefix_of(rows)
  claim every frames_left: u8 {
    if frames_left < frames {
      rows[old rows.size + frames_left] == stun_row(Stun { is_blocking, stance, frames_left, push })
    }
  }

  for left in 0..frames {
    rows.push(stun_row(Stun { is_blocking, stance, frames_left: u8(left), push }))
  }
}

// The stunned fighter's boxes aren't known here, so any strike may reach it.
pub fn stun_row(stun: Stun) -> Row {
  Row { action: :stunned(stun), travel: -i16(stun.push), reach: i32(i16.max_value()) - striking }
}

pub fn free_row(set: MoveSet, stick: Input) -> Row {
  direction = joystick.direction(stick)
  stance: Stance = if direction.is_down { :crouching } else { :standing }
  Row {
    action: if direction.is_back { :guarding(stance) } else { :ready(stance) },
    travel: if direction.is_forward and not direction.is_down { set.walk_forward } else { 0 },
    retreat: if direction.is_back and not direction.is_down { set.walk_back } else { 0 },
    reach: front(if direction.is_down { set.crouching } else { set.standing }) - striking,
  }
}

pub fn move_row(reel: Reel, progress: Progress) -> Row {
  proved require progress.cel < reel.cels.size

  cel = reel.cels[progress.cel]
  Row {
    action: :performing(progress),
    travel: cel.travel,
    lets_retreat: if cel.phase == :recovery { 0xff } else { 0 },
    reach: if contact.is_live(progress) {
      front(reel.hit_boxes(cel)) + striking
    } else {
      front(reel.hurt_boxes(cel)) - striking
    },
  }
}

// Returns how many of a move's takes have this pose. They're the first ones.
fn takes_with(cel: Cel) -> Int { Int(cel.strike) + 1 + Int(cel.phase == :contact) }

fn count_rows(reel: Reel, move: MoveId) -> Int {
  proved require move < reel.first_cels.size
  claim result == rows_of_move(reel, move, all_takes) and result < 1 << 48

  first = reel.first_cels[move]
  var rows = 0
  for index in first..reel.end_of(move) {
    invariant rows == rows_of_cels(reel, first, index, all_takes) and rows <= 256 * 255 * index

    cel = reel.cels[index]
    rows += takes_with(cel) * (cel.end - cel.start)
  }

  rows
}

fn Script.add_move(edit self, set: MoveSet, reel: Reel, move: MoveId) {
  proved require reel.lays_out(set.moves) and move < set.moves.size
  proved require @starts.size == move and @has_takes(set, reel)
  proved require @strikes.size <= 255 * move
    and @rows.size + rows_of_move(reel, move, all_takes) <= max_rows
  claim @starts.size == move + 1 and @has_takes(set, reel)
  claim @strikes.size <= 255 * (move + 1)
    and @rows.size == old @rows.size + rows_of_move(reel, move, all_takes)
  claim (old @rows).is_prefix_of(@rows)

  (first_strike, cancels_into) = (u16(@strikes.size), set.moves[move].cancels_into)
  proof counts_takes(set, reel, move)
  @starts.push(add_take(edit @rows, reel, move, 0, cancels_into, first_strike))
  for strike in 0..set.moves[move].strikes.size {
    invariant (old @rows).is_prefix_of(@rows) and (old @strikes).is_prefix_of(@strikes)
    invariant @strikes.size == first_strike + strike
    invariant @rows.size == old @rows.size + rows_of_move(reel, move, strike + 1)
    invariant every spent in 0..=strike { @has_take(set, reel, move, spent) }

    @strikes.push(add_take(edit @rows, reel, move, u8(strike + 1), cancels_into, first_strike))
  }
}

fn add_take(
  edit rows: List<Row>,
  reel: Reel,
  move: MoveId,
  spent: u8,
  cancels_into: u8,
  first_strike: u16,
) -> Take {
  proved require move < reel.first_cels.size
  proved require spent <= reel.cels[reel.end_of(move) - 1].strike
  spec added = rows_of_move(reel, move, spent + 1) - rows_of_move(reel, move, spent)
  proved require rows.size + added <= max_rows
  claim rows.size == old rows.size + added
  claim (old rows).is_prefix_of(rows) and result.plays(rows, reel, move, spent)
  claim result.cancels_into == cancels_into and result.first_strike == first_strike

  // The take skips the cels before the contact of its last spent strike.
  end = reel.end_of(move)
  var first = Int(reel.first_cels[move])
  while spent >= takes_with(reel.cels[first]) {
    invariant reel.first_cels[move] <= first < end and rows_of_take(reel, move, first, spent) == 0
    invariant every index in reel.first_cels[move]..first { spent >= takes_with(reel.cels[index]) }

    first += 1
  }

  origin = rows.size - reel.cels[first].start
  var cancel_end = 0
  for index in first..end {
    invariant (old rows).is_prefix_of(rows)
    invariant rows.size
      == origin + if index == end { reel.cels[end - 1].end } else { reel.cels[index].start }
    invariant rows.size == old rows.size + rows_of_take(reel, move, index, spent)
    invariant 0 <= cancel_end <= rows.size
    invariant if index < end and can_cancel(reel.cels[index], spent, cancels_into) {
      index == first or cancel_end == rows.size
    }

    invariant every progress: Progress {
      if reel.has(progress) and progress.spent == spent and first <= progress.cel < index {
        at = origin + progress.frame
        0 <= at < rows.size
          and rows[at] == move_row(reel, progress)
          and (at < cancel_end) == can_cancel(reel.cels[progress.cel], spent, cancels_into)
      }
    }

    cel = reel.cels[index]
    add_cel(edit rows, reel, u32(index), spent)
    if can_cancel(cel, spent, cancels_into) { cancel_end = rows.size }
  }

  Take {
    origin: i32(origin),
    last: u16(rows.size - 1),
    cancels_into,
    cancel_end: u16(cancel_end),
    first_strike,
  }
}

fn can_cancel(cel: Cel, spent: u8, cancels_into: u8) -> Bool {
  cel.phase == :contact and cel.strike < spent and cancels_into != 0
}

fn add_cel(edit rows: List<Row>, reel: Reel, index: u32, spent: u8) {
  proved require index < reel.cels.size
  claim (old rows).is_prefix_of(rows)
  claim rows.size == old rows.size + reel.cels[index].end - reel.cels[index].start
  claim every progress: Progress {
    if reel.has(progress) and progress.spent == spent and progress.cel == index {
      rows[old rows.size + progress.frame - reel.cels[index].start] == move_row(reel, progress)
    }
  }

  Cel { move, phase, strike, start, end, .. } = reel.cels[index]
  progress = Progress { move, frame: start, phase, strike, spent, cel: index }
  row = move_row(reel, progress)
  for frame in start..end {
    rows.push(Row { ..row, action: :performing(Progress { ..progress, frame }) })
  }
}

fn front(boxes: [Rect]) -> i32 {
  claim i16.min_value() <= result <= i16.max_value()
  claim every box in boxes { box.front <= result }

  var furthest = i16.min_value()
  for box in boxes { furthest = max(furthest, box.front) }
  furthest
}
