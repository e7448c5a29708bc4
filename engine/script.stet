// Everything that a fighter can show, unrolled into a row for each frame, so that playing a move is
// just going on to the next row.
//
// A stun's rows are in the script of the fighter who caused it, which knows how far it pushes.
//
// A move's rows say which strikes are spent. So it has several *takes*: one from its start, and one
// from each strike's first contact frame, which a fighter switches to when that strike connects.

import ../joystick
import ../moves { MoveSet, Rect, Strike }
import ./contact
import ./frame { Action, Progress, Stance, Stun }
import ./move_table { MoveId }
import ./reel { Cel, Reel }

// A fighter with more rows than this has no script, and plays by the plain rules.
const max_rows = 65_536

pub type RowNumber = u16

pub data Row {
  action: Action,
  travel: i16 = 0,
  // How far it walks back, unless the other fighter is attacking.
  retreat: u8 = 0,
  // It's 0 in a windup or a contact, and otherwise 0xff, as a mask for the other's `retreat`.
  lets_retreat: u8 = 0xff,
  // Two fighters can't touch unless the distance is less than the sum of their rows' reaches.
  reach: i32,
}

// A reach is the front of the furthest box that can still connect, plus this. With no such strike,
// it's the front of the furthest box that can be hit, less this. So two fighters who aren't
// striking are out of reach on any stage.
const striking: i32 = 1 << 20

pub data Take {
  // The row of the move's frame 0, even if the take begins later.
  origin: i32,
  last: RowNumber,
  // These groups can cancel it on the frame after it has shown a row before `cancel_end`.
  cancels_into: u8 = 0,
  cancel_end: RowNumber = 0,
  // Where the takes for the move's strikes begin.
  first_strike: u16 = 0,
}

// There are four runs of `frames` rows: standing and crouching in hit stun, and then in block stun.
// Each goes by how many frames are left.
type Stuns { first: RowNumber = 0, frames: u16 = 0 }

// The first 16 rows are those of a free fighter, for each position of the stick.
pub type Script {
  pub readonly rows: List<Row> = [],
  // The takes from the start of each move, and from each of their strikes.
  starts: List<Take> = [],
  strikes: List<Take> = [],
  // For each push, where the stuns that its strikes cause begin.
  stuns: List<Stuns> = [],
}

// Returns a script with no rows if there would be too many.
pub fn Script.new(set: MoveSet, reel: Reel) -> Script {
  var script = Script {}, rows = 16
  for move in 0..set.moves.size { rows += count_rows(reel.cels_of(u8(move))) }
  stuns = stuns_of(set)
  rows += stuns.sum(of_push => 4 * Int(of_push.frames))
  if rows > max_rows { return script }

  script.rows.reserve_exact(rows)
  for stick in 0..16 {
    script.rows.push(free_row(set, joystick.direction(u8(stick))))
  }

  for push, of_push in stuns { script.add_stuns(u8(push), of_push.frames) }
  for index, move in set.moves {
    first_strike = u16(script.strikes.size)
    for spent in 0..=move.strikes.size {
      added = Take {
        ..script.add_take(reel, u8(index), u8(spent), move.cancels_into),
        first_strike,
      }

      if spent == 0 { script.starts.push(added) } else { script.strikes.push(added) }
    }
  }

  script
}

pub fn Script.start(self, move: MoveId) -> Take { @starts[move] }

// Returns the take that carries on from this one once a strike has connected.
pub fn Script.after(self, current: Take, strike: u8) -> Take {
  @strikes[Int(current.first_strike) + strike]
}

// Returns the last row of a stun that one of this fighter's strikes has caused, and how much
// further on its crouching rows are, if the other fighter can switch to that.
pub fn Script.stun(self, stun: Stun) -> (RowNumber, u16) {
  Stuns { first, frames } = @stuns[stun.push]
  run = if stun.is_blocking { 2 } else { Int(stun.stance) }
  (u16(first + run * frames), if stun.is_blocking { frames } else { 0 })
}

fn stuns_of(set: MoveSet) -> List<Stuns> {
  var stuns = List<Stuns>()
  for move in set.moves {
    for Strike { effect, .. } in move.strikes {
      stuns.grow_to(Int(effect.push) + 1, Stuns {})
      edit frames = stuns[effect.push].frames
      frames = max(frames, u16(max(effect.hit_stun, effect.block_stun)) + 1)
    }
  }

  stuns
}

fn Script.add_stuns(edit self, push: u8, frames: u16) {
  @stuns.push(Stuns { first: u16(@rows.size), frames })
  for is_blocking in [false, true] {
    for stance in Stance.all {
      for left in 0..frames {
        // The stunned fighter's boxes aren't known here, so any strike may reach it.
        @rows.push(Row {
          action: :stunned(Stun { is_blocking, stance, frames_left: u8(left), push }),
          travel: -i16(push),
          reach: i32(i16.max_value()) - striking,
        })
      }
    }
  }
}

fn free_row(set: MoveSet, direction: joystick.Direction) -> Row {
  stance: Stance = if direction.is_down { :crouching } else { :standing }
  Row {
    action: if direction.is_back { :guarding(stance) } else { :ready(stance) },
    travel: if direction.is_forward and not direction.is_down { set.walk_forward } else { 0 },
    retreat: if direction.is_back and not direction.is_down { set.walk_back } else { 0 },
    reach: front(if direction.is_down { set.crouching } else { set.standing }) - striking,
  }
}

// Returns how many of a move's takes have this pose. They're the first ones.
fn takes_with(cel: Cel) -> Int { Int(cel.strike) + 1 + Int(cel.phase == :contact) }

fn count_rows(cels: [Cel]) -> Int {
  var rows = 0, start = 0
  for cel in cels {
    rows += takes_with(cel) * (cel.end - start)
    start = cel.end
  }

  rows
}

fn Script.add_take(edit self, reel: Reel, move: MoveId, spent: u8, cancels_into: u8) -> Take {
  var start: u32 = 0, cancel_end = 0
  for index, cel in reel.cels_of(move) {
    if spent < takes_with(cel) {
      progress = Progress {
        move,
        frame: 0,
        phase: cel.phase,
        strike: cel.strike,
        spent,
        cel: reel.first_cels[move] + u32(index),
      }

      is_live = contact.is_live(progress)
      row = Row {
        action: :performing(progress),
        travel: cel.travel,
        lets_retreat: if cel.phase == :recovery { 0xff } else { 0 },
        reach: if is_live {
          front(reel.hit_boxes(cel)) + striking
        } else {
          front(reel.hurt_boxes(cel)) - striking
        },
      }

      for frame in start..cel.end {
        @rows.push(Row { ..row, action: :performing(Progress { ..progress, frame }) })
      }

      if cel.phase == :contact and not is_live and cancels_into != 0 { cancel_end = @rows.size }
    }

    start = cel.end
  }

  Take {
    origin: i32(@rows.size - start),
    last: u16(@rows.size - 1),
    cancels_into,
    cancel_end: u16(cancel_end),
  }
}

fn front(boxes: [Rect]) -> i32 {
  var furthest = i16.min_value()
  for box in boxes { furthest = max(furthest, box.front) }
  furthest
}
