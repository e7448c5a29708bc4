// The rules that take a bout from one frame to the next. ring.stet and races.stet are faster ways
// to get the same results, and have to be changed along with these. A proof fails if the first
// differs, but only tests compare the second.
//
// A frame has stages, and both fighters finish each stage before either begins the next. Neither
// sees what the other did in the same stage, so it doesn't matter who is worked out first.

must only panic explicitly

import ../joystick { Direction }
import ../moves { Move }
import ./contact
import ./frame { Action, Fighter, Frame, Progress, Stance, Stun, max_width }
import ./move_table { MoveId, MoveTable }

// What a fighter wants to do on one frame. The move is ignored if the fighter can't start it.
pub data Intent { direction: Direction = :neutral, move: MoveId? = none }

pub spec fn Intent.is_for(self, moves: MoveTable) -> Bool {
  if @move is some(move) { move < moves.set.moves.size }
}

pub fn next_frame(
  frame: Frame,
  left_table: MoveTable,
  right_table: MoveTable,
  left_intent: Intent,
  right_intent: Intent,
) -> Frame {
  proved require is_possible(frame, left_table, right_table)
  proved require left_intent.is_for(left_table) and right_intent.is_for(right_table)
  claim never panics
  claim is_possible(result, left_table, right_table) and result.width() == frame.width()

  if frame.freeze_left > 0 { return frozen(frame) }
  moved = move_fighters(frame, left_table, right_table, left_intent, right_intent)
  contact.exchanged(moved, left_table, right_table)
}

// Whether both fighters are on the stage, and are doing what their tables allow.
pub spec fn is_possible(frame: Frame, left_table: MoveTable, right_table: MoveTable) -> Bool {
  left_table.allows(frame.left.action)
    and right_table.allows(frame.right.action)
    and min(min(frame.left.room, frame.right.room), frame.distance) >= 0
    and frame.left.room + frame.distance + frame.right.room <= max_width
}

fn frozen(frame: Frame) -> Frame {
  proved require frame.freeze_left > 0

  Frame {
    ..frame,
    left: Fighter { ..frame.left, landed: none },
    right: Fighter { ..frame.right, landed: none },
    is_frozen: true,
    freeze_left: frame.freeze_left - 1,
  }
}

pub fn move_fighters(
  frame: Frame,
  left_table: MoveTable,
  right_table: MoveTable,
  left_intent: Intent,
  right_intent: Intent,
) -> Frame {
  proved require is_possible(frame, left_table, right_table)
  proved require left_intent.is_for(left_table) and right_intent.is_for(right_table)

  left_action = next_action(left_table, frame.left.action, left_intent)
  right_action = next_action(right_table, frame.right.action, right_intent)

  width = frame.width()
  (left_room, right_room) = separate(
    frame.left.room + travel(left_table, left_action, left_intent.direction, right_action),
    frame.right.room + travel(right_table, right_action, right_intent.direction, left_action),
    width,
  )

  Frame {
    left: Fighter { room: left_room, action: left_action, damage: frame.left.damage },
    right: Fighter { room: right_room, action: right_action, damage: frame.right.damage },
    distance: width - left_room - right_room,
  }
}

// Whether a fighter who has just shown this action can do as it likes on the next frame that
// isn't frozen.
pub fn is_free(moves: MoveTable, action: Action) -> Bool {
  proved require moves.allows(action)

  match action {
    :ready(_) | :guarding(_) => true
    :stunned(stun) => stun.frames_left == 0
    :performing(progress) => {
      cel = moves.reel.cels[progress.cel]
      cel.ends_move and progress.frame + 1 == cel.end
    }
  }
}

// Returns the groups of moves that can cut this action short. A cancel is open from when a strike
// connects to the end of its contact frames, and so through the whole of its freeze.
pub fn cancel_groups(moves: MoveTable, action: Action) -> u8 {
  proved require moves.allows(action)

  :performing(progress) = action else return 0
  if progress.phase != :contact or contact.is_live(progress) { return 0 }
  moves.set.moves[progress.move].cancels_into
}

pub fn can_start(moves: MoveTable, action: Action, move: Move) -> Bool {
  proved require moves.allows(action)

  is_free(moves, action) or cancel_groups(moves, action) & move.groups != 0
}

pub fn next_action(moves: MoveTable, action: Action, intent: Intent) -> Action {
  proved require moves.allows(action) and intent.is_for(moves)
  claim moves.allows(result)

  if intent.move is some(move) and can_start(moves, action, moves.set.moves[move]) {
    return :performing(begin(moves, move))
  }

  is_busy = not is_free(moves, action)
  stance: Stance = if intent.direction.is_down { :crouching } else { :standing }
  match action {
    :performing(progress) if is_busy => :performing(advance(moves, progress))
    :stunned(stun) if is_busy => :stunned(wear_off(stun, stance))
    else => if intent.direction.is_back { :guarding(stance) } else { :ready(stance) }
  }
}

// A fighter who is blocking can switch between a high and a low guard.
fn wear_off(stun: Stun, wanted: Stance) -> Stun {
  proved require stun.frames_left > 0

  stance = if stun.is_blocking { wanted } else { stun.stance }
  Stun { ..stun, stance, frames_left: stun.frames_left - 1 }
}

fn begin(moves: MoveTable, move: MoveId) -> Progress {
  proved require move < moves.set.moves.size
  claim moves.reel.has(result) and (result.move, result.frame, result.spent) == (move, 0, 0)

  index = moves.reel.first_cels[move]
  cel = moves.reel.cels[index]
  Progress { move, frame: 0, phase: cel.phase, strike: cel.strike, cel: index }
}

fn advance(moves: MoveTable, progress: Progress) -> Progress {
  proved require moves.reel.has(progress) and not is_free(moves, :performing(progress))
  claim moves.reel.has(result)
  claim (result.move, result.frame, result.spent)
    == (progress.move, progress.frame + 1, progress.spent)

  frame = progress.frame + 1
  if frame < moves.reel.cels[progress.cel].end { return Progress { ..progress, frame } }
  cel = moves.reel.cels[progress.cel + 1]
  Progress { ..progress, frame, phase: cel.phase, strike: cel.strike, cel: progress.cel + 1 }
}

// Returns how far a fighter tries to move forward on this frame.
pub fn travel(moves: MoveTable, action: Action, direction: Direction, opponent: Action) -> Int {
  proved require moves.allows(action)

  match action {
    :ready(:standing) => if direction.is_forward { Int(moves.set.walk_forward) } else { 0 }

    // A fighter who guards against an attack stands its ground.
    :guarding(:standing) => if is_attacking(opponent) { 0 } else { -Int(moves.set.walk_back) }
    :ready(:crouching) | :guarding(:crouching) => 0
    :performing(progress) => moves.reel.cels[progress.cel].travel
    :stunned(stun) => -Int(stun.push)
  }
}

pub fn is_attacking(action: Action) -> Bool {
  action is :performing(progress) and progress.phase != :recovery
}

// Takes the room that each fighter wants, and returns what each gets. Walls stop them, and bodies
// that would overlap both give way by the same amount, unless one is against its wall.
pub fn separate(left_wanted: Int, right_wanted: Int, width: Int) -> (Int, Int) {
  require width >= 0
  proved require max(left_wanted, max(right_wanted, width)) < 1 << 32

  claim result.0 >= 0 and result.1 >= 0 and result.0 + result.1 <= width

  (left, right) = (max(left_wanted, 0), max(right_wanted, 0))

  // An odd overlap is rounded up for both, since the spare unit can't go to either.
  give = (max(left + right - width, 0) + 1) / 2
  ((left - give).clamp(0, width), (right - give).clamp(0, width))
}
