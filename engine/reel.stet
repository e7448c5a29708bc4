// The poses of all of a fighter's moves, end to end, and their boxes. A pose in a reel is a *cel*.

must only panic explicitly

import ../moves { Effect, Many, Move, Pose, Rect }
import ./frame { Progress }
import ./move_table { MoveId, Phase }

internal type Reel {
  internal readonly cels: List<Cel>,
  internal readonly first_cels: List<u32>,
  boxes: List<Rect>,
  // The furthest that any move travels, adding forward and back.
  internal readonly most_travel: Int,
  // The most hurt boxes or hit boxes that any pose has.
  internal readonly most_boxes: u8,
}
  claim is_in_order(@cels, @first_cels, @boxes.size)
  claim 0 <= @most_travel < 1 << 42
  claim @cels.last()?.ends_move != false

internal data Cel {
  move: MoveId,
  phase: Phase,
  // The strike that this pose belongs to. In the recovery, it's one past the last.
  strike: u8,
  // The pose's position in its windup, contact or recovery.
  pose: u8,
  // The frames of the move at which it begins, and at which the next pose takes over.
  start: u32,
  end: u32,
  ends_move: Bool,
  travel: i8,
  // Its hurt boxes come first, and then its hit boxes.
  first_box: Size,
  hurts: u8,
  hits: u8,
  // What the strike does, or in the recovery, nothing.
  effect: Effect,
}

internal fn Reel.new(moves: Many<Move>) -> Reel {
  claim result.lays_out(moves)

  var draft = Draft {}
  for move in 0..moves.size { draft.add(moves, u8(move)) }

  Draft { cels, first_cels, boxes } = take draft
  var reel = Reel {
    most_travel: most_travel(cels),
    most_boxes: cels.map(cel => max(cel.hurts, cel.hits)).max() else 0,
    cels,
    first_cels,
    boxes,
  }

  reel.cels.shrink_to_fit()
  reel.boxes.shrink_to_fit()
  reel
}

// Whether each cel has the time, travel, boxes and effect that the designer gave its pose.
internal spec fn Reel.lays_out(self, moves: [Move]) -> Bool {
  @first_cels.size == moves.size and every cel in @cels { is_copy(cel, @boxes, moves) }
}

spec fn is_copy(cel: Cel, boxes: [Rect], moves: [Move]) -> Bool {
  if cel.move >= moves.size { return false }
  move = moves[cel.move]
  if cel.phase == :recovery {
    return cel.strike == move.strikes.size
      and cel.pose < move.recovery.size
      and has_pose(cel, boxes, move.recovery[cel.pose], [])
  }

  if cel.strike >= move.strikes.size { return false }
  strike = move.strikes[cel.strike]
  if cel.effect != strike.effect { return false }
  if cel.phase == :windup {
    cel.pose < strike.windup.size and has_pose(cel, boxes, strike.windup[cel.pose], [])
  } else {
    cel.pose < strike.contact.size
      and has_pose(cel, boxes, strike.contact[cel.pose].pose, strike.contact[cel.pose].hit)
  }
}

spec fn has_pose(cel: Cel, boxes: [Rect], pose: Pose, hit: [Rect]) -> Bool {
  first_hit = cel.first_box + cel.hurts
  cel.end == cel.start + pose.frames
    and cel.travel == pose.travel
    and first_hit + cel.hits <= boxes.size
    and boxes[cel.first_box..first_hit] == pose.hurt
    and boxes[first_hit..first_hit + cel.hits] == hit
}

// Whether a move can get this far. Only a strike that has come into contact can be spent.
internal spec fn Reel.has(self, progress: Progress) -> Bool {
  if progress.cel >= @cels.size { return false }
  cel = @cels[progress.cel]
  (progress.move, progress.phase, progress.strike) == (cel.move, cel.phase, cel.strike)
    and cel.start <= progress.frame < cel.end
    and progress.spent <= cel.strike + Int(cel.phase == :contact)
}

internal fn Reel.cels_of(self, move: MoveId) -> [Cel] {
  proved require move < @first_cels.size
  claim result.size > 0 and result[0].start == 0 and result[result.size - 1].end == @frames_of(move)
  claim every index in 1..result.size { result[index].start == result[index - 1].end }
  claim every cel in result { cel.start < cel.end <= @frames_of(move) and @has_boxes(cel) }

  @cels[@first_cels[move]..@end_of(move)]
}

internal spec fn Reel.frames_of(self, move: MoveId) -> Int {
  require move < @first_cels.size

  @cels[@end_of(move) - 1].end
}

// Returns the position after a move's last cel.
internal fn Reel.end_of(self, move: MoveId) -> Size {
  claim if move < @first_cels.size {
    @first_cels[move] < result <= @cels.size and every index, cel in @cels {
      (cel.move == move) == (@first_cels[move] <= index < result)
        and (cel.move == move and cel.ends_move) == (index == result - 1)
    }
  }

  if move < @first_cels.size - 1 { @first_cels[Int(move) + 1] } else { @cels.size }
}

internal inline fn Reel.hurt_boxes(self, cel: Cel) -> [Rect] {
  proved require @has_boxes(cel)

  @boxes[cel.first_box..][..cel.hurts]
}

internal inline fn Reel.hit_boxes(self, cel: Cel) -> [Rect] {
  proved require @has_boxes(cel)

  @boxes[cel.first_box + cel.hurts..][..cel.hits]
}

internal spec fn Reel.has_boxes(self, cel: Cel) -> Bool {
  cel.first_box + cel.hurts + cel.hits <= @boxes.size
}

// A number that rises through a move's poses, with room for the most that each phase can have.
spec fn place(phase: Phase, strike: Int, pose: Int) -> Int {
  510 * strike + (if phase == :contact { 255 } else { 0 }) + pose
}

const places = 1 << 17

spec fn Cel.place(self) -> Int { place(@phase, @strike, @pose) }

// Whether the cels go move by move, and each takes over from the one before.
spec fn is_in_order(cels: [Cel], first_cels: [u32], boxes: Int) -> Bool {
  first_cels.size == (if cels.last() is some(last) { last.move + 1 } else { 0 })
    and (every move, first in first_cels {
      first < cels.size
        and cels[first].move == move
        and cels[first].start == 0
        and (first == 0 or cels[first - 1].ends_move)
    })
    and (every index, cel in cels { is_in_bounds(cel, index, boxes) })
    and (every index in 1..cels.size { follows(cels[index - 1], cels[index]) })
    and every later in 0..cels.size {
      every earlier in 0..later { is_before(cels[earlier], cels[later]) }
    }
}

spec fn is_in_bounds(cel: Cel, index: Int, boxes: Int) -> Bool {
  cel.start < cel.end <= cel.start + 255
    and cel.pose < 255
    and cel.end <= 255 * (cel.place() + 1)
    and index <= places * cel.move + cel.place()
    and cel.first_box + cel.hurts + cel.hits <= boxes
    and (if cel.phase == :recovery {
      cel.hits == 0
    } else {
      cel.strike < 255 and not cel.ends_move
    })
}

spec fn follows(one: Cel, next: Cel) -> Bool {
  if one.ends_move {
    next.move == one.move + 1 and next.start == 0
  } else {
    next.move == one.move and next.start == one.end
  }
}

spec fn is_before(one: Cel, other: Cel) -> Bool {
  one.move < other.move
    or (one.move == other.move
      and not one.ends_move
      and one.end <= other.start
      and one.place() < other.place())
}

fn most_travel(cels: [Cel]) -> Int {
  proved require every cel in cels { cel.start < cel.end <= cel.start + 255 }
  claim 0 <= result <= 128 * 255 * cels.size

  var most = 0, travel = 0
  for index, cel in cels {
    invariant 0 <= travel <= most <= 128 * 255 * index

    if cel.start == 0 { travel = 0 }
    travel += Int(cel.travel).abs() * (cel.end - cel.start)
    most = max(most, travel)
  }

  most
}

// A reel as it's being laid out.
data Draft { cels: List<Cel> = [], first_cels: List<u32> = [], boxes: List<Rect> = [] }

spec fn Draft.is_sound(self, moves: [Move]) -> Bool {
  opaque

  is_in_order(@cels, @first_cels, @boxes.size)
    and every cel in @cels { is_copy(cel, @boxes, moves) }
}

spec fn Draft.has_finished(self, moves: Int) -> Bool {
  last = @cels.last() else return moves == 0
  last.ends_move and last.move + 1 == moves
}

// Whether the next cel can be at this place in this move.
spec fn Draft.is_ready_for(self, move: Int, next_place: Int) -> Bool {
  @has_finished(move)
    or (@cels.last() is some(last)
      and not last.ends_move
      and last.move == move
      and last.place() < next_place)
}

fn Draft.add(edit self, moves: Many<Move>, id: MoveId) {
  proved require id < moves.size and @is_sound(moves) and @has_finished(id)
  claim @is_sound(moves) and @has_finished(id + 1)

  move = moves[id]
  for index, strike in move.strikes {
    for pose in 0..strike.windup.size { @add_cel(moves, id, :windup, u8(index), u8(pose)) }

    for pose in 0..strike.contact.size { @add_cel(moves, id, :contact, u8(index), u8(pose)) }
  }

  for pose in 0..move.recovery.size {
    invariant if pose == move.recovery.size {
      @has_finished(id + 1)
    } else {
      @is_ready_for(id, place(:recovery, move.strikes.size, pose))
    }

    @add_cel(moves, id, :recovery, u8(move.strikes.size), u8(pose))
  }
}

fn Draft.add_cel(edit self, moves: Many<Move>, id: MoveId, phase: Phase, strike: u8, index: u8) {
  proved require id < moves.size and has_place(moves[id], phase, strike, index)
  proved require @is_sound(moves) and @is_ready_for(id, place(phase, strike, index))
  claim @is_sound(moves)
  claim @cels.last() is some(last)
    and (last.move, last.phase, last.strike, last.pose) == (id, phase, strike, index)
    and last.ends_move == (phase == :recovery and index + 1 == moves[id].recovery.size)

  move = moves[id]
  (pose, hit) = pose_at(move, phase, strike, index)
  start: u32 = if @cels.last() is some(last) and not last.ends_move { last.end } else { 0 }
  cel = Cel {
    move: id,
    phase,
    strike,
    pose: index,
    start,
    end: start + pose.frames,
    ends_move: phase == :recovery and index + 1 == move.recovery.size,
    travel: pose.travel,
    first_box: @boxes.size,
    hurts: u8(pose.hurt.size),
    hits: u8(hit.size),
    effect: if phase == :recovery { no_effect } else { move.strikes[strike].effect },
  }

  if start == 0 { @first_cels.push(u32(@cels.size)) }
  @cels.push(cel)
  @boxes.extend(pose.hurt)
  @boxes.extend(hit)
}

const no_effect = Effect { damage: 0, freeze: 0, hit_stun: 0, block_stun: 0 }

spec fn has_place(move: Move, phase: Phase, strike: Int, index: Int) -> Bool {
  match phase {
    :windup => 0 <= strike < move.strikes.size and index < move.strikes[strike].windup.size
    :contact => 0 <= strike < move.strikes.size and index < move.strikes[strike].contact.size
    :recovery => strike == move.strikes.size and index < move.recovery.size
  }
}

// Returns a pose and its hit boxes.
fn pose_at(move: Move, phase: Phase, strike: u8, index: u8) -> (read Pose, [Rect]) {
  proved require has_place(move, phase, strike, index)

  match phase {
    :windup => (move.strikes[strike].windup[index], [])
    :contact => (move.strikes[strike].contact[index].pose, move.strikes[strike].contact[index].hit)
    :recovery => (move.recovery[index], [])
  }
}
