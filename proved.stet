// The rules that must always hold, stated of the Bout that a game runs. This file is only here for
// its proofs.

import ./engine/contact { has_counted }
import ./engine/fight
import ./engine/history { ends_on }
import ./engine/lookback { can_match }
import ./engine/plain_bout { PlainBout }
import ./engine/plain_player
import ./engine/requests { ranks_first }
import ./joystick { Input, mirror }
import ./sparring { Action, Bout, Frame, MoveTable, Side, Stage }

// Swapping the players and mirroring their inputs mirrors every frame of the bout.
pub fn swapped_bout_is_mirrored(
  one: MoveTable,
  two: MoveTable,
  stage: Stage,
  inputs: [(Input, Input)],
) -> Bool {
  claim result

  swapped_stage = Stage { ..stage, left_room: stage.right_room, right_room: stage.left_room }
  var bout = Bout(one, two, stage), swapped = Bout(two, one, swapped_stage)
  for (left, right) in inputs {
    invariant identical(swapped.plain(), bout.plain().swapped())

    proof bout.plain().mirrors(left, right)
    if swapped.step(mirror(right), mirror(left)) != bout.step(left, right).mirrored() {
      return false
    }
  }

  true
}

// The same for whole histories.
pub fn swapped_histories_are_mirrored(
  one: MoveTable,
  two: MoveTable,
  stage: Stage,
  inputs: [(Input, Input)],
) -> Bool {
  claim succeeds and result

  swapped_stage = Stage { ..stage, left_room: stage.right_room, right_room: stage.left_room }
  var bout = Bout(one, two, stage), swapped = Bout(two, one, swapped_stage)
  (lefts, rights) = (inputs.map(pair => pair.0), inputs.map(pair => pair.1))
  (new_lefts, new_rights) = (rights.map(input => mirror(input)), lefts.map(input => mirror(input)))
  prove every frames in 0..=inputs.size {
    identical(
      swapped.plain().after(new_lefts, new_rights, frames),
      bout.plain().after(lefts, rights, frames).swapped(),
    )
  } by {
    if frames > 0 {
      bout.plain().after(lefts, rights, frames - 1).mirrors(lefts[frames - 1], rights[frames - 1])
    }
  }

  swapped.play(new_lefts, new_rights) == bout.play(lefts, rights).map(frame => frame.mirrored())
}

// The laws below hold for either fighter, and call the one that they're about the left one.
spec fn seen_by(side: Side, bout: Bout) -> PlainBout {
  if side == :left { bout.plain() } else { bout.plain().swapped() }
}

// Returns that bout once both players have heard their next inputs.
spec fn heard_by(side: Side, bout: Bout, left: Input, right: Input) -> PlainBout {
  (own, other) = if side == :left { (left, right) } else { (mirror(right), mirror(left)) }
  seen_by(side, bout).listen(own, other)
}

fn step(edit bout: Bout, side: Side, left: Input, right: Input) -> Frame {
  spec heard = heard_by(side, old bout, left, right)
  claim heard.is_possible() and identical(seen_by(side, bout), heard.act())
  claim result == seen_by(side, bout).frame

  proof bout.plain().mirrors(left, right)
  frame = bout.step(left, right)
  if side == :left { frame } else { frame.mirrored() }
}

// A strike that connected, and how many moves its fighter had started by then.
pub spec data Landing { moves_started: Int, strike: Int }

// Plays on from any point in a bout, and lists the strikes that one fighter lands. None of a move's
// strikes is there twice.
pub fn strikes_landed(
  take bout: Bout,
  side: Side,
  inputs: [(Input, Input)],
) -> ProofOnly<List<Landing>> {
  claim every later in 0..result.size {
    every earlier in 0..later { result[earlier] != result[later] }
  }

  spec var landed = List<Landing>()
  spec var moves_started = 0
  for (left, right) in inputs {
    invariant every landing in landed {
      landing.moves_started < moves_started
        or (landing.moves_started == moves_started
          and is_spent(seen_by(side, bout).frame, landing.strike))
    }

    spec heard = heard_by(side, bout, left, right)
    frame = step(edit bout, side, left, right)
    proof spends_strikes(heard)
    spec moves_started += Int(may_start_any(heard))
    spec landed += if frame.left.landed is some(impact) {
      [Landing { moves_started, strike: impact.strike }]
    } else {
      []
    }
  }

  proof_only(landed)
}

spec fn is_spent(frame: Frame, strike: Int) -> Bool {
  if frame.left.action is :performing(progress) { strike < progress.spent }
}

proof fn spends_strikes(bout: PlainBout) {
  require bout.is_possible()

  spec after = bout.act().frame
  claim if after.left.landed is some(impact) {
    is_spent(after, impact.strike)
      and (may_start_any(bout) or not is_spent(bout.frame, impact.strike))
  }

  claim may_start_any(bout) or every strike: u8 {
    if is_spent(bout.frame, strike) { is_spent(after, strike) }
  }

  chooses_the_best(bout)
}

// On each frame that isn't frozen, both fighters move, and then each strike that touches lands and
// has its effect, whatever the other one does.
pub fn both_strikes_count(edit bout: Bout, left: Input, right: Input) -> Frame {
  spec heard = heard_by(:left, old bout, left, right)
  claim if heard.frame.freeze_left == 0 {
    has_counted(moved(heard), result, heard.left_moves, heard.right_moves)
      and has_counted(
        moved(heard).mirrored(),
        result.mirrored(),
        heard.right_moves,
        heard.left_moves,
      )
  }

  step(edit bout, :left, left, right)
}

spec fn moved(bout: PlainBout) -> Frame {
  require bout.is_possible()

  left = bout.left.intent(bout.left_moves, bout.frame.left.action, bout.clock)
  right = bout.right.intent(bout.right_moves, bout.frame.right.action, bout.clock)
  fight.move_fighters(bout.frame, bout.left_moves, bout.right_moves, left, right)
}

// The move that a bout starts is the highest ranked of those that are waiting and can start.
pub fn priority_decides(edit bout: Bout, side: Side, left: Input, right: Input) -> Frame {
  spec heard = heard_by(side, old bout, left, right)
  claim if result.left.action is :performing(progress)
      and progress.frame == 0
      and not result.is_frozen {
    is_best(heard, progress.move)
  }

  // If there is one, it does start, though it may be hit out of its first frame.
  claim if may_start_any(heard) {
    (result.left.action is :performing(progress) and progress.frame == 0 and not result.is_frozen)
      or result.right.landed?.kind == :counter_hit
  }

  spec before = heard
  frame = step(edit bout, side, left, right)
  proof chooses_the_best(before)
  frame
}

spec fn may_start(bout: PlainBout, move: Int) -> Bool {
  require bout.is_possible()

  bout.frame.freeze_left == 0
    and bout.left.is_waiting(move, bout.clock)
    and move < bout.left_moves.set.moves.size
    and fight.can_start(bout.left_moves, bout.frame.left.action, bout.left_moves.set.moves[move])
}

spec fn may_start_any(bout: PlainBout) -> Bool {
  require bout.is_possible()

  any move in 0..bout.left_moves.set.moves.size { may_start(bout, move) }
}

spec fn is_best(bout: PlainBout, move: Int) -> Bool {
  require bout.is_possible()

  may_start(bout, move) and every other in 0..bout.left_moves.set.moves.size {
    if may_start(bout, other) { ranks_first(bout.left_moves.set.moves, move, other) }
  }
}

proof fn chooses_the_best(bout: PlainBout) {
  require bout.is_possible()

  spec choice = bout.left.intent(bout.left_moves, bout.frame.left.action, bout.clock).move
  claim if bout.frame.freeze_left == 0 {
    may_start_any(bout) == (choice is not none) and if choice is some(move) { is_best(bout, move) }
  }

  plain_player.groups_are_right(bout.left_moves, bout.frame.left.action)
}

// A frozen frame drops no gesture and ages none, and one that's completed on it is kept too.
pub fn freeze_keeps_gestures(edit bout: Bout, side: Side, left: Input, right: Input) {
  spec before = seen_by(side, old bout)
  spec heard = heard_by(side, old bout, left, right)
  claim if before.frame.freeze_left > 0 {
    every move in 0..before.left_moves.set.moves.size {
      every frames in 0..=before.left_moves.set.buffer {
        if waits(before, move, frames) or waits(heard, move, frames) {
          waits(seen_by(side, bout), move, frames)
        }
      }
    }
  }

  _ = step(edit bout, side, left, right)
}

// Whether a move will still be waiting after this many more frames that aren't frozen.
spec fn waits(bout: PlainBout, move: Int, frames: Int) -> Bool {
  bout.left.is_waiting(move, bout.clock + frames)
}

// A gesture that's completed on a frame, frozen or not, waits for the length of the buffer. If the
// table has no gesture that's too long to look back for, nothing else makes a move wait.
pub proof fn gestures_are_heard(bout: Bout, side: Side, left: Input, right: Input) {
  spec before = seen_by(side, bout)
  spec heard = heard_by(side, bout, left, right)
  spec set = before.left_moves.set
  spec past = before.left.history
  claim heard.left.history == past + [if side == :left { left } else { mirror(right) }]
  claim every move in 0..set.moves.size {
    gesture = set.moves[move].gesture
    if can_match(gesture) and ends_on(gesture, heard.left.history, past.size) {
      waits(heard, move, set.buffer)
    }
  }

  claim if every move in set.moves { can_match(move.gesture) } {
    every move in 0..set.moves.size {
      gesture = set.moves[move].gesture
      every frames: Size {
        waits(heard, move, frames)
          == if ends_on(gesture, heard.left.history, past.size) {
            frames <= set.buffer
          } else {
            waits(before, move, frames)
          }
      }
    }
  }
}

// Plays two bouts on from the same point, until the victim of a hit can act. The fighter's stick is
// the same in both, and whatever the victim enters in each, so is every frame.
pub fn stunned_victim_is_helpless(bout: Bout, side: Side, inputs: [(Input, Input, Input)]) -> Bool {
  claim result

  var one = copy bout, two = copy bout
  for (own, victim_in_one, victim_in_two) in inputs {
    invariant differ_only_in_victim(seen_by(side, one), seen_by(side, two))

    victim = if side == :left { one.frame.right } else { one.frame.left }
    if not is_in_hit_stun(victim.action, one.frame.freeze_left) { break }
    (left_one, right_one) = if side == :left { (own, victim_in_one) } else { (victim_in_one, own) }
    (left_two, right_two) = if side == :left { (own, victim_in_two) } else { (victim_in_two, own) }
    proof acts_without_victim(
      heard_by(side, one, left_one, right_one),
      heard_by(side, two, left_two, right_two),
    )
    if step(edit one, side, left_one, right_one) != step(edit two, side, left_two, right_two) {
      return false
    }
  }

  true
}

// Whether a fighter has been hit, and can't act on the next frame.
fn is_in_hit_stun(action: Action, freeze_left: u8) -> Bool {
  action is :stunned(stun) and not stun.is_blocking and (stun.frames_left > 0 or freeze_left > 0)
}

spec fn differ_only_in_victim(one: PlainBout, two: PlainBout) -> Bool {
  identical(PlainBout { ..one, right: two.right }, two)
}

proof fn acts_without_victim(one: PlainBout, two: PlainBout) {
  require one.is_possible() and differ_only_in_victim(one, two)
  require is_in_hit_stun(one.frame.right.action, one.frame.freeze_left)
  claim differ_only_in_victim(one.act(), two.act())
}
