// Finds the strikes that connect on a frame, and applies what they do.

must only panic explicitly

import ../moves { Effect, Height, Rect, Strike }
import ./frame { Action, Fighter, Frame, Impact, ImpactKind, Progress, Stance, Stun }
import ./move_table { MoveTable }

// A strike that has connected, and hasn't been applied yet.
data Blow { impact: Impact, effect: Effect }

// Takes a frame on which the fighters have moved. Both blows are found before either is applied,
// since a fighter who had already been stunned would lose its own strike.
pub fn exchange_strikes(edit frame: Frame, left_table: MoveTable, right_table: MoveTable) {
  proved require frame.left.landed is none and frame.right.landed is none
  proved require left_table.allows(frame.left.action) and right_table.allows(frame.right.action)

  // Each strike counts whatever the other one does, and nothing else does any damage.
  claim has_counted(old frame, frame, left_table, right_table)
  claim has_counted((old frame).mirrored(), frame.mirrored(), right_table, left_table)
  claim is_settled(old frame, frame, left_table, right_table)
  claim is_settled((old frame).mirrored(), frame.mirrored(), right_table, left_table)

  // Fighters who are out of reach are left as they are.
  spec actions = ((old frame).left.action, (old frame).right.action)
  claim frame == old frame
    or may_land(left_table, actions.0, right_table, actions.1, frame.distance)
    or may_land(right_table, actions.1, left_table, actions.0, frame.distance)

  by_left =
    find_blow(left_table, frame.left.action, right_table, frame.right.action, frame.distance)
  by_right =
    find_blow(right_table, frame.right.action, left_table, frame.left.action, frame.distance)
  if by_left is none and by_right is none { return }

  settle(edit frame.left, dealt: by_left, taken: by_right)
  settle(edit frame.right, dealt: by_right, taken: by_left)
  frame.freeze_left = max(by_left?.effect.freeze else 0, by_right?.effect.freeze else 0)
}

// This is `exchange_strikes` in a form that claims can call.
pub fn exchanged(take frame: Frame, left_table: MoveTable, right_table: MoveTable) -> Frame {
  proved require frame.left.landed is none and frame.right.landed is none
  proved require left_table.allows(frame.left.action) and right_table.allows(frame.right.action)

  exchange_strikes(edit frame, left_table, right_table)
  frame
}

// Whether the left fighter's strike landed just if it should have, and did what the designer said.
// It reads the boxes and the effect from the move sets, and not from the reels' copies.
pub spec fn has_counted(
  before: Frame,
  after: Frame,
  moves: MoveTable,
  target_moves: MoveTable,
) -> Bool {
  require moves.allows(before.left.action) and target_moves.allows(before.right.action)

  had_no_effect = after.left.landed is none and after.right.damage == before.right.damage
  :performing(progress) = before.left.action else return had_no_effect
  if progress.phase != :contact or progress.strike < progress.spent { return had_no_effect }

  Strike { contact, effect, .. } = moves.set.moves[progress.move].strikes[progress.strike]
  is_touching = any hit in contact[moves.reel.cels[progress.cel].pose].hit {
    any hurt in designed_hurt_boxes(target_moves, before.right.action) {
      overlap(hit, hurt, before.distance)
    }
  }

  if not is_touching { return had_no_effect }

  is_blocked = is_guarding_against(before.right.action, effect.height)
  damage = if is_blocked { 0 } else { effect.damage }
  after.left.landed is some(impact)
    and (impact.move, impact.strike) == (progress.move, progress.strike)
    and (impact.kind == :blocked) == is_blocked
    and after.right.action is :stunned(stun)
    and stun.frames_left == (if is_blocked { effect.block_stun } else { effect.hit_stun })
    and (stun.is_blocking, stun.push) == (is_blocked, effect.push)
    and after.freeze_left >= effect.freeze
    and after.right.damage == min(before.right.damage + damage, Int.max_value())
}

// Whether the left fighter is as it was if no strike landed, and has otherwise struck or been
// struck.
pub spec fn is_settled(
  before: Frame,
  after: Frame,
  moves: MoveTable,
  other_moves: MoveTable,
) -> Bool {
  if after.left.landed is none and after.right.landed is none { return after == before }
  (after.left.room, after.distance, after.is_frozen)
      == (before.left.room, before.distance, before.is_frozen)
    and moves.allows(after.left.action)
    and follows_impact(before.left.action, after.left.action, other_moves)
}

// Whether a fighter has spent the strike that it had out, or is stunned by one of the other's.
pub spec fn follows_impact(was: Action, action: Action, other_moves: MoveTable) -> Bool {
  match action {
    :performing(progress) => was is :performing(before)
      and before.phase == :contact
      and progress.spent == before.strike + 1
      and progress == Progress { ..before, spent: progress.spent }
    :stunned(stun) => any move in other_moves.set.moves {
      any strike in move.strikes { can_cause(strike.effect, stun) }
    }
    :ready(_) | :guarding(_) => false
  }
}

spec fn can_cause(effect: Effect, stun: Stun) -> Bool {
  stun.push == effect.push
    and (stun.frames_left == effect.hit_stun or stun.frames_left == effect.block_stun)
}

// Whether a fighter has a strike out that reaches as far as the other's boxes.
pub spec fn may_land(
  moves: MoveTable,
  action: Action,
  target_moves: MoveTable,
  target: Action,
  distance: Int,
) -> Bool {
  opaque

  require moves.allows(action) and target_moves.allows(target)

  action is :performing(progress) and is_live(progress) and any hit in hit_boxes(moves, action) {
    any hurt in hurt_boxes(target_moves, target) { distance < hit.front + hurt.front }
  }
}

spec fn designed_hurt_boxes(moves: MoveTable, action: Action) -> [Rect] {
  require moves.allows(action)

  match action {
    :ready(:crouching) | :guarding(:crouching) | :stunned(Stun { stance: :crouching, .. }) =>
      moves.set.crouching
    :ready(_) | :guarding(_) | :stunned(_) => moves.set.standing
    :performing(progress) => {
      (move, pose) = (moves.set.moves[progress.move], moves.reel.cels[progress.cel].pose)
      match progress.phase {
        :windup => move.strikes[progress.strike].windup[pose].hurt
        :contact => move.strikes[progress.strike].contact[pose].pose.hurt
        :recovery => move.recovery[pose].hurt
      }
    }
  }
}

spec fn is_guarding_against(action: Action, height: Height) -> Bool {
  match action {
    :guarding(stance) | :stunned(Stun { is_blocking: true, stance, .. }) => height != :unblockable
      and height != if stance == :standing { :low } else { :overhead }
    else => false
  }
}

// Whether two boxes share some area, with the second one's owner facing the first one's.
spec fn overlap(hit: Rect, hurt: Rect, distance: Int) -> Bool {
  max(Int(hit.back), distance - hurt.front) < min(Int(hit.front), distance - hurt.back)
    and max(hit.bottom, hurt.bottom) < min(hit.top, hurt.top)
}

// Whether a move is showing a strike that hasn't connected yet.
pub fn is_live(progress: Progress) -> Bool {
  progress.phase == :contact and progress.strike >= progress.spent
}

pub fn hurt_boxes(moves: MoveTable, action: Action) -> [Rect] {
  proved require moves.allows(action)

  if action is :performing(progress) { return moves.reel.hurt_boxes(moves.reel.cels[progress.cel]) }
  if stance_of(action) == :crouching { moves.set.crouching } else { moves.set.standing }
}

pub fn hit_boxes(moves: MoveTable, action: Action) -> [Rect] {
  proved require moves.allows(action)

  if action is :performing(progress) {
    moves.reel.hit_boxes(moves.reel.cels[progress.cel])
  } else {
    []
  }
}

fn find_blow(
  moves: MoveTable,
  action: Action,
  target_moves: MoveTable,
  target: Action,
  distance: Int,
) -> Blow? {
  proved require moves.allows(action) and target_moves.allows(target)

  :performing(progress) = action else return none
  if not is_live(progress) { return none }
  if not any_touch(hit_boxes(moves, action), hurt_boxes(target_moves, target), distance) {
    return none
  }

  effect = moves.reel.cels[progress.cel].effect
  kind = kind_of_impact(target, effect.height)
  Blow { impact: Impact { move: progress.move, strike: progress.strike, kind }, effect }
}

fn any_touch(hits: [Rect], hurts: [Rect], distance: Int) -> Bool {
  // Counting the hurt boxes takes fewer unpredictable branches than stopping at the first.
  hits.any(hit => hurts.count(hurt => touches(hit, hurt, distance)) > 0)
}

// The boxes belong to fighters who face each other, so their reaches add up.
fn touches(hit: Rect, hurt: Rect, distance: Int) -> Bool {
  (Int(hit.back) + Int(hurt.back) < distance)
    & (distance < Int(hit.front) + Int(hurt.front))
    & (hit.bottom < hurt.top)
    & (hurt.bottom < hit.top)
}

fn kind_of_impact(target: Action, height: Height) -> ImpactKind {
  match target {
    :performing(_) => :counter_hit
    :guarding(stance) if stops(stance, height) => :blocked
    :stunned(stun) if stun.is_blocking and stops(stun.stance, height) => :blocked
    :ready(_) | :guarding(_) | :stunned(_) => :hit
  }
}

table stops(guard: Stance, height: Height) -> Bool {
  _          | :mid      => true
  :crouching | :low      => true
  :standing  | :overhead => true
  _          | _         => false
}

// A fighter who is knocked out of a move is left standing.
fn stance_of(action: Action) -> Stance {
  match action {
    :ready(stance) | :guarding(stance) => stance
    :stunned(stun) => stun.stance
    :performing(_) => :standing
  }
}

fn settle(edit fighter: Fighter, dealt: Blow?, taken: Blow?) {
  proved require if dealt is not none and fighter.action is :performing(progress) {
    progress.strike < 255
  }

  if dealt is some(blow) {
    fighter.landed = blow.impact
    if edit fighter.action is :performing(progress) { progress.spent = progress.strike + 1 }
  }

  if taken is some(Blow { impact, effect }) {
    is_blocking = impact.kind == :blocked
    frames_left = if is_blocking { effect.block_stun } else { effect.hit_stun }
    stance = stance_of(fighter.action)
    fighter.action = :stunned(Stun { is_blocking, stance, frames_left, push: effect.push })
    if not is_blocking {
      fighter.damage = fighter.damage.saturating_add(effect.damage)
    }
  }
}
