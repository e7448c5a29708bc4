// Random move sets and joysticks. Most have small numbers, so that strikes often connect, trade and
// get blocked, and walls are often reached. The wide ones take each number from its whole range.

import random { Rng }
import ../joystick { Input }
import ../moves {
  ContactPose, Effect, Height, Move, MoveSet, Pose, Rect, Step, Strike, any_direction,
}
import ../sparring { Stage }

pub fn move_set(edit rng: Rng) -> MoveSet {
  MoveSet {
    name: "Random",
    walk_forward: small(edit rng, 4),
    walk_back: small(edit rng, 2),
    buffer: small(edit rng, 5),
    standing: boxes(edit rng, reach: 0),
    crouching: boxes(edit rng, reach: 0),
    moves: List.filled_by(rng.between(1, 6), _ => move(edit rng)),
  }
}

pub fn stage(edit rng: Rng) -> Stage {
  Stage {
    distance: small(edit rng, 12),
    left_room: small(edit rng, 9),
    right_room: small(edit rng, 9),
  }
}

// Returns some places in a table of this size, in any order and perhaps more than once.
pub fn choice(edit rng: Rng, moves: Size) -> List<Int> {
  List.filled_by(rng.between(1, moves), _ => rng.below(moves))
}

// Returns two fighters and a stage of about one size, which may be as large as the format allows.
pub fn wide_match(edit rng: Rng) -> (MoveSet, MoveSet, Stage) {
  size = [40, 400, 4000, 32767][rng.below(4)]
  (one, two) = (wide_set(edit rng, size), wide_set(edit rng, size))
  lengths = List.filled_by(3, _ => u16(up_to(edit rng, 2 * size + 1)))
  (one, two, Stage { distance: lengths[0], left_room: lengths[1], right_room: lengths[2] })
}

fn wide_set(edit rng: Rng, size: Int) -> MoveSet {
  var set = move_set(edit rng)
  (set.walk_forward, set.walk_back) = (any_byte(edit rng), any_byte(edit rng))
  (set.standing, set.crouching) = (wide_boxes(edit rng, size), wide_boxes(edit rng, size))
  set.buffer = any_byte(edit rng)
  for edit each_move in set.moves {
    each_move.priority = any_byte(edit rng)
    (each_move.groups, each_move.cancels_into) = (u8(1) << rng.below(8), u8(rng.below(256)))
    for edit each_pose in each_move.recovery { widen(edit rng, edit each_pose, size) }
    for edit each_strike in each_move.strikes {
      for edit each_pose in each_strike.windup { widen(edit rng, edit each_pose, size) }
      for edit contact in each_strike.contact {
        widen(edit rng, edit contact.pose, size)
        contact.hit = wide_boxes(edit rng, size)
      }

      // Long freezes and stuns are kept rare, or a bout would have room for little else.
      edit effect = each_strike.effect
      (effect.damage, effect.push) = (u16(up_to(edit rng, 65535)), any_byte(edit rng))
      if rng.chance(0.1) { effect.freeze = any_byte(edit rng) }
      if rng.chance(0.2) { effect.hit_stun = any_byte(edit rng) }
      if rng.chance(0.2) { effect.block_stun = any_byte(edit rng) }
    }
  }

  set
}

fn widen(edit rng: Rng, edit narrow: Pose, size: Int) {
  narrow.travel = i8(up_to(edit rng, 255) - 128)
  narrow.hurt = wide_boxes(edit rng, size)
  if rng.chance(0.02) { narrow.frames = max(any_byte(edit rng), 1) }
}

fn wide_boxes(edit rng: Rng, size: Int) -> List<Rect> {
  List.filled_by(rng.between(1, 3), _ => {
    (front, top) = (up_to(edit rng, size), up_to(edit rng, size))
    (back, bottom) = (front - 1 - up_to(edit rng, size + front), -1 - up_to(edit rng, size))
    Rect { back: i16(back), front: i16(front), bottom: i16(bottom), top: i16(top) }
  })
}

fn any_byte(edit rng: Rng) -> u8 { u8(up_to(edit rng, 255)) }

// Favors both ends of the range.
fn up_to(edit rng: Rng, largest: Int) -> Int {
  match rng.below(6) {
    0 => 0
    1 => largest
    else => rng.between(0, largest)
  }
}

// Each switch flips now and then.
pub fn history(edit rng: Rng, frames: Size) -> List<Input> {
  var input: Input = 0
  List.filled_by(frames, _ => {
    if rng.chance(0.6) { input ^= u8(1) << rng.below(8) }
    input
  })
}

fn small(edit rng: Rng, largest: u8) -> u8 { u8(rng.between(0, largest)) }

fn move(edit rng: Rng) -> Move {
  Move {
    name: "",
    gesture: List.filled_by(rng.between(1, 2), _ => step(edit rng)),
    priority: small(edit rng, 2),
    groups: small(edit rng, 3),
    cancels_into: small(edit rng, 3),
    strikes: List.filled_by(rng.between(0, 3), _ => strike(edit rng)),
    recovery: List.filled_by(rng.between(1, 2), _ => pose(edit rng)),
  }
}

fn step(edit rng: Rng) -> Step {
  Step {
    directions: if rng.chance(0.5) { any_direction } else { u16(rng.below(512)) },
    buttons: if rng.chance(0.1) { 0 } else { joystick.a << rng.below(4) },
    hold: 1 + small(edit rng, 1),
    within: 1 + small(edit rng, 20),
  }
}

fn strike(edit rng: Rng) -> Strike {
  Strike {
    windup: List.filled_by(rng.between(0, 2), _ => pose(edit rng)),
    contact: List.filled_by(rng.between(1, 2), _ => {
      ContactPose { pose: pose(edit rng), hit: boxes(edit rng, reach: 12) }
    }),
    effect: Effect {
      height: Height.all[rng.below(4)],
      damage: small(edit rng, 99),
      freeze: small(edit rng, 5),
      hit_stun: small(edit rng, 8),
      block_stun: small(edit rng, 6),
      push: small(edit rng, 2),
    },
  }
}

fn pose(edit rng: Rng) -> Pose {
  Pose {
    frames: 1 + small(edit rng, 2),
    travel: i8(rng.between(-2, 3)),
    hurt: boxes(edit rng, reach: 3),
  }
}

fn boxes(edit rng: Rng, reach: Int) -> List<Rect> {
  count = if rng.chance(0.1) { 0 } else { rng.between(1, 2) }
  List.filled_by(count, _ => {
    (front, bottom) = (rng.between(0, reach), rng.between(0, 3))
    (back, top) = (front - rng.between(1, 10), bottom + rng.between(1, 5))
    Rect { back: i16(back), front: i16(front), bottom: i16(bottom), top: i16(top) }
  })
}
