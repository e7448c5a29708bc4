// Random move sets and joysticks. Their numbers are small, so that strikes often connect, trade and
// get blocked, and walls are often reached.

import random { Rng }
import ../joystick { Input }
import ../moves {
  ContactPose, Effect, Height, Move, MoveSet, Pose, Rect, Step, Strike, any_direction,
}
import ../sparring { Stage }

pub fn move_set(edit rng: Rng) -> MoveSet {
  MoveSet {
    name: "Random",
    walk_forward: small(edit rng, 4),
    walk_back: small(edit rng, 2),
    buffer: small(edit rng, 5),
    standing: boxes(edit rng, reach: 0),
    crouching: boxes(edit rng, reach: 0),
    moves: List.filled_by(rng.between(1, 6), _ => move(edit rng)),
  }
}

pub fn stage(edit rng: Rng) -> Stage {
  Stage {
    distance: small(edit rng, 12),
    left_room: small(edit rng, 9),
    right_room: small(edit rng, 9),
  }
}

// Each switch flips now and then.
pub fn history(edit rng: Rng, frames: Size) -> List<Input> {
  var input: Input = 0
  List.filled_by(frames, _ => {
    if rng.chance(0.6) { input ^= u8(1) << rng.below(8) }
    input
  })
}

fn small(edit rng: Rng, largest: u8) -> u8 { u8(rng.between(0, largest)) }

fn move(edit rng: Rng) -> Move {
  Move {
    name: "",
    gesture: List.filled_by(rng.between(1, 2), _ => step(edit rng)),
    priority: small(edit rng, 2),
    groups: small(edit rng, 3),
    cancels_into: small(edit rng, 3),
    strikes: List.filled_by(rng.between(0, 3), _ => strike(edit rng)),
    recovery: List.filled_by(rng.between(1, 2), _ => pose(edit rng)),
  }
}

fn step(edit rng: Rng) -> Step {
  Step {
    directions: if rng.chance(0.5) { any_direction } else { u16(rng.below(512)) },
    buttons: if rng.chance(0.1) { 0 } else { joystick.a << rng.below(4) },
    hold: 1 + small(edit rng, 1),
    within: 1 + small(edit rng, 20),
  }
}

fn strike(edit rng: Rng) -> Strike {
  Strike {
    windup: List.filled_by(rng.between(0, 2), _ => pose(edit rng)),
    contact: List.filled_by(rng.between(1, 2), _ => {
      ContactPose { pose: pose(edit rng), hit: boxes(edit rng, reach: 12) }
    }),
    effect: Effect {
      height: Height.all[rng.below(4)],
      damage: small(edit rng, 99),
      freeze: small(edit rng, 5),
      hit_stun: small(edit rng, 8),
      block_stun: small(edit rng, 6),
      push: small(edit rng, 2),
    },
  }
}

fn pose(edit rng: Rng) -> Pose {
  Pose {
    frames: 1 + small(edit rng, 2),
    travel: i8(rng.between(-2, 3)),
    hurt: boxes(edit rng, reach: 3),
  }
}

fn boxes(edit rng: Rng, reach: Int) -> List<Rect> {
  count = if rng.chance(0.1) { 0 } else { rng.between(1, 2) }
  List.filled_by(count, _ => {
    (front, bottom) = (rng.between(0, reach), rng.between(0, 3))
    (back, top) = (front - rng.between(1, 10), bottom + rng.between(1, 5))
    Rect { back: i16(back), front: i16(front), bottom: i16(bottom), top: i16(top) }
  })
}
