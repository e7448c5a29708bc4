// Small moves for tests to build on.

import ../joystick { Input }
import ../moves { ContactPose, Effect, Move, MoveSet, Pose, Rect, Step, Strike }

pub const body = Rect { back: -30, front: 0, bottom: 0, top: 100 }
pub const ducked_body = Rect { back: -30, front: 0, bottom: 0, top: 60 }

pub fn pose(frames: u8, travel: i8 = 0) -> Pose { Pose { frames, travel, hurt: [body] } }

// It reaches a body, standing or crouching, that's less than `reach` away.
pub fn strike(windup: u8, contact: u8, reach: i16 = 40) -> Strike {
  Strike {
    windup: if windup == 0 { [] } else { [pose(windup)] },
    contact: [
      ContactPose {
        pose: pose(contact),
        hit: [Rect { back: 0, front: reach, bottom: 40, top: 50 }],
      },
    ],
    effect: Effect { damage: 10, freeze: 4, hit_stun: 9, block_stun: 6 },
  }
}

pub fn move(name: Str, button: Input, take strikes: List<Strike>, recovery: u8) -> Move {
  Move { name, gesture: [Step { buttons: button }], strikes, recovery: [pose(recovery)] }
}

pub fn move_set(take moves: List<Move>, buffer: u8 = 0) -> MoveSet {
  MoveSet {
    name: "Test",
    walk_forward: 4,
    walk_back: 3,
    buffer,
    standing: [body],
    crouching: [ducked_body],
    moves,
  }
}
