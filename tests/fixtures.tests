// Small moves, a stage and histories for tests to build on.

import ../joystick { Input, a, b }
import ../moves { ContactPose, Effect, Height, Move, MoveSet, Pose, Rect, Step, Strike }
import ../sparring { MoveTable, Stage }

pub const body = Rect { back: -30, front: 0, bottom: 0, top: 100 }
pub const ducked_body = Rect { back: -30, front: 0, bottom: 0, top: 60 }

pub fn pose(frames: u8, travel: i8 = 0) -> Pose { Pose { frames, travel, hurt: [body] } }

// It reaches a body, standing or crouching, that's less than `reach` away. It does 10 damage,
// freezes for 4 frames, and stuns for 9, or for 6 if it's blocked.
pub fn strike(windup: u8, contact: u8, reach: i16 = 40) -> Strike {
  Strike {
    windup: if windup == 0 { [] } else { [pose(windup)] },
    contact: [
      ContactPose {
        pose: pose(contact),
        hit: [Rect { back: 0, front: reach, bottom: 40, top: 50 }],
      },
    ],
    effect: Effect { damage: 10, freeze: 4, hit_stun: 9, block_stun: 6 },
  }
}

pub fn move(name: Str, button: Input, take strikes: List<Strike>, recovery: u8) -> Move {
  Move { name, gesture: [Step { buttons: button }], strikes, recovery: [pose(recovery)] }
}

pub fn move_set(take moves: List<Move>, buffer: u8 = 0) -> MoveSet {
  MoveSet {
    name: "Test",
    walk_forward: 4,
    walk_back: 3,
    buffer,
    standing: [body],
    crouching: [ducked_body],
    moves,
  }
}

// Its strike is out on frames 2 to 4, and on a hit its fighter is free 3 frames before the victim.
pub fn jab() -> Move { move("jab", a, [strike(2, 3)], 4) }

// A move that's nothing but its gesture and its priority.
pub fn move_with(gesture: [Step], priority: u8 = 0) -> Move {
  Move { name: "", gesture, priority, recovery: [Pose { frames: 1, hurt: [] }] }
}

// From 50 away, it reaches a leaning fighter's low guard on frame 2, and its standing body on 4.
pub fn slide(height: Height) -> Move {
  var sliding = move("slide", b, [strike(2, 4)], 7)
  sliding.strikes[0].contact[0].pose.travel = 5
  sliding.strikes[0].effect.height = height
  sliding
}

// Its crouch reaches further forward than it does standing.
pub fn leaning_fighter() -> MoveTable {
  var set = move_set([jab()])
  set.crouching[0].front = 10
  MoveTable(set)
}

// The walls are as far away as they can be, as in a survey.
pub fn in_the_open(distance: u16) -> Stage {
  Stage { distance, left_room: 65535, right_room: 65535 }
}

// Returns a history that holds one input, apart from the frames that are given others. A frame
// that's given several has them all at once.
pub fn holding(held: Input, frames: Size, others: [(Int, Input)] = []) -> List<Input> {
  var inputs = List.filled(frames, held)
  for (at, _) in others { inputs[at] = 0 }
  for (at, input) in others { inputs[at] |= input }
  inputs
}
