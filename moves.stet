// What a designer writes: one fighter's moves. Every value of these types is a valid move set, and
// their limits are those of the packed format.
//
// Lengths are in any unit that the game likes, and times are in frames.

pub module

import ./joystick { Direction, Input }

// The packed format has one byte for each count.
pub const max_count = 255

pub type Many<T> = List<T> where it.size <= max_count
pub type OneOrMore<T> = List<T> where 1 <= it.size <= max_count
pub type Name = Text where it.size <= max_count
pub type Frames = u8 where it >= 1

pub data MoveSet {
  name: Name,
  // How far the fighter walks in a frame.
  walk_forward: u8,
  walk_back: u8,
  // How many frames a recognized gesture waits for the fighter to be able to act.
  buffer: u8,
  // Where the fighter can be hit while it isn't making a move.
  standing: Many<Rect>,
  crouching: Many<Rect>,
  moves: Many<Move>,
}

// A move plays each of its strikes and then its recovery. One with no strikes is a dash or a dodge.
pub data Move {
  name: Name,
  gesture: OneOrMore<Step>,
  // The highest priority wins when several gestures match. A tie goes to the earlier move.
  priority: u8 = 0,
  // Both are sets of bits, whose meaning is up to the designer. Once a strike has connected, the
  // rest of this move can be skipped for any move that's in one of the `cancels_into` groups.
  groups: u8 = 0,
  cancels_into: u8 = 0,
  strikes: Many<Strike> = [],
  recovery: OneOrMore<Pose>,
}

// One step of a gesture.
pub data Step {
  directions: Directions = any_direction,
  // On the step's last frame, all of these have to be held, and one of them just pressed.
  buttons: Buttons = 0,
  // How many frames in a row the stick has to point in one of the directions, as for a charge.
  hold: Frames = 1,
  // The step has to begin from 1 to this many frames after the one before it ended. A gesture's
  // first step can begin at any time.
  within: Frames = 8,
}

// A set of directions, where bit 0 is `Direction.down_back` and bit 8 is `Direction.up_forward`.
pub type Directions = u16 where it <= any_direction
pub type Buttons = Input where it & ~joystick.buttons == 0

pub const any_direction: u16 = 0x1ff

pub fn any_of(directions: [Direction]) -> Directions {
  var set: Directions = 0
  for direction in directions { set |= u16(1) << Int(direction) }
  set
}

pub data Strike { windup: Many<Pose>, contact: OneOrMore<ContactPose>, effect: Effect }

// What a strike does when it connects.
pub data Effect {
  height: Height = :mid,
  damage: u16,
  // How long both fighters stop on impact.
  freeze: u8,
  // How long the other fighter can't act, after the freeze.
  hit_stun: u8,
  block_stun: u8,
  // How far the other fighter slides back in each frame of that stun.
  push: u8 = 0,
}

// Which guards stop a strike: either one, only a crouching one, only a standing one, or neither.
pub type Height = mid | low | overhead | unblockable

pub data Pose {
  frames: Frames,
  // How far the fighter moves forward in each of those frames.
  travel: i8 = 0,
  // Where the fighter can be hit. With no boxes, it's invulnerable.
  hurt: Many<Rect>,
}

pub data ContactPose { pose: Pose, hit: Many<Rect> }

// A box, measured forward from the front of the fighter's body and up from the floor. So a body
// lies behind 0, and a fist whose `front` is 40 reaches a body that's less than 40 away. Boxes that
// only share an edge don't touch.
pub data Rect { back: i16, front: i16, bottom: i16, top: i16 } where back < front and bottom < top
