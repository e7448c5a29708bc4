// The state of a bout on one frame.
//
// Each fighter is described from its own point of view, and its place is measured from its own
// wall. So the rules never ask which side a fighter is on, and can't favor one.

import ./move_table { MoveId, Phase }

pub type Side = left | right

// Where the fighters start: how far apart, and how far each is from the wall behind it.
pub data Stage { distance: u16, left_room: u16 = 1000, right_room: u16 = 1000 }

// No stage is wider than this, from wall to wall.
pub const max_width = 3 * Int(u16.max_value())

pub data Frame {
  left: Fighter,
  right: Fighter,
  // The gap between the fronts of the two bodies. The fighters never pass each other.
  distance: Int,
  // Whether this frame is part of an impact freeze, and how many frozen frames follow it.
  is_frozen: Bool = false,
  freeze_left: u8 = 0,
}

pub data Fighter {
  // How far the fighter is from the wall behind it.
  room: Int,
  action: Action = :ready(:standing),
  // All the damage that it has taken. Sparring has no knockouts, so it stops at the largest Int.
  damage: Int = 0,
  // The fighter's own strike, if one connected on this frame.
  landed: Impact? = none,
}

pub type Stance = standing | crouching

pub type Action = ready(Stance) | guarding(Stance) | performing(Progress) | stunned(Stun)

// How far a move has got.
pub data Progress {
  move: MoveId,
  // This counts from 0.
  frame: u32,
  phase: Phase,
  // The strike that's winding up or in contact. In the recovery, it's one past the last.
  strike: u8,
  // Strikes before this one can't connect. It's one past the last strike that did.
  spent: u8 = 0,
  // The pose's position among all those of the table.
  cel: u32,
}

pub data Stun {
  // A fighter who blocked goes on guarding, and one who was hit can't.
  is_blocking: Bool,
  stance: Stance,
  // How many frames of stun follow this one, apart from frozen ones.
  frames_left: u8,
  push: u8,
}

pub data Impact { move: MoveId, strike: u8, kind: ImpactKind }

// A counter hit is one on a fighter who was making a move.
pub type ImpactKind = blocked | hit | counter_hit

// Returns the state before the first frame.
pub fn Frame.new(stage: Stage) -> Frame {
  Frame {
    left: Fighter { room: stage.left_room },
    right: Fighter { room: stage.right_room },
    distance: stage.distance,
  }
}

pub fn Frame.fighter(self, side: Side) -> Fighter {
  match side {
    :left => @left
    :right => @right
  }
}

pub fn Frame.width(self) -> Int { @left.room + @distance + @right.room }

// Returns how far the front of a fighter's body is from the left wall.
pub fn Frame.x(self, side: Side) -> Int {
  match side {
    :left => @left.room
    :right => @left.room + @distance
  }
}

// Returns the frame as it would look in a mirror.
pub fn Frame.mirrored(self) -> Frame {
  claim result.left == @right and result.right == @left
  claim result.x(:left) == @width() - @x(:right) and result.x(:right) == @width() - @x(:left)

  Frame { ..self, left: @right, right: @left }
}
