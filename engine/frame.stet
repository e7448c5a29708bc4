// The state of a bout on one frame.
//
// Each fighter is described from its own point of view, and its place is measured from its own
// wall. So the rules never ask which side a fighter is on, and can't favor one.

import ./move_table { MoveId, Phase }

pub type Side = left | right

// Where the fighters start: how far apart, and how far each is from the wall behind it.
pub data Stage { distance: u16, left_room: u16 = 1000, right_room: u16 = 1000 }

pub data Frame {
  left: Fighter,
  right: Fighter,
  // The gap between the fronts of the two bodies. The fighters never pass each other.
  distance: Int,
}

pub data Fighter {
  // How far the fighter is from the wall behind it.
  room: Int,
  action: Action = :ready(:standing),
}

pub type Stance = standing | crouching

pub type Action = ready(Stance) | guarding(Stance) | performing(Progress)

// How far a move has got.
pub data Progress {
  move: MoveId,
  // This counts from 0.
  frame: u32,
  phase: Phase,
  // The strike that's winding up or in contact. In the recovery, it's one past the last.
  strike: u8,
  // The pose's position among all those of the table.
  cel: u32,
}

// Returns the state before the first frame.
pub fn Frame.new(stage: Stage) -> Frame {
  Frame {
    left: Fighter { room: stage.left_room },
    right: Fighter { room: stage.right_room },
    distance: stage.distance,
  }
}

pub fn Frame.width(self) -> Int { @left.room + @distance + @right.room }

// Returns how far the front of a fighter's body is from the left wall.
pub fn Frame.x(self, side: Side) -> Int {
  match side {
    :left => @left.room
    :right => @left.room + @distance
  }
}

// Returns the frame as it would look in a mirror.
pub fn Frame.mirrored(self) -> Frame { Frame { ..self, left: @right, right: @left } }
