// A two-player sparring machine. A Bout takes two move tables and then a pair of joystick inputs
// for each frame, and returns each frame's state. It uses only whole numbers, so the same inputs
// give the same bout everywhere.

pub module

import ./engine/contact
import ./engine/fight
import ./engine/frame as state
import ./engine/move_table
import ./engine/player { Player }
import ./joystick { Input }
import ./moves { Rect }

pub type MoveTable = move_table.MoveTable
pub type MoveId = move_table.MoveId
pub type Phase = move_table.Phase
pub type Side = state.Side
pub type Stage = state.Stage
pub type Frame = state.Frame
pub type Fighter = state.Fighter
pub type Stance = state.Stance
pub type Action = state.Action
pub type Progress = state.Progress
pub type Stun = state.Stun
pub type Impact = state.Impact
pub type ImpactKind = state.ImpactKind

// A copy of a Bout is a snapshot, which can be played on by itself.
pub type Bout { pub readonly frame: Frame, left: Player, right: Player }

pub fn Bout.new(left: MoveTable, right: MoveTable, stage: Stage) -> Bout {
  Bout { frame: Frame(stage), left: Player(left), right: Player(right) }
}

// Plays one frame. Left and right on both sticks are as on the screen.
pub fn Bout.step(edit self, left: Input, right: Input) -> Frame {
  claim never allocates

  // Each player's turn depends only on that player and its own stick, which is why a bout mirrors.
  spec before = old self
  spec was_frozen = before.frame.freeze_left > 0
  spec left_turn = before.left.after_playing(left, before.frame.left.action, was_frozen)
  spec right_turn =
    before.right.after_playing(joystick.mirror(right), before.frame.right.action, was_frozen)
  claim identical(@left, left_turn.0) and identical(@right, right_turn.0)
  claim result
    == fight.next_frame(before.frame, @left.moves, @right.moves, left_turn.1, right_turn.1)
  claim @frame == result

  is_frozen = @frame.freeze_left > 0
  left_intent = @left.play(left, @frame.left.action, is_frozen)
  right_intent = @right.play(joystick.mirror(right), @frame.right.action, is_frozen)
  @frame = fight.next_frame(@frame, @left.moves, @right.moves, left_intent, right_intent)
  @frame
}

// The histories' sizes, in frames.
pub data UnevenHistories { left: Size, right: Size }

UnevenHistories is Shown {
  fn text(self) -> Text {
    "the left history has {@left} frames, and the right one has {@right}"
  }
}

// Plays a frame for each pair of inputs, and returns them all.
pub fn Bout.play(edit self, left: [Input], right: [Input]) -> List<Frame> fails UnevenHistories {
  if left.size != right.size { fail UnevenHistories { left: left.size, right: right.size } }
  var frames = List<Frame>()
  frames.reserve(left.size)
  for at, input in left { frames.push(@step(input, right[at])) }
  frames
}

// A box on the stage, measured from the left wall and the floor.
pub data Area { left: Int, right: Int, bottom: Int, top: Int }

// Returns where a fighter can be hit on the current frame.
pub fn Bout.hurt_boxes(self, side: Side) -> List<Area> {
  @on_stage(side, contact.hurt_boxes(@moves(side), @frame.fighter(side).action))
}

// Returns the boxes of the strike that a fighter is showing, whether or not it has connected.
pub fn Bout.hit_boxes(self, side: Side) -> List<Area> {
  @on_stage(side, contact.hit_boxes(@moves(side), @frame.fighter(side).action))
}

pub fn Bout.moves(self, side: Side) -> read MoveTable {
  match side {
    :left => @left.moves
    :right => @right.moves
  }
}

fn Bout.on_stage(self, side: Side, boxes: [Rect]) -> List<Area> {
  x = @frame.x(side)
  boxes.map(rect => {
    (left, right) = match side {
      :left => (x + rect.back, x + rect.front)
      :right => (x - rect.front, x - rect.back)
    }

    Area { left, right, bottom: rect.bottom, top: rect.top }
  })
}

internal spec fn Bout.is_mirror_of(self, other: Bout) -> Bool {
  @frame == other.frame.mirrored()
    and identical(@left, other.right)
    and identical(@right, other.left)
}
