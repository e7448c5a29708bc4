// A two-player sparring machine. A Bout takes two move tables and then a pair of joystick inputs
// for each frame, and returns each frame's state. It uses only whole numbers, so the same inputs
// give the same bout everywhere.

pub module

import ./engine/contact
import ./engine/frame as state
import ./engine/move_table
import ./engine/plain_bout { PlainBout }
import ./engine/ring { Ring, Scripts }
import ./engine/timeline
import ./joystick { Input }
import ./moves { Rect }

pub type MoveTable = move_table.MoveTable
pub type MoveId = move_table.MoveId
pub type Phase = move_table.Phase
pub type Side = state.Side
pub type Stage = state.Stage
pub type Frame = state.Frame
pub type Fighter = state.Fighter
pub type Stance = state.Stance
pub type Action = state.Action
pub type Progress = state.Progress
pub type Stun = state.Stun
pub type Impact = state.Impact
pub type ImpactKind = state.ImpactKind

// A copy of a Bout is a snapshot, which can be played on by itself.
pub type Bout { pub readonly frame: Frame, scripts: Scripts, ring: Ring }
  claim @ring.is_sound(@scripts) and @frame == @ring.plain().frame

// The bout that this one stands for, which is played with none of its shortcuts.
internal spec fn Bout.plain(self) -> PlainBout { @ring.plain() }

pub fn Bout.new(left: MoveTable, right: MoveTable, stage: Stage) -> Bout {
  claim never panics
  claim identical(result.plain(), PlainBout.new(left, right, stage))

  Bout { frame: Frame(stage), scripts: Scripts(left, right), ring: Ring(left, right, stage) }
}

// Plays one frame. Left and right on both sticks are as on the screen.
pub inline fn Bout.step(edit self, left: Input, right: Input) -> Frame {
  claim never allocates
  claim never panics except [timeline.too_many_frames, "deep recursion"]
  claim terminates
  claim identical(@plain(), (old self).plain().next(left, right))
  claim result == @plain().frame and @frame == result

  _ = @ring.advance(left, right, @scripts, edit @frame)
  @frame
}

// The histories' sizes, in frames.
pub data UnevenHistories { left: Size, right: Size }

UnevenHistories is Shown {
  fn text(self) -> Text {
    "the left history has {@left} frames, and the right one has {@right}"
  }
}

// Plays a frame for each pair of inputs, and returns them all.
pub fn Bout.play(edit self, left: [Input], right: [Input]) -> List<Frame> fails UnevenHistories {
  spec start = (old self).plain()
  claim never panics except [timeline.too_many_frames, "deep recursion"]
  claim terminates
  claim fails == (left.size != right.size)
  claim identical(@plain(), if fails { start } else { start.after(left, right, left.size) })
  claim if succeeds {
    result.size == left.size
      and every at, frame in result { frame == start.after(left, right, at + 1).frame }
  }

  if left.size != right.size { fail UnevenHistories { left: left.size, right: right.size } }
  var frames = List<Frame>()
  frames.reserve_exact(left.size)
  for at, input in left {
    invariant identical(@ring.plain(), start.after(left, right, at))

    // @frame may be behind, but only in what the next frame writes again.
    invariant @ring.is_recent(@frame)

    // Each frame is finished in its place in the list, and @frame only catches up when it must.
    frames.push(@frame)
    if @ring.advance(input, right[at], @scripts, edit frames[at]) { @frame = frames[at] }
  }

  if frames.last() is some(last) { @frame = last }
  frames
}

// A box on the stage, measured from the left wall and the floor.
pub data Area { left: Int, right: Int, bottom: Int, top: Int }

// Returns where a fighter can be hit on the current frame.
pub fn Bout.hurt_boxes(self, side: Side) -> List<Area> {
  claim never panics

  @on_stage(side, contact.hurt_boxes(@moves(side), @frame.fighter(side).action))
}

// Returns the boxes of the strike that a fighter is showing, whether or not it has connected.
pub fn Bout.hit_boxes(self, side: Side) -> List<Area> {
  claim never panics

  @on_stage(side, contact.hit_boxes(@moves(side), @frame.fighter(side).action))
}

pub fn Bout.moves(self, side: Side) -> read MoveTable {
  match side {
    :left => @ring.left.player.moves
    :right => @ring.right.player.moves
  }
}

fn Bout.on_stage(self, side: Side, boxes: [Rect]) -> List<Area> {
  x = @frame.x(side)
  boxes.map(rect => {
    (left, right) = match side {
      :left => (x + rect.back, x + rect.front)
      :right => (x - rect.front, x - rect.back)
    }

    Area { left, right, bottom: rect.bottom, top: rect.top }
  })
}
