// A bout played in the plainest way: on each frame both players listen, each picks its best move,
// and the rules in fight.stet do the rest. It's only for claims, which hold the real Bout to it.

import ../joystick { Input }
import ./fight { Intent }
import ./frame { Frame, Stage }
import ./move_table { MoveTable }
import ./plain_player { PlainPlayer }

pub spec data PlainBout {
  left_moves: MoveTable,
  right_moves: MoveTable,
  left: PlainPlayer,
  right: PlainPlayer,
  frame: Frame,
  // How many frames so far weren't frozen.
  clock: Int,
}

pub spec fn PlainBout.new(
  left_moves: MoveTable,
  right_moves: MoveTable,
  stage: Stage,
) -> PlainBout {
  PlainBout {
    left_moves,
    right_moves,
    left: PlainPlayer.new(left_moves),
    right: PlainPlayer.new(right_moves),
    frame: Frame(stage),
    clock: 0,
  }
}

pub spec fn PlainBout.is_possible(self) -> Bool {
  fight.is_possible(@frame, @left_moves, @right_moves)
}

// Plays one frame. Left and right on both sticks are as on the screen.
pub spec fn PlainBout.next(self, left: Input, right: Input) -> PlainBout {
  require @is_possible()
  claim result.is_possible()

  @listen(left, right).act()
}

pub spec fn PlainBout.listen(self, left: Input, right: Input) -> PlainBout {
  PlainBout {
    ..self,
    left: @left.listen(@left_moves, left, @clock),
    right: @right.listen(@right_moves, joystick.mirror(right), @clock),
  }
}

// A freeze stops the fighters and the clock, and leaves the players' requests as they are.
pub spec fn PlainBout.act(self) -> PlainBout {
  opaque

  require @is_possible()
  claim result.is_possible()

  if @frame.freeze_left > 0 {
    return PlainBout {
      ..self,
      frame: fight.next_frame(@frame, @left_moves, @right_moves, Intent {}, Intent {}),
    }
  }

  left = @left.intent(@left_moves, @frame.left.action, @clock)
  right = @right.intent(@right_moves, @frame.right.action, @clock)
  PlainBout {
    ..self,
    left: @left.after(left.move),
    right: @right.after(right.move),
    frame: fight.next_frame(@frame, @left_moves, @right_moves, left, right),
    clock: @clock + 1,
  }
}
