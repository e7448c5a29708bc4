// A bout played in the plainest way: on each frame both players listen, each picks its best move,
// and the rules in fight.stet do the rest. It's only for claims, which hold the real Bout to it.

import ../joystick { Input, mirror }
import ./fight { Intent }
import ./frame { Frame, Stage }
import ./move_table { MoveTable }
import ./plain_player { PlainPlayer }

pub spec data PlainBout {
  left_moves: MoveTable,
  right_moves: MoveTable,
  left: PlainPlayer,
  right: PlainPlayer,
  frame: Frame,
  // How many frames so far weren't frozen.
  clock: Int,
}

pub spec fn PlainBout.new(
  left_moves: MoveTable,
  right_moves: MoveTable,
  stage: Stage,
) -> PlainBout {
  PlainBout {
    left_moves,
    right_moves,
    left: PlainPlayer.new(left_moves),
    right: PlainPlayer.new(right_moves),
    frame: Frame(stage),
    clock: 0,
  }
}

pub spec fn PlainBout.is_possible(self) -> Bool {
  fight.is_possible(@frame, @left_moves, @right_moves)
}

// Plays one frame. Left and right on both sticks are as on the screen.
pub spec fn PlainBout.next(self, left: Input, right: Input) -> PlainBout {
  opaque

  require @is_possible()
  claim result.is_possible()

  @listen(left, right).act()
}

// Plays the first `frames` of two histories.
pub spec fn PlainBout.after(self, left: [Input], right: [Input], frames: Int) -> PlainBout {
  require @is_possible() and 0 <= frames <= min(left.size, right.size)
  decreases frames
  claim result.is_possible()

  if frames == 0 {
    self
  } else {
    @after(left, right, frames - 1).next(left[frames - 1], right[frames - 1])
  }
}

pub spec fn PlainBout.listen(self, left: Input, right: Input) -> PlainBout {
  PlainBout {
    ..self,
    left: @left.listen(@left_moves, left, @clock),
    right: @right.listen(@right_moves, mirror(right), @clock),
  }
}

// A freeze stops the fighters and the clock, and leaves the players' requests as they are.
pub spec fn PlainBout.act(self) -> PlainBout {
  opaque

  require @is_possible()
  claim result.is_possible()

  if @frame.freeze_left > 0 {
    return PlainBout {
      ..self,
      frame: fight.next_frame(@frame, @left_moves, @right_moves, Intent {}, Intent {}),
    }
  }

  left = @left.intent(@left_moves, @frame.left.action, @clock)
  right = @right.intent(@right_moves, @frame.right.action, @clock)
  PlainBout {
    ..self,
    left: @left.after(left.move),
    right: @right.after(right.move),
    frame: fight.next_frame(@frame, @left_moves, @right_moves, left, right),
    clock: @clock + 1,
  }
}

// Returns the same bout with the players on the other sides.
pub spec fn PlainBout.swapped(self) -> PlainBout {
  PlainBout {
    left_moves: @right_moves,
    right_moves: @left_moves,
    left: @right,
    right: @left,
    frame: @frame.mirrored(),
    clock: @clock,
  }
}

pub proof fn PlainBout.mirrors(self, left: Input, right: Input) {
  require @is_possible()
  claim identical(@swapped().next(mirror(right), mirror(left)), @next(left, right).swapped())

  // The left player's stick is mirrored twice on its way to the right side.
  prove mirror(mirror(left)) == left by bits

  @listen(left, right).acts_alike()
}

proof fn PlainBout.acts_alike(self) {
  require @is_possible()
  claim identical(@swapped().act(), @act().swapped())

  left = @left.intent(@left_moves, @frame.left.action, @clock)
  right = @right.intent(@right_moves, @frame.right.action, @clock)
  if @frame.freeze_left == 0 { rules_mirror(@frame, @left_moves, @right_moves, left, right) }
}

proof fn rules_mirror(frame: Frame, one: MoveTable, two: MoveTable, left: Intent, right: Intent) {
  require fight.is_possible(frame, one, two) and left.is_for(one) and right.is_for(two)
  claim fight.next_frame(frame.mirrored(), two, one, right, left)
    == fight.next_frame(frame, one, two, left, right).mirrored()
}
