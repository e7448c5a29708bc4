// A slow and obvious gesture matcher, which searches backward through the whole history.

import ../joystick { Input }
import ../moves { Step }

// Returns the keypad number of the stick's direction, for a fighter who faces the given switch.
pub fn keypad(input: Input, forward: Input) -> Int {
  back = if forward == joystick.right { joystick.left } else { joystick.right }
  var number = 5
  if input & joystick.up != 0 { number += 3 }
  if input & joystick.down != 0 { number -= 3 }
  if input & forward != 0 { number += 1 }
  if input & back != 0 { number -= 1 }
  number
}

// Whether the steps were made in order and in time, with the last one ending on the frame `end`.
pub fn ends_at(steps: [Step], history: [Input], end: Int, forward: Input) -> Bool {
  var ends = Set.of([end])
  for step in reverse steps {
    var earlier_ends = Set<Int>()
    for frame in ends {
      if not is_made(step, history, frame, forward) { continue }
      start = frame - step.hold + 1
      for gap in 1..=Int(step.within) { earlier_ends.add(start - gap) }
    }

    ends = earlier_ends
  }

  not ends.is_empty()
}

fn is_made(step: Step, history: [Input], end: Int, forward: Input) -> Bool {
  start = end - step.hold + 1
  if start < 0 { return false }
  for input in history[start..end + 1] {
    if (step.directions >> (keypad(input, forward) - 1)) & 1 == 0 { return false }
  }

  if step.buttons == 0 { return true }
  before = if end == 0 { u8(0) } else { history[end - 1] }
  history[end] & step.buttons == step.buttons and before & step.buttons != step.buttons
}
