// What it means to have made a gesture. These words are only for claims, which hold the matcher in
// lookback.stet to them.
//
// A history has an input for each frame so far, from the stick of a fighter who faces right.

import ../joystick { Input }
import ../moves { Step }

// Whether the steps were made in order and in time, with the last one ending on this frame.
pub spec fn ends_on(steps: [Step], history: [Input], frame: Int) -> Bool {
  last = steps.last() else return false
  is_made(last, history, frame) and leads_up(steps, steps.size - 1, history, frame - last.hold + 1)
}

// Whether the steps before `steps[next]` were made in time for it to begin on this frame. None is
// made before the bout begins.
pub spec fn leads_up(steps: [Step], next: Int, history: [Input], begin: Int) -> Bool {
  decreases next

  if not (0 < next < steps.size) { return begin >= 0 }
  step = steps[next - 1]
  any end in begin - steps[next].within..begin {
    is_made(step, history, end) and leads_up(steps, next - 1, history, end - step.hold + 1)
  }
}

pub spec fn is_made(step: Step, history: [Input], end: Int) -> Bool {
  (every frame in end - step.hold + 1..=end {
    points_in(input_on(history, frame), step.directions)
  }) and (step.buttons == 0 or is_pressed(step.buttons, history, end))
}

// Whether the buttons are all held on this frame, and weren't on the one before.
pub spec fn is_pressed(buttons: Input, history: [Input], frame: Int) -> Bool {
  input_on(history, frame) & buttons == buttons
    and input_on(history, frame - 1) & buttons != buttons
}

pub spec fn points_in(input: Input, directions: u16) -> Bool {
  (directions >> Int(joystick.direction(input))) & 1 == 1
}

// Nothing is held before the bout begins.
pub spec fn input_on(history: [Input], frame: Int) -> Input {
  if 0 <= frame < history.size { history[frame] } else { 0 }
}

// Whether these are the history's inputs, going back in time from the last of its first `played`.
pub spec fn looks_back(inputs: [Input], history: [Input], played: Int) -> Bool {
  every age in 0..inputs.size { inputs[age] == input_on(history, played - 1 - age) }
}

// A later input doesn't change whether a gesture was made.
pub proof fn past_is_fixed(steps: [Step], history: [Input], input: Input, frame: Int) {
  require frame < history.size
  claim ends_on(steps, history + [input], frame) == ends_on(steps, history, frame)

  if steps.last() is some(last) {
    earlier_steps_are_fixed(steps, steps.size - 1, history, input, frame - last.hold + 1)
  }
}

proof fn earlier_steps_are_fixed(
  steps: [Step],
  next: Int,
  history: [Input],
  input: Input,
  begin: Int,
) {
  require begin <= history.size
  decreases next
  claim leads_up(steps, next, history + [input], begin) == leads_up(steps, next, history, begin)

  if 0 < next < steps.size {
    step = steps[next - 1]
    prove every end in begin - steps[next].within..begin {
      is_made(step, history + [input], end) == is_made(step, history, end)
        and leads_up(steps, next - 1, history + [input], end - step.hold + 1)
          == leads_up(steps, next - 1, history, end - step.hold + 1)
    } by {
      earlier_steps_are_fixed(steps, next - 1, history, input, end - step.hold + 1)
    }
  }
}
