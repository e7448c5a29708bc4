// Proves that a move is only taken for hidden if a player really can't get it.

part of hidden

// No inputs make a hidden move's gesture without making one that outranks it on the same frame.
pub proof fn is_always_outranked(moves: MoveTable, move: MoveId, history: [Input], frame: Int) {
  require is_hidden(moves, move)

  spec set = moves.set.moves
  claim move < set.size
    and if ends_on(set[move].gesture, history, frame) {
      any other in 0..set.size {
        other != move
          and ranks_first(set, other, move)
          and ends_on(set[other].gesture, history, frame)
      }
    }

  spec gesture = set[move].gesture
  spec begin = frame - gesture[gesture.size - 1].hold + 1
  if ends_on(gesture, history, frame) {
    made_steps_have_directions(gesture, gesture.size - 1, history, begin)
    made_step_has_directions(gesture[gesture.size - 1], history, frame)
    (buttons, before) = (last_buttons(gesture), input_on(history, frame - 1))
    press = last_down(buttons, before)
    prove last_presses(gesture).has(press)
    prove is_taken(set, move, press)
    prove every other in 0..set.size {
      if takes(set, other, move, press) { ends_on(set[other].gesture, history, frame) }
    } by {
      if takes(set, other, move, press) {
        completes_fewer_too(buttons, last_buttons(set[other].gesture), before)
        leads_up_too(set[other].gesture, gesture, set[other].gesture.size - 1, history, begin)
      }
    }
  }
}

// Returns one of the buttons that wasn't held on the frame before, if there's one.
spec fn last_down(buttons: Input, before: Input) -> Input {
  each_button.first_where(button => buttons & ~before & button != 0) else no_button
}

// The button that completes a press also completes any part of that press which has it.
proof fn completes_fewer_too(buttons: Buttons, fewer: Buttons, before: Input) {
  claim if before & buttons != buttons and are_among(last_down(buttons, before), fewer) {
    before & fewer != fewer
  }
}

proof fn made_steps_have_directions(steps: [Step], next: Int, history: [Input], begin: Int) {
  require 0 <= next < steps.size
  decreases next
  claim if leads_up(steps, next, history, begin) {
    begin >= 0 and every index in 0..next { steps[index].directions != 0 }
  }

  if next > 0 {
    step = steps[next - 1]
    prove every end in begin - steps[next].within..begin {
      if is_made(step, history, end) and leads_up(steps, next - 1, history, end - step.hold + 1) {
        begin >= 0 and every index in 0..next { steps[index].directions != 0 }
      }
    } by {
      made_steps_have_directions(steps, next - 1, history, end - step.hold + 1)
    }
  }
}

proof fn made_step_has_directions(step: Step, history: [Input], end: Int) {
  claim if is_made(step, history, end) { step.directions != 0 }
}

proof fn leads_up_too(
  outranking: [Step],
  gesture: [Step],
  next: Int,
  history: [Input],
  begin: Int,
) {
  require 0 <= next < outranking.size <= gesture.size <= 255 and matches_end(outranking, gesture)
  decreases next

  spec at = gesture.size - outranking.size + next
  claim if leads_up(gesture, at, history, begin) { leads_up(outranking, next, history, begin) }

  made_steps_have_directions(gesture, at, history, begin)
  if next > 0 {
    (wide, step) = (outranking[next - 1], gesture[at - 1])
    prove every end in begin - gesture[at].within..begin {
      if is_made(step, history, end) and leads_up(gesture, at - 1, history, end - step.hold + 1) {
        is_made(wide, history, end) and leads_up(outranking, next - 1, history, end - wide.hold + 1)
      }
    } by {
      leads_up_too(outranking, gesture, next - 1, history, end - step.hold + 1)
    }
  }
}
