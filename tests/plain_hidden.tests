// A slow and obvious version of the rule for hidden moves, which shares no code with the real one.

import ../joystick { Direction, Input, a, b, c, d }
import ../moves { Move, Step }

pub fn is_hidden(set: [Move], move: Int) -> Bool {
  ranking = List.filled_by(set.size, index => index).sorted_by(index => -Int(set[index].priority))
  above = ranking[..ranking.find(move) else panic("every move has a rank")]
  steps = set[move].gesture
  needed = last_buttons(steps)
  taken = Set.of(above.flat_map(other => buttons_taken(set[other].gesture, steps)))
  steps.any(step => allowed(step).is_empty())
    or above.any(other => is_ending_of(set[other].gesture, steps))
    or (not needed.is_empty() and taken.has_all(needed))
}

fn buttons_taken(outranking: [Step], steps: [Step]) -> List<Input> {
  var otherwise = copy outranking
  otherwise[otherwise.size - 1].buttons = steps[steps.size - 1].buttons
  own = last_buttons(outranking)
  if last_buttons(steps).has_all(own) and is_ending_of(otherwise, steps) { own.keys() } else { [] }
}

fn last_buttons(steps: [Step]) -> Set<Input> {
  Set.of([a, b, c, d].filter(button => steps[steps.size - 1].buttons & button != 0))
}

fn is_ending_of(outranking: [Step], steps: [Step]) -> Bool {
  last = outranking.last() else return true
  step = steps.last() else return false
  allowed(last).has_all(allowed(step))
    and (last.buttons, last.hold) == (step.buttons, step.hold)
    and (outranking.size == 1 or last.within == step.within)
    and is_ending_of(outranking[..outranking.size - 1], steps[..steps.size - 1])
}

fn allowed(step: Step) -> Set<Direction> {
  Set.of(Direction.all.filter(direction => step.directions & moves.any_of([direction]) != 0))
}
