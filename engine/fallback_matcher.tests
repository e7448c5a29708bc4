import random
import ../joystick { a, b, down, left, right }
import ../moves { any_of }
import ../tests/fixtures { move_with }
import ../tests/plain_gestures

// Returns the frame and the move of each match.
fn matches(moves: [Move], history: [Input]) -> List<(Int, Int)> {
  patterns = Patterns(moves, _ => true)
  var recognizer = Recognizer(patterns), found = List<(Int, Int)>()
  for frame, input in history {
    completed = recognizer.feed(patterns, input) else continue
    for move in 0..256 {
      if completed.has(u8(move)) { found.push((frame, move)) }
    }
  }

  found
}

fn frames_matched(gesture: [Step], history: [Input]) -> List<Int> {
  matches([move_with(gesture)], history).map(((frame, _)) => frame)
}

test "a quarter circle has to be made in order and in time" {
  gesture = [
    Step { directions: any_of([:down]) },
    Step { directions: any_of([:down_forward]), within: 3 },
    Step { directions: any_of([:forward]), buttons: a, within: 3 },
  ]

  expect frames_matched(gesture, [down, down | right, right | a]) == [2]
  expect frames_matched(gesture, [down, 0, left, down | right, 0, right, right | a]) == [6]
  expect frames_matched(gesture, [down, 0, 0, 0, down | right, right | a]) == []
  expect frames_matched(gesture, [down, down | right, 0, 0, 0, right | a]) == []
  expect frames_matched(gesture, [down | right, down, right | a]) == []
}

test "a held button counts once, and two buttons count when the second goes down" {
  expect frames_matched([Step { buttons: a }], [a, a, a | b, 0, a]) == [0, 4]
  expect frames_matched([Step { buttons: a | b }], [a, a | b, a | b, b, 0, a | b]) == [1, 5]
}

test "a charge and its window can each cross several words" {
  gesture = [
    Step { directions: any_of([:back, :down_back]), hold: 255 },
    Step { directions: any_of([:forward]), within: 255 },
  ]

  (charge, pause) = (each(254, 255, 256), each(0, 1, 100, 254, 255))
  history = [down | left] + List.filled(charge - 1, left) + List.filled(pause, u8(0)) + [right]
  is_in_time = charge >= 255 and pause < 255
  expect frames_matched(gesture, history) == if is_in_time { [history.size - 1] } else { [] }
}

test "a fighter may have no moves" { expect matches([], [a, b]) == [] }

fn random_step(edit rng: random.Rng) -> Step {
  // One step in eight is long, so that holds and windows lie across the edges of words.
  longest = if rng.below(8) == 0 { 70 } else { 3 }
  Step {
    directions: u16(rng.below(512) | rng.below(512)),
    buttons: u8(rng.below(16) & rng.below(16) & rng.below(16)) << 4,
    hold: u8(rng.between(1, longest)),
    within: u8(rng.between(1, longest)),
  }
}

test "the matcher agrees with a plain search" (seed: u32) {
  var rng = random.new(seed), moves = List<Move>(), history = List<Input>()
  for _ in 0..12 {
    steps = rng.between(1, 4)
    moves.push(move_with(List.filled_by(steps, _ => random_step(edit rng))))
  }

  while history.size < 120 {
    frames = if rng.below(20) == 0 { 60 } else { rng.between(1, 3) }
    history.grow_by(frames, u8(rng.below(256)))
  }

  var expected = List<(Int, Int)>()
  for frame in 0..history.size {
    for index, move in moves {
      if plain_gestures.ends_at(move.gesture, history, frame, right) {
        expected.push((frame, index))
      }
    }
  }

  expect matches(moves, history) == expected
}
