import random
import ../joystick { a, down, left, right }
import ../moves { any_of }
import ../tests/fixtures { move_with }
import ../tests/plain_gestures

// Returns the moves whose gestures end on the history's last frame, in order of rank.
fn matches(moves: [Move], history: [Input]) -> List<Int> {
  table = Lookback(moves)
  inputs = (history.reversed() + List.filled(window, u8(0)))[..window].list()
  var found = List<Int>(), from = 0
  loop {
    rank = table.find(inputs, history.size, any_move, from, table.size(), proof_only(history))
    if rank == table.size() { return found }
    found.push(table.move(rank))
    from = rank + 1
  }
}

test "matches come in order of priority, and then of the table" {
  moves = List.filled_by(130, index => move_with([Step { buttons: a }], u8(index % 2)))
  expect matches(moves, [a])
    == List.filled_by(130, at => if at < 65 { 2 * at + 1 } else { 2 * at - 130 })
}

test "no step is made before the bout begins" {
  rest = Step { directions: any_of([:neutral]), hold: 3 }
  frames = each(0..5)
  history = List.filled(frames, u8(0)) + [a]
  expect matches([move_with([rest, Step { buttons: a }])], history).size == Int(frames >= 3)
}

test "a gesture that takes three rows is matched up to its last frame" {
  gesture = [
    Step { directions: any_of([:back]), hold: 5 },
    Step { directions: any_of([:down]), within: 58 },
    Step { directions: any_of([:forward]), within: 62 },
    Step { directions: any_of([:neutral]), buttons: a, within: 62 },
  ]

  (first, second, third) = (each(0, 57, 58), each(0, 61, 62), each(0, 61, 62))
  history = List.filled(5, left)
    + List.filled(first, u8(0))
    + [down]
    + List.filled(second, u8(0))
    + [right]
    + List.filled(third, u8(0))
    + [a]
  expect matches([move_with(gesture)], history).size
    == Int(first < 58 and second < 62 and third < 62)
}

fn random_step(edit rng: random.Rng, button_chance: F64) -> Step {
  Step {
    directions: u16(rng.below(512) & (rng.below(512) | rng.below(512))),
    buttons: if rng.chance(button_chance) { u8(rng.between(1, 3)) << 4 } else { 0 },
    hold: u8(if rng.chance(0.2) { rng.between(1, 30) } else { 1 }),
    within: u8(rng.between(1, if rng.chance(0.5) { 62 } else { 16 })),
  }
}

test "looking back agrees with a plain search" (seed: u32) {
  var rng = random.new(seed), moves = List<Move>(), history = List<Input>()
  while moves.size < 12 {
    steps =
      List.filled_by(rng.below(7), _ => random_step(edit rng, 0.2)) + [random_step(edit rng, 0.5)]
    if can_match(steps) { moves.push(move_with(steps)) }
  }

  while history.size < 250 {
    history.grow_by(rng.between(1, if rng.chance(0.2) { 35 } else { 5 }), u8(rng.below(16)))
    history.push(history[history.size - 1] | (u8(rng.below(4)) << 4))
    expected = List.filled_by(moves.size, index => index).filter(index => {
      plain_gestures.ends_at(moves[index].gesture, history, history.size - 1, right)
    })

    expect matches(moves, history) == expected
  }
}
