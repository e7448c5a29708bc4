import ../moves { any_of }
import ../tests/fixtures { move_set, move_with }

const down = Step { directions: any_of([:down]) }
const any_down = Step { directions: any_of([:down_back, :down, :down_forward]) }
const punch = Step { buttons: a }

fn hidden_in(moves: [Move]) -> List<Bool> { copy find_all(moves)[..moves.size] }

fn hides(outranking: [Step], gesture: [Step]) -> Bool {
  hidden_in([move_with(gesture), move_with(outranking, priority: 1)])[0]
}

fn are_taken(outranking: [Input], buttons: Input) -> Bool {
  others = outranking.map(pressed => move_with([Step { buttons: pressed }], priority: 1))
  hidden_in([move_with([Step { buttons }])] + others)[0]
}

test "a step with no directions hides its move, wherever it is" {
  var gesture: List<Step> = [down, down, punch]
  gesture[each(0..3)].directions = 0
  expect hidden_in([move_with(gesture, priority: 255)]) == [true]
}

test "the lower priority is hidden, or in a tie the later move" {
  expect hidden_in([move_with([punch]), move_with([punch], priority: 1)]) == [true, false]
  expect hidden_in([move_with([punch], priority: 1), move_with([punch], priority: 1)])
    == [false, true]
  expect hidden_in([move_with([punch]), move_with([down, punch], priority: 1)]) == [false, false]
  expect hidden_in([]) == []
}

test "only a gesture's last steps can be matched" {
  expect hides([punch], [down, punch]) and hides([down, punch], [any_down, down, punch])
  expect not hides([down], [down, punch]) and not hides([down, punch], [down, any_down, punch])
  expect not hides([Step {}, punch], [punch])
}

test "the outranking step has to allow the same directions or more" {
  expect hides([any_down, punch], [down, punch]) and not hides([down, punch], [any_down, punch])
}

test "a move is hidden if each of its last buttons is taken" {
  expect are_taken([a, b], a | b) and are_taken([a | b, c], a | b | c)
  expect are_taken([a | b, b | c, d], a | b | c | d)
  expect not are_taken([a, b], a | b | d) and not are_taken([a, 0], a | b)
}

test "a move takes no button if it needs one more" { expect not are_taken([a, b | c], a | b) }

test "a move takes no button if it's outranked, or its gesture doesn't otherwise match" {
  (kick, both) = (Step { buttons: b }, Step { buttons: a | b })
  other = each(
    move_with([kick]),
    move_with([Step { ..down, buttons: b }], priority: 1),
    move_with([Step { ..kick, hold: 2 }], priority: 1),
    move_with([punch, kick], priority: 1),
  )

  expect not hidden_in([move_with([both, both]), move_with([punch], priority: 1), other])[0]
  expect hidden_in([
    move_with([both, both]),
    move_with([punch], priority: 1),
    move_with([both, kick], priority: 1),
  ])[0]
}

test "for one move to hide another, the buttons and the hold have to be the same" {
  other = each(Step { buttons: a | b }, Step { buttons: 0 }, Step { buttons: a, hold: 2 })
  expect not hides([other], [punch]) and not hides([punch], [other])
}

test "for one move to hide another, all time limits but its first have to be the same" {
  (late_down, late_punch) = (Step { ..down, within: 9 }, Step { ..punch, within: 9 })
  expect not hides([down, late_punch], [down, punch])
  expect not hides([down, punch], [down, late_punch])
  expect hides([late_down, punch], [any_down, down, punch]) and hides([punch], [down, late_punch])
}

test "a cancel can't reach a move through the groups of those that hide it" {
  moves = MoveTable(move_set([
    Move { ..move_with([punch], priority: 2), groups: 1 },
    Move { ..move_with([punch], priority: 1), groups: 2 },
    Move { ..move_with([down, punch]), groups: 4 },
    Move { ..move_with([down], priority: 3), groups: 8 },
    Move { ..move_with([Step { directions: 0 }], priority: 9), groups: 16 },
  ]))

  expect List.filled_by(5, move => hiding_of(moves, u8(move)))
    == [:not_hidden, :taken_by([1]), :taken_by([3]), :not_hidden, :impossible]
}

test "a cancel only misses a move if it allows moves that take all of its buttons" {
  moves = MoveTable(move_set([
    Move { ..move_with([punch], priority: 1), groups: 1 | 4 },
    Move { ..move_with([Step { buttons: b }], priority: 1), groups: 2 | 4 },
    move_with([Step { buttons: a | b }]),
  ]))

  groups = u16(each(0..8))
  expect hiding_of(moves, 2).stops_cancel(groups) == (groups >= 3)
}
