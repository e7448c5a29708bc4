import ../joystick { a, b }
import ../moves { Pose, any_of }
import ../tests/fixtures { move_set }

const down = Step { directions: any_of([:down]) }
const any_down = Step { directions: any_of([:down_back, :down, :down_forward]) }
const punch = Step { buttons: a }

fn ranked(priority: u8, gesture: [Step]) -> Move {
  Move { name: "", gesture, priority, recovery: [Pose { frames: 1, hurt: [] }] }
}

fn hidden_in(moves: [Move]) -> List<Bool> { copy find_all(moves)[..moves.size] }

fn hides(outranking: [Step], gesture: [Step]) -> Bool {
  hidden_in([ranked(0, gesture), ranked(1, outranking)])[0]
}

test "a step with no directions hides its move, wherever it is" {
  var gesture: List<Step> = [down, down, punch]
  gesture[each(0..3)].directions = 0
  expect hidden_in([ranked(255, gesture)]) == [true]
}

test "the lower priority is hidden, or in a tie the later move" {
  expect hidden_in([ranked(0, [punch]), ranked(1, [punch])]) == [true, false]
  expect hidden_in([ranked(1, [punch]), ranked(1, [punch])]) == [false, true]
  expect hidden_in([ranked(0, [punch]), ranked(1, [down, punch])]) == [false, false]
  expect hidden_in([]) == []
}

test "only a gesture's last steps can be matched" {
  expect hides([punch], [down, punch]) and hides([down, punch], [any_down, down, punch])
  expect not hides([down], [down, punch]) and not hides([down, punch], [down, any_down, punch])
  expect not hides([Step {}, punch], [punch])
}

test "the outranking step has to allow the same directions or more" {
  expect hides([any_down, punch], [down, punch]) and not hides([down, punch], [any_down, punch])
}

test "the buttons and the hold have to be the same" {
  other = each(Step { buttons: a | b }, Step { buttons: 0 }, Step { buttons: a, hold: 2 })
  expect not hides([other], [punch]) and not hides([punch], [other])
}

test "so do the time limits, apart from the outranking gesture's first" {
  (late_down, late_punch) = (Step { ..down, within: 9 }, Step { ..punch, within: 9 })
  expect not hides([down, late_punch], [down, punch])
  expect not hides([down, punch], [down, late_punch])
  expect hides([late_down, punch], [any_down, down, punch]) and hides([punch], [down, late_punch])
}

test "a cancel can't reach a move through the groups of those that hide it" {
  moves = MoveTable(move_set([
    Move { ..ranked(2, [punch]), groups: 1 },
    Move { ..ranked(1, [punch]), groups: 2 },
    Move { ..ranked(0, [down, punch]), groups: 4 },
    Move { ..ranked(3, [down]), groups: 8 },
    Move { ..ranked(9, [Step { directions: 0 }]), groups: 16 },
  ]))

  expect List.filled_by(5, move => hiding_groups(moves, u8(move))) == [0, 1, 3, 0, 255]
}
