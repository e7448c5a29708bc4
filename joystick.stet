// One frame of a joystick is one byte, with a bit for each switch. A history is a byte per frame.

pub module

must not panic

pub type Input = u8

pub const up: Input = 1 << 0
pub const down: Input = 1 << 1
pub const left: Input = 1 << 2
pub const right: Input = 1 << 3
pub const a: Input = 1 << 4
pub const b: Input = 1 << 5
pub const c: Input = 1 << 6
pub const d: Input = 1 << 7

pub const buttons: Input = a | b | c | d

// Where the stick points, as its fighter sees it. The cases are in the order of a numeric keypad,
// from 1 to 9, which is how fighting games write them.
pub table Direction | is_down: Bool | is_back: Bool | is_forward: Bool {
  down_back         | true          | true          | false
  down              | true          | false         | false
  down_forward      | true          | false         | true
  back              | false         | true          | false
  neutral           | false         | false         | false
  forward           | false         | false         | true
  up_back           | false         | true          | false
  up                | false         | false         | false
  up_forward        | false         | false         | true
}

// Swaps left and right.
pub fn mirror(input: Input) -> Input {
  claim is_held(result, left) == is_held(input, right)
  claim is_held(result, right) == is_held(input, left)
  claim result & ~(left | right) == input & ~(left | right)

  (input & ~(left | right)) | ((input & left) << 1) | ((input & right) >> 1)
}

// Returns the direction for a fighter who faces right. Opposite switches cancel out, so that a
// controller that can close both favors neither side.
pub fn direction(input: Input) -> Direction {
  row = 1 + Int(is_held(input, up)) - Int(is_held(input, down))
  column = 1 + Int(is_held(input, right)) - Int(is_held(input, left))
  Direction.all[3 * row + column]
}

fn is_held(input: Input, switch: Input) -> Bool { input & switch != 0 }
