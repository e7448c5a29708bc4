// Matches all of a fighter's gestures at once, by the Shift-And method with bounded gaps.
//
// The gestures lie end to end in one long row of bits. A bit is set if the latest input fits its
// gesture up to that point, so a frame shifts the row by one and masks it with the bits that accept
// the new input. A step has a bit for each frame of its hold. The last of those, and `within - 1`
// more that accept anything, are the *window* in which the next step may begin:
//
//   down, then A within 3      down  any  any  carry  A
//                              \___window___/
//
// Adding a window's mask to its bits overflows exactly when one of them is set. So one addition
// tests all the windows, and leaves each answer in the carry bit, one shift away from the next
// step.

import ../joystick { Direction, Input }
import ../moves { Buttons, Directions, Move, Step, any_direction }

pub type Patterns { words: List<Word> }

// The masks for 64 bits of the row.
type Word {
  // The bits that accept each direction, each set of held buttons and each set of new presses.
  by_direction: [u64; 9] = [0; 9],
  by_held: [u64; 16] = [0; 16],
  by_pressed: [u64; 16] = [0; 16],
  starts: u64 = 0,
  ends: u64 = 0,
  windows: u64 = 0,
  carries: u64 = 0,
  // How many gestures end in the words before this one.
  earlier_ends: Size = 0,
}

pub fn Patterns.new(moves: [Move]) -> Patterns {
  var row = Row {}
  for move in moves { row.add_gesture(move.gesture) }

  var ends = 0
  for edit word in row.words {
    word.earlier_ends = ends
    ends += word.ends.count_ones()
  }

  Patterns { words: take row.words }
}

// A row that's being built, and its size in bits.
type Row { words: List<Word> = [], size: Size = 0 }

fn Row.add_gesture(edit self, steps: [Step]) {
  start = @size
  for index, step in steps {
    if index > 0 { @add_window(step.within) }
    @add_bits(step.hold - 1, step.directions, 0)
    @add_bits(1, step.directions, step.buttons)
  }

  @mark(start, start + 1, (edit word, bit) => word.starts |= bit)
  @mark(@size - 1, @size, (edit word, bit) => word.ends |= bit)
}

fn Row.add_window(edit self, frames: Size) {
  @add_bits(frames - 1, any_direction, 0)
  @mark(@size - frames, @size, (edit word, bits) => word.windows |= bits)

  // The carry bit accepts no input, so it's clear before each addition.
  @add_bits(1, 0, 0)
  @mark(@size - 1, @size, (edit word, bit) => word.carries |= bit)
}

// Adds bits that each accept one frame with these directions and buttons.
fn Row.add_bits(edit self, count: Size, directions: Directions, buttons: Buttons) {
  @size += count
  @words.grow_to(@size.ceil_div(64), Word {})
  needed = button_set(buttons)
  @mark(@size - count, @size, (edit word, bits) => {
    for direction in 0..9 {
      if (directions >> direction) & 1 == 1 { word.by_direction[direction] |= bits }
    }

    for set in 0..16 {
      if set & needed == needed { word.by_held[set] |= bits }
      if set & needed != 0 or needed == 0 { word.by_pressed[set] |= bits }
    }
  })
}

// Calls `change` for each word that has some of the bits start..end, with a mask of those.
fn Row.mark(edit self, start: Size, end: Size, change: fn(edit Word, u64)) {
  var at = start
  while at < end {
    count = min(end - at, 64 - at % 64)
    change(edit @words[at / 64], (u64.max_value() >> (64 - count)) << (at % 64))
    at += count
  }
}

// Returns an input's four buttons as a number below 16.
fn button_set(input: Input) -> Int { input >> 4 }

// How far one player has got with each gesture. Use it with the Patterns that it was made for.
pub type Recognizer { row: List<u64>, previous: Input }

pub fn Recognizer.new(patterns: Patterns) -> Recognizer {
  Recognizer { row: List.filled(patterns.words.size, u64(0)), previous: 0 }
}

// Takes the next input of a fighter who faces right, and calls `found` with the position of each
// move whose gesture it completes.
pub inline fn Recognizer.feed(edit self, patterns: Patterns, input: Input, found: fn(Int)) {
  require @row.size == patterns.words.size

  direction = Int(joystick.direction(input))
  (held, pressed) = (button_set(input), button_set(input & ~@previous))
  @previous = input

  // The addition and the shift each carry one bit from a word to the next.
  var add_carry = u64(0), shift_carry = u64(0)
  for index, word in patterns.words {
    bits = @row[index]
    open = bits & word.windows
    sum = open +% word.windows +% add_carry
    add_carry = (open | (word.windows & ~sum)) >> 63

    ready = bits | (sum & word.carries)
    accepting = word.by_direction[direction] & word.by_held[held] & word.by_pressed[pressed]
    next = ((ready <<% 1) | shift_carry | word.starts) & accepting
    shift_carry = ready >> 63
    @row[index] = next

    var complete = next & word.ends
    while complete != 0 {
      below = (complete - 1) & ~complete
      found(word.earlier_ends + (word.ends & below).count_ones())
      complete &= complete - 1
    }
  }
}
