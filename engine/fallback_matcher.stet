// The matcher that a bout falls back on, for the few gestures that lookback.stet can't match. It
// can follow any gesture, but has to work on every frame. It matches many at once, by the Shift-And
// method with bounded gaps.
//
// The gestures lie end to end in a long row of bits. A bit is set if the latest input fits its
// gesture up to that point, so a frame shifts the row by one and masks it with the bits that accept
// the new input. A step has a bit for each frame of its hold. The last of those, and `within - 1`
// more that accept anything, are the *window* in which the next step may begin:
//
//   down, then A within 3      down  any  any  carry  A
//                              \___window___/
//
// Adding a window's mask to its bits overflows exactly when one of them is set. So one addition
// tests all the windows, and leaves each answer in the carry bit, one shift away from the next
// step.
//
// That carry makes each word of a row wait for the one before it. So the gestures are shared among
// four rows, which a vector unit works through side by side, one in each lane.

must only panic explicitly

import ../joystick { Input }
import ../moves { Buttons, Directions, Frames, Move, OneOrMore, Step, any_direction }

const lanes = 4

// One word from each row.
type Lanes = [u64; lanes]

const no_bits: Lanes = [0; lanes]

pub type Patterns { blocks: List<Block> }

// The masks for 64 bits of every row.
type Block {
  // The bits that accept each direction, each set of held buttons and each set of new presses.
  by_direction: [Lanes; 9] = [no_bits; 9],
  by_held: [Lanes; 16] = [no_bits; 16],
  by_pressed: [Lanes; 16] = [no_bits; 16],
  starts: Lanes = no_bits,
  ends: Lanes = no_bits,
  windows: Lanes = no_bits,
  carries: Lanes = no_bits,
  // The move whose gesture ends at each bit of `ends`.
  moves: [[u8; 64]; lanes] = [[0; 64]; lanes],
}

// Takes the moves whose gestures are wanted.
pub fn Patterns.new(moves: [Move], is_wanted: fn([Step]) -> Bool) -> Patterns {
  proved require moves.size <= 255
  claim result.is_empty() or any move in moves { is_wanted(move.gesture) }

  var layout = Layout {}
  for index, move in moves {
    if is_wanted(move.gesture) { layout.add_gesture(move.gesture, u8(index)) }
  }

  Patterns { blocks: take layout.blocks }
}

pub fn Patterns.is_empty(self) -> Bool { @blocks.is_empty() }

// The blocks as they're being built, and the size of each row in bits.
type Layout { blocks: List<Block> = [], sizes: [Size; lanes] = [0; lanes] }

type Lane = Int where 0 <= it < lanes

// The most bits that a step and a gesture can take.
const longest_step = 2 * 255
const longest_gesture = 255 * longest_step

// Whether there are blocks for every row, and none has more than this many bits.
spec fn Layout.is_within(self, bits: Int) -> Bool {
  every size in @sizes { size <= bits and size <= 64 * @blocks.size }
}

// Whether one row has had this many bits added, and the others none.
spec fn Layout.extends(self, before: Layout, lane: Int, bits: Int) -> Bool {
  @is_within(1 << 33) and every other in 0..lanes {
    @sizes[other] == before.sizes[other] + if other == lane { bits } else { 0 }
  }
}

fn Layout.add_gesture(edit self, steps: OneOrMore<Step>, move: u8) {
  proved require @is_within(move * longest_gesture)
  claim @is_within((move + 1) * longest_gesture)

  lane = @sizes.find_min_by(size => size) else panic("there's at least one lane")
  first = @sizes[lane]
  for index, step in steps {
    invariant first + index <= @sizes[lane] <= first + index * longest_step

    if index > 0 { @add_window(lane, step.within) }
    @add_bits(lane, step.hold - 1, step.directions, 0)
    @add_bits(lane, 1, step.directions, step.buttons)
  }

  last = @sizes[lane] - 1
  @blocks[first / 64].starts[lane] |= u64(1) << (first % 64)
  @blocks[last / 64].ends[lane] |= u64(1) << (last % 64)
  @blocks[last / 64].moves[lane][last % 64] = move
}

fn Layout.add_window(edit self, lane: Lane, frames: Frames) {
  proved require @is_within(1 << 32) and @sizes[lane] > 0
  claim @extends(old self, lane, frames)

  @add_bits(lane, frames - 1, any_direction, 0)
  @mark_last(lane, frames, (edit block, bits) => block.windows[lane] |= bits)

  // The carry bit accepts no input, so it's clear before each addition.
  @add_bits(lane, 1, 0, 0)
  @mark_last(lane, 1, (edit block, bit) => block.carries[lane] |= bit)
}

// Adds bits that each accept one frame with these directions and buttons.
fn Layout.add_bits(edit self, lane: Lane, count: u8, directions: Directions, buttons: Buttons) {
  proved require @is_within((1 << 32) + 255)
  claim @extends(old self, lane, count)

  @sizes[lane] += count
  @blocks.grow_to(@sizes[lane].ceil_div(64), Block {})
  needed = button_set(buttons)
  @mark_last(lane, count, (edit block, bits) => {
    for direction in 0..9 {
      if (directions >> direction) & 1 == 1 { block.by_direction[direction][lane] |= bits }
    }

    for set in 0..16 {
      if set & needed == needed { block.by_held[set][lane] |= bits }
      if set & needed != 0 or needed == 0 { block.by_pressed[set][lane] |= bits }
    }
  })
}

// Calls `change` for each block that has some of a row's last `count` bits, with a mask of those.
fn Layout.mark_last(edit self, lane: Lane, count: u8, change: fn(edit Block, u64)) {
  proved require count <= @sizes[lane] <= 64 * @blocks.size
  claim @blocks.size == old @blocks.size

  end = @sizes[lane]
  var at = end - count
  while at < end {
    width = min(end - at, 64 - at % 64)
    change(edit @blocks[at / 64], (u64.max_value() >> (64 - width)) << (at % 64))
    at += width
  }
}

// Returns an input's four buttons as a number below 16.
fn button_set(input: Input) -> Int { input >> 4 }

// How far one player has got with each gesture. Use it with the Patterns that it was made for.
pub type Recognizer { rows: List<Lanes>, previous: Input }

pub fn Recognizer.is_for(self, patterns: Patterns) -> Bool { @rows.size == patterns.blocks.size }

pub fn Recognizer.new(patterns: Patterns) -> Recognizer {
  Recognizer { rows: List.filled(patterns.blocks.size, no_bits), previous: 0 }
}

// A bit for each move whose gesture was just completed.
pub data Matches { words: [u64; 4] = [0; 4] }

pub fn Matches.has(self, move: u8) -> Bool { (@words[move / 64] >> (move % 64)) & 1 == 1 }

// Takes the next input of a fighter who faces right. Returns none if it completes no gesture.
pub inline fn Recognizer.feed(edit self, patterns: Patterns, input: Input) -> Matches? {
  proved require @is_for(patterns)
  claim @is_for(patterns)

  has_match = advance(edit @rows, patterns.blocks, input, @previous)
  @previous = input
  if has_match { @matches(patterns) } else { none }
}

// This is `feed` in a form that claims can call. Nothing else does, so its `require` never runs.
// With a `proved require` here, the prover won't release a game that plays a bout.
pub fn Recognizer.fed(take self, patterns: Patterns, input: Input) -> (Recognizer, Matches?) {
  require @is_for(patterns)
  claim never panics
  claim terminates

  found = @feed(patterns, input)
  (self, found)
}

inline fn Recognizer.matches(self, patterns: Patterns) -> Matches {
  proved require @is_for(patterns)

  var matches = Matches {}
  for index, block in patterns.blocks {
    for lane in 0..lanes {
      var complete = @rows[index][lane] & block.ends[lane]
      while complete != 0 {
        decreases complete

        move = block.moves[lane][complete.trailing_zeros()]
        matches.words[move / 64] |= u64(1) << (move % 64)
        complete &= complete - 1
      }
    }
  }

  matches
}

// Moves the rows on by a frame, and returns whether that completed any gesture.
simd fn advance(edit rows: [Lanes], blocks: [Block], input: Input, previous: Input) -> Bool {
  require rows.size == blocks.size

  direction = Int(joystick.direction(input))
  (held, pressed) = (button_set(input), button_set(input & ~previous))

  // The addition and the shift each carry one bit from a word to the next.
  var add_carry = no_bits, shift_carry = no_bits, complete = no_bits
  for index, block in blocks {
    var bits = rows[index]
    for k in 0..lanes {
      open = bits[k] & block.windows[k]
      sum = open +% block.windows[k] +% add_carry[k]
      add_carry[k] = (open | (block.windows[k] & ~sum)) >> 63

      ready = bits[k] | (sum & block.carries[k])
      accepting =
        block.by_direction[direction][k] & block.by_held[held][k] & block.by_pressed[pressed][k]
      bits[k] = ((ready <<% 1) | shift_carry[k] | block.starts[k]) & accepting
      shift_carry[k] = ready >> 63
      complete[k] |= bits[k] & block.ends[k]
    }

    rows[index] = bits
  }

  var any_complete = u64(0)
  for k in 0..lanes { any_complete |= complete[k] }
  any_complete != 0
}
