// Matches gestures by looking back from the frame on which one might end. It costs nothing on other
// frames, or for an input that lapses before the fighter can act.
//
// A set of frames is a row of bits, where bit n stands for n frames before that one. The steps are
// taken last to first, and each is tried on all frames at once:
//
//   where the later step began            0 0 0 0 0 0 1 0
//   spread by its `within` of 4           0 0 1 1 1 1 0 0
//   where the stick suits this step       0 1 1 1 0 0 0 1
//   where this step began                 0 0 1 1 0 0 0 0
//
// The gesture matches if any bit is left after its first step.

import masks
import ../joystick { Input }
import ../moves { Buttons, Directions, Move, Step }
import ./move_table { MoveId }

// A set of frames in a row of 64.
type Frames = u64

// The most frames that one step and the wait after it, and a whole gesture, can take.
const longest_step = 62
const longest_gesture = 192

// A gesture of many loose steps would split into too many rows.
const most_steps = 12

// How many inputs a match may read.
pub const window = longest_gesture + 64

// Whether a gesture is short enough, and ends with a press or a turn.
pub fn can_match(gesture: [Step]) -> Bool {
  last = gesture[gesture.size - 1]
  var frames = Int(last.hold)
  for at in 1..gesture.size {
    step_frames = Int(gesture[at - 1].hold) + gesture[at].within - 1
    if step_frames > longest_step { return false }
    frames += step_frames
  }

  (last.buttons != 0 or ends_with_turn(gesture))
    and last.hold <= longest_step
    and frames <= longest_gesture
    and gesture.size <= most_steps
}

// Whether the stick has to move to make the last step, as in a dash. Such a gesture may match on
// several frames in a row, but the first of them is the one on which the stick moved.
fn ends_with_turn(gesture: [Step]) -> Bool {
  [.., before, last] = gesture else return false
  last.hold == 1 and before.directions & last.directions == 0
}

// A gesture's position when they're in order of priority, with the winner first.
pub type Rank = Size

pub type Lookback {
  finishes: List<Finishes> = [],
  gestures: List<Gesture> = [],
  links: List<Link> = [],
  // The positions of the stick that can end a gesture with no button, and for each position, those
  // that a turn from it can.
  bare_ends: Sticks = 0,
  turns: [Sticks; 16] = [0; 16],
}

// A bit for each position of the stick.
type Sticks = u16

// Which of 64 gestures can end with each stick, each set of held buttons and each set of presses.
type Finishes {
  by_stick: [u64; 16] = [0; 16],
  by_held: [u64; 16] = [0; 16],
  by_pressed: [u64; 16] = [0; 16],
}

type Gesture { move: MoveId, groups: Groups, first_link: u16, end_link: u16 }

// A move's groups, and one more that every move is in.
pub type Groups = u16

pub const any_move: Groups = 0x100

// A step other than the last, with the time limit of the step that follows it.
type Link {
  // 0xff for each position of the stick that suits the step.
  accepts: [u8; 16],
  // The shifts that spread a bit over the first 16 frames of the time limit.
  spreads: [Shift; 4],
  within: Shift,
  hold: Shift,
  buttons: Buttons,
  // Whether it takes more than those shifts and the stick.
  is_unusual: Bool,
  // The frames from which this step would run off the end of the row.
  too_far: Frames,
}

type Shift = u8 where it < 64

// Takes the moves whose gestures it can match.
pub fn Lookback.new(moves: [Move]) -> Lookback {
  ranked = moves.sorted_indexes((one, other) => one.priority > other.priority)
  var lookback = Lookback {}
  for index in ranked {
    if can_match(moves[index].gesture) { lookback.add(u8(index), moves[index]) }
  }

  lookback
}

fn Lookback.add(edit self, id: MoveId, move: Move) {
  steps = move.gesture
  last = steps[steps.size - 1]
  rank = @gestures.size
  @finishes.grow_to(rank / 64 + 1, Finishes {})
  edit finishes = @finishes[rank / 64]
  bit = u64(1) << (rank % 64)
  var sticks: Sticks = 0
  for set in 0..16 {
    buttons = u8(set) << 4
    if points_in(u8(set), last.directions) {
      finishes.by_stick[set] |= bit
      sticks |= u16(1) << set
    }

    if buttons & last.buttons == last.buttons { finishes.by_held[set] |= bit }
    if buttons & last.buttons != 0 or last.buttons == 0 { finishes.by_pressed[set] |= bit }
  }

  if last.buttons == 0 {
    @bare_ends |= sticks
    for from in 0..16 {
      if (sticks >> from) & 1 == 0 { @turns[from] |= sticks }
    }
  }

  // The earlier frames of the last step's hold are like a step of their own.
  first_link = u16(@links.size)
  if last.hold > 1 {
    @links.push(Link(Step { ..last, buttons: 0, hold: last.hold - 1 }, 1))
  }

  for at in reverse 1..steps.size { @links.push(Link(steps[at - 1], steps[at].within)) }
  groups = any_move | move.groups
  @gestures.push(Gesture { move: id, groups, first_link, end_link: u16(@links.size) })
}

fn Link.new(step: Step, within: u8) -> Link {
  var accepts = [u8(0); 16], spreads: [Shift; 4] = [0; 4], covered: u8 = 1
  for stick in 0..16 {
    accepts[stick] = if points_in(u8(stick), step.directions) { 0xff } else { 0 }
  }

  for edit spread in spreads {
    spread = min(covered, within - covered)
    covered += spread
  }

  Link {
    accepts,
    spreads,
    within,
    hold: step.hold,
    buttons: step.buttons,
    is_unusual: within > 16 or step.hold > 1 or step.buttons != 0,
    too_far: u64.max_value() <<% (64 - within - step.hold),
  }
}

fn points_in(input: Input, directions: Directions) -> Bool {
  (directions >> Int(joystick.direction(input))) & 1 == 1
}

pub inline fn is_press(input: Input, before: Input) -> Bool { input & ~before >= joystick.a }

// Whether some gesture has no button in its last step.
pub fn Lookback.has_turns(self) -> Bool { @bare_ends != 0 }

// Whether any gesture can end with this input.
pub inline fn Lookback.may_end(self, input: Input, before: Input) -> Bool {
  is_press(input, before) | ((@bare_ends >> (input & 15)) & 1 == 1)
}

// Whether one can end with this input, given that none ended with the one before.
pub inline fn Lookback.may_newly_end(self, input: Input, before: Input) -> Bool {
  is_press(input, before) | ((@turns[before & 15] >> (input & 15)) & 1 == 1)
}

pub fn Lookback.size(self) -> Size { @gestures.size }

pub fn Lookback.move(self, rank: Rank) -> MoveId { @gestures[rank].move }

// Returns the first gesture in `from..to` that's in one of the groups and ends on the frame of
// `inputs[0]`, or `to` if there's none. The inputs go back in time, and those after the first
// `played` are zeros from before the bout began.
pub simd fn Lookback.find(
  self,
  inputs: [Input],
  played: Size,
  groups: Groups,
  from: Rank,
  to: Rank,
) -> Rank {
  require inputs.size == window

  (input, pressed) = (inputs[0], inputs[0] & ~inputs[1])
  for word, finishes in @finishes {
    var candidates = finishes.by_stick[input & 15]
      & finishes.by_held[input >> 4]
      & finishes.by_pressed[pressed >> 4]
    while candidates != 0 {
      rank = 64 * word + masks.first_set_bit(candidates)
      candidates = masks.clear_first_set_bit(candidates)
      if rank >= to { return to }
      gesture = @gestures[rank]
      if rank < from or gesture.groups & groups == 0 { continue }
      if has_steps(@links[gesture.first_link..gesture.end_link], inputs, played, 1) { return rank }
    }
  }

  to
}

// Whether these steps were made before one that began on any of the frames in `next`.
inline fn has_steps(links: [Link], inputs: [Input], played: Int, next: Frames) -> Bool {
  require inputs.size >= 64

  var begins = next
  for index, link in links {
    // The oldest frames are followed in a row of their own.
    if begins & link.too_far != 0 {
      // allow(may-not-terminate): each call skips at least one frame of a gesture of limited length
      if has_older_steps(links[index..], inputs, played, begins & link.too_far) { return true }
      begins &= ~link.too_far
    }

    begins = link.before(begins, inputs)
    if begins == 0 { return false }
  }

  begins.trailing_zeros() < played
}

simd fn has_older_steps(links: [Link], inputs: [Input], played: Int, next: Frames) -> Bool {
  skipped = next.trailing_zeros()
  has_steps(links, inputs[skipped..], played - skipped, next >> skipped)
}

// Takes the frames on which the next step began, and returns those on which this one did.
inline fn Link.before(self, next: Frames, inputs: [Input]) -> Frames {
  require inputs.size >= 64

  var accepted = [u8(0); 64], ends = next <<% 1
  accepts = @accepts
  for k in 0..64 { accepted[k] = accepts[inputs[k] & 15] }
  pointing = masks.bitmask_x64(k => accepted[k] >= 0x80)
  for spread in @spreads { ends |= ends <<% spread }
  if not @is_unusual { return ends & pointing }

  for covered in 16..Int(@within) by 16 { ends |= ends <<% min(16, @within - covered) }
  if @buttons != 0 {
    held = masks.bitmask_x64(k => inputs[k] & @buttons == @buttons)
    ends &= held & ~(held >> 1)
  }

  // Each pass doubles the length of the runs that are known to point the right way.
  var runs = pointing, length = 1
  while length < @hold {
    more = min(length, @hold - length)
    runs &= runs >> more
    length += more
  }

  (ends & runs) <<% (@hold - 1)
}
