// Matches gestures by looking back from the frame on which one might end. It costs nothing on other
// frames, or for an input that lapses before the fighter can act.
//
// A set of frames is a row of bits, where bit n stands for n frames before that one. The steps are
// taken last to first, and each is tried on all frames at once:
//
//   where the later step began            0 0 0 0 0 0 1 0
//   spread by its `within` of 4           0 0 1 1 1 1 0 0
//   where the stick suits this step       0 1 1 1 0 0 0 1
//   where this step began                 0 0 1 1 0 0 0 0
//
// The gesture matches if any bit is left after its first step.

must only panic explicitly

part proofs/lead_ins, proofs/lookback

import masks
import ../joystick { Input }
import ../moves { Buttons, Directions, Many, Move, Step }
import ./history { ends_on, input_on, looks_back }
import ./move_table { MoveId }
import ./requests { ranks_first }

// A set of frames in a row of 64.
type FrameSet = u64

// The most frames that one step and the wait after it, and a whole gesture, can take.
const longest_step = 62
const longest_gesture = 192

// A gesture of many loose steps would split into too many rows.
const most_steps = 12

// How many inputs a match may read.
pub const window = longest_gesture + 64

// Whether a gesture is short enough, and ends with a press or a turn.
pub fn can_match(gesture: [Step]) -> Bool {
  claim never panics
  claim if result { is_within_limits(gesture) }
  claim if is_ordinary(gesture) { result }

  last = gesture.last() else return false
  var frames = Int(last.hold)
  for at in 1..gesture.size {
    invariant 0 <= frames <= 255 * at and frames == last.hold + span_of(gesture, at - 1)
    invariant every done in 1..at { gesture[done - 1].hold + gesture[done].within < 64 }

    step_frames = Int(gesture[at - 1].hold) + gesture[at].within - 1
    if step_frames > longest_step { return false }
    frames += step_frames
  }

  (last.buttons != 0 or ends_with_turn(gesture))
    and last.hold <= longest_step
    and frames <= longest_gesture
    and gesture.size <= most_steps
}

// The gestures for which README.md says that recognition is proved. The numbers are written out, so
// that a change to the limits can't shrink that unnoticed.
spec fn is_ordinary(gesture: [Step]) -> Bool {
  last = gesture.last() else return false
  gesture.size <= 12
    and last.hold <= 62
    and last.hold + span_of(gesture, gesture.size - 1) <= 192
    and (every at in 1..gesture.size { gesture[at - 1].hold + gesture[at].within <= 63 })
    and (last.buttons != 0
      or (gesture.size > 1
        and last.hold == 1
        and gesture[gesture.size - 2].directions & last.directions == 0))
}

// Whether the stick has to move to make the last step, as in a dash. Such a gesture may match on
// several frames in a row, but the first of them is the one on which the stick moved.
fn ends_with_turn(gesture: [Step]) -> Bool {
  [.., before, last] = gesture else return false
  last.hold == 1 and before.directions & last.directions == 0
}

// A gesture's position when they're in order of priority, with the winner first.
pub type Rank = Size

pub type Lookback {
  finishes: List<Finishes> = [],
  gestures: List<Gesture> = [],
  lead_ins: List<LeadIn> = [],
  // The positions of the stick that can end a gesture with no button, and for each position, those
  // that a turn from it can.
  bare_ends: Sticks = 0,
  turns: [Sticks; 16] = [0; 16],
}
  claim has_finishes(@finishes, @gestures) and @lead_ins.size <= most_steps * @gestures.size
  claim every gesture in @gestures { has_lead_ins(gesture, @lead_ins) }
  claim every gesture in @gestures { has_ends(gesture.steps, @bare_ends, @turns) }

// A bit for each position of the stick.
type Sticks = u16

// Which of 64 gestures can end with each stick, each set of held buttons and each set of presses.
type Finishes {
  by_stick: [u64; 16] = [0; 16],
  by_held: [u64; 16] = [0; 16],
  by_pressed: [u64; 16] = [0; 16],
}

type Gesture {
  move: MoveId,
  groups: Groups,
  first_lead_in: u16,
  end_lead_in: u16,
  steps: ProofOnly<List<Step>>,
}

// A move's groups, and one more that every move is in.
pub type Groups = u16

pub const any_move: Groups = 0x100

// A step that leads up to a later one, with that one's time limit.
type LeadIn {
  // 0xff for each position of the stick that suits the step.
  accepts: [u8; 16],
  // The shifts that spread a bit over the first 16 frames of the time limit.
  spreads: [Shift; 4],
  within: Shift,
  hold: Shift,
  buttons: Buttons,
  // Whether it takes more than those shifts and the stick.
  is_unusual: Bool,
  // The frames from which this step would run off the end of the row.
  too_far: FrameSet,
}
  claim @within >= 1 and @hold >= 1 and @within + @hold < 64
  claim every pass in 0..4 {
    @spreads[pass] == min(2 << pass, @within) - min(1 << pass, @within)
  }
  claim @is_unusual or (@within <= 16 and @hold == 1 and @buttons == 0)
  claim every age in 0..64 { has_bit(@too_far, age) == (age + @within + @hold >= 64) }

type Shift = u8 where it < 64

// Takes the moves whose gestures it can match.
pub fn Lookback.new(moves: [Move]) -> Lookback {
  proved require moves.size <= 255
  claim result.ranks(moves)

  ranked = moves.sorted_indexes((one, other) => one.priority > other.priority)

  var lookback = Lookback {}
  for at, index in ranked {
    invariant lookback.is_sorted(moves) and lookback.size() <= at
    invariant every done in 0..at {
      if can_match(moves[ranked[done]].gesture) { lookback.has(ranked[done]) }
    }

    invariant every gesture in lookback.gestures {
      every later in at..ranked.size { not ranks_first(moves, ranked[later], gesture.move) }
    }

    if can_match(moves[index].gesture) { lookback.add(u8(index), moves[index]) }
  }

  lookback
}

// Whether it has just the moves that it can match, with the designer's winner first.
pub spec fn Lookback.ranks(self, moves: [Move]) -> Bool {
  @is_sorted(moves) and every move in 0..moves.size {
    if can_match(moves[move].gesture) { @has(move) }
  }
}

fn Lookback.add(edit self, id: MoveId, move: Move) {
  proved require is_within_limits(move.gesture) and @size() < 255
  claim @gestures.size == old @gestures.size + 1 and (old @gestures).is_prefix_of(@gestures)
  claim @gestures[@gestures.size - 1].is_of(id, move)

  steps = move.gesture
  last = steps[steps.size - 1]
  rank = @gestures.size
  @finishes.grow_to(rank / 64 + 1, Finishes {})
  @finishes[rank / 64].add(rank % 64, last)
  if last.buttons == 0 { add_ends(edit @bare_ends, edit @turns, last.directions) }

  first_lead_in = u16(@lead_ins.size)
  add_lead_ins(edit @lead_ins, steps)
  @gestures.push(Gesture {
    move: id,
    groups: any_move | move.groups,
    first_lead_in,
    end_lead_in: u16(@lead_ins.size),
    steps: proof_only(steps),
  })
}

fn Finishes.add(edit self, index: Int, last: Step) {
  require 0 <= index < 64
  claim every set in 0..16 { @adds(old self, set, index, last) }

  bit = u64(1) << index
  for set in 0..16 {
    buttons = u8(set) << 4
    if points_in(u8(set), last.directions) { @by_stick[set] |= bit }
    if buttons & last.buttons == last.buttons { @by_held[set] |= bit }
    if buttons & last.buttons != 0 or last.buttons == 0 { @by_pressed[set] |= bit }
  }
}

// Notes the positions of the stick that end a gesture with no button.
fn add_ends(edit bare_ends: Sticks, edit turns: [Sticks; 16], directions: Directions) {
  claim covers_ends(directions, bare_ends, turns)
  claim every other: Directions {
    if covers_ends(other, old bare_ends, old turns) { covers_ends(other, bare_ends, turns) }
  }

  var sticks: Sticks = 0
  for stick in 0..16 {
    invariant every other in 0..16 {
      has_stick(sticks, other) == (other < stick and history.points_in(u8(other), directions))
    }

    if points_in(u8(stick), directions) { sticks |= u16(1) << stick }
  }

  bare_ends |= sticks
  for from in 0..16 {
    invariant every other in 0..16 {
      turns[other]
        == if other < from and not has_stick(sticks, other) {
          (old turns)[other] | sticks
        } else {
          (old turns)[other]
        }
    }

    if (sticks >> from) & 1 == 0 { turns[from] |= sticks }
  }
}

fn add_lead_ins(edit lead_ins: List<LeadIn>, steps: [Step]) {
  proved require is_within_limits(steps)
  claim (old lead_ins).is_prefix_of(lead_ins)
    and are_lead_ins_of(lead_ins[old lead_ins.size..], steps)
  claim lead_ins.size <= old lead_ins.size + most_steps

  // The earlier frames of the last step's hold are like a step of their own.
  last = steps[steps.size - 1]
  if last.hold > 1 {
    lead_ins.push(LeadIn(Step { ..last, buttons: 0, hold: last.hold - 1 }, 1))
  }

  spec start = lead_ins
  for at in reverse 1..steps.size {
    invariant start.is_prefix_of(lead_ins) and lead_ins.size == start.size + steps.size - at
    invariant every done in at..steps.size {
      lead_ins[start.size + steps.size - 1 - done].is_of(steps[done - 1], steps[done].within)
    }

    lead_ins.push(LeadIn(steps[at - 1], steps[at].within))
  }
}

fn LeadIn.new(step: Step, within: u8) -> LeadIn {
  require within >= 1 and Int(within) + step.hold < 64
  claim result.is_of(step, within)

  var accepts = [u8(0); 16], spreads: [Shift; 4] = [0; 4], covered: u8 = 1
  for stick in 0..16 {
    accepts[stick] = if points_in(u8(stick), step.directions) { 0xff } else { 0 }
  }

  for edit spread in spreads {
    spread = min(covered, within - covered)
    covered += spread
  }

  prove every input: Input { joystick.direction(input & 15) == joystick.direction(input) }
  LeadIn {
    accepts,
    spreads,
    within,
    hold: step.hold,
    buttons: step.buttons,
    is_unusual: within > 16 or step.hold > 1 or step.buttons != 0,
    too_far: u64.max_value() <<% (64 - within - step.hold),
  }
}

fn points_in(input: Input, directions: Directions) -> Bool {
  (directions >> Int(joystick.direction(input))) & 1 == 1
}

pub inline fn is_press(input: Input, before: Input) -> Bool { input & ~before >= joystick.a }

// Whether some gesture has no button in its last step.
pub fn Lookback.has_turns(self) -> Bool { @bare_ends != 0 }

// Whether any gesture can end with this input.
pub inline fn Lookback.may_end(self, input: Input, before: Input) -> Bool {
  is_press(input, before) | ((@bare_ends >> (input & 15)) & 1 == 1)
}

// Whether one can end with this input, given that none ended with the one before.
pub inline fn Lookback.may_newly_end(self, input: Input, before: Input) -> Bool {
  is_press(input, before) | ((@turns[before & 15] >> (input & 15)) & 1 == 1)
}

pub fn Lookback.size(self) -> Size { @gestures.size }

pub fn Lookback.move(self, rank: Rank) -> MoveId {
  proved require rank < @size()

  @gestures[rank].move
}

// Returns the first gesture in `from..to` that's in one of the groups and ends on the frame of
// `inputs[0]`, or `to` if there's none. The inputs go back in time through the first `played` of
// `past`, and after those are zeros from before the bout began.
pub simd fn Lookback.find(
  self,
  inputs: [Input],
  played: Size,
  groups: Groups,
  from: Rank,
  to: Rank,
  past: ProofOnly<List<Input>>,
) -> Rank {
  require inputs.size == window
  spec is_valid = looks_back(inputs, past, played) and from <= to <= @size()
  claim if is_valid { from <= result <= to }
  claim if is_valid and result < to { @is_match(result, groups, past, played - 1) }
  claim if is_valid {
    every rank in from..result { not @is_match(rank, groups, past, played - 1) }
  }

  (input, pressed) = (inputs[0], inputs[0] & ~inputs[1])
  for word, finishes in @finishes {
    invariant if is_valid {
      every rank in from..min(64 * word, to) { not @is_match(rank, groups, past, played - 1) }
    }

    var candidates = finishes.by_stick[input & 15]
      & finishes.by_held[input >> 4]
      & finishes.by_pressed[pressed >> 4]
    proof finds_candidates(self, word, inputs[0], inputs[1])
    while candidates != 0 {
      invariant every bit in 0..64 {
        if has_bit(candidates, bit) { @may_finish(64 * word + bit, inputs[0], inputs[1]) }
      }

      invariant if is_valid {
        every rank in from..min(64 * word + 64, to) {
          if @is_match(rank, groups, past, played - 1) {
            rank >= 64 * word and has_bit(candidates, rank - 64 * word)
          }
        }
      }

      rank = 64 * word + masks.first_set_bit(candidates)
      candidates = masks.clear_first_set_bit(candidates)
      if rank >= to { return to }
      gesture = @gestures[rank]
      if rank < from or gesture.groups & groups == 0 { continue }
      lead_ins = @lead_ins[gesture.first_lead_in..gesture.end_lead_in]
      proof lead_ins_make_the_gesture(lead_ins, gesture.steps, past, played)
      proof fits_the_window(lead_ins, gesture.steps)
      if has_steps(lead_ins, inputs, played, 1, past) { return rank }
    }
  }

  to
}

// Whether a gesture is in one of the groups, and ends on this frame.
pub spec fn Lookback.is_match(self, rank: Int, groups: Groups, past: [Input], frame: Int) -> Bool {
  @ends(rank, past, frame) and @gestures[rank].groups & groups != 0
}

// Whether these steps were made before one that began on any of the frames in `next`.
inline fn has_steps(
  lead_ins: [LeadIn],
  inputs: [Input],
  played: Int,
  next: FrameSet,
  past: ProofOnly<List<Input>>,
) -> Bool {
  require inputs.size >= 64
  proved require next != 0
    and stays_in(lead_ins, next, inputs.size)
    and -window <= played - inputs.size
  decreases (inputs.size, 1)
  claim if looks_back(inputs, past, played) { result == precede_any(lead_ins, past, played, next) }

  var begins = next
  for index, lead_in in lead_ins {
    invariant begins != 0 and stays_in(lead_ins[index..], begins, inputs.size)
    invariant if looks_back(inputs, past, played) {
      precede_any(lead_ins, past, played, next)
        == precede_any(lead_ins[index..], past, played, begins)
    }

    // The oldest frames are followed in a row of their own.
    if begins & lead_in.too_far != 0 {
      proof splits(lead_ins[index..], past, played, begins, lead_in.too_far)

      // allow(may-not-terminate): has_older_steps claims that it ends, which `stet prove` shows
      if has_older_steps(lead_ins[index..], inputs, played, begins & lead_in.too_far, past) {
        return true
      }

      begins &= ~lead_in.too_far
    }

    spec later = begins
    begins = lead_in.before(begins, inputs, played, past)
    proof if looks_back(inputs, past, played) {
      takes_a_lead_in(lead_ins[index..], past, played, later, begins)
    }

    if begins == 0 { return false }
  }

  begins.trailing_zeros() < played
}

simd fn has_older_steps(
  lead_ins: [LeadIn],
  inputs: [Input],
  played: Int,
  next: FrameSet,
  past: ProofOnly<List<Input>>,
) -> Bool {
  proved require next != 0
    and not has_bit(next, 0)
    and stays_in(lead_ins, next, inputs.size)
    and -window <= played - inputs.size
  decreases (inputs.size, 0)
  claim terminates
  claim if looks_back(inputs, past, played) { result == precede_any(lead_ins, past, played, next) }

  skipped = next.trailing_zeros()
  has_steps(lead_ins, inputs[skipped..], played - skipped, next >> skipped, past)
}

// Takes the frames on which the next step began, and returns those on which this one did.
inline fn LeadIn.before(
  self,
  next: FrameSet,
  inputs: [Input],
  played: Int,
  past: ProofOnly<List<Input>>,
) -> FrameSet {
  require inputs.size >= 64
  proved require @has_room(next)
  claim @moves_back(next, result)
  claim if looks_back(inputs, past, played) { @gives(next, result, past, played) }

  pointing = @pointing(inputs)
  var ends = @spread(next)
  if not @is_unusual { return ends & pointing }

  ends = @spread_further(ends, proof_only(next))
  if @buttons != 0 { ends &= presses(inputs, @buttons) }
  runs = runs_of(pointing, @hold)
  proof if looks_back(inputs, past, played) {
    prove every age in 0..64 - @hold {
      has_bit(runs, age)
        == every frame in played - age - @hold..played - age { @suits(input_on(past, frame)) }
    }

    prove every age in 0..64 {
      has_bit(ends & runs, age)
        == (is_near(next, age, @within) and @is_made(past, played - 1 - age))
    }
  }

  (ends & runs) <<% (@hold - 1)
}

// Returns the frames on which the stick suits this step.
inline fn LeadIn.pointing(self, inputs: [Input]) -> FrameSet {
  require inputs.size >= 64
  claim every age in 0..64 { has_bit(result, age) == @suits(inputs[age]) }

  var accepted = [u8(0); 64]
  accepts = @accepts
  for k in 0..64 { accepted[k] = accepts[inputs[k] & 15] }
  masks.bitmask_x64(k => accepted[k] >= 0x80)
}

// Returns the frames on which this step could end, as far as the first 16 of the time limit.
inline fn LeadIn.spread(self, next: FrameSet) -> FrameSet {
  claim is_spread(result, next, min(@within, 16))

  var ends = next <<% 1
  for pass, spread in @spreads {
    invariant is_spread(ends, next, min(1 << pass, @within))

    ends |= ends <<% spread
  }

  ends
}

inline fn LeadIn.spread_further(self, take ends: FrameSet, next: ProofOnly<FrameSet>) -> FrameSet {
  proved require is_spread(ends, next, min(@within, 16))
  claim is_spread(result, next, @within)

  var covered = 16
  while covered < @within {
    ends |= ends <<% min(16, @within - covered)
    covered += 16
  }

  ends
}

// Returns the frames on which the last of these buttons went down.
inline fn presses(inputs: [Input], buttons: Buttons) -> FrameSet {
  require inputs.size >= 64
  claim every age in 0..63 {
    has_bit(result, age)
      == (inputs[age] & buttons == buttons and inputs[age + 1] & buttons != buttons)
  }

  held = masks.bitmask_x64(k => inputs[k] & buttons == buttons)
  held & ~(held >> 1)
}

// Returns the frames that end a run of `hold` frames in `pointing`.
inline fn runs_of(pointing: FrameSet, hold: Shift) -> FrameSet {
  proved require hold >= 1
  claim has_runs(result, pointing, hold)

  // Each pass doubles the length of the runs that are known to point the right way.
  var runs = pointing, length = 1
  while length < hold {
    more = min(length, hold - length)
    runs &= runs >> more
    length += more
  }

  runs
}
