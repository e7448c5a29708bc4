// Why a Lookback's tables stand for its gestures.

part of lookback

spec fn is_within_limits(steps: [Step]) -> Bool {
  last = steps.last() else return false
  last.hold < 63
    and steps.size <= most_steps
    and last.hold + span_of(steps, steps.size - 1) + 63 <= window
    and (every at in 1..steps.size { steps[at - 1].hold + steps[at].within < 64 })
    and (last.buttons != 0
      or (steps.size > 1
        and last.hold == 1
        and steps[steps.size - 2].directions & last.directions == 0))
}

// The most frames that the steps before `steps[next]` can take, with the waits after them.
spec fn span_of(steps: [Step], next: Int) -> Int {
  decreases next

  if not (0 < next < steps.size) { return 0 }
  steps[next - 1].hold + steps[next].within - 1 + span_of(steps, next - 1)
}

proof fn spans_agree(lead_ins: [LeadIn], steps: [Step], next: Int) {
  require 0 <= next < steps.size and lead_ins.size == next
  require every at in 1..=next { lead_ins[next - at].is_of(steps[at - 1], steps[at].within) }
  decreases next
  claim span(lead_ins) == span_of(steps, next)

  if next > 0 { spans_agree(lead_ins[1..], steps, next - 1) }
}

// No match of a gesture that `can_match` accepts reads past the window.
proof fn fits_the_window(lead_ins: [LeadIn], steps: [Step]) {
  require is_within_limits(steps) and are_lead_ins_of(lead_ins, steps)
  claim stays_in(lead_ins, 1, window)

  spans_agree(
    if steps[steps.size - 1].hold == 1 { lead_ins } else { lead_ins[1..] },
    steps,
    steps.size - 1,
  )
}

spec fn Gesture.is_of(self, id: Int, move: Move) -> Bool {
  @move == id and @groups == any_move | move.groups and @steps == move.gesture
}

spec fn Lookback.has(self, move: Int) -> Bool {
  any gesture in @gestures { gesture.move == move }
}

spec fn Lookback.is_sorted(self, moves: [Move]) -> Bool {
  (every gesture in @gestures {
    gesture.move < moves.size
      and gesture.is_of(gesture.move, moves[gesture.move])
      and can_match(moves[gesture.move].gesture)
  })
    and every later in 0..@gestures.size {
      every earlier in 0..later {
        not ranks_first(moves, @gestures[later].move, @gestures[earlier].move)
      }
    }
}

// Whether each gesture's bits are those of its last step, and the bits after them are clear.
spec fn has_finishes(finishes: [Finishes], gestures: [Gesture]) -> Bool {
  finishes.size == (gestures.size + 63) / 64 and every word in 0..finishes.size {
    every bit in 0..64 {
      every set in 0..16 {
        last = gestures.get(64 * word + bit)?.steps.last()
        finishes[word].bits(set, bit)
          == if last is some(step) { bits_of(step, set) } else { (false, false, false) }
      }
    }
  }
}

spec fn Finishes.bits(self, set: Int, bit: Int) -> (Bool, Bool, Bool) {
  require 0 <= set < 16 and 0 <= bit < 64

  (has_bit(@by_stick[set], bit), has_bit(@by_held[set], bit), has_bit(@by_pressed[set], bit))
}

spec fn bits_of(last: Step, set: Int) -> (Bool, Bool, Bool) {
  opaque

  require 0 <= set < 16

  buttons = u8(16 * set)
  (
    history.points_in(u8(set), last.directions),
    buttons & last.buttons == last.buttons,
    buttons & last.buttons != 0 or last.buttons == 0,
  )
}

spec fn Finishes.adds(self, before: Finishes, set: Int, index: Int, last: Step) -> Bool {
  require 0 <= set < 16

  every bit in 0..64 {
    (had, adds) = (before.bits(set, bit), bits_of(last, set))
    @bits(set, bit)
      == if bit == index { (had.0 or adds.0, had.1 or adds.1, had.2 or adds.2) } else { had }
  }
}

// Whether an input suits the last frame of a gesture.
spec fn Lookback.may_finish(self, rank: Int, input: Input, before: Input) -> Bool {
  0 <= rank < @gestures.size
    and @gestures[rank].steps.last() is some(last)
    and finishes(last, input, before)
}

spec fn finishes(last: Step, input: Input, before: Input) -> Bool {
  history.points_in(input, last.directions)
    and (last.buttons == 0
      or (input & last.buttons == last.buttons and before & last.buttons != last.buttons))
}

proof fn stick_decides(input: Input, directions: u16) {
  claim history.points_in(input & 15, directions) == history.points_in(input, directions)
}

proof fn bits_finish(last: Step, input: Input, before: Input) {
  claim finishes(last, input, before)
    == (bits_of(last, input & 15).0
      and bits_of(last, input >> 4).1
      and bits_of(last, (input & ~before) >> 4).2)

  stick_decides(input, last.directions)
}

proof fn finds_candidates(table: Lookback, word: Int, input: Input, before: Input) {
  require 0 <= word < table.finishes.size

  spec found = table.finishes[word]
  spec candidates = found.by_stick[input & 15]
    & found.by_held[input >> 4]
    & found.by_pressed[(input & ~before) >> 4]
  claim every bit in 0..64 {
    has_bit(candidates, bit) == table.may_finish(64 * word + bit, input, before)
  } by {
    prove has_bit(candidates, bit)
      == (found.bits(input & 15, bit).0
        and found.bits(input >> 4, bit).1
        and found.bits((input & ~before) >> 4, bit).2)
    if table.gestures.get(64 * word + bit)?.steps.last() is some(last) {
      bits_finish(last, input, before)
    }
  }
}

spec fn has_lead_ins(gesture: Gesture, lead_ins: [LeadIn]) -> Bool {
  gesture.first_lead_in <= gesture.end_lead_in <= lead_ins.size
    and is_within_limits(gesture.steps)
    and are_lead_ins_of(lead_ins[gesture.first_lead_in..gesture.end_lead_in], gesture.steps)
}

spec fn are_lead_ins_of(lead_ins: [LeadIn], steps: [Step]) -> Bool {
  opaque

  last = steps.last() else return false
  lead_ins.size == steps.size - 1 + Int(last.hold > 1)
    and (last.hold == 1 or lead_ins[0].is_of(Step { ..last, buttons: 0, hold: last.hold - 1 }, 1))
    and every next in 1..steps.size {
      lead_ins[lead_ins.size - next].is_of(steps[next - 1], steps[next].within)
    }
}

proof fn agree_with_leads_up(
  lead_ins: [LeadIn],
  steps: [Step],
  next: Int,
  past: [Input],
  begin: Int,
) {
  require 0 <= next < steps.size and lead_ins.size == next
  require every at in 1..=next { lead_ins[next - at].is_of(steps[at - 1], steps[at].within) }
  decreases next
  claim precede(lead_ins, past, begin) == history.leads_up(steps, next, past, begin)

  if next > 0 {
    step = steps[next - 1]
    prove every end in begin - steps[next].within..begin {
      lead_ins[0].is_made(past, end) == history.is_made(step, past, end)
        and precede(lead_ins[1..], past, end - step.hold + 1)
          == history.leads_up(steps, next - 1, past, end - step.hold + 1)
    } by {
      agree_with_leads_up(lead_ins[1..], steps, next - 1, past, end - step.hold + 1)
    }
  }
}

proof fn lead_ins_make_the_gesture(lead_ins: [LeadIn], steps: [Step], past: [Input], played: Int) {
  require steps.size > 0 and are_lead_ins_of(lead_ins, steps)

  spec last = steps[steps.size - 1]
  claim ends_on(steps, past, played - 1)
    == (finishes(last, input_on(past, played - 1), input_on(past, played - 2))
      and precede_any(lead_ins, past, played, 1))

  prove precede_any(lead_ins, past, played, 1) == precede(lead_ins, past, played - 1)

  if last.hold == 1 {
    agree_with_leads_up(lead_ins, steps, steps.size - 1, past, played - 1)
  } else {
    agree_with_leads_up(lead_ins[1..], steps, steps.size - 1, past, played - last.hold)
  }
}

spec fn has_ends(steps: [Step], bare_ends: Sticks, turns: [Sticks; 16]) -> Bool {
  steps.last() is some(last)
    and (last.buttons != 0 or covers_ends(last.directions, bare_ends, turns))
}

spec fn covers_ends(directions: Directions, bare_ends: Sticks, turns: [Sticks; 16]) -> Bool {
  opaque

  every to in 0..16 {
    if history.points_in(u8(to), directions) {
      has_stick(bare_ends, to) and every from in 0..16 {
        history.points_in(u8(from), directions) or has_stick(turns[from], to)
      }
    }
  }
}

spec fn has_stick(sticks: Sticks, stick: Int) -> Bool {
  0 <= stick < 16 and (sticks >> stick) & 1 == 1
}

// The quick tests of an input never hide a gesture.
pub proof fn Lookback.ends_only_so(self, past: [Input], frame: Int) {
  spec input = input_on(past, frame)
  spec before = input_on(past, frame - 1)
  claim every rank in 0..@size() {
    if @ends(rank, past, frame) {
      @may_end(input, before)
        and (@has_turns() or is_press(input, before))
        and (@ends(rank, past, frame - 1) or @may_newly_end(input, before))
    }
  } by {
    ends_with_press_or_turn(self, @gestures[rank], past, frame)
  }
}

pub spec fn Lookback.ends(self, rank: Int, past: [Input], frame: Int) -> Bool {
  0 <= rank < @gestures.size and ends_on(@gestures[rank].steps, past, frame)
}

proof fn ends_with_press_or_turn(table: Lookback, gesture: Gesture, past: [Input], frame: Int) {
  require is_within_limits(gesture.steps) and has_ends(gesture.steps, table.bare_ends, table.turns)

  spec input = input_on(past, frame)
  spec before = input_on(past, frame - 1)
  claim if ends_on(gesture.steps, past, frame) {
    table.may_end(input, before)
      and (table.has_turns() or is_press(input, before))
      and (ends_on(gesture.steps, past, frame - 1) or table.may_newly_end(input, before))
  }

  steps = gesture.steps
  last = steps[steps.size - 1]
  if ends_on(steps, past, frame) and last.buttons == 0 {
    stick_decides(input, last.directions)
    if history.points_in(before, last.directions) {
      // The step before can't have ended on that frame, so it was in time for that one too.
      prove not history.points_in(before, steps[steps.size - 2].directions)
    }
  }
}
