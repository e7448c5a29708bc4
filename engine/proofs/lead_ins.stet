// Why a row of bits finds the frames on which a step was made.

part of lookback

// Whether a lead-in is this step, followed by one that has this time limit.
spec fn LeadIn.is_of(self, step: Step, within: Int) -> Bool {
  @within == within
    and (@hold, @buttons) == (step.hold, step.buttons)
    and every input: Input { @suits(input) == history.points_in(input, step.directions) }
}

spec fn LeadIn.suits(self, input: Input) -> Bool { @accepts[input & 15] >= 0x80 }

spec fn LeadIn.is_made(self, past: [Input], end: Int) -> Bool {
  opaque

  (every frame in end - @hold + 1..=end { @suits(input_on(past, frame)) })
    and (@buttons == 0 or history.is_pressed(@buttons, past, end))
}

// Whether these steps, of which the latest is first, were made in time for one that began on this
// frame.
spec fn precede(lead_ins: [LeadIn], past: [Input], begin: Int) -> Bool {
  lead_in = lead_ins.first() else return begin >= 0
  any end in begin - lead_in.within..begin {
    lead_in.is_made(past, end) and precede(lead_ins[1..], past, end - lead_in.hold + 1)
  }
}

// The same, for one that began on any frame in a row whose bit 0 is the last of those played.
spec fn precede_any(lead_ins: [LeadIn], past: [Input], played: Int, row: FrameSet) -> Bool {
  opaque

  any age in 0..64 {
    has_bit(row, age) and precede(lead_ins, past, played - 1 - age)
  }
}

// Whether a row has a bit from 1 to `frames` below this one.
spec fn is_near(row: FrameSet, age: Int, frames: Int) -> Bool {
  any later in 0..64 { age - frames <= later < age and has_bit(row, later) }
}

spec fn is_spread(ends: FrameSet, next: FrameSet, frames: Int) -> Bool {
  opaque

  every age in 0..64 { has_bit(ends, age) == is_near(next, age, frames) }
}

// Whether each bit says that it and the next `length - 1` are all set in `pointing`.
spec fn has_runs(runs: FrameSet, pointing: FrameSet, length: Int) -> Bool {
  opaque

  every age in 0..64 {
    has_bit(runs, age)
      == (age + length <= 64 and every older in age..age + length { has_bit(pointing, older) })
  }
}

// Whether `begins` has just the frames on which the lead-in began, in time for a frame in `next`.
spec fn LeadIn.gives(self, next: FrameSet, begins: FrameSet, past: [Input], played: Int) -> Bool {
  opaque

  every age in 0..64 {
    has_bit(begins, age)
      == (is_near(next, age - @hold + 1, @within) and @is_made(past, played - 2 - age + @hold))
  }
}

spec fn LeadIn.has_room(self, next: FrameSet) -> Bool {
  every age in 0..64 {
    if has_bit(next, age) { age + @within + @hold < 64 }
  }
}

proof fn takes_a_lead_in(
  lead_ins: [LeadIn],
  past: [Input],
  played: Int,
  next: FrameSet,
  begins: FrameSet,
) {
  require lead_ins.size > 0
    and lead_ins[0].has_room(next)
    and lead_ins[0].gives(next, begins, past, played)
  claim precede_any(lead_ins, past, played, next)
    == precede_any(lead_ins[1..], past, played, begins)
}

proof fn splits(lead_ins: [LeadIn], past: [Input], played: Int, row: FrameSet, mask: FrameSet) {
  claim precede_any(lead_ins, past, played, row)
    == (precede_any(lead_ins, past, played, row & mask)
      or precede_any(lead_ins, past, played, row & ~mask))
}

// How many frames further back these steps can take a match.
spec fn span(lead_ins: [LeadIn]) -> Int {
  claim result >= 0

  lead_in = lead_ins.first() else return 0
  lead_in.within + lead_in.hold - 1 + span(lead_ins[1..])
}

// Whether there are inputs for a whole row from the oldest frame that a match can get to.
spec fn stays_in(lead_ins: [LeadIn], row: FrameSet, inputs: Int) -> Bool {
  every age in 0..64 {
    if has_bit(row, age) { age + span(lead_ins) + 64 <= inputs }
  }
}

spec fn LeadIn.moves_back(self, next: FrameSet, begins: FrameSet) -> Bool {
  every age in 0..64 {
    if has_bit(begins, age) { is_near(next, age - @hold + 1, @within) }
  }
}
