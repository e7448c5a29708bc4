// Why a row of bits finds the frames on which a step was made.

part of lookback

// Whether a link is this step, followed by one that has this time limit.
spec fn Link.is_of(self, step: Step, within: Int) -> Bool {
  @within == within
    and (@hold, @buttons) == (step.hold, step.buttons)
    and every input: Input { @suits(input) == history.points_in(input, step.directions) }
}

spec fn Link.suits(self, input: Input) -> Bool { @accepts[input & 15] >= 0x80 }

spec fn Link.is_made(self, past: [Input], end: Int) -> Bool {
  opaque

  (every frame in end - @hold + 1..=end { @suits(input_on(past, frame)) })
    and (@buttons == 0 or history.is_pressed(@buttons, past, end))
}

// Whether these steps, of which the latest is first, were made in time for one that began on this
// frame.
spec fn precede(links: [Link], past: [Input], begin: Int) -> Bool {
  link = links.first() else return begin >= 0
  any end in begin - link.within..begin {
    link.is_made(past, end) and precede(links[1..], past, end - link.hold + 1)
  }
}

// The same, for one that began on any frame in a row whose bit 0 is the last of those played.
spec fn precede_any(links: [Link], past: [Input], played: Int, row: Frames) -> Bool {
  opaque

  any age in 0..64 { has_bit(row, age) and precede(links, past, played - 1 - age) }
}

// Whether a row has a bit from 1 to `frames` below this one.
spec fn is_near(row: Frames, age: Int, frames: Int) -> Bool {
  any later in 0..64 { age - frames <= later < age and has_bit(row, later) }
}

spec fn is_spread(ends: Frames, next: Frames, frames: Int) -> Bool {
  opaque

  every age in 0..64 { has_bit(ends, age) == is_near(next, age, frames) }
}

// Whether each bit says that it and the next `length - 1` are all set in `pointing`.
spec fn has_runs(runs: Frames, pointing: Frames, length: Int) -> Bool {
  opaque

  every age in 0..64 {
    has_bit(runs, age)
      == (age + length <= 64 and every older in age..age + length { has_bit(pointing, older) })
  }
}

// Whether `begins` has just the frames on which the link began, in time for a frame in `next`.
spec fn Link.gives(self, next: Frames, begins: Frames, past: [Input], played: Int) -> Bool {
  opaque

  every age in 0..64 {
    has_bit(begins, age)
      == (is_near(next, age - @hold + 1, @within) and @is_made(past, played - 2 - age + @hold))
  }
}

spec fn Link.has_room(self, next: Frames) -> Bool {
  every age in 0..64 {
    if has_bit(next, age) { age + @within + @hold < 64 }
  }
}

proof fn takes_a_link(links: [Link], past: [Input], played: Int, next: Frames, begins: Frames) {
  require links.size > 0 and links[0].has_room(next) and links[0].gives(next, begins, past, played)
  claim precede_any(links, past, played, next) == precede_any(links[1..], past, played, begins)
}

proof fn splits(links: [Link], past: [Input], played: Int, row: Frames, mask: Frames) {
  claim precede_any(links, past, played, row)
    == (precede_any(links, past, played, row & mask)
      or precede_any(links, past, played, row & ~mask))
}

// How many frames further back these steps can take a match.
spec fn span(links: [Link]) -> Int {
  claim result >= 0

  link = links.first() else return 0
  link.within + link.hold - 1 + span(links[1..])
}

// Whether there are inputs for a whole row from the oldest frame that a match can get to.
spec fn stays_in(links: [Link], row: Frames, inputs: Int) -> Bool {
  every age in 0..64 {
    if has_bit(row, age) { age + span(links) + 64 <= inputs }
  }
}

spec fn Link.moves_back(self, next: Frames, begins: Frames) -> Bool {
  every age in 0..64 {
    if has_bit(begins, age) { is_near(next, age - @hold + 1, @within) }
  }
}
