// Counts a bout's frames, and says where each player keeps the latest input.
//
// Inputs are written from the end of a buffer toward its start, so that those before any frame are
// in one piece. When it's full, the last few are moved back to the end.

must only panic explicitly

// How many frames are played between those moves.
pub const stretch = 1024

pub type Position = Int where 1 <= it <= stretch

// Half of a Size, which leaves room to add to it. At 100 million frames a second, it lasts 11
// years.
type Count = Int where 0 <= it <= 1 << 55

pub type Timeline {
  // The position of the current frame.
  pub readonly at: Position = stretch,
  // How many frames were played before this stretch, and how many have been frozen in all.
  pub readonly earlier: Count = 0,
  frozen: Int = 0,
  was_frozen: [Bool; stretch + 1] = [false; stretch + 1],
  // What the clock said on each frame so far.
  pub readonly clocks: ProofOnly<List<Int>> = proof_only([]),
}
  claim @clocks.size == @earlier + stretch - @at and 0 <= @frozen <= @clocks.size
  claim every at in 0..@at { not @was_frozen[at] }
  claim if @clocks.last() is some(last) {
    last == @clocks.size - @frozen - Int(not @was_frozen[@at])
  }
  claim every at in @at + 1..stretch {
    frame = @earlier + stretch - at - 1
    @clocks[frame + 1] == @clocks[frame] + Int(not @was_frozen[at])
  }
  claim every later in 0..@clocks.size {
    every frame in 0..=later { 0 <= @clocks[frame] <= @clocks[later] }
  }

pub fn Timeline.new() -> Timeline { Timeline {} }

// Returns how many frames so far weren't frozen, which is what the clock will say on the next one.
pub spec fn Timeline.unfrozen(self) -> Int { @clocks.size - @frozen }

// Whether there's a current frame, and it hasn't been counted as frozen.
pub spec fn Timeline.is_undecided(self) -> Bool { @clocks.size > 0 and not @was_frozen[@at] }

// Begins the next frame.
pub inline fn Timeline.tick(edit self) {
  proved require @at > 1
  claim @at == old @at - 1 and @is_undecided() and @clock() == (old self).unfrozen()
  claim @clocks == old @clocks + [@clock()] and @unfrozen() == @clock() + 1

  @clocks = proof_only(@clocks + [@clocks.size - @frozen])
  @at -= 1
}

pub inline fn Timeline.count_as_frozen(edit self) {
  proved require @is_undecided()
  claim @unfrozen() == (old self).unfrozen() - 1

  @was_frozen[@at] = true
  @frozen += 1
}

pub fn Timeline.was_frozen(self, at: Position) -> Bool { @was_frozen[at] }

// Returns how many frames there have been, up to and including the one at this position.
pub fn Timeline.played(self, at: Position) -> Int { @earlier + (stretch - at) }

// Returns how many frames that weren't frozen came before the current one.
pub fn Timeline.clock(self) -> Int { @played(@at) - 1 - @frozen }

// Moves the current frame to the end of the buffer.
pub fn Timeline.rewind(edit self) {
  proved require @is_undecided()
  claim @at == stretch and @earlier == @clocks.size and @is_undecided()

  @earlier = Count.of(@played(@at)) else too_many_frames()
  @at = stretch
  @was_frozen.fill(false)
}

pub fn too_many_frames() -> never { panic("a bout can't go on for over 2^55 frames") }
