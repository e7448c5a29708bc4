// Counts a bout's frames, and says where each player keeps the latest input.
//
// Inputs are written from the end of a buffer toward its start, so that those before any frame are
// in one piece. When it's full, the last few are moved back to the end.

// How many frames are played between those moves.
pub const stretch = 1024

pub type Position = Int where 1 <= it <= stretch

pub type Timeline {
  // The position of the current frame.
  pub readonly at: Position = stretch,
  // How many frames were played before this stretch, and how many have been frozen in all.
  earlier: Int = 0,
  frozen: Int = 0,
  was_frozen: [Bool; stretch + 1] = [false; stretch + 1],
}

pub fn Timeline.new() -> Timeline { Timeline {} }

pub inline fn Timeline.move_to(edit self, at: Position) { @at = at }

pub inline fn Timeline.count_as_frozen(edit self) {
  @was_frozen[@at] = true
  @frozen += 1
}

pub fn Timeline.was_frozen(self, at: Position) -> Bool { @was_frozen[at] }

// Returns how many frames there have been, up to and including the one at this position.
pub fn Timeline.played(self, at: Position) -> Int { @earlier + (stretch - at) }

// Returns how many frames that weren't frozen came before the current one.
pub fn Timeline.clock(self) -> Int { @played(@at) - 1 - @frozen }

// Moves the current frame to the end of the buffer.
pub fn Timeline.rewind(edit self) {
  @earlier = @played(@at)
  @at = stretch
  @was_frozen.fill(false)
}
