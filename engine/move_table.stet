// A move set, laid out so that a frame needs only a few lookups.

must only panic explicitly

import ../moves { MoveSet }
import ../packed
import ./frame { Action }
import ./fallback_matcher { Patterns }
import ./hidden
import ./lookback { Lookback }
import ./reel { Reel }
import ./script { Script }

// A move's position in its set.
pub type MoveId = u8

pub type Phase = windup | contact | recovery

// A table never changes, so its copies share their memory.
pub type MoveTable {
  pub readonly set: Frozen<MoveSet>,
  // Each gesture is in one of these two.
  internal readonly lookback: Frozen<Lookback>,
  internal readonly patterns: Frozen<Patterns>,
  internal readonly reel: Frozen<Reel>,
  internal readonly script: Frozen<Script>,
  // Whether each move is hidden. Only the lab asks, but it asks for every answer of every trial.
  internal readonly hidden: Frozen<[Bool; 256]>,
}
  claim @lookback.ranks(@set.moves)
  claim @patterns.is_empty() or any move in @set.moves { not lookback.can_match(move.gesture) }
  claim @reel.lays_out(@set.moves)
  claim @script.rows.is_empty() or @script.unrolls(@set, @reel)
  claim hidden.marks_hidden(@hidden, @set.moves)

pub fn MoveTable.new(take set: MoveSet) -> MoveTable {
  claim never panics
  claim identical(result.set.value, set)

  reel = Reel(set.moves)
  MoveTable {
    lookback: Frozen.of(Lookback(set.moves)),
    patterns: Frozen.of(Patterns(set.moves, gesture => not lookback.can_match(gesture))),
    script: Frozen.of(Script(set, reel)),
    hidden: Frozen.of(hidden.find_all(set.moves)),
    reel: Frozen.of(reel),
    set: Frozen.of(set),
  }
}

// Reads a packed move table.
pub fn MoveTable.load(bytes: [u8]) -> MoveTable fails packed.Damaged {
  claim never panics

  MoveTable(packed.unpack(bytes))
}

// Returns the first move that has this name.
pub fn MoveTable.find(self, name: Str) -> MoveId? {
  u8(try @set.moves.find_where(move => move.name == name))
}

// Whether a fighter with this table could be doing this.
internal spec fn MoveTable.allows(self, action: Action) -> Bool {
  if action is :performing(progress) { @reel.has(progress) }
}
