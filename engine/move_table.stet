// A move set, laid out so that a frame needs only a few lookups.

import ../moves { Move, MoveSet, Pose, Rect }
import ../packed
import ./gestures { Patterns }
import ./lookback { Lookback }
import ./script { Script }

// A move's position in its set.
pub type MoveId = u8

pub type Phase = windup | contact | recovery

// A table never changes, so its copies share their memory.
pub type MoveTable {
  pub readonly set: Frozen<MoveSet>,
  // Each gesture is in one of these two.
  internal lookback: Frozen<Lookback>,
  internal patterns: Frozen<Patterns>,
  internal reel: Frozen<Reel>,
  internal script: Frozen<Script>,
}

// The poses of all the moves, end to end.
internal data Reel { cels: List<Cel> = [], first_cels: List<u32> = [] }

internal data Cel {
  phase: Phase,
  // The strike that this pose belongs to. In the recovery, it's one past the last.
  strike: u8,
  // The frame of the move at which the next pose takes over.
  end: u32,
  ends_move: Bool = false,
  travel: i8,
  hurt: List<Rect>,
  hit: List<Rect>,
}

pub fn MoveTable.new(take set: MoveSet) -> MoveTable {
  var reel = Reel {}
  for move in set.moves {
    reel.first_cels.push(u32(reel.cels.size))
    reel.cels.append(cels_of(move))
  }

  MoveTable {
    lookback: Frozen.of(Lookback(set.moves)),
    patterns: Frozen.of(Patterns(set.moves, gesture => not lookback.can_match(gesture))),
    script: Frozen.of(Script(set, reel)),
    reel: Frozen.of(reel),
    set: Frozen.of(set),
  }
}

// Reads a packed move table.
pub fn MoveTable.load(bytes: [u8]) -> MoveTable fails packed.Damaged {
  MoveTable(packed.unpack(bytes))
}

// Returns the first move that has this name.
pub fn MoveTable.find(self, name: Str) -> MoveId? {
  u8(try @set.moves.find_where(move => move.name == name))
}

internal fn Reel.cels_of(self, move: MoveId) -> [Cel] {
  @cels[@first_cels[move]..(@first_cels.get(Int(move) + 1) else u32(@cels.size))]
}

fn cels_of(move: Move) -> List<Cel> {
  var cels = List<Cel>()
  for index, strike in move.strikes {
    for pose in strike.windup { add_cel(edit cels, :windup, index, pose, []) }
    for contact in strike.contact {
      add_cel(edit cels, :contact, index, contact.pose, contact.hit)
    }
  }

  for pose in move.recovery { add_cel(edit cels, :recovery, move.strikes.size, pose, []) }
  cels[cels.size - 1].ends_move = true
  cels
}

fn add_cel(edit cels: List<Cel>, phase: Phase, strike: Size, pose: Pose, hit: [Rect]) {
  end = (cels.last()?.end else 0) + pose.frames
  cels.push(Cel { phase, strike: u8(strike), end, travel: pose.travel, hurt: pose.hurt, hit })
}
