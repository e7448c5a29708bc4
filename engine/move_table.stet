// A move set, laid out so that a frame needs only a few lookups.

import ../moves { Effect, Move, MoveSet, Pose, Rect }
import ../packed
import ./gestures { Patterns }
import ./lookback { Lookback }
import ./script { Script }

// A move's position in its set.
pub type MoveId = u8

pub type Phase = windup | contact | recovery

// A table never changes, so its copies share their memory.
pub type MoveTable {
  pub readonly set: Frozen<MoveSet>,
  // Each gesture is in one of these two.
  internal lookback: Frozen<Lookback>,
  internal patterns: Frozen<Patterns>,
  internal reel: Frozen<Reel>,
  internal script: Frozen<Script>,
}

// The poses of all the moves, end to end, and their boxes.
internal data Reel {
  cels: List<Cel> = [],
  first_cels: List<u32> = [],
  boxes: List<Rect> = [],
  // The furthest that any move travels, adding forward and back.
  most_travel: Int = 0,
  // The most hurt boxes or hit boxes that any pose has.
  most_boxes: u8 = 0,
}

internal data Cel {
  phase: Phase,
  // The strike that this pose belongs to. In the recovery, it's one past the last.
  strike: u8,
  // The frame of the move at which the next pose takes over.
  end: u32,
  ends_move: Bool = false,
  travel: i8,
  // Its hurt boxes come first, and then its hit boxes.
  first_box: Size,
  hurts: u8,
  hits: u8,
  // What the strike does, or in the recovery, nothing.
  effect: Effect,
}

pub fn MoveTable.new(take set: MoveSet) -> MoveTable {
  var reel = Reel {}
  for move in set.moves { reel.add(move) }
  reel.cels.shrink_to_fit()
  reel.boxes.shrink_to_fit()
  MoveTable {
    lookback: Frozen.of(Lookback(set.moves)),
    patterns: Frozen.of(Patterns(set.moves, gesture => not lookback.can_match(gesture))),
    script: Frozen.of(Script(set, reel)),
    reel: Frozen.of(reel),
    set: Frozen.of(set),
  }
}

// Reads a packed move table.
pub fn MoveTable.load(bytes: [u8]) -> MoveTable fails packed.Damaged {
  MoveTable(packed.unpack(bytes))
}

// Returns the first move that has this name.
pub fn MoveTable.find(self, name: Str) -> MoveId? {
  u8(try @set.moves.find_where(move => move.name == name))
}

internal fn Reel.cels_of(self, move: MoveId) -> [Cel] {
  @cels[@first_cels[move]..(@first_cels.get(Int(move) + 1) else u32(@cels.size))]
}

internal inline fn Reel.hurt_boxes(self, cel: Cel) -> [Rect] {
  @boxes[cel.first_box..][..cel.hurts]
}

internal inline fn Reel.hit_boxes(self, cel: Cel) -> [Rect] {
  @boxes[cel.first_box + cel.hurts..][..cel.hits]
}

fn Reel.add(edit self, move: Move) {
  first = @cels.size
  @first_cels.push(u32(first))
  for index, strike in move.strikes {
    for pose in strike.windup { @add_cel(:windup, index, pose, [], strike.effect) }
    for contact in strike.contact {
      @add_cel(:contact, index, contact.pose, contact.hit, strike.effect)
    }
  }

  nothing = Effect { damage: 0, freeze: 0, hit_stun: 0, block_stun: 0 }
  for pose in move.recovery { @add_cel(:recovery, move.strikes.size, pose, [], nothing) }
  @cels[@cels.size - 1].ends_move = true

  var travel = 0, start: u32 = 0
  for cel in @cels[first..] {
    travel += Int(cel.travel).abs() * (cel.end - start)
    start = cel.end
  }

  @most_travel = max(@most_travel, travel)
}

fn Reel.add_cel(edit self, phase: Phase, strike: Size, pose: Pose, hit: [Rect], effect: Effect) {
  start: u32 = if @cels.last() is some(last) and not last.ends_move { last.end } else { 0 }
  @cels.push(Cel {
    phase,
    strike: u8(strike),
    end: start + pose.frames,
    travel: pose.travel,
    first_box: @boxes.size,
    hurts: u8(pose.hurt.size),
    hits: u8(hit.size),
    effect,
  })

  @most_boxes = max(@most_boxes, u8(max(pose.hurt.size, hit.size)))
  @boxes.extend(pose.hurt)
  @boxes.extend(hit)
}
