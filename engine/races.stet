// Races an answer against an attack from all of the attack's openings at once, with a vector lane
// for each frame of the attack on which the answer could start.
//
// Away from the walls, a race needs none of a bout's state. The gap between the fighters is what it
// was at the opening, less how far both have traveled, plus what they've given way. And two poses
// touch if that gap is in a *zone*, which is worked out once for all the openings and stages.

must only panic explicitly

import masks
import ../moves { Rect }
import ./frame { Frame, max_width }
import ./move_table { MoveId, MoveTable }
import ./reel { Reel }
import ./trial { Answer, clash }

const lanes = 16

// A longer attack is raced by the plain rules.
const max_frames = 256

// So are poses with more pairs of boxes than this, since each pair might need a zone.
const max_box_pairs = 1024

// Lanes may be read from any frame of the attack, and so run on past its end.
const padded_frames = max_frames + lanes

type FrameNumber = Int where 0 <= it < max_frames

// How far one fighter has gone, in no more than `max_frames`.
type Travel = i32 where -128 * max_frames <= it <= 128 * max_frames

type Gap = i32 where 0 <= it <= max_width

pub type Races {
  attack: Attack,
  stages: Size,
  // Each has an item for each stage in the attack's first group of frames, then in its second, and
  // so on.
  heats: List<Heat>,
  entries: List<Entries>,
  // A bound on how far a race can take either fighter toward a wall.
  wall_margin: Int,
  // This is scratch space, for the zones of one pose of an answer.
  zones: List<Zone> = [],
}
  claim @attack.is_sound()
    and @heats.size == @attack.groups.size * @stages
    and @entries.size == @heats.size

// Whether it has room for an attack of this length, on this many stages.
pub spec fn Races.is_for(self, frames: Int, stages: Int) -> Bool {
  @attack.frames == frames and frames <= max_frames and @stages == stages
}

pub spec fn Races.stage_count(self) -> Int { @stages }

pub spec fn Races.frames(self) -> Int { @attack.frames }

// The attack, frame by frame.
type Attack {
  frames: Size,
  // How many frames it takes to finish its last strike.
  striking_frames: Size = 0,
  // How far it has traveled before each frame.
  traveled: [Travel; padded_frames + 1] = [0; padded_frames + 1],
  strike: [i32; padded_frames] = [0; padded_frames],
  groups: List<Group> = [],
}

spec fn Attack.is_sound(self) -> Bool {
  1 <= @frames <= max_frames and @groups.size == (@frames + lanes - 1) / lanes
}

// The boxes of `lanes` frames in a row.
type Group { hurt: List<Boxes> = [], hit: List<Boxes> = [] }

// One box from each frame of a group. A frame that doesn't have one is given a box that's above and
// below all others, which nothing touches.
type Boxes {
  back: [Edge; lanes] = [0; lanes],
  front: [Edge; lanes] = [0; lanes],
  bottom: [Edge; lanes] = [32_767; lanes],
  top: [Edge; lanes] = [-32_768; lanes],
}

type Edge = i32 where -32_768 <= it <= 32_767

// For each frame of the attack, the gaps from `near` up to `far`, at which it touches some pose.
type Zone {
  near: [Reach; padded_frames] = [out_of_range; padded_frames],
  far: [Reach; padded_frames] = [0; padded_frames],
}

// The `near` of an empty zone, and the time of a strike that doesn't land.
const out_of_range: i32 = 1 << 20

type Reach = i32 where -65_536 <= it <= out_of_range

// The races that begin on a group of the attack's frames, on one stage.
type Heat {
  gap: [Gap; lanes] = [0; lanes],
  spent: [i32; lanes] = [0; lanes],
  // The frame of the answer on which each move first touches the other fighter.
  answer_lands: [i32; lanes] = [0; lanes],
  attack_lands: [i32; lanes] = [0; lanes],
}

// Which of a heat's lanes are openings of each kind, which the answer won, and their times.
type Entries {
  interrupts: u16 = 0,
  punishes: u16 = 0,
  wins: u16 = 0,
  at: [u32; lanes] = [0; lanes],
}

pub spec fn frames_of(moves: MoveTable, move: MoveId) -> Int {
  require move < moves.set.moves.size

  moves.reel.frames_of(move)
}

// Returns none if the attack is too long, or the poses have too many boxes.
pub fn Races.of(attacker: MoveTable, move: MoveId, defender: MoveTable, stages: Size) -> Races? {
  proved require move < attacker.set.moves.size and stages <= 1 << 48
  claim if result is some(races) { races.is_for(attacker.reel.frames_of(move), stages) }

  if Int(attacker.reel.most_boxes) * defender.reel.most_boxes > max_box_pairs { return none }
  attack = try Attack.of(attacker.reel, move)
  heats = attack.groups.size * stages
  Races {
    attack,
    stages,
    heats: List.filled(heats, Heat {}),
    entries: List.filled(heats, Entries {}),

    // Giving way on a frame costs each fighter no more than the two have just traveled.
    wall_margin: attacker.reel.most_travel + defender.reel.most_travel,
  }
}

// Whether no wall can affect a race that begins after this frame.
pub fn Races.is_clear_of_walls(self, before: Frame) -> Bool {
  min(before.left.room, before.right.room) >= @wall_margin
}

// Adds an opening, which is clear of the walls. A stage's first is frame 0.
pub fn Races.enter(edit self, stage: Size, before: Frame, at: Size, is_punish: Bool) {
  proved require stage < @stage_count() and 0 <= before.distance <= max_width and at < 1 << 32
  proved require if before.left.action is :performing(progress) { progress.frame + 1 < @frames() }

  (frame, spent) = if before.left.action is :performing(progress) {
    (Int(progress.frame) + 1, progress.spent)
  } else {
    (0, u8(0))
  }

  (index, lane) = (frame / lanes * @stages + stage, frame % lanes)
  (@heats[index].gap[lane], @heats[index].spent[lane]) = (i32(before.distance), spent)
  edit entry = @entries[index]
  entry.at[lane] = u32(at)
  if is_punish { entry.punishes |= u16(1) << lane } else { entry.interrupts |= u16(1) << lane }
}

fn Attack.of(reel: Reel, move: MoveId) -> Attack? {
  proved require move < reel.first_cels.size
  claim if result is some(attack) { attack.is_sound() and attack.frames == reel.frames_of(move) }

  cels = reel.cels_of(move)
  frames = Int(cels[cels.size - 1].end)
  if frames > max_frames { return none }
  var attack = Attack { frames }
  attack.groups.grow_to(frames.ceil_div(lanes), Group {})
  for cel in cels {
    invariant attack.frames == frames and attack.is_sound() and attack.is_within_travel()

    for frame in Int(cel.start)..Int(cel.end) {
      attack.traveled[frame + 1] = attack.traveled[frame] + cel.travel
      attack.strike[frame] = cel.strike
      add_boxes(edit attack.groups[frame / lanes].hurt, frame % lanes, reel.hurt_boxes(cel))
      add_boxes(edit attack.groups[frame / lanes].hit, frame % lanes, reel.hit_boxes(cel))
    }

    if cel.phase == :contact { attack.striking_frames = cel.end }
  }

  attack
}

spec fn Attack.is_within_travel(self) -> Bool {
  every frame, travel in @traveled { -128 * frame <= travel <= 128 * frame }
}

fn add_boxes(edit slots: List<Boxes>, lane: Size, rects: [Rect]) {
  require lane < lanes

  slots.grow_to(rects.size, Boxes {})
  for index, rect in rects {
    edit boxes = slots[index]
    (boxes.back[lane], boxes.front[lane]) = (rect.back, rect.front)
    (boxes.bottom[lane], boxes.top[lane]) = (rect.bottom, rect.top)
  }
}

// Runs all the races of one answer.
pub fn Races.run(edit self, defender: MoveTable, move: MoveId) {
  proved require move < defender.set.moves.size

  run_heats(@attack, defender.reel, move, edit @heats, edit @entries, @stages, edit @zones)
}

simd fn run_heats(
  attack: Attack,
  reel: Reel,
  move: MoveId,
  edit heats: [Heat],
  edit entries: [Entries],
  stages: Size,
  edit zones: List<Zone>,
) {
  require entries.size == heats.size
  proved require move < reel.first_cels.size
  proved require attack.is_sound() and heats.size == attack.groups.size * stages

  for edit heat in heats {
    for k in 0..lanes { heat.answer_lands[k] = out_of_range }
    for k in 0..lanes { heat.attack_lands[k] = out_of_range }
  }

  cels = reel.cels_of(move)

  // Once the answer has no strike to come, only the race from frame 0 is of any interest.
  striking_frames = Int(cels.last_where(cel => cel.phase == :contact)?.end else 0)
  frames = min(max(striking_frames, attack.striking_frames), attack.frames)

  // The most that the fighters have closed by so far, in each race.
  var most_closed: [[Closed; lanes]; max_frames / lanes] = [[0; lanes]; max_frames / lanes]
  var start = 0, traveled: Travel = 0
  for at, cel in cels {
    invariant start == if at == 0 { 0 } else { cels[at - 1].end }
    invariant -128 * start <= traveled <= 128 * start

    if start >= frames { break }
    hits = add_zones(edit zones, 0, reel.hit_boxes(cel), attack, start, group => group.hurt[..])
    threats =
      add_zones(edit zones, hits, reel.hurt_boxes(cel), attack, start, group => group.hit[..])
    for frame in start..min(Int(cel.end), frames) {
      invariant -128 * frame <= traveled <= 128 * frame

      traveled += cel.travel
      groups = if frame < striking_frames { (attack.frames - frame).ceil_div(lanes) } else { 1 }
      for group in 0..groups {
        first: FrameNumber = group * lanes
        now: FrameNumber = first + frame
        var closed: [Closed; lanes] = [0; lanes], most = most_closed[group]
        for k in 0..lanes {
          closed[k] = attack.traveled[now + k + 1] - attack.traveled[first + k] + traveled
          most[k] = max(most[k], closed[k])
        }

        most_closed[group] = most
        for index, zone in zones[..threats] {
          if masks.bitmask_x16(k => zone.far[now + k] > 0) == 0 { continue }
          edit group_heats = heats[group * stages..][..stages]
          note_landings(edit group_heats, attack, zone, index < hits, i32(frame), now, closed, most)
        }
      }
    }

    start = cel.end
  }

  for index, heat in heats {
    entries[index].wins = masks.bitmask_x16(k => heat.answer_lands[k] < heat.attack_lands[k])
  }
}

// Notes the races in which the gap is in this zone, on frame `time` of the answer. The first lane
// is then on frame `now` of the attack.
inline fn note_landings(
  edit heats: [Heat],
  attack: Attack,
  zone: Zone,
  is_by_answer: Bool,
  time: i32,
  now: FrameNumber,
  closed: [Closed; lanes],
  most_closed: [Closed; lanes],
) {
  // These are shifted so that they apply to a gap that hasn't closed.
  var near = [i32(0); lanes], far = [i32(0); lanes], strike = [i32(0); lanes]
  for k in 0..lanes {
    (near[k], far[k]) = (zone.near[now + k] + closed[k], zone.far[now + k] + closed[k])
    strike[k] = attack.strike[now + k]
  }

  if is_by_answer {
    for edit heat in heats {
      for k in 0..lanes {
        gap = after_giving_way(heat.gap[k], most_closed[k])
        lands = (near[k] <= gap) & (gap < far[k])
        heat.answer_lands[k] = min(heat.answer_lands[k], if lands { time } else { out_of_range })
      }
    }
  } else {
    for edit heat in heats {
      for k in 0..lanes {
        gap = after_giving_way(heat.gap[k], most_closed[k])
        lands = (near[k] <= gap) & (gap < far[k]) & (strike[k] >= heat.spent[k])
        heat.attack_lands[k] = min(heat.attack_lands[k], if lands { time } else { out_of_range })
      }
    }
  }
}

// How much closer the two fighters have tried to get.
type Closed = i32 where -3 * 128 * max_frames <= it <= 3 * 128 * max_frames

// Adds how far the fighters have given way, which for each is half of their deepest overlap,
// rounded up.
inline fn after_giving_way(gap: Gap, most_closed: Closed) -> i32 {
  gap - (min(gap - most_closed, 0) & ~1)
}

// Works out where a pose's boxes touch the attack's, from the attack's frame `from` on. It writes
// those zones from `zones[start]`, and returns where they end. Ranges that meet are joined, so one
// zone is usually enough.
inline fn add_zones(
  edit zones: List<Zone>,
  start: Size,
  rects: [Rect],
  attack: Attack,
  from: Size,
  boxes_of: fn(Group) -> [Boxes],
) -> Size {
  proved require start <= zones.size and attack.is_sound()
  claim start <= result <= zones.size

  var end = start
  if rects.is_empty() { return end }
  for group in from / lanes..attack.groups.size {
    invariant start <= end <= zones.size

    slots = boxes_of(attack.groups[group])
    if slots.is_empty() { continue }
    var index = start
    var near: [Reach; lanes] = [out_of_range; lanes]
    var far: [Reach; lanes] = [0; lanes]
    for rect in rects {
      invariant start <= index <= end <= zones.size

      for boxes in slots {
        var next_near: [Reach; lanes] = [0; lanes], next_far: [Reach; lanes] = [0; lanes]
        for k in 0..lanes {
          reach = boxes.front[k] + rect.front
          can_touch = (boxes.bottom[k] < rect.top) & (rect.bottom < boxes.top[k]) & (reach > 0)
          next_far[k] = if can_touch { reach } else { 0 }
          next_near[k] = if can_touch { boxes.back[k] + rect.back + 1 } else { out_of_range }
        }

        holes = masks.bitmask_x16(k => {
          (0 < min(far[k], next_far[k])) & (min(far[k], next_far[k]) < max(near[k], next_near[k]))
        })

        if holes == 0 {
          for k in 0..lanes {
            (near[k], far[k]) = (min(near[k], next_near[k]), max(far[k], next_far[k]))
          }
        } else {
          store_zone(edit zones, index, edit end, group, attack.groups.size, near, far)
          (index, near, far) = (index + 1, copy next_near, copy next_far)
        }
      }
    }

    store_zone(edit zones, index, edit end, group, attack.groups.size, near, far)
  }

  end
}

// Sets one group of a zone. A zone that isn't in use yet begins empty.
inline fn store_zone(
  edit zones: List<Zone>,
  index: Size,
  edit used: Size,
  group: Size,
  groups: Size,
  near: [Reach; lanes],
  far: [Reach; lanes],
) {
  proved require index <= used <= zones.size and group < groups <= max_frames / lanes
  claim max(index + 1, old used) <= used <= zones.size

  if index == used {
    if index == zones.size { zones.push(Zone {}) }
    for other in 0..groups { zones[index].set(other, [out_of_range; lanes], [0; lanes]) }
    used += 1
  }

  zones[index].set(group, near, far)
}

inline fn Zone.set(edit self, group: Size, near: [Reach; lanes], far: [Reach; lanes]) {
  proved require group < max_frames / lanes

  first: FrameNumber = group * lanes
  for k in 0..lanes { @near[first + k] = near[k] }
  for k in 0..lanes { @far[first + k] = far[k] }
}

// Returns what the last run found on one stage.
pub inline fn Races.answer(self, stage: Size, move: MoveId) -> Answer {
  require stage < @stages

  (attack_lands, answer_lands) = (@heats[stage].attack_lands[0], @heats[stage].answer_lands[0])
  decided = min(attack_lands, answer_lands)
  var interrupts = 0, punishes = 0
  for index in stage..@entries.size by @stages {
    interrupts += (@entries[index].wins & @entries[index].interrupts).count_ones()
    punishes += (@entries[index].wins & @entries[index].punishes).count_ones()
  }

  Answer {
    move,
    together: if decided == out_of_range {
      :neither
    } else {
      clash(attack_lands == decided, answer_lands == decided)
    },
    interrupts: @wins(stage, interrupts, entry => entry.interrupts),
    punishes: @wins(stage, punishes, entry => entry.punishes),
  }
}

// Returns the times of the `count` openings of one kind from which the answer won.
inline fn Races.wins(self, stage: Size, count: Size, of_kind: fn(Entries) -> u16) -> List<Int> {
  require stage < @stages

  var frames = List<Int>()
  if count == 0 { return frames }
  frames.reserve_exact(count)
  for index in stage..@entries.size by @stages {
    entry = @entries[index]
    var won = u64(entry.wins & of_kind(entry))
    while won != 0 {
      invariant won < 1 << lanes

      frames.push(entry.at[masks.first_set_bit(won)])
      won = masks.clear_first_set_bit(won)
    }
  }

  frames
}
