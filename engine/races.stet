// Races an answer against an attack from all of the attack's openings at once, with a vector lane
// for each frame of the attack on which the answer could start.
//
// Away from the walls, a race needs none of a bout's state. The gap between the fighters is what it
// was at the opening, less how far both have traveled, plus what they've given way. And two poses
// touch if that gap is in a *zone*, which is worked out once for all the openings and stages.

import masks
import ../lab { Answer, Clash }
import ../moves { Rect }
import ./frame { Frame }
import ./move_table { Cel, MoveId, MoveTable }

// A frame on which the defender can start a move while the attack is under way. Frame 0 is always
// one.
pub data Opening { at: Int, before: Frame, is_punish: Bool }

const lanes = 16

// A longer attack is raced by the plain rules.
const max_frames = 256

// Lanes may be read from any frame of the attack, and so run on past its end.
const padded_frames = max_frames + lanes

type FrameNumber = Int where 0 <= it < max_frames

// How far one fighter has gone, in no more than `max_frames`.
type Travel = i32 where -128 * max_frames <= it <= 128 * max_frames

// No stage is wider than this.
type Gap = i32 where 0 <= it <= 3 * 65535

pub type Races {
  attack: Attack,
  stages: Size,
  // There's one for each stage and each `lanes` frames of the attack, in order of those frames.
  heats: List<Heat>,
  // How close either fighter comes to a wall at any opening.
  least_room: Int,
  // This is scratch space, for the zones of one pose of an answer.
  zones: List<Zone> = [],
}

// The attack, frame by frame.
type Attack {
  frames: Size,
  // How many frames it takes to finish its last strike.
  striking_frames: Size = 0,
  // How far it has traveled before each frame.
  traveled: [Travel; padded_frames + 1] = [0; padded_frames + 1],
  strike: [i32; padded_frames] = [0; padded_frames],
  hurt: List<Boxes> = [],
  hit: List<Boxes> = [],
  wall_margin: Int,
}

// One box from each of the `lanes` frames that begin at `first`. A frame that doesn't have one is
// given a box that's above and below all others, which nothing touches.
type Boxes {
  first: FrameNumber,
  back: [i16; lanes] = [0; lanes],
  front: [i16; lanes] = [0; lanes],
  bottom: [i16; lanes] = [i16.max_value(); lanes],
  top: [i16; lanes] = [i16.min_value(); lanes],
}

// For each frame of the attack, the gaps from `near` up to `far`, at which it touches some pose.
type Zone {
  near: [i32; padded_frames] = [nowhere; padded_frames],
  far: [i32; padded_frames] = [0; padded_frames],
}

// The `near` of an empty zone.
const nowhere = i32.max_value()

// The races that begin on `lanes` frames of the attack, on one stage. Each mask has a bit for each.
type Heat {
  gap: [Gap; lanes] = [0; lanes],
  spent: [i32; lanes] = [0; lanes],
  at: [Int; lanes] = [0; lanes],
  openings: u16 = 0,
  punishes: u16 = 0,
  // The races that are still on, and those that ended with each move landing.
  undecided: u16 = 0,
  answer_landed: u16 = 0,
  attack_landed: u16 = 0,
}

// Takes the openings of each stage. Returns none if the attack is too long.
pub fn Races.of(moves: MoveTable, move: MoveId, stages: [List<Opening>]) -> Races? {
  attack = try Attack.of(moves.reel.cels_of(move))
  var heats = List.filled(attack.frames.ceil_div(lanes) * stages.size, Heat {})
  var least_room = Int.max_value()
  for stage, openings in stages {
    for Opening { at, before, is_punish } in openings {
      (frame, spent) = if before.left.action is :performing(progress) {
        (Int(progress.frame) + 1, progress.spent)
      } else {
        (0, u8(0))
      }

      lane = frame % lanes
      edit heat = heats[frame / lanes * stages.size + stage]
      (heat.gap[lane], heat.spent[lane], heat.at[lane]) = (i32(before.distance), spent, at)
      heat.openings |= u16(1) << lane
      heat.punishes |= u16(Int(is_punish)) << lane
      least_room = min(least_room, min(before.left.room, before.right.room))
    }
  }

  Races { attack, stages: stages.size, heats, least_room }
}

fn Attack.of(cels: [Cel]) -> Attack? {
  frames = Int(cels[cels.size - 1].end)
  if frames > max_frames { return none }
  var attack = Attack { frames, wall_margin: wall_margin(cels) }, frame = 0
  var hurt = List<Boxes>(), hit = List<Boxes>()
  for cel in cels {
    while frame < cel.end {
      attack.traveled[frame + 1] = attack.traveled[frame] + cel.travel
      attack.strike[frame] = cel.strike
      if cel.phase == :contact { attack.striking_frames = frame + 1 }
      add_boxes(edit hurt, frame, cel.hurt)
      add_boxes(edit hit, frame, cel.hit)
      frame += 1
      if frame % lanes == 0 or frame == frames {
        attack.hurt.append(hurt.take())
        attack.hit.append(hit.take())
      }
    }
  }

  attack
}

fn add_boxes(edit slots: List<Boxes>, frame: FrameNumber, rects: [Rect]) {
  lane = frame % lanes
  slots.grow_to(rects.size, Boxes { first: frame - lane })
  for index, rect in rects {
    edit boxes = slots[index]
    (boxes.back[lane], boxes.front[lane]) = (rect.back, rect.front)
    (boxes.bottom[lane], boxes.top[lane]) = (rect.bottom, rect.top)
  }
}

// Returns a bound on how far a move can take either fighter toward a wall. Giving way on a frame
// costs each of them no more than the two have just traveled.
fn wall_margin(cels: [Cel]) -> Int {
  var margin = 0, start = 0
  for cel in cels {
    margin += Int(cel.travel).abs() * (cel.end - start)
    start = cel.end
  }

  margin
}

// Runs all the races of one answer. Returns false, and runs none, if a wall could affect them.
pub fn Races.run(edit self, moves: MoveTable, move: MoveId) -> Bool {
  cels = moves.reel.cels_of(move)
  if @least_room < @attack.wall_margin + wall_margin(cels) { return false }
  run_heats(@attack, cels, edit @heats, @stages, edit @zones)
  true
}

simd fn run_heats(
  attack: Attack,
  cels: [Cel],
  edit heats: [Heat],
  stages: Size,
  edit zones: List<Zone>,
) {
  for edit heat in heats {
    (heat.undecided, heat.answer_landed, heat.attack_landed) = (heat.openings, 0, 0)
  }

  // Once the answer has no strike to come, only the race from frame 0 is of any interest.
  striking_frames = Int(cels.last_where(cel => cel.phase == :contact)?.end else 0)
  frames = min(max(striking_frames, attack.striking_frames), attack.frames)

  // The most that the fighters have closed by so far, in each race.
  var most_closed: [[Closed; lanes]; max_frames / lanes] = [[0; lanes]; max_frames / lanes]
  var frame = 0, traveled: Travel = 0
  for cel in cels {
    if frame >= frames { break }
    hits = add_zones(edit zones, 0, cel.hit, attack.hurt, attack.frames, frame)
    threats = add_zones(edit zones, hits, cel.hurt, attack.hit, attack.frames, frame)
    while frame < min(Int(cel.end), frames) {
      traveled += cel.travel
      groups = if frame < striking_frames { (attack.frames - frame).ceil_div(lanes) } else { 1 }
      for group in 0..groups {
        first: FrameNumber = group * lanes
        now: FrameNumber = first + frame
        var closed: [Closed; lanes] = [0; lanes], most = most_closed[group]
        for k in 0..lanes {
          closed[k] = attack.traveled[now + k + 1] - attack.traveled[first + k] + traveled
          most[k] = max(most[k], closed[k])
        }

        most_closed[group] = most
        edit group_heats = heats[group * stages..][..stages]
        var is_in_reach = false
        for zone in zones[..threats] {
          is_in_reach = is_in_reach | (masks.bitmask_x16(k => zone.far[now + k] > 0) != 0)
        }

        if not is_in_reach { continue }
        for edit heat in group_heats {
          var gap = [i32(0); lanes]
          for k in 0..lanes {
            // Both fighters give way by half of an overlap, rounded up.
            given = min(heat.gap[k] - most[k], 0) & ~1
            gap[k] = heat.gap[k] - closed[k] - given
          }

          answer_lands = touching(zones[..hits], now, gap) & heat.undecided
          is_live = masks.bitmask_x16(k => attack.strike[now + k] >= heat.spent[k])
          attack_lands = touching(zones[hits..threats], now, gap) & is_live & heat.undecided
          heat.answer_landed |= answer_lands
          heat.attack_landed |= attack_lands
          heat.undecided &= ~(answer_lands | attack_lands)
        }
      }

      frame += 1
    }
  }
}

// How much closer the two fighters have tried to get.
type Closed = i32 where -3 * 128 * max_frames <= it <= 3 * 128 * max_frames

inline fn touching(zones: [Zone], now: FrameNumber, gap: [i32; lanes]) -> u16 {
  var found: u16 = 0
  for zone in zones {
    found |= masks.bitmask_x16(k => (zone.near[now + k] <= gap[k]) & (gap[k] < zone.far[now + k]))
  }

  found
}

// Works out where a pose's boxes touch the attack's, from the attack's frame `from` on. It writes
// those zones from `zones[start]`, and returns where they end. Ranges that meet are joined, so one
// zone is usually enough.
inline fn add_zones(
  edit zones: List<Zone>,
  start: Size,
  rects: [Rect],
  attack: [Boxes],
  frames: Size,
  from: Size,
) -> Size {
  var end = start
  for rect in rects {
    for boxes in attack {
      if boxes.first + lanes <= from { continue }
      var near = [i32(0); lanes], far = [i32(0); lanes]
      for k in 0..lanes {
        far[k] = i32(boxes.front[k]) + rect.front
        is_level = (i32(boxes.bottom[k]) < rect.top) & (rect.bottom < i32(boxes.top[k]))
        far[k] = if is_level { far[k] } else { 0 }
        near[k] = i32(boxes.back[k]) + rect.back + 1
      }

      var index = start
      while masks.bitmask_x16(k => far[k] > 0) != 0 {
        if index == end {
          start_zone(edit zones, end, frames)
          end += 1
        }

        join(edit zones[index], boxes.first, near, edit far)
        index += 1
      }
    }
  }

  end
}

inline fn start_zone(edit zones: List<Zone>, index: Size, frames: Size) {
  if index == zones.size { zones.push(Zone {}) }
  edit zone = zones[index]
  for group in 0..frames.ceil_div(lanes) {
    first: FrameNumber = group * lanes
    for k in 0..lanes { zone.near[first + k] = nowhere }
    for k in 0..lanes { zone.far[first + k] = 0 }
  }
}

// Moves each range into the zone if that leaves no hole in it, and sets its `far` to 0.
inline fn join(edit zone: Zone, first: FrameNumber, near: [i32; lanes], edit far: [i32; lanes]) {
  var zone_near = [i32(0); lanes], zone_far = [i32(0); lanes]
  for k in 0..lanes {
    (zone_near[k], zone_far[k]) = (zone.near[first + k], zone.far[first + k])
  }

  for k in 0..lanes {
    meets = (near[k] <= zone_far[k]) & (zone_near[k] <= far[k])
    fits = (far[k] > 0) & (meets | (zone_far[k] == 0))
    zone_near[k] = if fits { min(zone_near[k], near[k]) } else { zone_near[k] }
    zone_far[k] = if fits { max(zone_far[k], far[k]) } else { zone_far[k] }
    far[k] = if fits { 0 } else { far[k] }
  }

  for k in 0..lanes { zone.near[first + k] = zone_near[k] }
  for k in 0..lanes { zone.far[first + k] = zone_far[k] }
}

// Returns what the last run found on one stage.
pub fn Races.answer(self, stage: Size, move: MoveId) -> Answer {
  first = @heats[stage]
  together = clash(first.attack_landed & 1 != 0, first.answer_landed & 1 != 0)
  Answer {
    move,
    together,
    interrupts: @wins(stage, heat => ~heat.punishes),
    punishes: @wins(stage, heat => heat.punishes),
  }
}

// Returns the frames from which the answer won, among the openings that `wanted` picks.
inline fn Races.wins(self, stage: Size, wanted: fn(Heat) -> u16) -> List<Int> {
  var count = 0, frames = List<Int>(), index = stage
  while index < @heats.size {
    count += (@heats[index].wins() & wanted(@heats[index])).count_ones()
    index += @stages
  }

  if count == 0 { return frames }
  frames.reserve_exact(count)
  index = stage
  while frames.size < count {
    heat = @heats[index]
    var won = heat.wins() & wanted(heat)
    while won != 0 {
      frames.push(heat.at[won.trailing_zeros()])
      won &= won - 1
    }

    index += @stages
  }

  frames
}

fn Heat.wins(self) -> u16 { @answer_landed & ~@attack_landed }

pub table clash(attack_landed: Bool, answer_landed: Bool) -> Clash {
  true  | true  => :trade
  true  | false => :attack_wins
  false | true  => :answer_wins
  false | false => :neither
}
