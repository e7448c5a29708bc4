// Searches for the combo that does the most damage, by playing each move on each frame that it
// could start. It uses the rules in fight.stet, with the fighter on the left.
//
// Once the victim has been hit, what can follow depends on little but its stun and where the two
// stand. Many combos lead to the same *situation*, so each one is only searched once. One whose
// search never reached a wall also stands for every place that's far enough from that wall.
//
// The search goes on from a dash just as it does from a hit, but for two rules: a combo can't stop
// there, and the next move can't be a dash.

import ../moves { Move }
import ./fight { Intent }
import ./frame { Fighter, Frame, Stun, max_width }
import ./hidden { Hiding, hiding_of }
import ./lookback { Groups, any_move }
import ./move_table { MoveId, MoveTable }
import ./player { open_groups }

// One move of a combo.
pub data Link { move: MoveId, start: Int, is_cancel: Bool = false }

pub data Combo {
  // The total of the hits that land before the victim can act.
  damage: Int,
  links: List<Link>,
  // Whether any combo that begins the same way, the best or not, has more moves than the limit.
  has_longer: Bool,
}

// The first frame of a combo's first move, and that frame's number. The victim does nothing new
// from here on.
pub data Start { at: Int, frame: Frame }

pub spec fn Start.is_for(self, fighter: MoveTable, victim: MoveTable) -> Bool {
  0 <= @at <= 1 << 56 and fight.is_possible(@frame, fighter, victim)
}

pub const max_limit = 16

// An attack has strikes, and a dash is any move that has none.
type Kind = attack | dash

// What the search has to know of a move before it plays it. An attack can't hit in its `windup`.
data Outline { kind: Kind, windup: Int = 0 }

// What's been found of one fighter's combos against one victim.
pub type Search {
  pub readonly fighter: read MoveTable,
  pub readonly victim: read MoveTable,
  // Each has an item for each of the fighter's moves.
  hidings: List<Hiding>,
  outlines: List<Outline>,
  known: Map<Situation, Known>,
}
  claim @hidings.size == @fighter.set.moves.size and @outlines.size == @fighter.set.moves.size
  claim every situation, known in @known {
    fits(known.best, situation.moves_left)
      and 0 <= known.used.fighter <= (situation.fighter_room else max_width)
      and 0 <= known.used.victim <= (situation.victim_room else max_width)
  }
  claim every method { identical((@fighter, @victim), (old @fighter, old @victim)) }

spec fn Search.allows(self, frame: Frame) -> Bool { fight.is_possible(frame, @fighter, @victim) }

// The victim is always standing, since it was either making a move or doing nothing.
type Point =
  // The first hit of a move, on this frame of it. That settles the victim's stun.
  | hit(MoveId, u32)
  | opening(Opening)

// After a move of this kind, the fighter can start one in these groups, and the victim can't act.
data Opening { after: Kind, groups: Groups, stun: Stun }

data Situation {
  point: Point,
  distance: Int,
  // Each is none if the search never reached that wall.
  fighter_room: Int?,
  victim_room: Int?,
  // This counts the move that has hit, or that's about to start.
  moves_left: Int,
}

// The best way to go on from some frame, if there's one within the limit.
data Finding {
  best: Frozen<Route>? = none,
  has_longer: Bool = false,
  // The least room that each had, on any frame that was tried.
  least: Rooms,
}

// A finding that can be moved. `used` is how far each fighter went toward its wall.
data Known { best: Frozen<Route>?, has_longer: Bool, used: Rooms }

data Rooms { fighter: Int, victim: Int }

// A move and the rest of a combo, whose next move starts `delay` frames after this one.
type Route {
  move: MoveId,
  damage: Int,
  length: Int = 1,
  is_canceled: Bool = false,
  delay: Int = 0,
  rest: Frozen<Route>? = none,
}
  claim @length == 1 + (@rest?.length else 0) and @length >= 1
  claim 0 <= @damage <= @length * (1 << 58) and 0 <= @delay <= 1 << 51

spec fn fits(best: Frozen<Route>?, moves_left: Int) -> Bool {
  if best is some(route) { route.length <= moves_left }
}

spec fn Finding.is_from(self, frame: Frame, moves_left: Int) -> Bool {
  fits(@best, moves_left)
    and 0 <= @least.fighter <= frame.left.room
    and 0 <= @least.victim <= frame.right.room
}

pub fn Search.new(fighter: MoveTable, victim: MoveTable) -> Search {
  hidings = List.filled_by(fighter.set.moves.size, move => hiding_of(fighter, u8(move)))

  Search { fighter, victim, hidings, outlines: fighter.set.moves.map(outline), known: Map() }
}

fn outline(move: Move) -> Outline {
  first = move.strikes.first() else return Outline { kind: :dash }
  Outline { kind: :attack, windup: first.windup.sum(pose => Int(pose.frames)) }
}

// Returns the best combo that begins in any of these ways, or none if they all miss. They have to
// be in order of time, and then of the table.
pub fn Search.best_combo(edit self, starts: [Start], limit: Int) -> Combo? {
  proved require 1 <= limit <= max_limit
  proved require every start in starts { start.is_for(@fighter, @victim) }
  claim if result is some(combo) { 1 <= combo.links.size <= limit }

  var found = Finding { least: rooms_in((try starts.first()).frame) }, at = 0
  for start in starts {
    if found.add(@play_to_hit(start.frame, limit)) { at = start.at }
  }

  var route = try found.best, links = List<Link>(), is_cancel = false
  damage = route.damage
  loop {
    invariant links.size + route.length <= limit and 0 <= at <= (1 << 56) + links.size * (1 << 51)
    decreases route.length

    links.push(Link { move: route.move, start: at, is_cancel })
    (at, is_cancel) = (at + route.delay, route.is_canceled)
    route = route.rest else return Combo { damage, links, has_longer: found.has_longer }
  }
}

type Call = find_opening | try_moves | play_to_hit | find_hit | try_openings

// The rows are the calls that lead from one hit to the next, with the kind of the latest move. The
// search ends because each call has fewer moves left than its caller, or as many and a lower rank.
table rank(call: Call, latest: Kind) -> Int {
  :find_opening | :attack => 7
  :try_moves    | :attack => 6
  // These three are skipped if no dash comes between the hits.
  :try_openings | :dash   => 5
  :find_opening | :dash   => 4
  :try_moves    | :dash   => 3
  :play_to_hit  | _       => 2
  :find_hit     | _       => 1
  :try_openings | :attack => 0
}

// Plays a move on from its first frame, and goes on from its first hit. If no moves are left, the
// only question is whether it lands.
fn Search.play_to_hit(edit self, first: Frame, moves_left: Int) -> Finding {
  proved require @allows(first) and 0 <= moves_left <= max_limit
  decreases (moves_left, rank(:play_to_hit, :attack))
  claim result.is_from(first, moves_left)

  var frame = first, least = rooms_in(first)
  while frame.left.action is :performing(progress) and progress.phase != :recovery {
    decreases @time_left(frame)

    if frame.left.landed is not none {
      if moves_left == 0 { return Finding { has_longer: true, least } }
      found = @find(frame, :hit(progress.move, progress.frame), moves_left)
      return Finding { ..found, least: least.lower(found.least) }
    }

    if frame.right.action is :stunned(Stun { frames_left: 0, .. }) { break }
    frame = @play(frame, none)
    least = least.lower(rooms_in(frame))
  }

  Finding { least }
}

// Searches a situation, unless that's been done with each wall either where it is now, or out of
// reach both then and now.
// allow(deep-input): it goes up to five calls deeper for each move, and tries at most 18 in a row.
// Those are the limit's 16, and then a dash and a hit, to learn whether there's a longer combo.
fn Search.find(edit self, frame: Frame, point: Point, moves_left: Int) -> Finding {
  proved require @allows(frame) and Int(point is :hit(_, _)) <= moves_left <= max_limit
  decreases (
    moves_left,
    match point {
      :hit(_, _) => rank(:find_hit, :attack)
      :opening(opening) => rank(:find_opening, opening.after)
    },
  )
  claim result.is_from(frame, moves_left)

  rooms = rooms_in(frame)
  anywhere = Situation {
    point,
    distance: frame.distance,
    fighter_room: none,
    victim_room: none,
    moves_left,
  }

  for fighter_room in [none, some(rooms.fighter)] {
    for victim_room in [none, some(rooms.victim)] {
      known = @known.get(Situation { ..anywhere, fighter_room, victim_room }) else continue
      least = rooms.less(known.used)
      if rooms.where_reached(least) == (fighter_room, victim_room) {
        return Finding { best: known.best, has_longer: known.has_longer, least }
      }
    }
  }

  found = match point {
    :hit(move, at) => @try_openings(frame, :attack, move, at, moves_left)
    :opening(opening) => @try_moves(frame, opening, moves_left)
  }

  (fighter_room, victim_room) = rooms.where_reached(found.least)
  @known[Situation { ..anywhere, fighter_room, victim_room }] = Known {
    best: found.best,
    has_longer: found.has_longer,
    used: rooms.less(found.least),
  }

  found
}

// Plays on from a move's frame `at`, which is an attack's first hit or a dash's first frame, until
// the victim can act. Tries going on from each opening on the way, and after a hit, stopping.
fn Search.try_openings(
  edit self,
  first: Frame,
  kind: Kind,
  move: MoveId,
  at: u32,
  moves_left: Int,
) -> Finding {
  proved require @allows(first) and Int(kind == :attack) <= moves_left <= max_limit
  decreases (moves_left, rank(:try_openings, kind))
  claim terminates
  claim result.is_from(first, moves_left)

  // A dash is tried even when no moves are left, since a hit after it would make a longer combo.
  moves_after = max(moves_left - 1, 0)
  var frame = first
  var delay = Int(at)
  var damage = @damage_on(first)
  var found = Finding { least: rooms_in(first) }
  while frame.right.action is :stunned(stun) and stun.frames_left > 0 {
    spec played = @time_left(first) - @time_left(frame)

    invariant 0 <= delay <= at + 256 * played and 0 <= damage <= 65535 * (played + 1)
    decreases @time_left(frame)

    delay += Int(frame.freeze_left) + 1
    groups = open_groups(@fighter, frame.left.action)
    if groups != 0 {
      next = @find(frame, :opening(Opening { after: kind, groups, stun }), moves_after)
      best = next.best.map(rest => {
        Frozen.of(Route {
          move,
          damage: damage + rest.damage,
          length: rest.length + 1,
          is_canceled: groups != any_move,
          delay,
          rest,
        })
      })

      _ = found.add(Finding { ..next, best })
    }

    frame = @play(frame, none)
    damage += @damage_on(frame)
    found.least = found.least.lower(rooms_in(frame))
  }

  if kind == :attack {
    _ = found.add(Finding { ..found, best: Frozen.of(Route { move, damage }) })
  }

  found
}

// Tries each move that can start after this frame: the attacks that could hit before the stun is
// over, and the dashes, unless the last move was one.
fn Search.try_moves(edit self, frame: Frame, opening: Opening, moves_left: Int) -> Finding {
  proved require @allows(frame) and 0 <= moves_left <= max_limit
  decreases (moves_left, rank(:try_moves, opening.after))
  claim result.is_from(frame, moves_left)

  var found = Finding { least: rooms_in(frame) }
  for index in 0..@outlines.size {
    move = u8(index)
    Outline { kind, windup } = @outlines[move]
    is_worth_trying = match kind {
      :attack => windup < opening.stun.frames_left
      :dash => opening.after != :dash
    }

    if not is_worth_trying or not @can_follow(move, opening.groups) { continue }
    first = @play(frame, move)
    next = match kind {
      :attack => @play_to_hit(first, moves_left)
      :dash => @try_openings(first, :dash, move, 0, moves_left)
    }

    _ = found.add(next)
    if moves_left == 0 and found.has_longer { break }
  }

  found
}

fn Search.can_follow(self, move: MoveId, groups: Groups) -> Bool {
  proved require move < @fighter.set.moves.size

  if groups == any_move { return not hidden.is_hidden(@fighter, move) }
  groups & @fighter.set.moves[move].groups != 0 and not @hidings[move].stops_cancel(groups)
}

// Returns the next frame that isn't frozen, on which the fighter starts this move, if any.
fn Search.play(self, frame: Frame, move: MoveId?) -> Frame {
  proved require @allows(frame) and Intent { move }.is_for(@fighter)
  claim @allows(result)
  claim if move is none and @time_left(frame) > 0 { @time_left(result) < @time_left(frame) }

  thawed = Frame { ..frame, freeze_left: 0 }
  fight.next_frame(thawed, @fighter, @victim, Intent { move }, Intent {})
}

// Each frame of a move can start a new stun, and none lasts 256 frames.
spec fn Search.time_left(self, frame: Frame) -> Int {
  require @allows(frame)
  claim 0 <= result < 1 << 41

  stun_left = if frame.right.action is :stunned(stun) { Int(stun.frames_left) } else { 0 }
  :performing(progress) = frame.left.action else return stun_left
  256 * ((1 << 32) - progress.frame) + stun_left
}

// Returns the damage that the fighter did on this frame. The victim never blocks.
fn Search.damage_on(self, frame: Frame) -> Int {
  proved require @allows(frame)

  if frame.left.landed is not none and frame.left.action is :performing(progress) {
    @fighter.reel.cels[progress.cel].effect.damage
  } else {
    0
  }
}

// Takes in another way to go on, and returns whether that's the best so far. The ways come in order
// of their starts and then of the table, so in a tie the first is kept.
fn Finding.add(edit self, other: Finding) -> Bool {
  (@has_longer, @least) = (@has_longer or other.has_longer, @least.lower(other.least))
  route = other.best else return false
  if @best is some(best) and not route.beats(best) { return false }
  @best = route
  true
}

fn Route.beats(self, other: Route) -> Bool {
  @damage > other.damage or (@damage == other.damage and @length < other.length)
}

fn rooms_in(frame: Frame) -> Rooms { Rooms { fighter: frame.left.room, victim: frame.right.room } }

fn Rooms.lower(self, other: Rooms) -> Rooms {
  Rooms { fighter: min(@fighter, other.fighter), victim: min(@victim, other.victim) }
}

fn Rooms.less(self, other: Rooms) -> Rooms {
  Rooms { fighter: @fighter - other.fighter, victim: @victim - other.victim }
}

// Returns the rooms that mattered to a search which came down to `least`. A wall has no effect on a
// frame that leaves its fighter any room.
fn Rooms.where_reached(self, least: Rooms) -> (Int?, Int?) {
  (if least.fighter > 0 { none } else { @fighter }, if least.victim > 0 { none } else { @victim })
}

// This is why a finding can be moved. Putting a wall further away, or nearer, makes no difference
// to a frame that leaves its fighter some room both times.
pub proof fn Search.far_wall_has_no_effect(self, frame: Frame, move: MoveId?, further: Rooms) {
  require @allows(frame) and Intent { move }.is_for(@fighter)
  require further.is_in_range() and @allows(with_more_room(frame, further))

  spec after = @play(frame, move)
  claim if (further.fighter == 0 or after.left.room + min(further.fighter, 0) > 0)
      and (further.victim == 0 or after.right.room + min(further.victim, 0) > 0) {
    @play(with_more_room(frame, further), move) == with_more_room(after, further)
  }
}

spec fn Rooms.is_in_range(self) -> Bool {
  -max_width <= @fighter <= max_width and -max_width <= @victim <= max_width
}

spec fn with_more_room(frame: Frame, more: Rooms) -> Frame {
  require rooms_in(frame).is_in_range() and more.is_in_range()

  Frame {
    ..frame,
    left: Fighter { ..frame.left, room: frame.left.room + more.fighter },
    right: Fighter { ..frame.right, room: frame.right.room + more.victim },
  }
}
