// Searches for the combo that does the most damage, by playing each move on each frame that it
// could start. It uses the rules in fight.stet, with the fighter on the left.
//
// Once the victim has been hit, what can follow depends on little but its stun and where the two
// stand. Many combos lead to the same *opening*, so each opening is only searched once.

import ./fight { Intent }
import ./frame { Fighter, Frame, Stun }
import ./hidden
import ./lookback { Groups, any_move }
import ./move_table { MoveId, MoveTable }
import ./player { open_groups }

// One move of a combo.
pub data Link { move: MoveId, start: Int, is_cancel: Bool = false }

pub data Combo {
  // The total of the hits that land before the victim can act.
  damage: Int,
  links: List<Link>,
  // Whether any combo that begins the same way, the best or not, has more moves than the limit.
  has_longer: Bool,
}

// The first frame of a combo's first move, and that frame's number. The victim has taken no damage,
// and does nothing new from here on.
pub data Start { move: MoveId, at: Int, frame: Frame }

// What's been found of one fighter's combos against one victim.
pub type Search {
  fighter: read MoveTable,
  victim: read MoveTable,
  // For each move, the groups of those that hide it.
  hiding_groups: List<u8>,
  known: Map<Opening, Finding>,
}

// A frame on which the fighter can start a move in these groups, and the victim can't act.
data Opening {
  groups: Groups,
  stun: Stun,
  distance: Int,
  fighter_room: Int,
  victim_room: Int,
  moves_left: Int,
}

// The best way to go on from some frame, if there's one within the limit.
data Finding { best: Frozen<Route>? = none, has_longer: Bool = false }

// A move and the rest of a combo, whose next move starts `delay` frames after this one.
data Route {
  move: MoveId,
  is_cancel: Bool,
  damage: Int,
  length: Int,
  delay: Int = 0,
  rest: Frozen<Route>? = none,
}

pub fn Search.new(fighter: MoveTable, victim: MoveTable) -> Search {
  hiding_groups =
    List.filled_by(fighter.set.moves.size, move => { hidden.hiding_groups(fighter, u8(move)) })

  Search { fighter, victim, hiding_groups, known: Map() }
}

// Returns the best combo that begins in any of these ways, or none if they all miss.
pub fn Search.best_combo(edit self, starts: [Start], limit: Int) -> Combo? {
  var found = Finding {}, at = 0
  for start in starts.sorted_by(start => (start.at, start.move)) {
    if found.add(@play_on(start.move, false, start.frame, limit)) { at = start.at }
  }

  var route = try found.best, links = List<Link>()
  damage = route.damage
  loop {
    links.push(Link { move: route.move, start: at, is_cancel: route.is_cancel })
    at += route.delay
    route = route.rest else return Combo { damage, links, has_longer: found.has_longer }
  }
}

// Plays a move on from its first frame, and tries every opening that it leads to. `moves_left`
// counts this move, so if it's 0, the only question is whether the move lands.
fn Search.play_on(
  edit self,
  move: MoveId,
  is_cancel: Bool,
  first: Frame,
  moves_left: Int,
) -> Finding {
  var frame = first, delay = 1
  while frame.left.landed is none {
    if has_recovered(frame.right) or fight.is_free(@fighter, frame.left.action) {
      return Finding {}
    }

    (frame, delay) = (@wait(frame), delay + 1)
  }

  if moves_left == 0 { return Finding { has_longer: true } }
  var best = Route { move, is_cancel, damage: 0, length: 1 }, has_longer = false
  while frame.right.action is :stunned(stun) and stun.frames_left > 0 {
    groups = open_groups(@fighter, frame.left.action)
    if frame.freeze_left == 0 and groups != 0 {
      next = @go_on_from(frame, groups, stun, moves_left - 1)
      has_longer = has_longer or next.has_longer
      if next.best is some(rest) {
        damage = frame.right.damage + rest.damage
        route = Route { move, is_cancel, damage, length: rest.length + 1, delay, rest }
        if route.beats(best) { best = route }
      }
    }

    (frame, delay) = (@wait(frame), delay + 1)
  }

  alone = Route { move, is_cancel, damage: frame.right.damage, length: 1 }
  Finding { best: Frozen.of(if alone.beats(best) { alone } else { best }), has_longer }
}

// Tries each move that can start on the frame after this one.
fn Search.go_on_from(
  edit self,
  frame: Frame,
  groups: Groups,
  stun: Stun,
  moves_left: Int,
) -> Finding {
  opening = Opening {
    groups,
    stun,
    distance: frame.distance,
    fighter_room: frame.left.room,
    victim_room: frame.right.room,
    moves_left,
  }

  if @known.get(opening) is some(found) { return found }

  // A route's damage counts from its own first move.
  before = Frame { ..frame, right: Fighter { ..frame.right, damage: 0 } }
  var found = Finding {}
  for index in 0..@fighter.set.moves.size {
    move = u8(index)
    if not @can_follow(move, groups) { continue }
    first = fight.next_frame(before, @fighter, @victim, Intent { move }, Intent {})
    _ = found.add(@play_on(move, groups != any_move, first, moves_left))
  }

  @known[opening] = found
  found
}

fn Search.can_follow(self, move: MoveId, groups: Groups) -> Bool {
  if groups == any_move { return not hidden.is_hidden(@fighter, move) }
  groups & @fighter.set.moves[move].groups != 0 and groups & @hiding_groups[move] == 0
}

fn Search.wait(self, frame: Frame) -> Frame {
  fight.next_frame(frame, @fighter, @victim, Intent {}, Intent {})
}

// Whether the victim has been hit, and can act on the next frame that isn't frozen.
fn has_recovered(victim: Fighter) -> Bool { victim.action is :stunned(Stun { frames_left: 0, .. }) }

// Takes in another way to go on, and returns whether that's the best so far.
fn Finding.add(edit self, other: Finding) -> Bool {
  @has_longer = @has_longer or other.has_longer
  route = other.best else return false
  if @best is some(best) and not route.beats(best) { return false }
  @best = route
  true
}

// Routes are tried in order of their starts and then of the table, so in a tie the first is kept.
fn Route.beats(self, other: Route) -> Bool {
  @damage > other.damage or (@damage == other.damage and @length < other.length)
}
