// Checks the combos by playing real bouts, in which the fighter tries every stick on every frame.
// Nothing here uses the search, the plain rules that it's built on, or the rules for hidden moves.

import random { Rng }
import ../combos { Combo, Link, Stakes }
import ../joystick { Input, down, left, mirror, right, up }
import ../lab
import ../moves { Move, MoveSet, Pose, Step, any_of }
import ../sparring { Bout, Fighter, Frame, MoveId, MoveTable, Side, Stage }
import ./fixtures { body, pose }
import ./guarding { best_defense, guards }
import ./random_bouts

// Each move's gesture is one of these, which no guard uses. Unlike a button, a direction can start
// a move on two frames in a row.
const sticks: List<Input> = [up, up | right, up | left, right, down | right, down]

fn step_for(stick: Input) -> Step { Step { directions: any_of([joystick.direction(stick)]) } }

// Its stuns are long enough for combos. Some moves share a stick, and a few have none.
fn stick_table(edit rng: Rng, take set: MoveSet) -> MoveTable {
  set.buffer = 0
  for edit move in set.moves {
    move.gesture = [step_for(sticks[rng.below(sticks.size)])]
    if rng.chance(0.05) { move.gesture[0].directions = 0 }
    for edit strike in move.strikes {
      strike.effect.hit_stun = strike.effect.hit_stun.saturating_add(u8(rng.below(12)))

      // This makes ties common.
      if rng.chance(0.7) { strike.effect.damage = u16(10 * rng.below(3)) }
    }
  }

  MoveTable(set)
}

// Returns the stick that makes a move's gesture, for a fighter on the left.
fn stick_for(moves: MoveTable, move: MoveId) -> Input? {
  sticks.first_where(stick => moves.set.moves[move].gesture == [step_for(stick)])
}

fn other(side: Side) -> Side {
  if side == :left { :right } else { :left }
}

// Plays a frame. The fighter's stick is given as if it were on the left.
fn play(edit bout: Bout, side: Side, stick: Input, victim: Input = 0) -> Frame {
  if side == :left { bout.step(stick, victim) } else { bout.step(victim, mirror(stick)) }
}

// Returns the move that a fighter started on the second of two frames.
fn started(before: Frame, after: Frame, side: Side, at: Int) -> Link? {
  :performing(progress) = after.fighter(side).action else return none
  if progress.frame > 0 or after.is_frozen { return none }
  is_cancel = before.fighter(side).action is :performing(cut) and cut.phase != :recovery
  Link { move: progress.move, start: at, is_cancel }
}

fn has_recovered(victim: Fighter) -> Bool {
  victim.action is :stunned(stun) and stun.frames_left == 0
}

// The best of the ways to finish a combo, as all the damage that the victim then has, and the moves
// that are still to start. Their frames count from the next one.
data Outlook { best: (Int, List<Link>)? = none, has_longer: Bool = false }

// Returns the outlook as it was some frames earlier, before these moves started.
fn Outlook.preceded(self, frames: Int, earlier: [Link]) -> Outlook {
  (damage, links) = @best else return self
  later = links.map(link => Link { ..link, start: link.start + frames })
  Outlook { ..self, best: (damage, earlier + later) }
}

fn best_of(outlooks: [Outlook]) -> Outlook {
  best = outlooks.filter_map(outlook => outlook.best).min_by(((damage, links)) => {
    (-damage, links.size, links.map(link => (link.start, link.move)))
  })

  Outlook { best, has_longer: outlooks.any(outlook => outlook.has_longer) }
}

// The latest move of a combo. A dash is any move that has no strikes.
type Latest = yet_to_hit | has_hit | dash

fn is_dash(moves: MoveTable, link: Link) -> Bool { moves.set.moves[link.move].strikes.is_empty() }

// With these gestures, a bout's latest frame is all of its state.
type Explorer { side: Side, known: Map<(Frame, Latest, Int), Outlook> = Map() }

// `spare` is how many more moves can start, and is negative once a combo is over the limit.
fn Explorer.explore(edit self, bout: Bout, was: Latest, spare: Int) -> Outlook {
  (fighter, victim) = (bout.frame.fighter(@side), bout.frame.fighter(other(@side)))
  latest: Latest = if fighter.landed is none { was } else { :has_hit }
  if latest == :has_hit and spare < 0 { return Outlook { has_longer: true } }
  if latest == :has_hit and has_recovered(victim) { return Outlook { best: (victim.damage, []) } }
  if has_recovered(victim) or (latest == :yet_to_hit and fighter.action is not :performing(_)) {
    return Outlook {}
  }

  if @known.get((bout.frame, latest, spare)) is some(known) { return known }
  var waiting = copy bout
  _ = play(edit waiting, @side, 0)
  var outlooks: List<Outlook> = [@explore(waiting, latest, spare).preceded(1, [])]
  if latest != :yet_to_hit {
    for stick in sticks {
      var next = copy bout
      link = started(bout.frame, play(edit next, @side, stick), @side, 0) else continue
      begun: Latest = if is_dash(bout.moves(@side), link) { :dash } else { :yet_to_hit }
      if latest == :dash and begun == :dash { continue }
      outlooks.push(@explore(next, begun, spare - 1).preceded(1, [link]))
    }
  }

  outlook = best_of(outlooks)
  @known[(bout.frame, latest, spare)] = outlook
  outlook
}

// Takes bouts in which a combo's first move has just started.
fn played_combo(side: Side, openers: [(Link, Bout)], limit: Int) -> Combo? {
  var explorer = Explorer { side }
  outlook = best_of(openers.map(((link, bout)) => {
    explorer.explore(bout, :yet_to_hit, limit - 1).preceded(link.start + 1, [link])
  }))

  (damage, links) = try outlook.best
  Combo { damage, links, has_longer: outlook.has_longer }
}

// Returns the attack's first frame, or none if it can't be entered.
fn attacked(take bout: Bout, attack: MoveId) -> (Link, Bout)? {
  before = bout.frame
  link = try started(before, bout.step(try stick_for(bout.moves(:left), attack), 0), :left, 0)
  if link.move == attack { (link, bout) } else { none }
}

// Returns the first frame of each punish that the attack's trial lists.
fn punished(start: Bout, attack: MoveId, stage: Stage) -> List<(Link, Bout)> {
  trial = lab.trial(start.moves(:left), attack, start.moves(:right), stage)
  var openers = List<(Link, Bout)>()
  for answer in trial.answers {
    for frame in answer.punishes {
      var bout = copy start
      var press = stick_for(start.moves(:left), attack) else panic("it was entered")
      for _ in 0..frame {
        _ = bout.step(press, best_defense(bout, press, guards(trial.guard)))
        press = 0
      }

      stick = stick_for(start.moves(:right), answer.move) else panic("it isn't hidden")
      _ = play(edit bout, :right, stick, press)
      openers.push((Link { move: answer.move, start: frame }, bout))
    }
  }

  openers
}

// Starts each move on its frame, while the victim enters anything at all once it's been hit.
fn replay(edit rng: Rng, side: Side, openers: [(Link, Bout)], found: Combo?) {
  combo = found else return
  opener = openers.first_where(((link, _)) => link == combo.links[0]) else panic("it's listed")
  var bout = copy opener.1, at = opener.0.start + 1, links: List<Link> = [opener.0]
  while not has_recovered(bout.frame.fighter(other(side))) {
    due = combo.links.first_where(link => link.start == at)
    stick = if due is some(link) { stick_for(bout.moves(side), link.move) else 0 } else { 0 }
    is_hit = bout.frame.fighter(other(side)).action is :stunned(_)
    before = bout.frame
    after = play(edit bout, side, stick, if is_hit { u8(rng.below(256)) } else { 0 })
    if started(before, after, side, at) is some(link) { links.push(link) }
    expect is_hit or after.fighter(side).action is :performing(_)
    at += 1
  }

  expect (links, bout.frame.fighter(other(side)).damage) == (combo.links, combo.damage)
}

fn compare(edit rng: Rng, found: Stakes, tables: (MoveTable, MoveTable), stage: Stage, limit: Int) {
  start = Bout(tables.0, tables.1, stage)
  attack = attacked(start, found.attack) else return
  expect found.reward == played_combo(:left, [attack], limit)
  replay(edit rng, :left, [attack], found.reward)

  punishes = punished(start, found.attack, stage)
  expect found.risk == played_combo(:right, punishes, limit)
  expect (found.risk is none) == punishes.is_empty()
  replay(edit rng, :right, punishes, found.risk)
}

fn small_tables(edit rng: Rng) -> (MoveTable, MoveTable) {
  (one, two) = (random_bouts.move_set(edit rng), random_bouts.move_set(edit rng))
  (stick_table(edit rng, one), stick_table(edit rng, two))
}

// Its strikes push the victim out of reach, but often leave time for one of its quick dashes.
fn dashing_table(edit rng: Rng) -> MoveTable {
  var set = random_bouts.move_set(edit rng)
  set.standing = [body]
  set.moves.truncate(3)
  for edit move in set.moves {
    move.strikes.truncate(1)
    move.recovery.truncate(1)
    for edit strike in move.strikes {
      (strike.effect.push, strike.effect.hit_stun) = (u8(rng.between(1, 2)), 7)
    }
  }

  for _ in 0..rng.between(1, 2) {
    recovery: List<Pose> = [pose(u8(rng.between(1, 3)), travel: i8(rng.between(-3, 12)))]
    dash = Move { name: "", gesture: [Step {}], groups: u8(rng.below(4)), recovery }
    set.moves.insert(rng.between(0, set.moves.size), dash)
  }

  stick_table(edit rng, set)
}

fn dashing_tables(edit rng: Rng) -> (MoveTable, MoveTable) {
  (dashing_table(edit rng), dashing_table(edit rng))
}

test "a survey finds just the combos that real bouts do" (seed: u32) {
  var rng = random.new(seed)
  tables = small_tables(edit rng)
  compare_survey(edit rng, tables)
}

test "a survey of fighters who need dashes finds just the combos of real bouts" (seed: u32) {
  var rng = random.new(seed)
  tables = dashing_tables(edit rng)
  compare_survey(edit rng, tables)
}

fn compare_survey(edit rng: Rng, tables: (MoveTable, MoveTable)) {
  limit = rng.between(1, 4)

  // A wall may be behind a fighter, a few moves away, or out of reach.
  rooms = List.filled_by(2, _ => u16([0, rng.below(10), rng.below(40), 65535][rng.below(4)]))
  distances = List.filled_by(2, _ => u16(rng.below(12)))
  found = combos.survey(tables.0, tables.1, distances, limit, rooms[0], rooms[1])
  expect found.map(row => (row.attack, row.distance))
    == lab.survey(tables.0, tables.1, distances).map(trial => (trial.attack, trial.distance))
  for row in found {
    stage = Stage { distance: row.distance, left_room: rooms[0], right_room: rooms[1] }
    compare(edit rng, row, tables, stage, limit)
  }
}

test "combos with numbers of every size are just those of real bouts" (seed: u32) {
  var rng = random.new(seed)
  (one, two, stage) = random_bouts.wide_match(edit rng)
  tables = (stick_table(edit rng, one), stick_table(edit rng, two))
  limit = 1
  compare(edit rng, combos.stakes(tables.0, 0, tables.1, stage, limit), tables, stage, limit)
}

// The tests above would show little if their combos were all alike.
test "random combos have links, cancels and loops, and some end" {
  found = List.filled_by(60, seed => seed).flat_map(seed => {
    var rng = random.new(seed)
    (attacker, defender) = small_tables(edit rng)
    combos.survey(attacker, defender, [u16(rng.below(12))], 3)
  })

  for listed in [found.filter_map(row => row.reward), found.filter_map(row => row.risk)] {
    expect listed.count(combo => combo.links[1..].any(link => link.is_cancel)) >= 10
    expect listed.count(combo => combo.links[1..].any(link => not link.is_cancel)) >= 10
    expect listed.count(combo => combo.has_longer) >= 10
    expect listed.count(combo => not combo.has_longer and combo.links.size > 1) >= 3
  }
}

test "random combos have dashes, by a cancel and without" {
  var in_rewards = List<Link>(), in_risks = List<Link>()
  for seed in 0..400 {
    var rng = random.new(seed)
    (attacker, defender) = dashing_tables(edit rng)
    for Stakes { reward, risk, .. } in combos.survey(attacker, defender, [u16(rng.below(12))], 3) {
      if reward is some(combo) {
        in_rewards += combo.links.filter(link => is_dash(attacker, link))
      }

      if risk is some(combo) {
        in_risks += combo.links.filter(link => is_dash(defender, link))
      }
    }
  }

  for dashes in [in_rewards, in_risks] {
    expect dashes.count(link => link.is_cancel) >= 10
    expect dashes.count(link => not link.is_cancel) >= 10
  }
}
