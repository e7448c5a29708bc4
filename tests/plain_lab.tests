// The lab with none of its shortcuts, which the real one has to match exactly. It plays each
// answer from each opening a frame at a time, by the plain rules.

import random
import ../bench/team
import ../engine/fight { Intent }
import ../joystick { Direction }
import ../lab { Answer, Clash, Ending, Trial }
import ../moves { MoveSet, Rect }
import ../sparring { Frame, MoveId, MoveTable, Stage, Stance }
import ./fixtures { in_the_open }
import ./plain_hidden { is_hidden }
import ./random_bouts

// Tries one attack. The attacker is on the left, so a `right_room` of 0 corners the defender.
fn trial(attacker: MoveTable, attack: MoveId, defender: MoveTable, stage: Stage) -> Trial {
  rig = Rig { attacker, defender, attack }
  standing = rig.trial(stage, :standing, rig.play_out(stage, :neutral, [:back, :down_back]))
  low = rig.trial(stage, :crouching, rig.play_out(stage, :down_back, [:back]))
  if standing.is_safe() and not low.is_safe() { low } else { standing }
}

fn Rig.trial(self, stage: Stage, guard: Stance, guarded: [Frame]) -> Trial {
  openings = @openings(guarded)
  Trial {
    attack: @attack,
    distance: stage.distance,
    guard,
    unguarded: @ending(@play_out(stage, :neutral, [])),
    guarded: @ending(guarded),
    guarded_standing: @ending(@play_out(stage, :neutral, [:back, :down_back])),
    answers: List.filled_by(@defender.set.moves.size, move => @answer(u8(move), guarded, openings)),
  }
}

type Rig { attacker: read MoveTable, defender: read MoveTable, attack: MoveId }

// A frame on which the defender can start a move while the attack is under way.
type Opening { at: Int, is_punish: Bool }

// Plays frame number `at`. The attacker makes its move on frame 0, and nothing after it.
fn Rig.next(self, frame: Frame, at: Int, defense: Intent) -> Frame {
  attack = Intent { move: if at == 0 { @attack } else { none } }
  fight.next_frame(frame, @attacker, @defender, attack, defense)
}

// Returns the state before each frame, up to the first on which both fighters can act again.
fn Rig.play_out(self, stage: Stage, usual: Direction, guards: [Direction]) -> List<Frame> {
  var frames: List<Frame> = [Frame(stage)]
  loop {
    at = frames.size - 1
    frame = @defend(frames[at], at, usual, guards)
    frames.push(frame)
    if @can_attacker_act(frame) and @can_defender_act(frame) { return frames }
  }
}

// The defender only changes its stick on a frame where that saves it.
fn Rig.defend(self, frame: Frame, at: Int, usual: Direction, guards: [Direction]) -> Frame {
  unchanged = @next(frame, at, Intent { direction: usual })
  if unchanged.left.landed?.kind != :hit { return unchanged }
  for direction in guards {
    guarded = @next(frame, at, Intent { direction })
    if guarded.left.landed?.kind != :hit { return guarded }
  }

  unchanged
}

fn Rig.can_attacker_act(self, before: Frame) -> Bool {
  before.freeze_left == 0 and fight.is_free(@attacker, before.left.action)
}

fn Rig.can_defender_act(self, before: Frame) -> Bool {
  before.freeze_left == 0 and fight.is_free(@defender, before.right.action)
}

fn Rig.ending(self, frames: [Frame]) -> Ending? {
  impact = try frames.find_last_where(frame => frame.left.landed is not none)
  after = frames[impact..]
  attacker_wait =
    after.find_where(frame => @can_attacker_act(frame)) else panic("it was played out")
  defender_wait =
    after.find_where(frame => @can_defender_act(frame)) else panic("it was played out")
  Ending {
    is_blocked: frames.all(frame => frame.left.landed?.kind != :hit),
    advantage: defender_wait - attacker_wait,
  }
}

fn Rig.openings(self, frames: [Frame]) -> List<Opening> {
  strikes = @attacker.set.moves[@attack].strikes.size
  var openings = List<Opening>()
  for at in 0..frames.size - 1 {
    attacker = frames[at + 1].left
    :performing(progress) = attacker.action else break
    if not @can_defender_act(frames[at]) { continue }
    is_spent = progress.phase == :recovery or progress.spent == strikes
    openings.push(Opening { at, is_punish: is_spent and attacker.landed is none })
  }

  openings
}

fn Rig.answer(self, move: MoveId, frames: [Frame], openings: [Opening]) -> Answer {
  var answer = Answer { move, together: @race(frames[0], 0, move) }
  if is_hidden(@defender.set.moves, move) { return answer }
  for Opening { at, is_punish } in openings {
    if @race(frames[at], at, move) != :answer_wins { continue }
    if is_punish { answer.punishes.push(at) } else { answer.interrupts.push(at) }
  }

  answer
}

// Starts the answer on frame `start`, and plays until one of the moves is hit or ends.
fn Rig.race(self, before: Frame, start: Int, move: MoveId) -> Clash {
  var frame = @next(before, start, Intent { move })
  while frame.left.action is :performing(_) and frame.right.action is :performing(_) {
    frame = fight.next_frame(frame, @attacker, @defender, Intent {}, Intent {})
  }

  match (frame.left.landed?.kind == :counter_hit, frame.right.landed?.kind == :counter_hit) {
    (true, true) => :trade
    (true, false) => :attack_wins
    (false, true) => :answer_wins
    (false, false) => :neither
  }
}

fn compare_surveys(attacker: MoveTable, defender: MoveTable, distances: [u16]) {
  found = lab.survey(attacker, defender, distances)
  expect found.size == attacker.set.moves.size * distances.size
  for index, row in found {
    stage = in_the_open(distances[index % distances.size])
    expect row == trial(attacker, u8(index / distances.size), defender, stage)
  }
}

test "a survey of a team's fighters matches the plain one" (seed: u32) {
  var rng = random.new(seed)
  (attacker, defender) = (team.fighter(edit rng, "one", 4), team.fighter(edit rng, "two", 6))
  compare_surveys(MoveTable(attacker), MoveTable(defender), [0, u16(rng.below(200))])
}

test "a survey that's large enough to share among cores matches the plain one" {
  var rng = random.new(1)
  (attacker, defender) = (team.fighter(edit rng, "one", 25), team.fighter(edit rng, "two", 25))
  compare_surveys(MoveTable(attacker), MoveTable(defender), [0, 45, 90, 135])
}

// Its boxes leave gaps between the distances at which they touch, and its moves go both ways.
fn small_table(edit rng: random.Rng) -> MoveTable { MoveTable(random_bouts.move_set(edit rng)) }

test "a survey of small moves matches the plain one" (seed: u32) {
  var rng = random.new(seed)
  (attacker, defender) = (small_table(edit rng), small_table(edit rng))
  compare_surveys(attacker, defender, List.filled_by(4, _ => u16(rng.below(20))))
}

test "a trial near a wall matches the plain one" (seed: u32) {
  var rng = random.new(seed)
  (attacker, defender) = (small_table(edit rng), small_table(edit rng))
  stage = Stage {
    distance: u16(rng.below(15)),
    left_room: u16(rng.below(rng.between(1, 120))),
    right_room: u16(rng.below(rng.between(1, 120))),
  }

  expect lab.trial(attacker, 0, defender, stage) == trial(attacker, 0, defender, stage)
}

// Every pose of its moves travels this far.
fn steady_table(edit rng: random.Rng, travel: i8) -> MoveTable {
  var set = random_bouts.move_set(edit rng)
  for edit move in set.moves {
    for edit pose in move.recovery { pose.travel = travel }
    for edit strike in move.strikes {
      for edit pose in strike.windup { pose.travel = travel }
      for edit contact in strike.contact { contact.pose.travel = travel }
    }
  }

  MoveTable(set)
}

// When both travel, either one's share of the margin from the wall is usually enough for the two.
test "a trial near a wall matches the plain one when only one fighter travels" (seed: u32) {
  var rng = random.new(seed)
  (still, moving) = (steady_table(edit rng, 0), steady_table(edit rng, i8(rng.between(-4, 4))))
  stage = random_bouts.stage(edit rng)
  for (attacker, defender) in [(still, moving), (moving, still)] {
    for attack in 0..attacker.set.moves.size {
      expect lab.trial(attacker, u8(attack), defender, stage)
        == trial(attacker, u8(attack), defender, stage)
    }
  }
}

test "a survey of poses with many boxes matches the plain one" (seed: u32) {
  var rng = random.new(seed)
  var sets = List.filled_by(2, _ => random_bouts.move_set(edit rng))
  for edit set in sets {
    set.moves.truncate(2)
    for edit move in set.moves {
      move.recovery[0].hurt = slivers(edit rng)
      for edit strike in move.strikes { strike.contact[0].hit = slivers(edit rng) }
    }
  }

  compare_surveys(MoveTable(sets[0]), MoveTable(sets[1]), [
    u16(rng.below(300)),
    u16(rng.below(300)),
  ])
}

// Thin boxes that are far apart, and so leave many holes between the distances that they reach.
fn slivers(edit rng: random.Rng) -> List<Rect> {
  List.filled_by(rng.between(1, 40), _ => {
    back = i16(rng.below(300))
    Rect { back, front: back + 1, bottom: 0, top: 9 }
  })
}

// Two moves with boxes as large as the format allows, fast travel, and often about 256 frames.
fn large_table(edit rng: random.Rng) -> MoveTable {
  var set = random_bouts.move_set(edit rng)
  set.moves.truncate(2)
  for edit move in set.moves {
    move.recovery[0].travel = i8(rng.between(-128, 127))
    if rng.chance(0.4) { move.recovery[0].frames = u8(rng.between(230, 255)) }
    for edit box in move.recovery[0].hurt { box.front = i16(rng.between(box.front, 32767)) }
    for edit strike in move.strikes {
      strike.contact[0].pose.travel = i8(rng.between(-128, 127))
      for edit box in strike.contact[0].hit {
        box.back = i16(rng.between(-32768, box.back))
        box.front = i16(rng.between(box.front, 32767))
      }
    }
  }

  MoveTable(set)
}

test "a survey of long moves and huge boxes matches the plain one" (seed: u32) {
  var rng = random.new(seed)
  (attacker, defender) = (large_table(edit rng), large_table(edit rng))
  compare_surveys(attacker, defender, [u16(rng.below(300)), u16(rng.below(65536))])
}

// Tries an attack against a table that has only the chosen moves. The whole table still says which
// of them are hidden, and whether the attack is safe.
fn trial_chosen(
  attacker: MoveTable,
  attack: MoveId,
  defender: MoveTable,
  stage: Stage,
  choice: [Int],
) -> Trial {
  places = Set.of(choice).keys().sorted()
  kept = places.map(place => {
    var move = copy defender.set.moves[place]
    if is_hidden(defender.set.moves, place) { move.gesture[0].directions = 0 }
    move
  })

  var found =
    trial(attacker, attack, MoveTable(MoveSet { ..defender.set.value, moves: kept }), stage)
  for edit answer in found.answers { answer.move = u8(places[answer.move]) }
  found.is_punished_only_by_unchosen =
    found.is_safe() and not trial(attacker, attack, defender, stage).is_safe()
  found
}

fn compare_chosen(
  attacker: MoveTable,
  defender: MoveTable,
  distances: [u16],
  choice: [Int],
) -> List<Trial> {
  found = lab.survey_chosen(attacker, defender, distances, choice)
  expect found.size == attacker.set.moves.size * distances.size
  for index, row in found {
    stage = in_the_open(distances[index % distances.size])
    expect row == trial_chosen(attacker, u8(index / distances.size), defender, stage, choice)
  }

  found
}

test "a survey with a choice matches the plain one of just those moves" (seed: u32) {
  var rng = random.new(seed)
  (attacker, defender) = (small_table(edit rng), small_table(edit rng))
  choice = random_bouts.choice(edit rng, defender.set.moves.size)
  _ = compare_chosen(attacker, defender, List.filled_by(4, _ => u16(rng.below(20))), choice)
}

test "a survey with a choice that's shared among cores matches the plain one" {
  var rng = random.new(1)
  (attacker, defender) = (team.fighter(edit rng, "one", 25), team.fighter(edit rng, "two", 25))
  found = compare_chosen(MoveTable(attacker), MoveTable(defender), [0, 45, 90, 135], [24, 3, 10])

  // It would show little if its trials were all alike.
  expect found.any(row => row.is_safe()) and found.any(row => row.guard == :crouching)
  expect found.any(row => row.is_punished_only_by_unchosen)
}

test "a trial with a choice near a wall matches the plain one" (seed: u32) {
  var rng = random.new(seed)
  (attacker, defender) = (small_table(edit rng), small_table(edit rng))
  choice = random_bouts.choice(edit rng, defender.set.moves.size)
  stage = random_bouts.stage(edit rng)
  for attack in 0..attacker.set.moves.size {
    expect lab.trial_chosen(attacker, u8(attack), defender, stage, choice)
      == trial_chosen(attacker, u8(attack), defender, stage, choice)
  }
}

test "choosing all of the moves is the same as making no choice" (seed: u32) {
  var rng = random.new(seed)
  (attacker, defender) = (small_table(edit rng), small_table(edit rng))
  var all = List.filled_by(defender.set.moves.size, place => place)
  all += random_bouts.choice(edit rng, all.size)
  rng.shuffle(edit all)
  (distances, stage) = (List.filled_by(16, distance => u16(distance)), random_bouts.stage(edit rng))
  expect lab.survey_chosen(attacker, defender, distances, all)
    == lab.survey(attacker, defender, distances)
  expect lab.trial_chosen(attacker, 0, defender, stage, all)
    == lab.trial(attacker, 0, defender, stage)
}
