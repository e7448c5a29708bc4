// Makes the lab's trials of one attack. It plays the attack out against a guarding defender, by the
// rules in fight.stet, and then races each of the defender's moves against it from each opening.

part proofs/rig

import ../joystick { Direction }
import ./choice { Chosen, drop_unchosen, keeps_to }
import ./fight { Intent }
import ./frame { Frame, Impact, Stage, Stance }
import ./hidden { is_hidden }
import ./move_table { MoveId, MoveTable }
import ./races { Races }
import ./trial { Answer, Clash, Ending, Trial, clash }

pub type Rig {
  pub readonly attacker: read MoveTable,
  pub readonly defender: read MoveTable,
  pub readonly attack: MoveId,
}
  claim @attack < @attacker.set.moves.size

pub fn Rig.new(attacker: MoveTable, attack: MoveId, defender: MoveTable) -> Rig {
  proved require attack < attacker.set.moves.size

  Rig { attacker, defender, attack }
}

// A frame on which the defender can start a move while the attack is under way.
pub data Opening { at: Int, is_punish: Bool }

// Tries the attack on each stage. A low guard may duck a strike, or meet it sooner or further away
// than a standing one does, so the attack is only safe if it's safe against both. For the same
// verdict with a choice, every move is tried, and the unchosen ones' answers are then dropped.
pub fn Rig.trials(self, stages: [Stage], chosen: Chosen?) -> List<Trial> {
  claim result.size == stages.size
  claim if chosen is some(choice) {
    every trial in result { keeps_to(trial, choice.places) }
  }

  claim every trial in result { has_no_hidden_counter(trial, @defender) }
  claim every trial in result { has_real_moves(trial, @defender) }

  var trials = @trials_against(:standing, stages), frames = List<Frame>()
  for index, stage in stages {
    drop_unchosen(edit trials[index], chosen)
    if trials[index].lists_punish() { continue }
    @play_out(stage, sticks_for(:standing), edit frames)
    standing_impacts = impacts(frames)
    @play_out(stage, sticks_for(:crouching), edit frames)
    if impacts(frames) == standing_impacts { continue }
    var low = @trials_against(:crouching, [stage]).remove(0)
    drop_unchosen(edit low, chosen)
    if low.lists_punish() {
      trials[index] = Trial { ..low, guarded_standing: trials[index].guarded }
    } else if not low.is_safe() {
      trials[index].is_punished_only_by_unchosen = true
    }
  }

  trials
}

// Where a defender can point its stick, in the order that it prefers. A standing one only holds
// back when it has to, since that would walk it away.
pub fn sticks_for(guard: Stance) -> [Direction] {
  claim result.size > 0

  if guard == :standing { standing_sticks } else { low_sticks }
}

const standing_sticks: List<Direction> = [:neutral, :back, :down_back]
const low_sticks: List<Direction> = [:down_back, :back]

// Returns the attack's impacts and their times, which settle where both fighters are on each frame.
fn impacts(frames: [Frame]) -> List<(Int, Impact)> {
  var found = List<(Int, Impact)>()
  for at, frame in frames {
    if frame.left.landed is some(impact) { found.push((at, impact)) }
  }

  found
}

// Tries one guard alone, so it's for the caller to set a low trial's `guarded_standing`. The stages
// whose races can be run side by side are answered together, at the end.
fn Rig.trials_against(self, guard: Stance, stages: [Stage]) -> List<Trial> {
  claim result.size == stages.size
  claim every trial in result { has_no_hidden_counter(trial, @defender) }
  claim every trial in result { has_real_moves(trial, @defender) }

  spec length = races.frames_of(@attacker, @attack)
  var side_by_side = Races.of(@attacker, @attack, @defender, stages.size)
  var trials = List<Trial>(), frames = List<Frame>(), entered = List<Size>()
  trials.reserve_exact(stages.size)
  for index, stage in stages {
    invariant if side_by_side is some(lanes) { lanes.is_for(length, stages.size) }

    var trial = @unanswered_trial(guard, stage, edit frames)
    if edit side_by_side is some(lanes) and @enter_races(edit lanes, index, frames) {
      entered.push(index)
    } else {
      @answer_one_by_one(frames, edit trial)
    }

    trials.push(trial)
  }

  if edit side_by_side is some(lanes) { @answer_side_by_side(edit lanes, entered, edit trials) }
  for edit trial in trials { drop_hidden_counters(edit trial, @defender) }
  trials
}

// Returns all of a trial but its answers, and sets `frames` to how it plays out against the guard.
fn Rig.unanswered_trial(self, guard: Stance, stage: Stage, edit frames: List<Frame>) -> Trial {
  claim @allows_all(frames) and result.answers.is_empty()

  @play_out(stage, [:neutral], edit frames)
  unguarded = @ending(frames)

  // An attack that misses a fighter who does nothing plays the same against a standing guard.
  if unguarded is not none or guard == :crouching {
    @play_out(stage, sticks_for(guard), edit frames)
  }

  guarded = @ending(frames)
  var answers = List<Answer>()
  answers.reserve_exact(@defender.set.moves.size)
  Trial {
    attack: @attack,
    distance: stage.distance,
    guard,
    unguarded,
    guarded,
    guarded_standing: guarded,
    answers,
  }
}

fn drop_hidden_counters(edit trial: Trial, defender: MoveTable) {
  proved require has_real_moves(trial, defender)
  claim has_no_hidden_counter(trial, defender) and has_real_moves(trial, defender)

  for edit answer in trial.answers {
    if is_hidden(defender, answer.move) { (answer.interrupts, answer.punishes) = ([], []) }
  }
}

// Plays frame number `at`. The attacker makes its move on frame 0, and nothing after it.
pub fn Rig.next(self, frame: Frame, at: Int, defense: Intent) -> Frame {
  proved require at >= 0 and @allows_at(frame, at) and defense.is_for(@defender)
  claim @allows_at(result, at + 1) and @carries_on(frame, result) and @gets_on(frame, result)
  claim if defense.move is none and is_one_sided(frame) { is_winding_down(frame, result, at) }

  attack = Intent { move: if at == 0 { @attack } else { none } }
  fight.next_frame(frame, @attacker, @defender, attack, defense)
}

// Sets `frames` to the state before each frame, up to the first on which both can act again.
pub fn Rig.play_out(self, stage: Stage, sticks: [Direction], edit frames: List<Frame>) {
  proved require sticks.size > 0
  claim @allows_all(frames)
  claim @can_attacker_act(frames[frames.size - 1]) and @can_defender_act(frames[frames.size - 1])

  frames.clear()
  frames.push(Frame(stage))
  loop {
    spec last = frames[frames.size - 1]

    decreases (Int(frames.size == 1), @attack_left(last), last.freeze_left + stun_left(last))

    at = frames.size - 1
    frame = @defend(frames[at], at, sticks)
    frames.push(frame)
    if @can_attacker_act(frame) and @can_defender_act(frame) { return }
  }
}

// The defender uses the first of its sticks, unless it would be hit and a later one saves it.
fn Rig.defend(self, frame: Frame, at: Int, sticks: [Direction]) -> Frame {
  proved require at >= 0 and @allows_at(frame, at) and is_one_sided(frame) and sticks.size > 0
  claim @allows_at(result, at + 1) and @carries_on(frame, result) and @gets_on(frame, result)
  claim is_winding_down(frame, result, at)

  usual = @next(frame, at, Intent { direction: sticks[0] })
  if usual.left.landed?.kind != :hit { return usual }
  for direction in sticks[1..] {
    saved = @next(frame, at, Intent { direction })
    if saved.left.landed?.kind != :hit { return saved }
  }

  usual
}

fn Rig.can_attacker_act(self, before: Frame) -> Bool {
  proved require @allows(before)

  before.freeze_left == 0 and fight.is_free(@attacker, before.left.action)
}

fn Rig.can_defender_act(self, before: Frame) -> Bool {
  proved require @allows(before)

  before.freeze_left == 0 and fight.is_free(@defender, before.right.action)
}

fn Rig.ending(self, frames: [Frame]) -> Ending? {
  proved require @allows_all(frames)
  proved require @can_attacker_act(frames[frames.size - 1])
    and @can_defender_act(frames[frames.size - 1])

  impact = try frames.find_last_where(frame => frame.left.landed is not none)
  after = frames[impact..]
  attacker_wait =
    after.find_where(frame => @can_attacker_act(frame)) else panic("it was played out")
  defender_wait =
    after.find_where(frame => @can_defender_act(frame)) else panic("it was played out")
  Ending {
    is_blocked: frames.all(frame => frame.left.landed?.kind != :hit),
    advantage: defender_wait - attacker_wait,
  }
}

pub fn Rig.openings(self, frames: [Frame]) -> List<Opening> {
  proved require @allows_all(frames)
  claim every opening in result {
    0 <= opening.at < frames.size - 1
      and frames[opening.at].freeze_left == 0
      and frames[opening.at + 1].left.action is :performing(_)
  }

  strikes = @attacker.set.moves[@attack].strikes.size
  var openings = List<Opening>()
  for at in 0..frames.size - 1 {
    attacker = frames[at + 1].left
    :performing(progress) = attacker.action else break
    if not @can_defender_act(frames[at]) { continue }
    is_spent = progress.phase == :recovery or progress.spent == strikes
    openings.push(Opening { at, is_punish: is_spent and attacker.landed is none })
  }

  openings
}

// Enters one stage's openings, to be raced side by side. If any is near a wall, it enters none and
// returns false.
fn Rig.enter_races(self, edit lanes: Races, stage: Size, frames: [Frame]) -> Bool {
  spec length = races.frames_of(@attacker, @attack)
  proved require @allows_all(frames)
    and lanes.is_for(length, lanes.stage_count())
    and stage < lanes.stage_count()
  claim lanes.is_for(length, (old lanes).stage_count())

  openings = @openings(frames)
  prove every opening in openings { 0 <= opening.at < min(frames.size, 1 << 32) }
  if not openings.all(opening => lanes.is_clear_of_walls(frames[opening.at])) { return false }
  for Opening { at, is_punish } in openings {
    invariant lanes.is_for(length, (old lanes).stage_count())

    lanes.enter(stage, frames[at], at, is_punish)
  }

  true
}

// Answers the trials of the stages that were entered, with one run of the races for each move.
fn Rig.answer_side_by_side(self, edit lanes: Races, entered: [Size], edit trials: [Trial]) {
  spec length = races.frames_of(@attacker, @attack)
  proved require lanes.is_for(length, trials.size)
    and every stage in entered { stage < trials.size }
  proved require every trial in trials { has_real_moves(trial, @defender) }
  claim every trial in trials { has_real_moves(trial, @defender) }

  if entered.is_empty() { return }
  for move in 0..@defender.set.moves.size {
    invariant every trial in trials { has_real_moves(trial, @defender) }

    lanes.run(@defender, u8(move))
    for stage in entered { trials[stage].answers.push(lanes.answer(stage, u8(move))) }
  }
}

// Answers a trial by the plain rules, for when its races can't be run side by side.
fn Rig.answer_one_by_one(self, frames: [Frame], edit trial: Trial) {
  proved require @allows_all(frames) and has_real_moves(trial, @defender)
  claim has_real_moves(trial, @defender)

  openings = @openings(frames)
  for move in 0..@defender.set.moves.size {
    trial.answers.push(@answer(u8(move), frames, openings))
  }
}

fn Rig.answer(self, move: MoveId, frames: [Frame], openings: [Opening]) -> Answer {
  proved require @allows_all(frames) and move < @defender.set.moves.size
  proved require every opening in openings { 0 <= opening.at < frames.size }

  var answer = Answer { move, together: @race(frames[0], 0, move) }
  for Opening { at, is_punish } in openings {
    if @race(frames[at], at, move) != :answer_wins { continue }
    if is_punish { answer.punishes.push(at) } else { answer.interrupts.push(at) }
  }

  answer
}

// Starts the answer on frame `start`, and plays until one of the moves is hit or ends.
fn Rig.race(self, before: Frame, start: Int, move: MoveId) -> Clash {
  proved require 0 <= start <= 1 << 48
    and @allows_at(before, start)
    and move < @defender.set.moves.size

  var frame = @next(before, start, Intent { move })
  var at = start + 1
  while frame.left.action is :performing(_) and frame.right.action is :performing(_) {
    decreases (@attack_left(frame), frame.freeze_left)

    (frame, at) = (@next(frame, at, Intent {}), at + 1)
  }

  clash(frame.left.landed?.kind == :counter_hit, frame.right.landed?.kind == :counter_hit)
}
