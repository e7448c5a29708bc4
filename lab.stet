// Plays every move of one fighter against every move of another, started on every frame, to find
// which attacks are safe and which answers come in time. It uses the same rules as a Bout, but
// starts moves directly, as if their gestures had been entered in time. So it has to leave out the
// hidden moves, which no guarding player can start.
//
// Times count from the attack's first frame, which is 0, and include frozen frames.

pub module

import parallel
import ./engine/fight { Intent }
import ./engine/hidden { is_hidden }
import ./engine/races { Races, clash }
import ./engine/search { Start }
import ./joystick { Direction }
import ./sparring { Frame, Impact, MoveId, MoveTable, Stage, Stance }

// What's known of one attack at one distance.
pub data Trial {
  attack: MoveId,
  distance: u16,
  // The guard that `guarded` and `answers` are for, which the defender only leaves to avoid a hit.
  // It's the low one if that's the only one from which an answer can punish the attack.
  guard: Stance = :standing,
  // How it ends against a defender who does nothing, and against one who stands its ground and
  // picks the right guard for each strike. Each is none if the attack misses.
  unguarded: Ending?,
  guarded: Ending?,
  // How it ends against the standing guard, whichever one the trial is for.
  guarded_standing: Ending?,
  // There's one for each of the defender's moves, or each that was chosen, in the table's order.
  answers: List<Answer>,
  // Whether no answer punishes the attack, but a move that wasn't chosen does, from either guard.
  is_punished_only_by_unchosen: Bool = false,
}

pub data Ending {
  // Whether every strike that connected was blocked.
  is_blocked: Bool,
  // How many frames sooner than the defender the attacker can act again.
  advantage: Int,
}

// The defender guards until it starts its answer. An answer is in time if it hits the attacker
// before the attack is over, and the defender isn't hit first or on the same frame.
pub data Answer {
  move: MoveId,
  // What happens if both moves start on frame 0.
  together: Clash,
  // The frames on which it can start and be in time, in order. An interrupt starts while the attack
  // still has a strike to come, and a punish starts after that. A hidden move has neither: one of
  // its steps has no directions, or a move that outranks it matches the end of its gesture.
  interrupts: List<Int> = [],
  punishes: List<Int> = [],
}

// Which move hits the other while both are under way.
pub type Clash = answer_wins | attack_wins | trade | neither

// Whether the attacker has nothing to fear once its strikes have been blocked or have missed. That
// goes for all of the defender's moves, chosen or not.
pub fn Trial.is_safe(self) -> Bool { not @lists_punish() and not @is_punished_only_by_unchosen }

fn Trial.lists_punish(self) -> Bool { @answers.any(answer => not answer.punishes.is_empty()) }

// Returns the answers that a defender who needs `reaction` frames can still make in time.
pub fn Trial.counters(self, reaction: Int = 0) -> List<Answer> {
  @answers.filter(answer => answer.last_chance() is some(frame) and frame >= reaction)
}

// Returns the last frame on which the answer can start and be in time.
pub fn Answer.last_chance(self) -> Int? { @punishes.last() else @interrupts.last() }

// Tries each of the attacker's moves at each distance, with the walls as far away as they can be.
// The trials of one move are together, in the order of the distances. A large survey uses all
// cores.
pub fn survey(attacker: MoveTable, defender: MoveTable, distances: [u16]) -> List<Trial> {
  claim never panics
  claim terminates
  claim every trial in result { has_no_hidden_counter(trial, defender) }

  all_trials(attacker, defender, distances, none)
}

// This is `survey` against just the defender's moves that are at the places in `choice`. The other
// moves still count toward whether an attack is safe, and still hide the moves that they outrank.
pub fn survey_chosen(
  attacker: MoveTable,
  defender: MoveTable,
  distances: [u16],
  choice: [Int],
) -> List<Trial> fails BadChoice {
  claim never panics
  claim terminates
  claim fails == not is_choice_from(defender, choice)
  claim if succeeds {
    every trial in result {
      has_no_hidden_counter(trial, defender) and keeps_to(trial, choice)
    }
  }

  all_trials(attacker, defender, distances, Chosen(defender, choice))
}

fn all_trials(
  attacker: MoveTable,
  defender: MoveTable,
  distances: [u16],
  chosen: Chosen?,
) -> List<Trial> {
  claim every trial in result { has_no_hidden_counter(trial, defender) }
  claim every trial in result { has_only(trial, chosen) }

  stages = distances.map(distance => {
    Stage { distance, left_room: u16.max_value(), right_room: u16.max_value() }
  })

  attacks = attacker.set.moves.size
  answers = i128(attacks * defender.set.moves.size) * stages.size
  by_attack = if answers < answers_worth_sharing {
    List.filled_by(
      attacks,
      attack => Rig { attacker, defender, attack: u8(attack) }.trials(stages, chosen),
    )
  } else {
    parallel.filled_by(
      attacks,
      attack => Rig { attacker, defender, attack: u8(attack) }.trials(stages, chosen),
    )
  }

  var trials = List<Trial>()
  trials.reserve_exact(attacks * stages.size)
  for group in take by_attack { trials.append(group) }
  trials
}

// Fewer than this take less time than waking the other cores does.
const answers_worth_sharing = 2000

// Tries one attack. The attacker is on the left, so a `right_room` of 0 corners the defender.
pub fn trial(attacker: MoveTable, attack: MoveId, defender: MoveTable, stage: Stage) -> Trial {
  require attack < attacker.set.moves.size
  claim never panics
  claim terminates
  claim has_no_hidden_counter(result, defender) and has_real_moves(result, defender)

  var trials = Rig { attacker, defender, attack }.trials([stage], none)
  trials.remove(0)
}

// This is `trial` against a choice of the defender's moves, as in `survey_chosen`.
pub fn trial_chosen(
  attacker: MoveTable,
  attack: MoveId,
  defender: MoveTable,
  stage: Stage,
  choice: [Int],
) -> Trial fails BadChoice {
  require attack < attacker.set.moves.size
  claim never panics
  claim terminates
  claim fails == not is_choice_from(defender, choice)
  claim if succeeds {
    has_no_hidden_counter(result, defender) and keeps_to(result, choice)
  }

  var trials = Rig { attacker, defender, attack }.trials([stage], Chosen(defender, choice))
  trials.remove(0)
}

pub type BadChoice = empty | no_such_place(Int)

BadChoice is Shown {
  fn text(self) -> Text {
    match self {
      :empty => "a choice needs at least one of the defender's moves"
      :no_such_place(place) => "the defender's table has no move in place {place}"
    }
  }
}

spec fn is_choice_from(defender: MoveTable, choice: [Int]) -> Bool {
  choice.size > 0 and every place in choice { 0 <= place < defender.set.moves.size }
}

spec fn keeps_to(trial: Trial, choice: [Int]) -> Bool {
  every answer in trial.answers { choice.has(Int(answer.move)) }
}

// Whether each of the defender's moves was chosen.
type Chosen { moves: [Bool; 256] }

fn Chosen.new(defender: MoveTable, choice: [Int]) -> Chosen fails BadChoice {
  claim fails == not is_choice_from(defender, choice)
  claim if succeeds {
    every move in 0..256 { result.moves[move] == choice.has(move) }
  }

  if choice.is_empty() { fail :empty }
  var moves = [false; 256]
  for place in choice {
    if not (0 <= place < defender.set.moves.size) { fail :no_such_place(place) }
    moves[place] = true
  }

  Chosen { moves }
}

// Returns the first frame of each punish that an attack's trial lists, in order of time and then of
// the table. They're mirrored, so that the defender is on the left.
internal fn punish_starts(
  attacker: MoveTable,
  attack: MoveId,
  defender: MoveTable,
  stage: Stage,
) -> List<Start> {
  proved require attack < attacker.set.moves.size
  claim every start in result { start.is_for(defender, attacker) }

  found = trial(attacker, attack, defender, stage)
  rig = Rig { attacker, defender, attack }
  var frames = List<Frame>(), starts = List<Start>()
  rig.play_out(stage, sticks_for(found.guard), edit frames)
  for Opening { at, .. } in rig.openings(frames) {
    for Answer { move, punishes, .. } in found.answers {
      if not punishes.has(at) { continue }
      starts.push(Start { at, frame: rig.next(frames[at], at, Intent { move }).mirrored() })
    }
  }

  starts
}

type Rig { attacker: read MoveTable, defender: read MoveTable, attack: MoveId }
  claim @attack < @attacker.set.moves.size

spec fn Rig.allows(self, frame: Frame) -> Bool { fight.is_possible(frame, @attacker, @defender) }

// Whether this can be the state before frame number `at`. No freeze takes over 255 frames.
spec fn Rig.allows_at(self, frame: Frame, at: Int) -> Bool {
  @allows(frame)
    and (at > 0 or (frame.left.action is :ready(_) and frame.freeze_left == 0))
    and if frame.left.action is :performing(progress) {
      progress.move == @attack and at + frame.freeze_left <= 256 * (progress.frame + 1)
    }
}

// Whether the attacker has to have been busy for its attack to be under way on the next frame.
spec fn Rig.carries_on(self, before: Frame, after: Frame) -> Bool {
  if after.left.action is :performing(_)
      and before.left.action is :performing(progress)
      and before.freeze_left == 0 {
    progress.frame + 1 < races.frames_of(@attacker, @attack)
  }
}

// How many frames of the attack are still to come, counting this one.
spec fn Rig.attack_left(self, frame: Frame) -> Int {
  if frame.left.action is :performing(progress) {
    max(races.frames_of(@attacker, @attack) - progress.frame, 1)
  } else {
    0
  }
}

// Whether a frame after the first has brought the attack, or else a freeze or a stun, nearer its
// end.
spec fn Rig.gets_on(self, before: Frame, after: Frame) -> Bool {
  if before.freeze_left > 0 {
    return (after.left.action, after.right.action) == (before.left.action, before.right.action)
      and after.freeze_left < before.freeze_left
  }

  before.left.action is not :performing(_) or @attack_left(after) < @attack_left(before)
}

spec fn is_one_sided(frame: Frame) -> Bool {
  frame.left.action is not :stunned(_) and frame.right.action is not :performing(_)
}

spec fn stun_left(frame: Frame) -> Int {
  if frame.right.action is :stunned(stun) { stun.frames_left } else { 0 }
}

// Whether a defender who makes no move is left alone once the attack is over.
spec fn is_winding_down(before: Frame, after: Frame, at: Int) -> Bool {
  is_one_sided(after)
    and if at > 0 and before.freeze_left == 0 and before.left.action is not :performing(_) {
      after.left.action is not :performing(_)
        and after.freeze_left == 0
        and stun_left(after) == max(stun_left(before) - 1, 0)
    }
}

spec fn Rig.allows_all(self, frames: [Frame]) -> Bool {
  frames.size > 0
    and (every at, frame in frames { @allows_at(frame, at) })
    and every at in 1..frames.size { @carries_on(frames[at - 1], frames[at]) }
}

// A frame on which the defender can start a move while the attack is under way.
type Opening { at: Int, is_punish: Bool }

// Tries the attack on each stage. A low guard may duck a strike, or meet it sooner or further away
// than a standing one does, so the attack is only safe if it's safe against both. For the same
// verdict with a choice, every move is tried, and the unchosen ones' answers are then dropped.
fn Rig.trials(self, stages: [Stage], chosen: Chosen?) -> List<Trial> {
  claim result.size == stages.size
  claim every trial in result { has_only(trial, chosen) }
  claim every trial in result { has_no_hidden_counter(trial, @defender) }
  claim every trial in result { has_real_moves(trial, @defender) }

  var trials = @trials_against(:standing, stages), frames = List<Frame>()
  for index, stage in stages {
    drop_unchosen(edit trials[index], chosen)
    if trials[index].lists_punish() { continue }
    @play_out(stage, sticks_for(:standing), edit frames)
    standing_impacts = impacts(frames)
    @play_out(stage, sticks_for(:crouching), edit frames)
    if impacts(frames) == standing_impacts { continue }
    var low = @trials_against(:crouching, [stage]).remove(0)
    drop_unchosen(edit low, chosen)
    if low.lists_punish() {
      trials[index] = Trial { ..low, guarded_standing: trials[index].guarded }
    } else if not low.is_safe() {
      trials[index].is_punished_only_by_unchosen = true
    }
  }

  trials
}

fn drop_unchosen(edit trial: Trial, chosen: Chosen?) {
  Chosen { moves } = chosen else return
  is_punished = trial.lists_punish()

  // `retain` would keep room for the whole table in every trial.
  trial.answers = trial.answers.filter(answer => moves[answer.move])
  trial.is_punished_only_by_unchosen = is_punished and not trial.lists_punish()
}

// Where a defender can point its stick, in the order that it prefers. A standing one only holds
// back when it has to, since that would walk it away.
fn sticks_for(guard: Stance) -> [Direction] {
  claim result.size > 0

  if guard == :standing { standing_sticks } else { low_sticks }
}

const standing_sticks: List<Direction> = [:neutral, :back, :down_back]
const low_sticks: List<Direction> = [:down_back, :back]

// Returns the attack's impacts and their times, which settle where both fighters are on each frame.
fn impacts(frames: [Frame]) -> List<(Int, Impact)> {
  var found = List<(Int, Impact)>()
  for at, frame in frames {
    if frame.left.landed is some(impact) { found.push((at, impact)) }
  }

  found
}

// Tries one guard alone, so it's for the caller to set a low trial's `guarded_standing`.
fn Rig.trials_against(self, guard: Stance, stages: [Stage]) -> List<Trial> {
  claim result.size == stages.size
  claim every trial in result { has_no_hidden_counter(trial, @defender) }
  claim every trial in result { has_real_moves(trial, @defender) }

  spec length = races.frames_of(@attacker, @attack)
  var side_by_side = Races.of(@attacker, @attack, @defender, stages.size)
  var trials = List<Trial>(), frames = List<Frame>(), entered = List<Size>()
  trials.reserve_exact(stages.size)
  for index, stage in stages {
    invariant trials.size == index and every done in entered { done < index }
    invariant if side_by_side is some(lanes) { lanes.is_for(length, stages.size) }
    invariant every trial in trials { has_real_moves(trial, @defender) }

    @play_out(stage, [:neutral], edit frames)
    unguarded = @ending(frames)

    // An attack that misses a fighter who does nothing plays the same against a standing guard.
    if unguarded is not none or guard == :crouching {
      @play_out(stage, sticks_for(guard), edit frames)
    }

    openings = @openings(frames)
    prove every opening in openings {
      0 <= opening.at < min(frames.size, 1 << 32) or side_by_side is none
    }

    var answers = List<Answer>()
    answers.reserve_exact(@defender.set.moves.size)
    if edit side_by_side is some(lanes)
        and openings.all(opening => lanes.is_clear_of_walls(frames[opening.at])) {
      for Opening { at, is_punish } in openings {
        invariant lanes.is_for(length, stages.size)

        lanes.enter(index, frames[at], at, is_punish)
      }

      entered.push(index)
    } else {
      for move in 0..@defender.set.moves.size { answers.push(@answer(u8(move), frames, openings)) }
    }

    guarded = @ending(frames)
    trials.push(Trial {
      attack: @attack,
      distance: stage.distance,
      guard,
      unguarded,
      guarded,
      guarded_standing: guarded,
      answers,
    })
  }

  if not entered.is_empty() and edit side_by_side is some(lanes) {
    for move in 0..@defender.set.moves.size {
      invariant lanes.is_for(length, stages.size)
      invariant every trial in trials { has_real_moves(trial, @defender) }

      lanes.run(@defender, u8(move))
      for index in entered {
        invariant every trial in trials { has_real_moves(trial, @defender) }

        trials[index].answers.push(lanes.answer(index, u8(move)))
      }
    }
  }

  for edit trial in trials { drop_hidden_counters(edit trial, @defender) }
  trials
}

fn drop_hidden_counters(edit trial: Trial, defender: MoveTable) {
  proved require has_real_moves(trial, defender)
  claim has_no_hidden_counter(trial, defender) and has_real_moves(trial, defender)

  for edit answer in trial.answers {
    if is_hidden(defender, answer.move) { (answer.interrupts, answer.punishes) = ([], []) }
  }
}

spec fn has_no_hidden_counter(trial: Trial, defender: MoveTable) -> Bool {
  every answer in trial.answers {
    if is_hidden(defender, answer.move) {
      answer.interrupts.is_empty() and answer.punishes.is_empty()
    }
  }
}

spec fn has_only(trial: Trial, chosen: Chosen?) -> Bool {
  if chosen is some(Chosen { moves }) {
    every answer in trial.answers { moves[answer.move] }
  }
}

spec fn has_real_moves(trial: Trial, defender: MoveTable) -> Bool {
  every answer in trial.answers { answer.move < defender.set.moves.size }
}

// Plays frame number `at`. The attacker makes its move on frame 0, and nothing after it.
fn Rig.next(self, frame: Frame, at: Int, defense: Intent) -> Frame {
  proved require at >= 0 and @allows_at(frame, at) and defense.is_for(@defender)
  claim @allows_at(result, at + 1) and @carries_on(frame, result) and @gets_on(frame, result)
  claim if defense.move is none and is_one_sided(frame) { is_winding_down(frame, result, at) }

  attack = Intent { move: if at == 0 { @attack } else { none } }
  fight.next_frame(frame, @attacker, @defender, attack, defense)
}

// Sets `frames` to the state before each frame, up to the first on which both can act again.
fn Rig.play_out(self, stage: Stage, sticks: [Direction], edit frames: List<Frame>) {
  proved require sticks.size > 0
  claim @allows_all(frames)
  claim @can_attacker_act(frames[frames.size - 1]) and @can_defender_act(frames[frames.size - 1])

  frames.clear()
  frames.push(Frame(stage))
  loop {
    spec last = frames[frames.size - 1]

    decreases (Int(frames.size == 1), @attack_left(last), last.freeze_left + stun_left(last))

    at = frames.size - 1
    frame = @defend(frames[at], at, sticks)
    frames.push(frame)
    if @can_attacker_act(frame) and @can_defender_act(frame) { return }
  }
}

// The defender uses the first of its sticks, unless it would be hit and a later one saves it.
fn Rig.defend(self, frame: Frame, at: Int, sticks: [Direction]) -> Frame {
  proved require at >= 0 and @allows_at(frame, at) and is_one_sided(frame) and sticks.size > 0
  claim @allows_at(result, at + 1) and @carries_on(frame, result) and @gets_on(frame, result)
  claim is_winding_down(frame, result, at)

  usual = @next(frame, at, Intent { direction: sticks[0] })
  if usual.left.landed?.kind != :hit { return usual }
  for direction in sticks[1..] {
    saved = @next(frame, at, Intent { direction })
    if saved.left.landed?.kind != :hit { return saved }
  }

  usual
}

fn Rig.can_attacker_act(self, before: Frame) -> Bool {
  proved require @allows(before)

  before.freeze_left == 0 and fight.is_free(@attacker, before.left.action)
}

fn Rig.can_defender_act(self, before: Frame) -> Bool {
  proved require @allows(before)

  before.freeze_left == 0 and fight.is_free(@defender, before.right.action)
}

fn Rig.ending(self, frames: [Frame]) -> Ending? {
  proved require @allows_all(frames)
  proved require @can_attacker_act(frames[frames.size - 1])
    and @can_defender_act(frames[frames.size - 1])

  impact = try frames.find_last_where(frame => frame.left.landed is not none)
  after = frames[impact..]
  attacker_wait =
    after.find_where(frame => @can_attacker_act(frame)) else panic("it was played out")
  defender_wait =
    after.find_where(frame => @can_defender_act(frame)) else panic("it was played out")
  Ending {
    is_blocked: frames.all(frame => frame.left.landed?.kind != :hit),
    advantage: defender_wait - attacker_wait,
  }
}

fn Rig.openings(self, frames: [Frame]) -> List<Opening> {
  proved require @allows_all(frames)
  claim every opening in result {
    0 <= opening.at < frames.size - 1
      and frames[opening.at].freeze_left == 0
      and frames[opening.at + 1].left.action is :performing(_)
  }

  strikes = @attacker.set.moves[@attack].strikes.size
  var openings = List<Opening>()
  for at in 0..frames.size - 1 {
    attacker = frames[at + 1].left
    :performing(progress) = attacker.action else break
    if not @can_defender_act(frames[at]) { continue }
    is_spent = progress.phase == :recovery or progress.spent == strikes
    openings.push(Opening { at, is_punish: is_spent and attacker.landed is none })
  }

  openings
}

// Plays the races one by one, for when they can't be run side by side.
fn Rig.answer(self, move: MoveId, frames: [Frame], openings: [Opening]) -> Answer {
  proved require @allows_all(frames) and move < @defender.set.moves.size
  proved require every opening in openings { 0 <= opening.at < frames.size }

  var answer = Answer { move, together: @race(frames[0], 0, move) }
  for Opening { at, is_punish } in openings {
    if @race(frames[at], at, move) != :answer_wins { continue }
    if is_punish { answer.punishes.push(at) } else { answer.interrupts.push(at) }
  }

  answer
}

// Starts the answer on frame `start`, and plays until one of the moves is hit or ends.
fn Rig.race(self, before: Frame, start: Int, move: MoveId) -> Clash {
  proved require 0 <= start <= 1 << 48
    and @allows_at(before, start)
    and move < @defender.set.moves.size

  var frame = @next(before, start, Intent { move })
  var at = start + 1
  while frame.left.action is :performing(_) and frame.right.action is :performing(_) {
    decreases (@attack_left(frame), frame.freeze_left)

    (frame, at) = (@next(frame, at, Intent {}), at + 1)
  }

  clash(frame.left.landed?.kind == :counter_hit, frame.right.landed?.kind == :counter_hit)
}
