// Checks the lab's findings by playing them out with joysticks. Nothing here uses the lab's code,
// or the plain rules that it's built on.

import random { Rng }
import ../joystick { Input, down, right }
import ../lab { Answer, Clash, Ending, Trial }
import ../moves { Move, MoveSet, Pose, Step }
import ../sparring { Bout, Fighter, ImpactKind, MoveTable, Side, Stage, Stance }
import ./fixtures { in_the_open }
import ./guarding { best_defense, guards }
import ./random_bouts

fn button(move: Int) -> Input { joystick.a << move }

// Each move has a button to itself.
fn one_button_table(take set: MoveSet) -> MoveTable {
  set.moves.truncate(4)
  set.buffer = 0
  for index, edit move in set.moves { move.gesture = [Step { buttons: button(index) }] }

  // Pushing up starts this move, which can't cancel another. So it shows whether a fighter can act.
  gesture = [Step { directions: moves.any_of([:up]) }]
  set.moves.push(Move { name: "probe", gesture, recovery: [Pose { frames: 1, hurt: [] }] })
  MoveTable(set)
}

fn probe(moves: MoveTable) -> Int { moves.set.moves.size - 1 }

// Returns the input that starts a move.
fn input_for(moves: MoveTable, move: Int) -> Input {
  if move == probe(moves) { joystick.up } else { button(move) }
}

fn is_performing(fighter: Fighter) -> Bool { fighter.action is :performing(_) }

// Whether pressing the answer's button now hits the attacker out of its move, at no cost.
fn is_in_time(take bout: Bout, attack: Input, answer: Input) -> Bool {
  if bout.frame.freeze_left > 0 { return false }
  var frame = bout.step(attack, answer)
  while frame.left.landed is none and is_performing(frame.right) {
    if frame.right.landed is some(impact) { return impact.kind == :counter_hit }
    frame = bout.step(0, 0)
  }

  false
}

// Presses both buttons at once, and sees who is knocked out of a move while both are under way.
fn together(take bout: Bout, attack: Input, answer: Input) -> Clash {
  var frame = bout.step(attack, answer)
  while is_performing(frame.left) and is_performing(frame.right) { frame = bout.step(0, 0) }
  (attack_wins, answer_wins) =
    (frame.left.landed?.kind == :counter_hit, frame.right.landed?.kind == :counter_hit)
  if attack_wins and answer_wins { return :trade }
  if attack_wins { :attack_wins } else if answer_wins { :answer_wins } else { :neither }
}

// Whether a fighter who pushed up on the next frame would start its probe.
fn can_act(take bout: Bout, side: Side) -> Bool {
  frame = if side == :left { bout.step(joystick.up, 0) } else { bout.step(0, joystick.up) }

  // A probe has no boxes, so nothing can hit it. One that's frozen was started earlier.
  frame.fighter(side).action is :performing(progress)
    and progress.move == probe(bout.moves(side))
    and not frame.is_frozen
}

// Plays the attack against a defender who uses these sticks, and times both from its last impact.
fn ending(take bout: Bout, attack: Input, sticks: [Input]) -> Ending? {
  var press = attack, kinds = List<ImpactKind>(), attacker_wait = 0, defender_wait = 0
  loop {
    if bout.step(press, best_defense(bout, press, sticks)).left.landed is some(impact) {
      kinds.push(impact.kind)
      (attacker_wait, defender_wait) = (0, 0)
    }

    if can_act(bout, :left) and can_act(bout, :right) { break }
    attacker_wait += Int(not can_act(bout, :left))
    defender_wait += Int(not can_act(bout, :right))
    press = 0
  }

  if kinds.is_empty() { return none }
  Ending {
    is_blocked: kinds.all(kind => kind == :blocked),
    advantage: defender_wait - attacker_wait,
  }
}

// Returns how many of a move's frames come before its recovery.
fn striking_frames(move: Move) -> Int {
  move.strikes.sum(strike => {
    strike.windup.sum(pose => Int(pose.frames))
      + strike.contact.sum(contact => Int(contact.pose.frames))
  })
}

// Finds all that the lab does, by trying it.
fn played_trial(attacker: MoveTable, attack: u8, defender: MoveTable, stage: Stage) -> Trial {
  standing = played_against(:standing, attacker, attack, defender, stage)
  if not standing.is_safe() { return standing }
  low = played_against(:crouching, attacker, attack, defender, stage)
  if low.is_safe() { standing } else { low }
}

fn played_against(
  guard: Stance,
  attacker: MoveTable,
  attack: u8,
  defender: MoveTable,
  stage: Stage,
) -> Trial {
  (start, move) = (Bout(attacker, defender, stage), attacker.set.moves[attack])
  first_press = input_for(attacker, attack)
  var answers = List.filled_by(defender.set.moves.size, answer => {
    Answer { move: u8(answer), together: together(start, first_press, input_for(defender, answer)) }
  })

  // It goes on for a few frames after the attack, when no answer should count.
  var bout = copy start, at = 0, unfrozen = 0, has_last_landed = false
  while unfrozen < striking_frames(move) + move.recovery.sum(pose => Int(pose.frames)) + 3 {
    press = if at == 0 { first_press } else { 0 }
    has_strike_to_come = unfrozen < striking_frames(move) and not has_last_landed
    for edit answer in answers {
      if not is_in_time(bout, press, input_for(defender, answer.move)) { continue }
      if has_strike_to_come { answer.interrupts.push(at) } else { answer.punishes.push(at) }
    }

    frame = bout.step(press, best_defense(bout, press, guards(guard)))
    if frame.left.landed is some(impact) {
      has_last_landed = impact.strike == move.strikes.size - 1
    }

    (at, unfrozen) = (at + 1, unfrozen + Int(not frame.is_frozen))
  }

  Trial {
    attack,
    distance: stage.distance,
    guard,
    unguarded: ending(start, first_press, [0]),
    guarded: ending(start, first_press, guards(guard)),
    guarded_standing: ending(start, first_press, guards(:standing)),
    answers,
  }
}

fn compare(found: Trial, attacker: MoveTable, defender: MoveTable, stage: Stage) {
  played = played_trial(attacker, found.attack, defender, stage)
  expect found == played
  expect found.is_safe() == played.answers.all(answer => answer.punishes == [])
}

fn small_tables(edit rng: Rng) -> (MoveTable, MoveTable) {
  (one, two) = (random_bouts.move_set(edit rng), random_bouts.move_set(edit rng))
  (one_button_table(one), one_button_table(two))
}

test "a trial near the walls finds just what real bouts do" (seed: u32) {
  var rng = random.new(seed)
  (attacker, defender) = small_tables(edit rng)
  (stage, attack) = (random_bouts.stage(edit rng), rng.below(attacker.set.moves.size))
  compare(lab.trial(attacker, u8(attack), defender, stage), attacker, defender, stage)
}

test "a survey finds just what real bouts do" (seed: u32) {
  var rng = random.new(seed)
  (attacker, defender) = small_tables(edit rng)
  for found in lab.survey(attacker, defender, [u16(rng.below(15))]) {
    stage = in_the_open(found.distance)
    compare(found, attacker, defender, stage)
  }
}

test "a trial with numbers of every size finds just what real bouts do" (seed: u32) {
  var rng = random.new(seed)
  (one, two, stage) = random_bouts.wide_match(edit rng)
  (attacker, defender) = (one_button_table(one), one_button_table(two))
  compare(lab.trial(attacker, 0, defender, stage), attacker, defender, stage)
}

// Whether a defender who holds this stick takes no hit, and can then punish.
fn is_punished_from(stick: Input, take bout: Bout, attack: u8) -> Bool {
  (attacker, defender) = (copy bout.moves(:left), copy bout.moves(:right))
  move = attacker.set.moves[attack]
  var press = input_for(attacker, attack), unfrozen = 0, blocked = Set<u8>()
  while unfrozen < striking_frames(move) and not blocked.has(u8(move.strikes.size - 1)) {
    frame = bout.step(press, stick)
    if frame.left.landed is some(impact) {
      if impact.kind != :blocked { return false }
      blocked.add(impact.strike)
    }

    (press, unfrozen) = (0, unfrozen + Int(not frame.is_frozen))
  }

  // It lets go of the stick, which would walk it away.
  while press != 0 or is_performing(bout.frame.left) {
    for answer in 0..defender.set.moves.size {
      if is_in_time(bout, press, input_for(defender, answer)) { return true }
    }

    _ = bout.step(press, 0)
    press = 0
  }

  false
}

// Either of the defender's stances may be the one that reaches further.
fn leaning_tables(seed: Int) -> (MoveTable, MoveTable) {
  var rng = random.new(seed)
  attacker = one_button_table(random_bouts.move_set(edit rng))
  var set = random_bouts.move_set(edit rng)
  for edit box in set.standing { box.front += i16(rng.below(4)) }
  for edit box in set.crouching { box.front += i16(rng.below(4)) }
  (attacker, one_button_table(set))
}

const every_distance = List.filled_by(16, distance => u16(distance))

test "no defender who holds a guard, high or low, can punish a safe move" (seed: u32) {
  (attacker, defender) = leaning_tables(seed)
  for found in lab.survey(attacker, defender, every_distance) {
    if not found.is_safe() { continue }
    stage = in_the_open(found.distance)
    for stick in [right, right | down] {
      expect not is_punished_from(stick, Bout(attacker, defender, stage), found.attack)
    }
  }
}

test "no defender who holds a guard can punish a move that's safe with a choice" (seed: u32) {
  (attacker, defender) = leaning_tables(seed)
  choice = [Int(seed) % defender.set.moves.size]
  for found in lab.survey_chosen(attacker, defender, every_distance, choice) {
    if not found.is_safe() { continue }
    stage = in_the_open(found.distance)
    for stick in [right, right | down] {
      expect not is_punished_from(stick, Bout(attacker, defender, stage), found.attack)
    }
  }
}

// Few trials come down to the low guard, so this picks out those in which it's tried.
test "a trial of the low guard finds just what real bouts do" {
  var lows = 0
  for seed in 0..100 {
    (attacker, defender) = leaning_tables(seed)
    for found in lab.survey(attacker, defender, every_distance) {
      if found.guard == :standing and not found.is_safe() { continue }
      stage = in_the_open(found.distance)
      compare(found, attacker, defender, stage)
      lows += Int(found.guard == :crouching)
    }
  }

  expect lows >= 10
}

// The tests above would show little if their trials were all alike.
test "random trials have each kind of clash, counter and advantage" {
  trials = List.filled_by(60, seed => seed).flat_map(seed => {
    var rng = random.new(seed)
    (attacker, defender) = small_tables(edit rng)
    lab.survey(attacker, defender, [u16(rng.below(15))])
  })

  answers = trials.flat_map(trial => copy trial.answers)
  expect Clash.all.all(clash => answers.count(answer => answer.together == clash) >= 10)
  expect answers.count(answer => answer.interrupts != [] and answer.punishes != []) >= 10
  for (is_blocked, sign) in [(true, 1), (true, -1), (false, 1), (false, -1)] {
    endings = trials.filter_map(trial => trial.guarded)
    expect endings.any(found => found.is_blocked == is_blocked and found.advantage.sign() == sign)
  }
}
