// A bout with none of its shortcuts, which the real one has to match in every field of every frame.
// It feeds every gesture to the fallback matcher, and follows the plain rules. Unlike the claims'
// engine/plain_bout.stet, it runs, and so also checks one matcher against the other.

import random
import ../bench/team
import ../engine/fight { Intent }
import ../engine/fallback_matcher { Patterns, Recognizer }
import ../joystick { Input, mirror }
import ../moves { Move, MoveSet, Pose, Step }
import ../sparring { Action, Bout, Frame, MoveTable, Stage }
import ./random_bouts

type Player {
  moves: MoveTable,
  patterns: Patterns,
  recognizer: Recognizer,
  // How many frames have been played, apart from frozen ones, and when each move's request lapses.
  clock: Int = 0,
  deadlines: List<Int>,
}

fn Player.new(moves: MoveTable) -> Player {
  patterns = Patterns(moves.set.moves, _ => true)
  deadlines = List.filled(moves.set.moves.size, 0)
  Player { moves, recognizer: Recognizer(patterns), patterns, deadlines }
}

fn Player.play(edit self, input: Input, action: Action, is_frozen: Bool) -> Intent {
  deadline = @clock + 1 + @moves.set.buffer
  if @recognizer.feed(@patterns, input) is some(matches) {
    for move, edit latest in @deadlines {
      if matches.has(u8(move)) { latest = deadline }
    }
  }

  if is_frozen { return Intent {} }

  var best: u8? = none, best_priority = -1
  for index, move in @moves.set.moves {
    if @deadlines[index] <= @clock or move.priority <= best_priority { continue }
    if fight.can_start(@moves, action, move) { (best, best_priority) = (u8(index), move.priority) }
  }

  if best is not none { @deadlines.fill(0) }
  @clock += 1
  Intent { direction: joystick.direction(input), move: best }
}

fn play(
  left_table: MoveTable,
  right_table: MoveTable,
  stage: Stage,
  lefts: [Input],
  rights: [Input],
) -> List<Frame> {
  var left = Player(left_table), right = Player(right_table), frame = Frame(stage)
  List.filled_by(lefts.size, at => {
    left_intent = left.play(lefts[at], frame.left.action, frame.freeze_left > 0)
    right_intent = right.play(mirror(rights[at]), frame.right.action, frame.freeze_left > 0)
    frame = fight.next_frame(frame, left_table, right_table, left_intent, right_intent)
    frame
  })
}

// Plays the histories in pieces, some of them whole and some a frame at a time.
fn compare(
  edit rng: random.Rng,
  sets: (MoveSet, MoveSet),
  stage: Stage,
  lefts: [Input],
  rights: [Input],
) {
  (one, two) = (MoveTable(sets.0), MoveTable(sets.1))
  expected = play(one, two, stage, lefts, rights)
  var bout = Bout(one, two, stage), at = 0
  while at < lefts.size {
    end = min(at + rng.below(longest_pieces[rng.below(3)]), lefts.size)
    frames = if rng.chance(0.5) {
      bout.play(lefts[at..end], rights[at..end])
    } else {
      List.filled_by(end - at, index => bout.step(lefts[at + index], rights[at + index]))
    }

    for index, frame in frames { expect frame == expected[at + index] }
    if end > 0 { expect bout.frame == expected[end - 1] }
    at = end
  }
}

const longest_pieces = [3, 30, 1500]

test "a team's recorded bouts match the plain ones" (seed: u32) {
  var rng = random.new(seed)
  sets = (team.fighter(edit rng, "one"), team.fighter(edit rng, "two"))
  lefts = team.recording(edit rng, sets.0, 2500)
  rights = team.recording(edit rng, sets.1, 2500).map(mirror)
  compare(edit rng, sets, Stage { distance: 120, left_room: 200, right_room: 200 }, lefts, rights)
}

test "bouts with dashes match the plain ones" (seed: u32) {
  var rng = random.new(seed)
  var sets = List.filled_by(2, _ => random_bouts.move_set(edit rng))
  for edit set in sets {
    for edit move in set.moves {
      if rng.chance(0.3) { continue }
      (toward, within) = (u16(rng.below(512)), u8(rng.between(1, 9)))
      away = u16(rng.below(512)) & ~toward
      move.gesture = [toward, away, toward].map(directions => Step { directions, within })
    }
  }

  (lefts, rights) = (random_bouts.history(edit rng, 2500), random_bouts.history(edit rng, 2500))
  stage = random_bouts.stage(edit rng)
  compare(edit rng, (sets[0], sets[1]), stage, lefts, rights)
}

test "small and busy bouts match the plain ones" (seed: u32) {
  var rng = random.new(seed)
  sets = (random_bouts.move_set(edit rng), random_bouts.move_set(edit rng))
  (lefts, rights) = (random_bouts.history(edit rng, 2500), random_bouts.history(edit rng, 2500))
  stage = random_bouts.stage(edit rng)
  compare(edit rng, sets, stage, lefts, rights)
}

test "bouts with numbers of every size match the plain ones" (seed: u32) {
  var rng = random.new(seed)
  (one, two, stage) = random_bouts.wide_match(edit rng)
  (lefts, rights) = (random_bouts.history(edit rng, 2500), random_bouts.history(edit rng, 2500))
  compare(edit rng, (one, two), stage, lefts, rights)
}

test "bouts match the plain ones on both sides of the largest script" (seed: u32) {
  var rng = random.new(seed)
  var sets = List.filled_by(2, _ => random_bouts.move_set(edit rng))

  // No stick can start these moves. They come first, so that the others have the highest rows, and
  // about half the time they leave too few.
  edit large = sets[rng.below(2)]
  for (poses, frames) in [(255, 255), (2, rng.between(1, 255))] {
    recovery = List.filled(poses, Pose { frames: u8(frames), hurt: [] })
    gesture = [Step { directions: 0, buttons: joystick.a }]
    large.moves.insert(0, Move { name: "", gesture, recovery })
  }

  (lefts, rights) = (random_bouts.history(edit rng, 1200), random_bouts.history(edit rng, 1200))
  stage = random_bouts.stage(edit rng)
  compare(edit rng, (sets[0], sets[1]), stage, lefts, rights)
}

// Gives a fighter up to 150 moves, with long gestures, and sometimes long freezes or a long buffer.
fn patient_set(edit rng: random.Rng) -> MoveSet {
  var set = random_bouts.move_set(edit rng)
  count = rng.between(1, if rng.chance(0.2) { 150 } else { 10 })
  while set.moves.size < count { set.moves.append(random_bouts.move_set(edit rng).moves) }
  if rng.chance(0.5) { set.buffer = u8(rng.below(256)) }
  for edit move in set.moves {
    move.gesture = List.filled_by(rng.between(1, 5), _ => patient_step(edit rng))
    if rng.chance(0.1) { move.recovery[0].frames = u8(rng.between(1, 255)) }
    for edit strike in move.strikes {
      if rng.chance(0.1) { strike.effect.freeze = u8(rng.below(256)) }
    }
  }

  set
}

fn patient_step(edit rng: random.Rng) -> Step {
  Step {
    directions: u16(rng.below(512) | rng.below(512)),
    buttons: if rng.chance(0.2) {
      0
    } else {
      (joystick.a << rng.below(4)) | (joystick.a << rng.below(4))
    },
    hold: u8(rng.between(1, if rng.chance(0.1) { 70 } else { 2 })),
    within: u8(rng.between(1, if rng.chance(0.5) { 70 } else { 8 })),
  }
}

test "bouts with long gestures, buffers and freezes match the plain ones" (seed: u32) {
  var rng = random.new(seed)
  sets = (patient_set(edit rng), patient_set(edit rng))
  (lefts, rights) = (random_bouts.history(edit rng, 2500), random_bouts.history(edit rng, 2500))
  stage = random_bouts.stage(edit rng)
  compare(edit rng, sets, stage, lefts, rights)
}
