// Takes each of the format's limits to its largest value, and packs, loads, plays and surveys the
// result. They aren't all taken together, as that table would be 100 GB.

import ../combos
import ../joystick { a, b, c, d, left, right }
import ../lab
import ../moves { ContactPose, Effect, Move, MoveSet, Pose, Rect, Step, Strike, any_of, max_count }
import ../packed
import ../sparring { Bout, MoveTable, Stage }

const huge = Rect { back: -32768, front: 32767, bottom: -32768, top: 32767 }
const hardest = Effect { damage: 65535, freeze: 255, hit_stun: 255, block_stun: 255, push: 255 }
const widest = Stage { distance: 65533, left_room: 65535, right_room: 65535 }

fn main() {
  most_moves()
  longest_gestures()
  most_hidden_moves()
  most_taken_buttons()
  longest_move()
  longest_combo()
  most_combos()
  most_dashes()
}

// Every move has the most boxes, and only the last pair of them touch.
fn most_moves() {
  high = Rect { back: 0, front: 1, bottom: 1, top: 2 }
  hurt = List.filled(max_count - 1, high) + [Rect { ..huge, top: 0 }]
  hit = List.filled(max_count - 1, high) + [huge]
  pose = Pose { frames: 1, hurt }
  strike = Strike { windup: [], contact: [ContactPose { pose, hit }], effect: hardest }
  moves = loaded(List.filled_by(max_count, index => {
    Move {
      ..quick_move(),
      name: "x".repeat(max_count),
      priority: u8(index),
      strikes: [strike],
      recovery: [pose],
    }
  }))

  var bout = Bout(moves, moves, widest)
  frame = bout.step(a, a)
  check(frame.left.landed?.move == 254 and frame.right.damage == 65535, "the last moves trade")

  found = lab.trial(moves, 254, moves, widest)
  check(
    found.answers.count(answer => answer.together == :trade) == max_count,
    "every answer trades",
  )

  twice_over = List.filled_by(2 * max_count, index => 254 - index / 2)
  check(lab.trial_chosen(moves, 254, moves, widest, twice_over) == found, "all can be chosen")
}

fn longest_gestures() {
  steps = List.filled(max_count, Step { directions: any_of([:forward]), hold: 255, within: 255 })
  long_move = Move { ..quick_move(), gesture: steps }

  // The whole gesture is played against one move, since a frame takes milliseconds with 255.
  one = loaded([long_move])
  var bout = Bout(one, one, widest)
  frames = bout.play(List.filled(255 * 255, right), List.filled(255 * 255, left))
  started = frames.find_where(frame => frame.left.action is :performing(_))
  check(started == 255 * 255 - 1, "the gesture matches on its last frame")

  all = loaded(List.filled(max_count, long_move))
  var crowded = Bout(all, all, widest)
  check(crowded.play(List.filled(100, right), List.filled(100, left)).size == 100, "it plays")
}

// Any two of the gestures match up to their last steps, and those come in pairs.
fn most_hidden_moves() {
  pose = Pose { frames: 1, hurt: [huge] }
  strike = Strike { windup: [], contact: [ContactPose { pose, hit: [huge] }], effect: hardest }
  defender = loaded(List.filled_by(max_count, index => {
    last = Step { buttons: a, within: u8(1 + index / 2) }
    gesture = List.filled(max_count - 1, Step { within: 1 }) + [last]
    Move { ..quick_move(), gesture, strikes: [strike] }
  }))

  attacker = loaded([Move { ..quick_move(), recovery: [pose] }])
  counters = lab.trial(attacker, 0, defender, widest).counters().map(answer => Int(answer.move))
  check(counters == List.filled_by(128, pair => 2 * pair), "the second of each pair is hidden")

  chosen = lab.survey_chosen(attacker, defender, [widest.distance], [254, 253])[0]
  check(chosen.counters().map(answer => answer.move) == [254], "an unchosen move hides its pair")
}

// The gestures differ only in their last steps. Of each five, four end with a button each, and the
// fifth with them all.
fn most_taken_buttons() {
  moves = loaded(List.filled_by(max_count, index => {
    last = Step { buttons: [a, b, c, d, a | b | c | d][index % 5], within: u8(1 + index / 5) }
    gesture = List.filled(max_count - 1, Step { within: 1 }) + [last]
    var strike = sure_strike()
    strike.effect.damage = u16(index)
    Move { ..quick_move(), gesture, groups: 1, cancels_into: 1, strikes: [strike] }
  }))

  combo = combos.stakes(moves, 0, moves, widest, 2).reward
  check(combo?.damage == 253, "the last move can't follow, since its buttons are all taken")
}

fn longest_move() {
  pose = Pose { frames: 255, travel: 127, hurt: [] }
  strike = Strike {
    windup: List.filled(max_count, pose),
    contact: List.filled(max_count, ContactPose { pose, hit: [huge] }),
    effect: hardest,
  }

  recovery = List.filled(max_count, pose)
  moves = loaded([Move { ..quick_move(), strikes: List.filled(max_count, strike), recovery }])
  var bout = Bout(moves, moves, widest), frames = 0
  while bout.step(if frames == 0 { a } else { 0 }, 0).left.action is :performing(_) { frames += 1 }
  check(frames == 255 * 255 * 511 + 255 * 255, "the move takes its frames and its freezes")
  check(bout.frame.right.damage == 255 * 65535, "each strike connects once")
}

// Each of its 16 moves lands the most strikes, and is canceled after the last.
fn longest_combo() {
  flurry = Move {
    ..quick_move(),
    groups: 1,
    cancels_into: 1,
    strikes: List.filled(max_count, sure_strike()),
  }

  moves = loaded([flurry])
  combo = combos.stakes(moves, 0, moves, widest, combos.max_limit).reward else panic("it lands")
  check(combo.damage == 16 * 255 * 65535 and combo.has_longer, "every strike counts")
  check(combo.links[15].start == 15 * 255 * 256, "each strike takes its frame and its freeze")
}

// Any move can follow any other, by a cancel or on any frame of the longest stun. The last does the
// most damage.
fn most_combos() {
  moves = loaded(List.filled_by(max_count, index => {
    var strike = sure_strike()
    strike.effect.damage = u16(index)
    gesture: List<Step> = [Step {}, Step { buttons: a, within: u8(1 + index) }]
    Move { ..quick_move(), gesture, groups: 1, cancels_into: 1, strikes: [strike] }
  }))

  found = combos.survey(moves, moves, [0, widest.distance], combos.max_limit)
  check(found.all(row => row.reward?.damage == Int(row.attack) + 15 * 254), "the last move repeats")
}

// Its one strike outlasts the longest stun, unless it's canceled by any of the other moves. Those
// are dashes of every length that leaves time to strike again.
fn most_dashes() {
  moves = loaded(List.filled_by(max_count, index => {
    gesture: List<Step> = [Step {}, Step { buttons: a, within: u8(1 + index) }]
    move = Move { name: "", gesture, recovery: [Pose { frames: u8(255 - index), hurt: [] }] }
    if index == 0 {
      Move { ..move, cancels_into: 1, strikes: [sure_strike()] }
    } else {
      Move { ..move, groups: 1 }
    }
  }))

  combo = combos.stakes(moves, 0, moves, widest, combos.max_limit).reward else panic("it lands")
  check(combo.damage == 8 * 65535 and combo.has_longer, "every other move hits")
  check(combo.links.size == 15 and combo.links[13].move == 1, "a tie goes to the first dash")
}

// It never misses, since it leaves the victim where it is.
fn sure_strike() -> Strike {
  contact = ContactPose { pose: Pose { frames: 1, hurt: [huge] }, hit: [huge] }
  Strike { windup: [], contact: [contact], effect: Effect { ..hardest, push: 0 } }
}

fn quick_move() -> Move {
  Move { name: "", gesture: [Step { buttons: a }], recovery: [Pose { frames: 1, hurt: [] }] }
}

fn loaded(take moves: List<Move>) -> MoveTable {
  set = MoveSet {
    name: "",
    walk_forward: 255,
    walk_back: 255,
    buffer: 255,
    standing: [huge],
    crouching: [],
    moves,
  }

  MoveTable.load(packed.pack(set))
}

fn check(is_true: Bool, what: Str) {
  if not is_true { panic("expected that {what}") }
}
