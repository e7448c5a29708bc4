import ./joystick { a, b, down, right }
import ./moves { Height, Move }
import ./sparring { Bout }
import ./tests/fixtures { jab, leaning_fighter, move, move_set, pose, slide, strike }

fn kick(recovery: u8) -> Move { move("kick", b, [strike(5, 1, reach: 70)], recovery) }

fn against(attack: Move, answer: Move, distance: u16) -> Trial {
  trial(MoveTable(move_set([attack])), 0, MoveTable(move_set([answer])), Stage { distance })
}

test "advantage is the stun less what's left of the move" {
  found = against(jab(), jab(), 20)
  expect found.unguarded == Ending { is_blocked: false, advantage: 3 }
  expect found.guarded == Ending { is_blocked: true, advantage: 0 }
  expect found.is_safe() and found.counters() == []
  expect found.answers[0].together == :trade
}

test "one more frame of recovery makes a kick unsafe" {
  // The defender is free on frame 16, and its jab lands on 18, after 8 frames of the recovery.
  expect against(kick(8), jab(), 20).is_safe()
  expect against(kick(9), jab(), 20).answers[0].punishes == [16]
  expect against(kick(11), jab(), 20).answers[0].punishes == [16, 17, 18]
  expect not against(kick(9), jab(), 20).is_safe()
}

test "a faster move interrupts, until it would only trade" {
  found = against(kick(8), jab(), 20)
  expect found.answers[0] == Answer { move: 0, together: :answer_wins, interrupts: [0, 1, 2] }
  expect found.counters(reaction: 2).size == 1 and found.counters(reaction: 3).size == 0
  expect against(jab(), kick(8), 20).answers[0].together == :attack_wins
}

test "distance and pushback put a slow move out of reach" {
  expect against(kick(30), jab(), 40).is_safe() and not against(kick(30), jab(), 39).is_safe()

  var shove = kick(30)
  shove.strikes[0].effect.push = 4
  (attacker, defender) = (MoveTable(move_set([shove])), MoveTable(move_set([jab()])))
  expect trial(attacker, 0, defender, Stage { distance: 20 }).is_safe()
  expect not trial(attacker, 0, defender, Stage { distance: 20, right_room: 0 }).is_safe()
}

test "a miss can be punished by a longer move" {
  found = against(move("slow jab", a, [strike(2, 3)], 7), kick(8), 50)
  expect found.unguarded is none and found.guarded is none
  expect found.answers[0].interrupts == [0, 1, 2, 3, 4] and found.answers[0].punishes == [5, 6]
  expect against(jab(), kick(8), 70).answers[0].together == :neither
}

test "the defender finds the right guard for each strike" {
  var mixup = move("mixup", a, [strike(1, 1), strike(1, 1)], 2)
  (first, second) = (each(Height.all), each(Height.all))
  mixup.strikes[0].effect.height = first
  mixup.strikes[1].effect.height = second
  expect against(mixup, jab(), 20).guarded?.is_blocked
    == (first != :unblockable and second != :unblockable)
}

test "a move that's punished after a low guard blocks it early isn't safe" {
  (attacker, defender) = (MoveTable(move_set([slide(:low)])), leaning_fighter())
  var bout = Bout(attacker, defender, Stage { distance: 50 })
  frames = bout.play([b] + List.filled(15, u8(0)), List.filled(13, right | down) + [a, 0, 0])
  expect frames[2].left.landed?.kind == :blocked and frames[15].right.landed?.kind == :counter_hit

  found = trial(attacker, 0, defender, Stage { distance: 50 })
  expect not found.is_safe() and found.answers[0].punishes == [13, 14]
  expect found.guard == :crouching and found.guarded == Ending { is_blocked: true, advantage: -4 }
  expect found.guarded_standing == Ending { is_blocked: true, advantage: -2 }
}

// It passes over a crouching fighter.
fn high_jab(recovery: u8) -> Move {
  var high = move("high jab", a, [strike(2, 3)], recovery)
  high.strikes[0].contact[0].hit = [moves.Rect { back: 0, front: 40, bottom: 70, top: 80 }]
  high
}

test "a high strike is only safe if it recovers before one who ducked it can hit back" {
  quick = against(high_jab(2), jab(), 20)
  expect quick.is_safe() and quick.guard == :standing

  slow = against(high_jab(4), jab(), 20)
  expect slow.answers[0].punishes == [5, 6] and slow.guard == :crouching and slow.guarded is none
}

test "a move that both guards can punish is tried against the standing one" {
  found = against(high_jab(7), jab(), 20)
  expect found.answers[0].punishes == [13] and found.guard == :standing
}

test "the low guard is tried when only a hidden move could punish from the standing one" {
  defender = MoveTable(move_set([move("slow jab", a, [strike(3, 3)], 4), jab()]))
  found = trial(MoveTable(move_set([high_jab(7)])), 0, defender, Stage { distance: 20 })
  expect found.guard == :crouching
  expect found.answers[0].punishes == [5, 6, 7, 8] and found.answers[1].punishes == []
}

test "a gap between strikes is open to an interrupt, but isn't a punish" {
  found = against(move("one-two", a, [strike(0, 1), strike(9, 1)], 1), jab(), 20)
  expect found.answers[0].interrupts == [11] and found.is_safe()
}

test "a blocked strike can be punished while it's still held out" {
  found = against(move("long arm", a, [strike(1, 20)], 1), jab(), 20)
  expect found.answers[0].interrupts == []
  expect found.answers[0].punishes == List.filled_by(12, late => 12 + late)
}

test "an answer that only works when it's late is found" {
  dodge = Move { ..jab(), strikes: [], recovery: [moves.Pose { frames: 8, hurt: [] }, pose(1)] }
  expect against(dodge, jab(), 20).answers[0].punishes == [4, 5, 6]
}

test "a survey has every attack at every distance, with every answer" {
  (attacker, defender) = (MoveTable(move_set([jab(), kick(9)])), MoveTable(move_set([jab()])))
  rows = survey(attacker, defender, [20, 50]).map(row => (row.attack, row.distance, row.is_safe()))
  expect rows == [(0, 20, true), (0, 50, true), (1, 20, false), (1, 50, true)]
  expect survey(attacker, defender, []) == []
  expect survey(MoveTable(move_set([])), defender, [20]) == []
  expect survey(attacker, MoveTable(move_set([])), [20]).all(row => row.is_safe())
}
