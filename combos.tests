import ./joystick { a, b, c, d }
import ./moves { Move }
import ./tests/fixtures { jab, move, move_set, pose, strike }

// Nothing can follow it.
fn finisher(windup: u8, damage: u16) -> Move {
  var finish = move("finisher", b, [strike(windup, 1)], 30)
  finish.strikes[0].effect.damage = damage
  finish
}

// Returns the reward of the first of these moves.
fn reward(take moves: List<Move>, limit: Int, distance: u16 = 20) -> Combo? {
  fighter = MoveTable(move_set(moves))
  stakes(fighter, 0, fighter, Stage { distance }, limit).reward
}

// Returns each move of that reward, and its start.
fn route(take moves: List<Move>, limit: Int) -> List<(Int, Int)> {
  combo = reward(moves, limit) else panic("the attack lands")
  combo.links.map(link => (Int(link.move), link.start))
}

test "a jab that links into itself goes on to the limit, and one that misses has no reward" {
  limit = each(1, 2, 16)
  links = List.filled_by(limit, index => Link { move: 0, start: 13 * index })
  expect reward([jab()], limit) == Combo { damage: 10 * limit, links, has_longer: true }
  expect reward([jab()], limit, distance: 40) is none
}

test "a limit has to be from 1 to 16" {
  limit = each(Int.min_value(), -1, 0, 17)
  expect reward([jab()], limit) fails BadLimit { limit }

  nobody = MoveTable(move_set([]))
  expect survey(nobody, nobody, [], limit) fails BadLimit { limit }
}

test "a refused limit says what's allowed" {
  expect "{BadLimit { limit: 17 }}" == "a combo's limit has to be from 1 to 16 moves, not 17"
}

test "a hit on the first frame that the victim can act doesn't count" {
  expect route([jab(), finisher(2, 50)], 2) == [(0, 0), (1, 13)]
  expect route([jab(), finisher(3, 50)], 2) == [(0, 0), (0, 13)]
}

test "a longer combo is noticed even if it isn't the best" {
  expect reward([jab(), finisher(2, 50)], 2) is some(Combo { damage: 60, has_longer: true, .. })
}

test "a tie goes to fewer moves, then the earlier start, and then the earlier move" {
  expect route([jab(), finisher(1, 50), finisher(2, 50)], 2) == [(0, 0), (1, 13)]

  opener = Move { ..jab(), cancels_into: 1 }
  canceled_into = Move { ..finisher(2, 50), gesture: [moves.Step { buttons: c }], groups: 1 }
  expect route([opener, finisher(2, 50), canceled_into], 2) == [(0, 0), (2, 7)]

  var harmless = opener
  harmless.strikes[0].effect.damage = 0
  expect route([harmless, canceled_into], 8) == [(0, 0), (1, 7)]
  expect reward([harmless], 8)
    == Combo { damage: 0, links: [Link { move: 0, start: 0 }], has_longer: true }
}

test "a cancel can wait for a later strike" {
  double = Move { ..move("double", a, [strike(1, 1), strike(1, 1)], 30), cancels_into: 1 }
  links: List<Link> = [Link { move: 0, start: 0 }, Link { move: 1, start: 12, is_cancel: true }]
  expect reward([double, Move { ..finisher(2, 50), groups: 1 }], 2)
    == Combo { damage: 70, links, has_longer: false }
}

test "the fighter waits for the victim to slide into reach" {
  var shove = jab(), lob = finisher(0, 50)
  shove.strikes[0].effect.push = 10

  // The victim's back is 120 away on frame 13, and 140 on frame 15.
  lob.strikes[0].contact[0].hit[0] = moves.Rect { back: 135, front: 150, bottom: 0, top: 10 }
  expect route([shove, lob], 2) == [(0, 0), (1, 15)]
}

// It lands on frame 0, and its fighter is free from frame 6. The victim can act on frame 14.
fn poke() -> Move { move("poke", a, [strike(0, 1)], 1) }

fn dash(frames: u8, travel: i8) -> Move {
  Move { ..move("dash", d, [], 1), recovery: [pose(frames, travel)] }
}

// It only hits a victim that has some of its body from `back` to `front`.
fn ranged_finisher(back: i16, front: i16) -> Move {
  var finish = finisher(0, 50)
  finish.strikes[0].contact[0].hit[0] = moves.Rect { back, front, bottom: 0, top: 10 }
  finish
}

test "the hit after a dash has to land before the victim can act" {
  expect route([poke(), dash(7, 2), ranged_finisher(0, 10)], 3) == [(0, 0), (1, 6), (2, 13)]
  expect route([poke(), dash(8, 2), ranged_finisher(0, 10)], 3) == [(0, 0), (0, 6), (0, 12)]
}

test "a dash never follows another" {
  moves: List<Move> = [poke(), dash(1, 8), ranged_finisher(0, 10)]
  expect route(moves, 4) == [(0, 0), (0, 6), (0, 12), (0, 18)]
  expect route(moves, 5) == [(0, 0), (1, 6), (0, 7), (1, 13), (2, 14)]
}

test "the fighter may wait after a dash" {
  var shove = Move { ..poke(), cancels_into: 1, recovery: [pose(30)] }
  shove.strikes[0].effect.push = 10
  feint = Move { ..dash(1, 0), groups: 1 }
  expect route([shove, feint, ranged_finisher(105, 120)], 3) == [(0, 0), (1, 5), (2, 10)]
}

// Returns the risk of a kick that can be punished from frame 16 on, and is over after frame 22.
fn kick_risk(take moves: List<Move>, limit: Int) -> Combo? {
  kicker = MoveTable(move_set([move("kick", a, [strike(5, 1)], 13)]))
  stakes(kicker, 0, MoveTable(move_set(moves)), Stage { distance: 20 }, limit).risk
}

test "the risk is the best combo from any punish, and a safe attack has none" {
  expect kick_risk([finisher(7, 50)], 8) is none
  expect kick_risk([finisher(6, 50)], 8)
    == Combo { damage: 50, links: [Link { move: 0, start: 16 }], has_longer: false }
  expect kick_risk([finisher(6, 50), jab()], 2)
    == Combo { damage: 50, links: [Link { move: 0, start: 16 }], has_longer: true }
  expect kick_risk([finisher(2, 50), jab()], 2)?.links
    == [Link { move: 1, start: 16 }, Link { move: 0, start: 29 }]
}

test "a later punish is the risk if it does more, and a tie goes to the earlier one" {
  // The kicker steps back by 10 on each frame from 17 on, and so out of a jab's reach.
  var kick = move("kick", a, [strike(5, 1)], 7)
  kick.recovery.push(pose(6, travel: -10))
  var lob = finisher(0, each(u16(10), 11))
  lob.strikes[0].contact[0].hit[0] = moves.Rect { back: 85, front: 100, bottom: 0, top: 10 }

  (kicker, defender) =
    (MoveTable(move_set([kick])), MoveTable(move_set([lob, move("poke", c, [strike(0, 1)], 30)])))
  expected = if lob.strikes[0].effect.damage > 10 {
    Link { move: 0, start: 20 }
  } else {
    Link { move: 1, start: 16 }
  }

  expect stakes(kicker, 0, defender, Stage { distance: 20 }, 8).risk?.links == [expected]
}
