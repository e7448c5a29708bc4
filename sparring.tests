import ./joystick { a, b, c, d, down, left, right }
import ./moves { Move, Step, any_of }
import ./packed
import ./tests/fixtures { holding, jab, move, move_set, strike }

const far = Stage { distance: 200 }
const near = Stage { distance: 20 }

fn ranked(name: Str, button: Input, priority: u8) -> Move {
  Move { ..move(name, button, [], 3), priority }
}

// Plays 40 frames against a fighter who does nothing, and lists the moves that began.
fn starts(take move_list: List<Move>, stage: Stage, buffer: u8, inputs: [Input]) -> Text {
  moves = MoveTable(move_set(move_list, buffer))
  var bout = Bout(moves, moves, stage), found = List<Text>()
  for at in 0..40 {
    frame = bout.step(if at < inputs.size { inputs[at] } else { 0 }, 0)
    if frame.left.action is :performing(progress) and progress.frame == 0 and not frame.is_frozen {
      found.push("{moves.set.moves[progress.move].name}@{at}")
    }
  }

  found.join(" ")
}

test "a bout is played from packed tables and two histories" {
  moves = MoveTable.load(packed.pack(move_set([jab()])))
  var bout = Bout(moves, moves, Stage { distance: 45 })
  frames = bout.play([right, a, 0, 0], [left, 0, 0, 0])
  expect frames.map(frame => frame.distance) == [37, 37, 37, 37]
  expect frames[3].left.landed == Impact { move: 0, strike: 0, kind: :hit }
  expect bout.frame == frames[3]
  expect moves.find("jab") == 0 and moves.find("kick") is none
}

test "histories of different lengths are refused" {
  moves = MoveTable(move_set([]))
  var bout = Bout(moves, moves, far)
  expect bout.play([right], []) fails UnevenHistories { left: 1, right: 0 }
  expect bout.frame == Frame(far)
}

test "refused histories say how long each is" {
  moves = MoveTable(move_set([]))
  var bout = Bout(moves, moves, far)
  expect bout.play([0, 0], [0]) fails refusal
    and "{refusal}" == "the left history has 2 frames, and the right one has 1"
}

test "forward is toward the other fighter" {
  gesture = [
    Step { directions: any_of([:down]) },
    Step { directions: any_of([:forward]), buttons: a },
  ]
  moves = MoveTable(move_set([Move { ..jab(), gesture }]))
  var bout = Bout(moves, moves, far)
  toward = each(left, right)
  last = bout.play([down, toward | a], [down, toward | a])[1]
  expect (last.left.action is :performing(_)) == (toward == right)
  expect (last.right.action is :performing(_)) == (toward == left)
}

test "the highest priority wins, and a tie goes to the earlier move" {
  move_list = [
    ranked("low", a, 1),
    ranked("high", b, 255),
    ranked("tied", c, 255),
    ranked("zero", a, 0),
  ]
  expect starts(move_list, far, 9, [a]) == "low@0"
  expect starts(move_list, far, 9, [a | b]) == "high@0"
  expect starts(move_list, far, 9, [a | b | c]) == "high@0"
  expect starts(move_list, far, 9, [a | c]) == "tied@0"
}

test "a gesture waits for the length of the buffer" {
  expect starts([jab()], far, 2, [a, 0, 0, 0, 0, 0, 0, a]) == "jab@0 jab@9"
  expect starts([jab()], far, 2, [a, 0, 0, 0, 0, 0, a]) == "jab@0"
  expect starts([jab()], far, 0, [a, 0, 0, 0, 0, 0, 0, 0, a]) == "jab@0"
}

test "a held direction goes on completing a gesture, until its time limit is up" {
  (forward, within) = (Step { directions: any_of([:forward]) }, each(u8(1), 8))
  gesture = [forward, Step { directions: any_of([:neutral]) }, Step { ..forward, within }]
  dash = Move { ..move("dash", a, [], 10), gesture }
  double_tap = [right, 0] + List.filled(38, right)
  expect starts([dash], far, 3, double_tap) == if within == 1 { "dash@2" } else { "dash@2 dash@12" }
}

test "priority decides between gestures that are waiting" {
  move_list = [jab(), ranked("low", b, 1), ranked("high", c, 2)]
  expect starts(move_list, far, 20, [a, b, c]) == "jab@0 high@9"
  expect starts(move_list, far, 20, [a, c, b]) == "jab@0 high@9"
}

test "a copy of a bout carries on by itself" {
  moves = MoveTable(move_set([jab()], buffer: 20))
  var bout = Bout(moves, moves, far)
  _ = bout.play([a, 0, a], [0, 0, 0])
  var snapshot = copy bout
  rest = List.filled(12, u8(0))
  expect bout.play(rest, rest) == snapshot.play(rest, rest)
}

// Near the other fighter, a jab at frame 0 connects on frame 2, and frames 3 to 6 are frozen. Its
// last contact frames are 7 and 8.
fn jab_and_cancels() -> List<Move> {
  [
    Move { ..jab(), cancels_into: 0b011 },
    Move { ..ranked("low", b, 1), groups: 0b001 },
    Move { ..ranked("high", c, 2), groups: 0b110 },
    Move { ..ranked("barred", d, 3), groups: 0b100 },
  ]
}

test "a move can be canceled from its impact to the end of its contact" {
  at = each(1..13)
  expected = match at {
    3..=7 => "jab@0 low@7"
    8..=9 => "jab@0 low@{at}"
    else => "jab@0"
  }

  expect starts(jab_and_cancels(), near, 0, holding(0, 20, [(0, a), (at, b)])) == expected
}

test "a miss can't be canceled" {
  expect starts(jab_and_cancels(), far, 0, holding(0, 20, [(0, a), (each(1..9), b)])) == "jab@0"
}

test "priority decides among the gestures of a freeze, in whatever order they came" {
  inputs = holding(0, 20, [(0, a), (each(3..=7), b), (each(3..=7), c)])
  expect starts(jab_and_cancels(), near, each(0, 9), inputs) == "jab@0 high@7"
}

test "a move that can't start doesn't hide one that can" {
  inputs = holding(0, 20, [(0, a), (each(3..=7), b), (each(3..=7), d)])
  expect starts(jab_and_cancels(), near, 0, inputs) == "jab@0 low@7"
}

test "a gesture can begin before a freeze and end in it" {
  var move_list = jab_and_cancels()
  move_list[2].gesture = [
    Step { directions: any_of([:down]) },
    Step { directions: any_of([:forward]), buttons: b, within: 3 },
  ]

  at = each(4, 5)
  inputs = holding(0, 20, [(0, a), (1, down), (at, right | b)])
  expect starts(move_list, near, 0, inputs) == if at == 4 { "jab@0 high@7" } else { "jab@0 low@7" }
}

test "a second strike reaches a stunned fighter whose boxes are far forward" {
  front = each(i16(0), 101, 32767)
  var set = move_set([move("one-two", a, [strike(0, 1), strike(1, 1)], 1)])
  set.standing[0].front = front
  var bout = Bout(MoveTable(set), MoveTable(set), Stage { distance: u16(front) + 39 })
  _ = bout.play(holding(0, 20, [(0, a)]), holding(0, 20))
  expect bout.frame.right.damage == 20
}

test "a stun pushes by the whole of its push on each frame" {
  push = each(u8(1), 127, 128, 255)
  var shove = jab()
  shove.strikes[0].effect.push = push
  moves = MoveTable(move_set([shove]))
  var bout = Bout(moves, moves, Stage { ..near, right_room: 5000 })
  _ = bout.play(holding(0, 20, [(0, a)]), holding(0, 20))
  expect bout.frame.right.room == 5000 - 9 * Int(push)
}

test "boxes are given where they are on the stage" {
  moves = MoveTable(move_set([jab()]))
  var bout = Bout(moves, moves, Stage { distance: 20, left_room: 100 })
  _ = bout.play([down, down], [a, 0])
  expect bout.hit_boxes(:right) == []

  _ = bout.step(down, 0)
  expect bout.hurt_boxes(:left) == [Area { left: 70, right: 100, bottom: 0, top: 60 }]
  expect bout.hurt_boxes(:right) == [Area { left: 120, right: 150, bottom: 0, top: 100 }]
  expect bout.hit_boxes(:right) == [Area { left: 80, right: 120, bottom: 40, top: 50 }]
  expect bout.hit_boxes(:left) == []
}
