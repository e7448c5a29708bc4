import ./joystick { a, b, c, down, left, right }
import ./moves { Move, Step, any_of }
import ./packed
import ./tests/fixtures { move, move_set, strike }

const far = Stage { distance: 200 }

fn jab() -> Move { move("jab", a, [strike(2, 3)], 4) }

fn ranked(name: Str, button: Input, priority: u8) -> Move {
  Move { ..move(name, button, [], 3), priority }
}

// Plays 40 frames against a fighter who does nothing, and lists the moves that began.
fn starts(take move_list: List<Move>, stage: Stage, buffer: u8, inputs: [Input]) -> Text {
  moves = MoveTable(move_set(move_list, buffer))
  var bout = Bout(moves, moves, stage), found = List<Text>()
  for at in 0..40 {
    frame = bout.step(if at < inputs.size { inputs[at] } else { 0 }, 0)
    if frame.left.action is :performing(progress) and progress.frame == 0 and not frame.is_frozen {
      found.push("{moves.set.moves[progress.move].name}@{at}")
    }
  }

  found.join(" ")
}

test "a bout is played from packed tables and two histories" {
  moves = MoveTable.load(packed.pack(move_set([jab()])))
  var bout = Bout(moves, moves, Stage { distance: 45 })
  frames = bout.play([right, a, 0, 0], [left, 0, 0, 0])
  expect frames.map(frame => frame.distance) == [37, 37, 37, 37]
  expect frames[3].left.landed == Impact { move: 0, strike: 0, kind: :hit }
  expect bout.frame == frames[3]
  expect moves.find("jab") == 0 and moves.find("kick") is none
}

test "histories of different lengths are refused" {
  moves = MoveTable(move_set([]))
  var bout = Bout(moves, moves, far)
  expect bout.play([right], []) fails UnevenHistories { left: 1, right: 0 }
  expect bout.frame == Frame(far)
}

test "forward is toward the other fighter" {
  gesture = [
    Step { directions: any_of([:down]) },
    Step { directions: any_of([:forward]), buttons: a },
  ]
  moves = MoveTable(move_set([Move { ..jab(), gesture }]))
  var bout = Bout(moves, moves, far)
  toward = each(left, right)
  last = bout.play([down, toward | a], [down, toward | a])[1]
  expect (last.left.action is :performing(_)) == (toward == right)
  expect (last.right.action is :performing(_)) == (toward == left)
}

test "the highest priority wins, and a tie goes to the earlier move" {
  move_list = [
    ranked("low", a, 1),
    ranked("high", b, 255),
    ranked("tied", c, 255),
    ranked("zero", a, 0),
  ]
  expect starts(move_list, far, 9, [a]) == "low@0"
  expect starts(move_list, far, 9, [a | b]) == "high@0"
  expect starts(move_list, far, 9, [a | b | c]) == "high@0"
  expect starts(move_list, far, 9, [a | c]) == "tied@0"
}

test "a gesture waits for the length of the buffer" {
  expect starts([jab()], far, 2, [a, 0, 0, 0, 0, 0, 0, a]) == "jab@0 jab@9"
  expect starts([jab()], far, 2, [a, 0, 0, 0, 0, 0, a]) == "jab@0"
  expect starts([jab()], far, 0, [a, 0, 0, 0, 0, 0, 0, 0, a]) == "jab@0"
}

test "priority also decides between gestures that are waiting" {
  move_list = [jab(), ranked("low", b, 1), ranked("high", c, 2)]
  expect starts(move_list, far, 20, [a, b, c]) == "jab@0 high@9"
  expect starts(move_list, far, 20, [a, c, b]) == "jab@0 high@9"
}

test "a copy of a bout carries on by itself" {
  moves = MoveTable(move_set([jab()], buffer: 20))
  var bout = Bout(moves, moves, far)
  _ = bout.play([a, 0, a], [0, 0, 0])
  var snapshot = copy bout
  rest = List.filled(12, u8(0))
  expect bout.play(rest, rest) == snapshot.play(rest, rest)
}
