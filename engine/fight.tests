import ../joystick { a }
import ../moves { Move }
import ../tests/fixtures { move, move_set, pose, strike }
import ./frame { Stage }

const idle = Intent {}
const attack = Intent { move: 0 }
const guard = Intent { direction: :back }

fn jab() -> Move { move("jab", a, [strike(2, 3)], 4) }

// Each fighter has one move, and keeps to its last intent once its list runs out.
fn run(
  left: Move,
  right: Move,
  stage: Stage,
  lefts: [Intent],
  rights: [Intent],
  count: Int,
) -> List<Frame> {
  (left_table, right_table) = (MoveTable(move_set([left])), MoveTable(move_set([right])))
  var frame = Frame(stage), frames = List<Frame>()
  for at in 0..count {
    (left_intent, right_intent) = (lefts[min(at, lefts.size - 1)], rights[min(at, rights.size - 1)])
    frame = next_frame(frame, left_table, right_table, left_intent, right_intent)
    frames.push(frame)
  }

  frames
}

fn letter(action: Action) -> Str {
  match action {
    :ready(_) => "."
    :guarding(_) => "g"
    :performing(progress) => progress.phase.name[..1]
  }
}

fn left_story(frames: [Frame]) -> Text { frames.map(frame => letter(frame.left.action)).join("") }

const far = Stage { distance: 200 }

test "a move goes through windup, contact and recovery" {
  expect left_story(run(jab(), jab(), far, [attack, idle], [idle], 11)) == "wwcccrrrr.."
  flurry = move("flurry", a, [strike(0, 1), strike(2, 2)], 1)
  expect left_story(run(flurry, jab(), far, [attack, guard], [idle], 8)) == "cwwccrgg"
}

test "the next move can start on the frame after the recovery, and no sooner" {
  expect left_story(run(jab(), jab(), far, [attack], [idle], 12)) == "wwcccrrrrwwc"
}

test "fighters walk only while they stand" {
  walks = [:forward, :up_forward, :down_forward, :back, :down_back, Direction.up]
  frames = run(jab(), jab(), far, walks.map(direction => Intent { direction }), [idle], 6)
  expect frames.map(frame => frame.distance) == [196, 192, 192, 195, 195, 195]
}

test "a guard stands its ground until the attack is recovering" {
  frames = run(jab(), jab(), far, [attack, idle], [guard], 7)
  expect frames.map(frame => frame.distance) == [200, 200, 200, 200, 200, 203, 206]
}

test "a dash pushes the other fighter to the wall, and never passes it" {
  dash = Move { ..jab(), strikes: [], recovery: [pose(5, travel: 11)] }
  stage = Stage { distance: 12, left_room: 0, right_room: 12 }
  frames = run(dash, jab(), stage, [attack], [idle], 5)
  expect frames.map(frame => (frame.x(:left), frame.x(:right)))
    == [(11, 12), (17, 17), (22, 23), (24, 24), (24, 24)]
}

test "a wall stops a retreat" {
  frames = run(jab(), jab(), Stage { distance: 5, left_room: 4 }, [guard], [idle], 3)
  expect frames.map(frame => frame.left.room) == [1, 0, 0]
}
