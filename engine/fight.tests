import ../joystick { a }
import ../moves { Effect, Height, Move, Pose, Rect, Strike }
import ../tests/fixtures { jab, move, move_set, pose, strike }
import ./frame { Impact, Stage }

const idle = Intent {}
const attack = Intent { move: 0 }
const guard = Intent { direction: :back }

// Each fighter has one move, and keeps to its last intent once its list runs out.
fn run(
  left: Move,
  right: Move,
  stage: Stage,
  lefts: [Intent],
  rights: [Intent],
  count: Int,
) -> List<Frame> {
  (left_table, right_table) = (MoveTable(move_set([left])), MoveTable(move_set([right])))
  var frame = Frame(stage), frames = List<Frame>()
  for at in 0..count {
    (left_intent, right_intent) = (lefts[min(at, lefts.size - 1)], rights[min(at, rights.size - 1)])
    frame = next_frame(frame, left_table, right_table, left_intent, right_intent)
    frames.push(frame)
  }

  frames
}

fn letter(action: Action) -> Str {
  match action {
    :ready(_) => "."
    :guarding(_) => "g"
    :performing(progress) => progress.phase.name[..1]
    :stunned(stun) => if stun.is_blocking { "B" } else { "H" }
  }
}

fn left_story(frames: [Frame]) -> Text { frames.map(frame => letter(frame.left.action)).join("") }

fn right_story(frames: [Frame]) -> Text { left_story(frames.map(frame => frame.mirrored())) }

const far = Stage { distance: 200 }
const near = Stage { distance: 20 }

test "a move goes through windup, contact and recovery" {
  expect left_story(run(jab(), jab(), far, [attack, idle], [idle], 11)) == "wwcccrrrr.."
  flurry = move("flurry", a, [strike(0, 1), strike(2, 2)], 1)
  expect left_story(run(flurry, jab(), far, [attack, guard], [idle], 8)) == "cwwccrgg"
}

test "the next move can start on the frame after the recovery, and no sooner" {
  expect left_story(run(jab(), jab(), far, [attack], [idle], 12)) == "wwcccrrrrwwc"
}

test "fighters walk only while they stand" {
  walks = [:forward, :up_forward, :down_forward, :back, :down_back, Direction.up]
  frames = run(jab(), jab(), far, walks.map(direction => Intent { direction }), [idle], 6)
  expect frames.map(frame => frame.distance) == [196, 192, 192, 195, 195, 195]
}

test "a guard stands its ground until the attack is recovering" {
  frames = run(jab(), jab(), far, [attack, idle], [guard], 7)
  expect frames.map(frame => frame.distance) == [200, 200, 200, 200, 200, 203, 206]
}

test "a dash pushes the other fighter to the wall, and never passes it" {
  dash = Move { ..jab(), strikes: [], recovery: [pose(5, travel: 11)] }
  stage = Stage { distance: 12, left_room: 0, right_room: 12 }
  frames = run(dash, jab(), stage, [attack], [idle], 5)
  expect frames.map(frame => (frame.x(:left), frame.x(:right)))
    == [(11, 12), (17, 17), (22, 23), (24, 24), (24, 24)]
}

test "a wall stops a retreat" {
  frames = run(jab(), jab(), Stage { distance: 5, left_room: 4 }, [guard], [idle], 3)
  expect frames.map(frame => frame.left.room) == [1, 0, 0]
}

fn with_effect(take attack_move: Move, effect: Effect) -> Move {
  for edit each_strike in attack_move.strikes { each_strike.effect = effect }
  attack_move
}

const jab_effect = Effect { damage: 10, freeze: 4, hit_stun: 9, block_stun: 6 }

fn impacts(frames: [Frame]) -> List<Impact> { frames.filter_map(frame => frame.left.landed) }

test "a hit freezes both fighters, and then stuns the one who was hit" {
  frames = run(jab(), jab(), near, [attack, idle], [idle], 18)
  expect left_story(frames) == "wwcccccccrrrr....."
  expect right_story(frames) == "..HHHHHHHHHHHHHH.."
  expect frames.map(frame => if frame.is_frozen { "*" } else { " " }).join("")
    == "   ****           "
  expect frames[17].right.damage == 10
}

test "a block does no damage, and its stun pushes the fighter back" {
  shove = with_effect(jab(), Effect { ..jab_effect, push: 5 })
  frames = run(shove, jab(), near, [attack, idle], [guard, guard, guard, idle], 15)
  expect right_story(frames) == "ggBBBBBBBBBBB.."
  expect frames[6].distance == 20 and frames[14].distance == 50 and frames[14].right.damage == 0
}

test "boxes that only share an edge don't touch" {
  expect impacts(run(jab(), jab(), Stage { distance: 39 }, [attack, idle], [idle], 9)).size == 1
  expect impacts(run(jab(), jab(), Stage { distance: 40 }, [attack, idle], [idle], 9)).size == 0

  var high = jab()
  bottom = each(i16(59), 60)
  high.strikes[0].contact[0].hit = [Rect { back: 0, front: 40, bottom, top: 90 }]
  frames = run(high, jab(), near, [attack, idle], [Intent { direction: :down }], 9)
  expect impacts(frames).size == Int(bottom == 59)
}

test "each height needs its own guard" {
  (height, direction) = (each(Height.all), each(Direction.back, :down_back, :down))
  blow = with_effect(jab(), Effect { ..jab_effect, height })
  frames = run(blow, jab(), near, [attack, idle], [Intent { direction }], 3)
  is_blocked = (height, direction) is (:mid | :overhead, :back) | (:mid | :low, :down_back)
  expect impacts(frames).map(impact => impact.kind) == [if is_blocked { :blocked } else { :hit }]
}

test "each strike connects once, however many boxes and poses it has" {
  var long = strike(1, 5)
  long.contact[0].hit.extend([fixtures.body, Rect { back: 0, front: 90, bottom: 0, top: 90 }])
  long.contact.push(long.contact[0])
  frames = run(move("two", a, [long, long], 1), jab(), near, [attack, idle], [idle], 40)
  expect impacts(frames).map(impact => impact.strike) == [0, 1]
  expect frames[39].right.damage == 20
}

test "strikes on the same frame both count, and the longer freeze wins" {
  heavy = with_effect(jab(), Effect { damage: 25, freeze: 7, hit_stun: 2, block_stun: 0 })
  frames = run(jab(), heavy, near, [attack, idle], [attack, idle], 20)
  trade = Impact { move: 0, strike: 0, kind: :counter_hit }
  expect frames[2].left.landed == trade and frames[2].right.landed == trade
  expect frames[19].left.damage == 25 and frames[19].right.damage == 10
  expect left_story(frames) == "wwHHHHHHHHHH........"
  expect right_story(frames) == "wwHHHHHHHHHHHHHHHHH."
}

test "a strike that's one frame sooner stops the other" {
  frames = run(jab(), jab(), near, [attack, idle], [idle, attack, idle], 20)
  expect frames[19].left.damage == 0 and frames[19].right.damage == 10
}

test "damage stops at the largest Int" {
  moves = MoveTable(move_set([move("instant", a, [strike(0, 1)], 1)]))
  var frame = Frame(near)
  frame.right.damage = Int.max_value() - 9
  expect next_frame(frame, moves, moves, attack, idle).right.damage == Int.max_value()
}

test "a pose with no boxes can't be hit" {
  dodge = Move { ..jab(), strikes: [], recovery: [Pose { frames: 4, hurt: [] }] }
  frames = run(jab(), dodge, near, [attack, idle], [attack, idle], 6)
  expect frames.find_where(frame => frame.left.landed is not none) == 4
}
