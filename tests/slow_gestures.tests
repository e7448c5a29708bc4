// Enters long gestures as slowly as they allow, in real bouts. They lie on both sides of each limit
// at which a bout changes from one matcher to the other.

import random
import ../joystick { Input, a, down, left, right, up }
import ../moves { Move, Step, any_of }
import ../sparring { Bout, MoveTable, Stage }
import ./fixtures { move, move_set }
import ./plain_gestures

const sticks: [Input; 4] = [left, down, right, up]
const directions: [joystick.Direction; 4] = [:back, :down, :forward, :up]

// Each step turns the stick a quarter, and has its own hold and time limit.
fn circling(timings: [(Int, Int)], buttons: Input) -> List<Step> {
  List.filled_by(timings.size, index => {
    Step {
      directions: any_of([directions[index % 4]]),
      buttons: if index == timings.size - 1 { buttons } else { 0 },
      hold: u8(timings[index].0),
      within: u8(timings[index].1),
    }
  })
}

// Makes each step `delay` frames after the last moment for it, with a neutral stick in between.
fn entered(gesture: [Step], idle: Size, delay: fn(Int) -> Int) -> List<Input> {
  var history = List.filled(idle, u8(0))
  for index, step in gesture {
    if index > 0 { history.grow_by(max(step.within - 1 + delay(index), 0), 0) }
    history.grow_by(step.hold, sticks[index % 4])
    history[history.size - 1] |= step.buttons
  }

  history
}

// Returns the frame on which a bout first starts the move.
fn first_start(gesture: [Step], history: [Input]) -> Int? {
  moves = MoveTable(move_set([Move { ..move("slow", a, [], 1), gesture }]))
  var bout = Bout(moves, moves, Stage { distance: 9000 })
  frames = bout.play(history, List.filled(history.size, u8(0)))
  frames.find_where(frame => frame.left.action is :performing(_))
}

test "a gesture of any length counts at its slowest, and not a frame later" {
  (frames, longest_wait) = (each(180..330), each(31, 62))
  var timings: List<(Int, Int)> = [(1, 1)]
  for done in 1..frames by longest_wait { timings.push((1, min(longest_wait, frames - done))) }

  gesture = circling(timings, a)
  expect first_start(gesture, entered(gesture, 0, _ => 0)) == frames - 1
  expect first_start(gesture, entered(gesture, 0, index => Int(index == 1))) is none
}

test "a slow gesture starts its move when a plain search finds it" (seed: u32) {
  var rng = random.new(seed)
  for _ in 0..10 {
    longest = [17, 33, 62, 66][rng.below(4)]
    timings = List.filled_by(rng.between(2, 14), _ => {
      hold = if rng.chance(0.3) { rng.between(1, longest) } else { 1 }
      (hold, rng.between(longest / 2, longest))
    })

    // Idling first moves the gesture across the end of a stretch of inputs.
    gesture = circling(timings, if rng.chance(0.8) { a } else { 0 })
    idle = if rng.chance(0.5) { 0 } else { rng.between(600, 1030) }
    history = entered(gesture, idle, _ => if rng.chance(0.8) { 0 } else { rng.between(-2, 1) })
    is_made = plain_gestures.ends_at(gesture, history, history.size - 1, right)
    expect first_start(gesture, history) == if is_made { history.size - 1 } else { none }
  }
}
