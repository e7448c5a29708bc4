// The rules that must always hold, tried on random bouts.

import random
import ../joystick { mirror }
import ../sparring { Bout, Frame, MoveTable, Stage }
import ./random_bouts

// Returns a bout's frames, and those of the same bout with its players swapped.
fn both_ways(seed: Int) -> (List<Frame>, List<Frame>) {
  var rng = random.new(seed)
  (one, two) =
    (MoveTable(random_bouts.move_set(edit rng)), MoveTable(random_bouts.move_set(edit rng)))
  (ones, twos) = (random_bouts.history(edit rng, 500), random_bouts.history(edit rng, 500))
  stage = random_bouts.stage(edit rng)
  swapped = Stage { ..stage, left_room: stage.right_room, right_room: stage.left_room }
  var bout = Bout(one, two, stage), other = Bout(two, one, swapped)
  (bout.play(ones, twos), other.play(twos.map(mirror), ones.map(mirror)))
}

test "swapping the players and mirroring their inputs mirrors the bout" (seed: u32) {
  (frames, swapped) = both_ways(seed)
  for at, frame in frames {
    expect swapped[at] == frame.mirrored()
    expect swapped[at].x(:right) == frame.width() - frame.x(:left)
  }
}

test "no strike connects twice in one performance of a move" (seed: u32) {
  var landed = Set<u8>()
  for frame in both_ways(seed).0 {
    if frame.left.action is :performing(progress) {
      if progress.frame == 0 and not frame.is_frozen { landed.clear() }
      if frame.left.landed is some(impact) { expect landed.add(impact.strike) }
    }
  }
}

// The tests of random bouts would show little if nothing much happened in them.
test "random bouts have trades, blocks, cancels after a freeze and fighters against a wall" {
  var trades = 0, blocks = 0, cancels = 0, cornered = 0
  for seed in 0..50 {
    frames = both_ways(seed).0
    for at in 1..frames.size {
      (before, frame) = (frames[at - 1], frames[at])
      trades += Int(frame.left.landed is not none and frame.right.landed is not none)
      blocks += Int(frame.left.landed?.kind == :blocked)
      cornered += Int(frame.left.room == 0 and frame.distance == 0)
      is_new = frame.left.action is :performing(progress) and progress.frame == 0
      cancels += Int(
        is_new and before.is_frozen and not frame.is_frozen and before.left.action is :performing(_)
      )
    }
  }

  expect [trades, blocks, cancels, cornered].all(count => count >= 10)
}
