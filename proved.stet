// Laws that span several frames or two bouts. This file is only here for its proofs.

import ./engine/fight { Intent }
import ./joystick { Input, mirror }
import ./sparring { Bout, Frame, MoveTable, Stage }

// Swapping the players and mirroring their inputs mirrors every frame of the bout.
pub fn swapped_bout_is_mirrored(
  one: MoveTable,
  two: MoveTable,
  stage: Stage,
  inputs: [(Input, Input)],
) -> Bool {
  claim result

  swapped_stage = Stage { ..stage, left_room: stage.right_room, right_room: stage.left_room }
  var bout = Bout(one, two, stage), swapped = Bout(two, one, swapped_stage)
  for (left, right) in inputs {
    invariant identical(swapped.plain(), bout.plain().swapped())

    proof bout.plain().mirrors(left, right)
    if swapped.step(mirror(right), mirror(left)) != bout.step(left, right).mirrored() {
      return false
    }
  }

  true
}

// The same for whole histories.
pub fn swapped_histories_are_mirrored(
  one: MoveTable,
  two: MoveTable,
  stage: Stage,
  inputs: [(Input, Input)],
) -> Bool {
  claim succeeds and result

  swapped_stage = Stage { ..stage, left_room: stage.right_room, right_room: stage.left_room }
  var bout = Bout(one, two, stage), swapped = Bout(two, one, swapped_stage)
  (lefts, rights) = (inputs.map(pair => pair.0), inputs.map(pair => pair.1))
  (new_lefts, new_rights) = (rights.map(input => mirror(input)), lefts.map(input => mirror(input)))
  prove every frames in 0..=inputs.size {
    identical(
      swapped.plain().after(new_lefts, new_rights, frames),
      bout.plain().after(lefts, rights, frames).swapped(),
    )
  } by {
    if frames > 0 {
      bout.plain().after(lefts, rights, frames - 1).mirrors(lefts[frames - 1], rights[frames - 1])
    }
  }

  swapped.play(new_lefts, new_rights) == bout.play(lefts, rights).map(frame => frame.mirrored())
}

// Plays on from any frame until the left fighter starts another move, and returns the strikes that
// it landed. None of them is there twice. By the law above, the same goes for the right fighter.
pub fn strikes_landed(
  start: Frame,
  one: MoveTable,
  two: MoveTable,
  intents: [(Intent, Intent)],
) -> List<u8> {
  proved require fight.is_possible(start, one, two)
  proved require every pair in intents { pair.0.is_for(one) and pair.1.is_for(two) }
  claim every i in 0..result.size {
    every j in 0..i { result[j] < result[i] }
  }

  var frame = start, landed = List<u8>()
  for at, (left, right) in intents {
    invariant fight.is_possible(frame, one, two)
    invariant if frame.left.action is :performing(progress) {
      every strike in landed { strike < progress.spent }
    }

    is_new_move = frame.freeze_left == 0
      and left.move is some(move)
      and fight.can_start(one, frame.left.action, one.set.moves[move])
    if is_new_move and at > 0 { break }
    frame = fight.next_frame(frame, one, two, left, right)
    if frame.left.landed is some(impact) { landed.push(impact.strike) }
  }

  landed
}
