// Laws that span several frames or two bouts. This file is only here for its proofs.

import ./joystick { Input, mirror }
import ./sparring { Bout, MoveTable, Stage }

// Swapping the players and mirroring their inputs mirrors every frame of the bout.
pub fn swapped_bout_is_mirrored(
  one: MoveTable,
  two: MoveTable,
  stage: Stage,
  inputs: [(Input, Input)],
) -> Bool {
  claim result

  swapped_stage = Stage { ..stage, left_room: stage.right_room, right_room: stage.left_room }
  var bout = Bout(one, two, stage), swapped = Bout(two, one, swapped_stage)
  for (left, right) in inputs {
    invariant swapped.is_mirror_of(bout)

    if swapped.step(mirror(right), mirror(left)) != bout.step(left, right).mirrored() {
      return false
    }
  }

  true
}
