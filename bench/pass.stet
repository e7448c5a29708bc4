// What the balance pass and the combo pass share, so that their times are for the same team.

import random { Rng }
import ../joystick { Input }
import ../moves { MoveSet }
import ./team

pub const distances: List<u16> = [0, 20, 40, 60, 80, 100, 120, 140, 160, 180]

pub const recorded_frames = 200_000

// A fighter, and a long recording of someone who plays it from each side of the stage.
pub data Member { set: MoveSet, on_left: List<Input>, on_right: List<Input> }

pub const seed = 1

// Draws the team's four members. Each fighter comes after the recordings of the one before, so a
// change to those changes the fighters too, and both passes' digests.
pub fn members(edit rng: Rng) -> List<Member> {
  ["Aiko", "Bruno", "Chen", "Dara"].map(name => {
    set = team.fighter(edit rng, name)
    on_left = team.recording(edit rng, set, recorded_frames)
    on_right = team.recording(edit rng, set, recorded_frames).map(joystick.mirror)
    Member { set, on_left, on_right }
  })
}

// A hash of a pass's answers, so that two builds can be compared.
pub data Digest { hash: u64 = 0 }

pub fn Digest.add(edit self, number: Int) { @hash = (@hash ^ u64(number)) *% 0x100_0000_01b3 }

pub fn Digest.print(self) { Console.print("digest {@hash.hex(16)}") }
