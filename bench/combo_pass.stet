// Times the combos of the balance pass's 16 pairings, at its 10 distances. The arguments are the
// limit, the room behind the attacker and the defender, and how many dashes to give each fighter.
// Without them, it's a limit of 8 in the open, with no dashes. It prints a digest of the answers.

import random
import ../chart
import ../combos
import ../moves { Move, MoveSet, Pose, Step, any_of }
import ../sparring { MoveTable }
import ./pass { Digest, distances }

fn main() {
  numbers = Env.args().map(argument => argument.to_int() else panic("each argument is a number"))
  limit = numbers.get(0) else 8
  (left_room, right_room) = (u16(numbers.get(1) else 65535), u16(numbers.get(2) else 65535))
  dashes = numbers.get(3) else 0

  var rng = random.new(pass.seed)
  tables = pass.members(edit rng).map(member => {
    var set = copy member.set
    for index in 0..dashes { set.moves.push(dash(set, index)) }
    MoveTable(set)
  })

  var digest = Digest {}
  for attacker in tables {
    for defender in tables {
      start = Clock.monotonic()
      found = combos.survey(attacker, defender, distances, limit, left_room, right_room)
      text = chart.combos_text(attacker, defender, found)
      time = Clock.monotonic() - start
      Log.line("{attacker.set.name} attacks {defender.set.name}: {time.ms()} ms")
      for byte in text.bytes { digest.add(byte) }
    }
  }

  digest.print()
}

// They go forward and back by turns, and any cancel reaches them.
fn dash(set: MoveSet, index: Int) -> Move {
  is_forward = index % 2 == 0
  tap = Step {
    directions: any_of([if is_forward { :forward } else { :back }]),
    hold: u8(1 + index / 2),
  }

  Move {
    name: "dash {index}",
    gesture: [tap, Step { directions: any_of([:neutral]) }, tap],
    groups: u8.max_value(),
    recovery: [
      Pose { frames: u8(8 + index), travel: if is_forward { 6 } else { -5 }, hurt: set.standing },
    ],
  }
}
