// Plays a short bout between the sample fighters, and then charts their moves and their combos
// against each other.

import ../chart
import ../combos
import ../joystick { Input, a, down, right }
import ../lab
import ../packed
import ../sparring { Bout, Fighter, Frame, MoveTable, Stage }
import ./roster

fn main() {
  // A game would ship these bytes as files.
  karateka = MoveTable.load(packed.pack(roster.karateka()))
  boxer = MoveTable.load(packed.pack(roster.boxer()))

  // The karateka jabs, and enters a quarter circle and A during the freeze. That matches both the
  // jab and the palm. The boxer holds right, which is back, and jabs as soon as it can.
  left_stick = held([(a, 1), (0, 4), (down, 2), (down | right, 2), (right | a, 1), (0, 60)])
  right_stick = held([(right, 45), (a, 1), (0, 24)])

  var bout = Bout(karateka, boxer, Stage { distance: 40 })
  print_bout(karateka, boxer, bout.play(left_stick, right_stick))

  for (attacker, defender) in [(karateka, boxer), (boxer, karateka)] {
    Console.print("\n{attacker.set.name} attacks, and {defender.set.name} answers")
    trials = lab.survey(attacker, defender, [30, 80])
    Console.print(chart.text(attacker, defender, trials).trim_end())
  }

  for (attacker, defender) in [(karateka, boxer), (boxer, karateka)] {
    for (place, right_room) in [("in the open", u16.max_value()), ("cornered", 0)] {
      Console.print("\n{attacker.set.name} attacks, and {defender.set.name} is {place}")
      found = combos.survey(attacker, defender, [30, 80], limit: 8, right_room: right_room)
      Console.print(chart.combos_text(attacker, defender, found).trim_end())
    }
  }
}

// Makes a history from inputs and how many frames each is held.
fn held(spans: [(Input, Size)]) -> List<Input> {
  spans.flat_map(((input, frames)) => List.filled(frames, input))
}

// Prints the frames on which something changes.
fn print_bout(left_moves: MoveTable, right_moves: MoveTable, frames: [Frame]) {
  Console.print("frame  distance  {left_moves.set.name.pad_end(34)}{right_moves.set.name}")
  var previous = ""
  for at, frame in frames {
    line = describe(left_moves, frame.left).pad_end(34) + describe(right_moves, frame.right)
    now = if frame.is_frozen { "(freeze)" } else { line }
    if now != previous {
      Console.print("{"{at}".pad_start(5)}  {"{frame.distance}".pad_start(8)}  {now}")
    }

    previous = now
  }
}

fn describe(moves: MoveTable, fighter: Fighter) -> Text {
  doing: Text = match fighter.action {
    :ready(stance) => stance.name
    :guarding(_) => "guarding"
    :performing(progress) => "{moves.set.moves[progress.move].name}, {progress.phase.name}"
    :stunned(stun) => if stun.is_blocking { "block stun" } else { "hit stun" }
  }

  if fighter.landed is some(impact) { "{doing}: {impact.kind.name}" } else { doing }
}
