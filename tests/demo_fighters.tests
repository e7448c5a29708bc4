// The demo's fighters, with the small changes that a designer might make to them.

import ../chart
import ../demo/roster { boxer, karateka }
import ../joystick { Input, a, down, right }
import ../lab
import ../moves { MoveSet }
import ../sparring { Bout, MoveTable, Stage }

// Returns the cells of an attack's row, from "on hit" to "interrupted by".
fn row(attacker: MoveSet, attack: Str, defender: MoveSet, distance: u16) -> List<Text> {
  (one, two) = (MoveTable(attacker), MoveTable(defender))
  index = one.find(attack) else panic("it's one of the attacker's moves")
  line = copy chart.text(one, two, lab.survey(one, two, [distance])).lines()[Int(index) + 1]
  line.split_text("  ").filter(cell => not cell.is_empty()).map(cell => copy cell.trim())[2..]
}

// Returns a history that holds one input, apart from the frames that are given another.
fn holding(held: Input, frames: Size, others: [(Int, Input)]) -> List<Input> {
  var inputs = List.filled(frames, held)
  for (at, input) in others { inputs[at] = input }
  inputs
}

// Its jab passes over a crouching Boxer.
fn high_jabber() -> MoveSet {
  var set = karateka()
  edit contact = set.moves[0].strikes[0].contact[0]
  (contact.hit[0].bottom, contact.hit[0].top) = (130, 155)
  contact.pose.hurt[1] = contact.hit[0]
  set
}

test "a high jab that a low guard ducks and punishes isn't safe" {
  var bout = Bout(MoveTable(high_jabber()), MoveTable(boxer()), Stage { distance: 30 })
  frames = bout.play(holding(0, 9, [(0, a)]), holding(right | down, 9, [(6, right | down | a)]))
  expect frames[8].right.landed?.kind == :counter_hit

  expect row(high_jabber(), "jab", boxer(), 30)
    == ["+5", "+2, misses crouching", "no", "jab 5-9, one-two 5-6", "jab 0"]
  expect row(high_jabber(), "jab", boxer(), 80) == ["misses", "misses", "yes", "-", "-"]
}
