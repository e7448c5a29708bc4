// How the lab's defender guards, done with a joystick in a real bout.

import ../joystick { Input, down, right }
import ../sparring { Bout, Stance }

// Returns the first of these sticks that avoids a hit, or else the first of all.
pub fn best_defense(bout: Bout, attack: Input, sticks: [Input]) -> Input {
  for stick in sticks {
    var attempt = copy bout
    if attempt.step(attack, stick).left.landed?.kind != :hit { return stick }
  }

  sticks[0]
}

// Returns the sticks of a defender on the right, in the order that it prefers.
pub fn guards(guard: Stance) -> List<Input> {
  if guard == :standing { [0, right, right | down] } else { [right | down, right] }
}
