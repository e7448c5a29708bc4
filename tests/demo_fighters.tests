// The demo's fighters, with the small changes that a designer might make to them.

import ../demo/roster { boxer, karateka }
import ../joystick { d }
import ../moves { Buttons, Move, MoveSet, Pose, Step }

// One of its moves passes over a crouching Boxer.
pub fn karateka_with_high(name: Str) -> MoveSet {
  var set = karateka()
  edit move = set.moves.first_where(other => other.name == name) else panic("it has that move")
  edit contact = move.strikes[0].contact[0]
  (contact.hit[0].bottom, contact.hit[0].top) = (130, 155)
  contact.pose.hurt[1] = contact.hit[0]
  set
}

// Its sixth move is a dash, which its jab cancels into.
pub fn dasher() -> MoveSet {
  var set = karateka()
  set.moves.push(Move {
    name: "dash",
    gesture: [Step { buttons: d }],
    groups: set.moves[0].cancels_into,
    recovery: [Pose { frames: 4, travel: 4, hurt: set.standing }],
  })

  set
}

// Its rush ends with A, and no longer outranks its jab.
pub fn boxer_with_low_rush() -> MoveSet {
  var set = boxer()
  set.moves[3].priority = 0
  set
}

// Its rush is one press of these buttons.
pub fn boxer_with_rush_on(buttons: Buttons, priority: u8 = 0) -> MoveSet {
  var set = boxer()
  (set.moves[3].gesture, set.moves[3].priority) = ([Step { buttons }], priority)
  set
}

// Its fifth move is a faster jab on the same button, which the jab cancels into.
pub fn boxer_with_follow_up() -> MoveSet {
  var set = boxer()
  jab = set.moves[0]
  var follow_up = Move { ..jab, name: "follow-up", groups: jab.cancels_into, cancels_into: 0 }
  follow_up.strikes[0].windup[0].frames = 1
  set.moves.push(follow_up)
  set
}
