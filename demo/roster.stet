// Two sample fighters. Lengths are in centimeters, and there are 60 frames in a second.

import ../joystick { Direction, a, b, c }
import ../moves { Buttons, ContactPose, Effect, Move, MoveSet, Pose, Rect, Step, Strike, any_of }

const standing = Rect { back: -40, front: 0, bottom: 0, top: 170 }
const crouching = Rect { back: -45, front: 0, bottom: 0, top: 110 }

// The group of moves that a light strike can be canceled into.
const special: u8 = 1

const light = Effect { damage: 30, freeze: 8, hit_stun: 13, block_stun: 10, push: 1 }
const heavy = Effect { damage: 90, freeze: 12, hit_stun: 22, block_stun: 14, push: 1 }

pub fn karateka() -> MoveSet {
  ducking = toward([:down, :down_back, :down_forward], b)
  quarter_circle = [toward([:down]), toward([:down_forward]), toward([:forward], a)]
  zigzag = [toward([:forward]), toward([:down]), toward([:down_forward], a)]

  sweep = strike(7, 2, limb(85, 0), Effect { ..heavy, height: :low })
  palm = strike(8, 3, limb(75, 95), heavy, travel: 3)

  // It can't be hit as it winds up, and pays for that with a long recovery.
  var uppercut = strike(4, 6, Rect { back: 0, front: 45, bottom: 70, top: 220 }, heavy)
  uppercut.windup[0].hurt = []

  fighter("Karateka", [
    Move {
      ..attack("jab", [press(a)], [strike(3, 2, limb(60, 100), light)], 7),
      cancels_into: special,
    },
    attack("kick", [press(b)], [strike(9, 3, limb(95, 90), heavy)], 15),
    Move { ..attack("sweep", [ducking], [sweep], 26), priority: 1 },
    Move { ..attack("palm", quarter_circle, [palm], 18), priority: 2, groups: special },
    Move { ..attack("rising fist", zigzag, [uppercut], 30), priority: 3, groups: special },
  ])
}

pub fn boxer() -> MoveSet {
  charge = [
    Step { directions: any_of([:back, :down_back, :up_back]), hold: 40 },
    toward([:forward], a),
  ]

  fist = limb(65, 100)
  one_two = [strike(5, 2, fist, light), strike(6, 2, fist, heavy, travel: 2)]
  hammer = strike(18, 3, limb(55, 100), Effect { ..heavy, height: :overhead }, travel: 1)
  rush = strike(10, 4, fist, heavy, travel: 8)

  fighter("Boxer", [
    Move { ..attack("jab", [press(a)], [strike(2, 2, fist, light)], 8), cancels_into: special },
    attack("one-two", [press(b)], one_two, 17),
    attack("hammer", [press(c)], [hammer], 10),
    Move { ..attack("rush", charge, [rush], 20), priority: 1, groups: special },
  ])
}

fn fighter(name: Str, take moves: List<Move>) -> MoveSet {
  MoveSet {
    name,
    walk_forward: 4,
    walk_back: 3,
    buffer: 3,
    standing: [standing],
    crouching: [crouching],
    moves,
  }
}

fn attack(name: Str, gesture: [Step], strikes: [Strike], recovery: u8) -> Move {
  Move { name, gesture, strikes, recovery: [Pose { frames: recovery, hurt: [standing] }] }
}

// The limb that strikes can be hit too.
fn strike(windup: u8, contact: u8, limb: Rect, effect: Effect, travel: i8 = 0) -> Strike {
  Strike {
    windup: [Pose { frames: windup, travel, hurt: [standing] }],
    contact: [ContactPose { pose: Pose { frames: contact, hurt: [standing, limb] }, hit: [limb] }],
    effect,
  }
}

fn limb(reach: i16, height: i16) -> Rect {
  Rect { back: 0, front: reach, bottom: height, top: height + 25 }
}

fn press(buttons: Buttons) -> Step { Step { buttons } }

fn toward(directions: [Direction], buttons: Buttons = 0) -> Step {
  Step { directions: any_of(directions), buttons }
}
