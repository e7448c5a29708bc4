// Makes up a team's fighters and recordings of people playing them, from a seed.

import random { Rng }
import ../joystick { Direction, Input }
import ../moves {
  ContactPose, Effect, Frames, Height, Move, MoveSet, Pose, Rect, Step, Strike, any_direction,
  any_of,
}

// The usual motions, as keypad numbers.
const motions: List<Text> = [
  "236", "214", "623", "421", "252", "656", "41236", "63214", "632146", "236236", "214214",
]

pub fn fighter(edit rng: Rng, name: Str, move_count: Size = 60) -> MoveSet {
  var moves = List<Move>()
  while moves.size < move_count {
    // The first moves take one button each, so that every press does something.
    is_normal = moves.size < 4
    button = joystick.a << (if is_normal { moves.size } else { rng.below(4) })
    steps = if is_normal { [Step { buttons: button }].list() } else { gesture(edit rng, button) }
    if moves.any(other => other.gesture == steps) { continue }
    moves.push(move(edit rng, "{name}'s move {moves.size}", steps))
  }

  MoveSet {
    name,
    walk_forward: u8(rng.between(3, 5)),
    walk_back: u8(rng.between(2, 3)),
    buffer: u8(rng.between(3, 6)),
    standing: body(edit rng, 170),
    crouching: body(edit rng, 110),
    moves,
  }
}

fn gesture(edit rng: Rng, buttons: Input) -> List<Step> {
  within = u8(rng.between(8, 14))
  var steps = List<Step>()
  match rng.below(10) {
    0..=1 => steps.push(Step { directions: any_of([Direction.all[rng.below(6)]]) })
    2 => steps = charge([:back, :down_back, :up_back], :forward, within)
    3 => steps = charge([:down, :down_back, :down_forward], :up, within)
    else => {
      for key in motions[rng.below(motions.size)].bytes {
        steps.push(Step { directions: any_of([Direction.all[key - '1']]), within })
      }
    }
  }

  // A few let the button come after the motion.
  if steps.size > 1 and rng.chance(0.2) { steps.push(Step { within: 6 }) }
  steps[steps.size - 1].buttons = buttons & joystick.buttons
  steps
}

fn charge(held: [Direction], release: Direction, within: Frames) -> List<Step> {
  [Step { directions: any_of(held), hold: 40 }, Step { directions: any_of([release]), within }]
}

fn move(edit rng: Rng, name: Str, gesture: [Step]) -> Move {
  is_special = gesture.size > 1
  strikes = if rng.chance(0.75) { 1 } else { rng.between(2, 3) }
  Move {
    name,
    gesture,
    priority: u8(2 * gesture.size + Int(gesture[0].directions != any_direction)),
    groups: if is_special { 2 } else { 1 },
    cancels_into: if is_special { 0 } else { 2 },
    strikes: List.filled_by(strikes, index => strike(edit rng, if index == 0 { 25 } else { 8 })),
    recovery: poses(edit rng, rng.between(7, 35), travel: 0),
  }
}

fn strike(edit rng: Rng, longest_windup: Int) -> Strike {
  (reach, height) = (rng.between(40, 120), rng.between(0, 140))
  travel = if rng.chance(0.4) { rng.between(1, 5) } else { 0 }
  Strike {
    windup: poses(edit rng, rng.between(3, longest_windup), travel),
    contact: poses(edit rng, rng.between(2, 5), travel: 0).map(pose => {
      front = reach - rng.below(10)
      limb = rect(0, front - 10, height, height + 20)
      ContactPose {
        pose: Pose { ..pose, hurt: pose.hurt[..3] + [limb] },
        hit: [rect(front / 2, front, height, height + 25), rect(0, front / 2, height, height + 30)],
      }
    }),
    effect: Effect {
      height: if rng.chance(0.6) { :mid } else { Height.all[rng.below(4)] },
      damage: u16(rng.between(20, 150)),
      freeze: u8(rng.between(8, 12)),
      hit_stun: u8(rng.between(12, 28)),
      block_stun: u8(rng.between(8, 18)),
      push: u8(rng.between(1, 3)),
    },
  }
}

// Shares a phase's frames among two to four poses.
fn poses(edit rng: Rng, frames: Int, travel: Int) -> List<Pose> {
  count = min(rng.between(2, 4), frames)
  List.filled_by(count, index => {
    Pose {
      frames: u8((frames + index) / count),
      travel: i8(if travel == 0 { 0 } else { travel + rng.between(-1, 1) }),
      hurt: body(edit rng, rng.between(120, 175)),
    }
  })
}

// Legs, a trunk, a head and sometimes an arm.
fn body(edit rng: Rng, height: Int) -> List<Rect> {
  var boxes: List<Rect> = [
    rect(-45, rng.between(-5, 10), 0, height / 2),
    rect(-40, rng.between(-5, 5), height / 2, height - 25),
    rect(-30, rng.between(-10, 0), height - 25, height),
  ]

  if rng.chance(0.5) {
    boxes.push(rect(0, rng.between(10, 30), height - 60, height - 40))
  }

  boxes
}

fn rect(back: Int, front: Int, bottom: Int, top: Int) -> Rect {
  Rect { back: i16(back), front: i16(front), bottom: i16(bottom), top: i16(top) }
}

// Returns the stick of someone on the left, who walks, guards, waits and enters gestures.
pub fn recording(edit rng: Rng, set: MoveSet, frames: Size) -> List<Input> {
  var inputs = List<Input>()
  while inputs.size < frames {
    match rng.below(10) {
      0..=2 => inputs.grow_by(rng.between(5, 30), stick(:forward))
      3 => inputs.grow_by(rng.between(5, 30), stick(:back))
      4 => inputs.grow_by(rng.between(5, 30), stick(:down_back))
      else => {
        enter(edit rng, set.moves[rng.below(set.moves.size)].gesture, edit inputs)
        inputs.grow_by(rng.between(2, 15), 0)
      }
    }
  }

  inputs.truncate(frames)
  inputs
}

// Each step is held a little longer than it has to be.
fn enter(edit rng: Rng, gesture: [Step], edit inputs: List<Input>) {
  for step in gesture {
    allowed = Direction.all.filter(direction => (step.directions >> Int(direction)) & 1 == 1)
    direction: Direction = if allowed.size == 9 {
      :neutral
    } else {
      allowed[rng.below(allowed.size)]
    }

    inputs.grow_by(step.hold - 1, stick(direction))
    inputs.grow_by(rng.between(2, 4), stick(direction) | step.buttons)
  }
}

fn stick(direction: Direction) -> Input {
  rows = [joystick.down, 0, joystick.up]
  columns = [joystick.left, 0, joystick.right]
  rows[Int(direction) / 3] | columns[Int(direction) % 3]
}
