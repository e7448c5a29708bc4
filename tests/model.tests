// Compares the package with a slow and plain bout, which shares none of its code. The model works
// in screen coordinates, unrolls each move into single frames, and searches the joystick's history.

import random
import ../joystick { Input }
import ../moves { MoveSet, Rect, Strike }
import ../sparring { Bout, Fighter, MoveTable, Side, Stage }
import ./plain_gestures
import ./random_bouts

data Shot {
  move: Int,
  frame: Int,
  phase: Text,
  strike: Int,
  travel: Int,
  hurt: List<Rect>,
  hit: List<Rect>,
}

data Doll {
  set: MoveSet,
  history: List<Input>,
  facing: Int,
  x: Int,
  // What's left of its move, beginning with this frame, and the strikes that have connected.
  shots: List<Shot> = [],
  connected: Set<Int> = Set(),
  stun: Int? = none,
  slide: Int = 0,
  is_guarding: Bool = false,
  is_crouching: Bool = false,
  walk: Int = 0,
  damage: Int = 0,
  // Each move that's been asked for, and for how many frames it has waited.
  asked: List<(Int, Int)> = [],
}

fn unroll(set: MoveSet, move: Int) -> List<Shot> {
  var poses = List<(Str, Int, moves.Pose, List<Rect>)>(), shots = List<Shot>()
  for number, strike in set.moves[move].strikes {
    for pose in strike.windup { poses.push(("windup", number, pose, [])) }
    for each_pose in strike.contact {
      poses.push(("contact", number, each_pose.pose, each_pose.hit))
    }
  }

  for pose in set.moves[move].recovery { poses.push(("recovery", -1, pose, [])) }
  for (phase, strike, pose, hit) in poses {
    for _ in 0..pose.frames {
      shots.push(Shot {
        move,
        frame: shots.size,
        phase,
        strike,
        travel: pose.travel,
        hurt: pose.hurt,
        hit,
      })
    }
  }

  shots
}

fn Doll.forward(self) -> Input {
  if @facing == 1 { joystick.right } else { joystick.left }
}

fn Doll.listen(edit self, at: Int) {
  for index, move in @set.moves {
    if plain_gestures.ends_at(move.gesture, @history, at, @forward()) { @asked.push((index, 0)) }
  }
}

fn Doll.act(edit self, at: Int) {
  is_free = @shots.size <= 1 and (@stun else 0) == 0
  var groups: u8 = 0
  if @shots.first() is some(shot) and shot.phase == "contact" and @connected.has(shot.strike) {
    groups = @set.moves[shot.move].cancels_into
  }

  asked = @asked.map(((move, _)) => move)
  choice = asked
    .filter(move => is_free or @set.moves[move].groups & groups != 0)
    .min_by(move => (-Int(@set.moves[move].priority), move))
  @asked = @asked.map(((move, age)) => (move, age + 1)).filter(((_, age)) => age <= @set.buffer)

  key = plain_gestures.keypad(@history[at], @forward())
  @walk = 0
  if choice is some(move) {
    @shots = unroll(@set, move)
    (@stun, @is_guarding, @is_crouching) = (none, false, false)
    @connected.clear()
    @asked.clear()
  } else if is_free {
    @shots.clear()
    (@stun, @is_guarding, @is_crouching) = (none, key is 1 | 4 | 7, key <= 3)
    if key is 6 | 9 { @walk = @set.walk_forward }
    if key is 4 | 7 { @walk = -Int(@set.walk_back) }
  } else if @stun is some(frames) {
    @stun = frames - 1
    if @is_guarding { @is_crouching = key <= 3 }
  } else {
    _ = @shots.remove(0)
  }
}

fn Doll.speed(self, other: Doll) -> Int {
  if @shots.first() is some(shot) { return shot.travel }
  if @stun is not none { return -@slide }
  is_threatened = other.shots.first() is some(shot) and shot.phase != "recovery"
  if @is_guarding and is_threatened { 0 } else { @walk }
}

fn Doll.span(self, rect: Rect) -> (Int, Int) {
  (one, other) = (@x + @facing * Int(rect.back), @x + @facing * Int(rect.front))
  (min(one, other), max(one, other))
}

fn Doll.strike_on(self, target: Doll) -> Strike? {
  shot = try @shots.first()
  if @connected.has(shot.strike) { return none }
  body = if target.is_crouching { target.set.crouching } else { target.set.standing }
  for hurt in target.shots.first()?.hurt else body {
    for hit in shot.hit {
      (p, q) = (@span(hit), target.span(hurt))
      if max(p.0, q.0) < min(p.1, q.1) and max(hit.bottom, hurt.bottom) < min(hit.top, hurt.top) {
        return @set.moves[shot.move].strikes[shot.strike]
      }
    }
  }

  none
}

fn Doll.suffer(edit self, strike: Strike) {
  effect = strike.effect
  wrong_height: moves.Height = if @is_crouching { :overhead } else { :low }
  if effect.height == wrong_height or effect.height == :unblockable { @is_guarding = false }
  @stun = if @is_guarding { Int(effect.block_stun) } else { Int(effect.hit_stun) }
  if not @is_guarding { @damage += effect.damage }
  @slide = effect.push
  @shots.clear()
}

// Returns how many frozen frames follow.
fn fight(edit one: Doll, edit two: Doll, at: Int, width: Int) -> Int {
  one.act(at)
  two.act(at)
  (one.x, two.x) = (max(one.x + one.speed(two), 0), min(two.x - two.speed(one), width))
  while one.x > two.x {
    if one.x > 0 { one.x -= 1 }
    if two.x < width { two.x += 1 }
  }

  (by_one, by_two) = (one.strike_on(two), two.strike_on(one))
  if by_one is not none { one.connected.add(one.shots[0].strike) }
  if by_two is not none { two.connected.add(two.shots[0].strike) }
  if by_one is some(strike) { two.suffer(strike) }
  if by_two is some(strike) { one.suffer(strike) }
  max(by_one?.effect.freeze else 0, by_two?.effect.freeze else 0)
}

fn Doll.summary(self) -> Text {
  stance = if @is_crouching { "crouching" } else { "standing" }
  doing = if @shots.first() is some(shot) {
    "move {shot.move} frame {shot.frame} {shot.phase}"
  } else {
    "{stance} guard {@is_guarding} stun {@stun else -1}"
  }

  "x {@x} damage {@damage} {doing}"
}

fn summary(fighter: Fighter, x: Int) -> Text {
  doing = match fighter.action {
    :performing(at) => "move {at.move} frame {at.frame} {at.phase.name}"
    :ready(stance) => "{stance.name} guard false stun -1"
    :guarding(stance) => "{stance.name} guard true stun -1"
    :stunned(stun) => "{stun.stance.name} guard {stun.is_blocking} stun {stun.frames_left}"
  }

  "x {x} damage {fighter.damage} {doing}"
}

fn compare(edit rng: random.Rng, sets: (MoveSet, MoveSet), stage: Stage, frames: Size) {
  left_x = Int(stage.left_room)
  right_x = left_x + stage.distance
  (lefts, rights) = (random_bouts.history(edit rng, frames), random_bouts.history(edit rng, frames))
  var one = Doll { set: sets.0, history: lefts, facing: 1, x: left_x }
  var two = Doll { set: sets.1, history: rights, facing: -1, x: right_x }
  var bout = Bout(MoveTable(one.set), MoveTable(two.set), stage), freeze = 0

  for at, frame in bout.play(one.history, two.history) {
    one.listen(at)
    two.listen(at)
    expect frame.is_frozen == (freeze > 0)
    freeze = if freeze > 0 {
      freeze - 1
    } else {
      fight(edit one, edit two, at, right_x + stage.right_room)
    }

    expect summary(frame.left, frame.x(:left)) == one.summary()
    expect summary(frame.right, frame.x(:right)) == two.summary()
  }
}

test "a bout agrees with the model on every frame" (seed: u32) {
  var rng = random.new(seed)
  stage = random_bouts.stage(edit rng)
  sets = (random_bouts.move_set(edit rng), random_bouts.move_set(edit rng))
  compare(edit rng, sets, stage, 300)
}

test "a bout agrees with the model when its numbers are large" (seed: u32) {
  var rng = random.new(seed)
  (one, two, stage) = random_bouts.wide_match(edit rng)
  compare(edit rng, (one, two), stage, 400)
}
