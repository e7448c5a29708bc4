// Plays a bout from its fighters' scripts. It gives the same frames as the rules in fight.stet, but
// an ordinary frame only steps each fighter to a row, and moves them.
//
// `advance` is written for the machine code that it becomes, so time any change to it. For one, an
// action is only copied in one piece if it's read straight from `rows[index]`.
//
// Each stage claims its part of a frame of the bout in plain_bout.stet. The words in those claims
// are defined in proofs/ring.stet. Some stages only take `scripts` for their claims' sake.

must only panic explicitly

part proofs/ring

import ../joystick { Input }
import ./contact
import ./fight
import ./frame { Action, Fighter, Frame, Progress, Stage, max_width }
import ./lookback { any_move }
import ./move_table { MoveTable }
import ./plain_bout { PlainBout }
import ./plain_player { PlainPlayer }
import ./player { Player }
import ./script { Row, RowNumber, Script, Take }
import ./timeline { Position, Timeline, stretch }

pub type Ring {
  // A frame at this position or a lower one isn't ordinary. During a pause, that's every frame.
  alarm: Position,
  // The same for frames that need `attend`. It's usually only the last one of a stretch.
  attend_at: Position,
  // After an impact, this counts down the frozen frames and the one that follows them.
  pause: u16 = 0,
  width: Room,
  pub readonly left: Actor,
  pub readonly right: Actor,
  time: Timeline,
  // The latest frame.
  shown: ProofOnly<Frame>,
}

// These are kept outside the Ring, so that a loop which changes it can still look them up just
// once.
pub type Scripts { left: Frozen<Script>, right: Frozen<Script> }

pub fn Scripts.new(left: MoveTable, right: MoveTable) -> Scripts {
  Scripts { left: left.script, right: right.script }
}

type Room = Int where 0 <= it <= max_width

// Where one fighter is in its script.
pub type Actor {
  room: Room,
  row: RowNumber = 0,
  // The fighter goes on to the next row without a thought, until it's on this one.
  stop: RowNumber = 0,
  alertness: Alertness = :not_idle,
  // A stun's rows are in the other fighter's script. It shows the one that's `stun_left` after
  // `stun_row`, or for a crouching guard, `crouch_offset` further on.
  stun_left: u8 = 0,
  stun_row: RowNumber = 0,
  crouch_offset: u16 = 0,
  current: Take = no_take,
  pub readonly player: Player,
}

// What could start a move, for a fighter who is free and has nothing waiting.
type Alertness = not_idle | press | press_or_turn

const no_take = Take { origin: 0, last: 0 }

const mirrored: [Input; 256] = mirror_table()

inline fn mirror(input: Input) -> Input {
  claim result == joystick.mirror(input)

  mirrored[input]
}

fn mirror_table() -> [Input; 256] {
  var inputs = [u8(0); 256]
  for input in 0..256 { inputs[input] = joystick.mirror(u8(input)) }
  inputs
}

pub fn Ring.new(left: MoveTable, right: MoveTable, stage: Stage) -> Ring {
  claim identical(result.plain(), PlainBout.new(left, right, stage))
  claim result.is_sound(Scripts(left, right))

  is_usual = [left, right].all(moves => moves.patterns.is_empty() and has_script(moves))
  alarm = if is_usual { 1 } else { stretch }
  Ring {
    alarm,
    attend_at: alarm,
    width: Frame(stage).width(),
    left: Actor { room: stage.left_room, player: Player(left) },
    right: Actor { room: stage.right_room, player: Player(right) },
    time: Timeline(),
    shown: proof_only(Frame(stage)),
  }
}

fn has_script(moves: MoveTable) -> Bool { not moves.script.rows.is_empty() }

// Turns `frame` into the next one. It only has to be as recent as the last call that returned true,
// since all that has changed since then is written again.
pub inline fn Ring.advance(
  edit self,
  left_input: Input,
  right_input: Input,
  scripts: Scripts,
  edit frame: Frame,
) -> Bool {
  proved require @is_sound(scripts) and @is_recent(frame)
  claim identical(@plain(), (old self).plain().next(left_input, right_input))
  claim @is_sound(scripts) and frame == @plain().frame
  claim result or @is_recent(old frame)

  spec listened = @plain().listen(left_input, right_input)
  (left_stick, right_stick) = (left_input, mirror(right_input))
  var is_eventful = false
  if @time.at - 1 > @alarm {
    // Recording in each branch saves this one from testing that the position is in range.
    @record(left_stick, right_stick, scripts)
  } else {
    @record(left_stick, right_stick, scripts)
    if @time.at <= @attend_at {
      if @attend(scripts, edit frame) { return true }
    }

    prove identical(@plain_at(@time.clock()), listened)
    if @pause != 0 {
      if @pause > 1 {
        @freeze(scripts, edit frame)
        return false
      }

      (frame.left.landed, frame.right.landed) = (none, none)
      (frame.is_frozen, frame.freeze_left, is_eventful) = (false, 0, true)
      (@pause, @alarm) = (0, @attend_at)
    }
  }

  prove identical(@plain_at(@time.clock()), listened)
  @fight(left_stick, right_stick, scripts, edit frame) | is_eventful
}

inline fn Ring.record(edit self, left_stick: Input, right_stick: Input, scripts: Scripts) {
  proved require @is_sound(scripts)
  spec before = (old self).plain()
  claim @is_listening(scripts) and @time.clock() == before.clock
  claim identical(@plain_at(before.clock), PlainBout {
    ..before,
    left: before.left.look_back(before.left_moves, left_stick, before.clock),
    right: before.right.look_back(before.right_moves, right_stick, before.clock),
  })

  @time.tick()
  @left.player.record(@time, left_stick)
  @right.player.record(@time, right_stick)
}

inline fn Ring.freeze(edit self, scripts: Scripts, edit frame: Frame) {
  proved require @is_listening(scripts) and @time.at > 1 and @is_recent(frame) and @pause > 1
  claim identical(@plain(), (old self).plain_at((old @time).clock()).act())
  claim @is_sound(scripts) and frame == @shown and @is_recent(old frame)

  @pause -= 1
  (frame.left.landed, frame.right.landed) = (none, none)
  (frame.is_frozen, frame.freeze_left) = (true, u8(@pause - 1))
  @time.count_as_frozen()
  @shown = proof_only(frame)
}

// Plays a frame that isn't frozen, and returns whether a strike connected.
inline fn Ring.fight(
  edit self,
  left_stick: Input,
  right_stick: Input,
  scripts: Scripts,
  edit frame: Frame,
) -> Bool {
  proved require @is_ready_to_fight(scripts, frame) and @time.at > 1
  proved require @left.player.plain.latest() == left_stick
    and @right.player.plain.latest() == right_stick
  claim identical(@plain(), (old self).plain_at((old @time).clock()).act())
  claim @is_sound(scripts) and frame == @shown
  claim result or (@pause == 0 and has_damage_of(frame, old frame))

  reach = @move_fighters(left_stick, right_stick, scripts, edit frame)
  if frame.distance < reach { return @exchange_strikes(edit frame, scripts) }
  false
}

// Returns the distance at which the fighters are out of reach.
inline fn Ring.move_fighters(
  edit self,
  left_stick: Input,
  right_stick: Input,
  scripts: Scripts,
  edit frame: Frame,
) -> Int {
  proved require @is_ready_to_fight(scripts, frame) and @time.at > 1
  proved require @left.player.plain.latest() == left_stick
    and @right.player.plain.latest() == right_stick
  spec moves = ((old @left).player.moves, (old @right).player.moves)
  claim identical((@left.player.moves, @right.player.moves), moves)
  claim @has_moved(old self, frame) and @is_sound(scripts) and frame == @shown and @pause == 0
  claim if frame.distance >= result {
    not contact.may_land(moves.0, frame.left.action, moves.1, frame.right.action, frame.distance)
      and not contact.may_land(
        moves.1, frame.right.action, moves.0, frame.left.action, frame.distance,
      )
  }

  spec intents = (
    @left.player.plain.intent(moves.0, @shown.left.action, @time.clock()),
    @right.player.plain.intent(moves.1, @shown.right.action, @time.clock()),
  )
  spec actions = (
    fight.next_action(moves.0, @shown.left.action, intents.0),
    fight.next_action(moves.1, @shown.right.action, intents.1),
  )

  (left_rows, left_row) = @left.act(
    left_stick,
    @time,
    scripts.left,
    scripts.right,
    proof_only((@shown.left.action, moves.1)),
  )
  left = left_rows[left_row]
  frame.left.action = left.action
  (right_rows, right_row) = @right.act(
    right_stick,
    @time,
    scripts.right,
    scripts.left,
    proof_only((@shown.right.action, moves.0)),
  )
  right = right_rows[right_row]
  frame.right.action = right.action
  proof rows_move(left, right, moves, actions, (intents.0.direction, intents.1.direction))
  proof rows_move(
    right,
    left,
    (moves.1, moves.0),
    (actions.1, actions.0),
    (intents.1.direction, intents.0.direction),
  )

  var left_room = Int(@left.room) + left.travel - (left.retreat & right.lets_retreat)
  var right_room = Int(@right.room) + right.travel - (right.retreat & left.lets_retreat)
  reach = Int(left.reach) + right.reach
  var distance = @width - left_room - right_room
  if left_room < 0 or right_room < 0 or distance < 0 {
    (left_room, right_room) = fight.separate(left_room, right_room, @width)
    distance = @width - left_room - right_room
  }

  (@left.room, @right.room) = (left_room, right_room)
  (frame.left.room, frame.right.room, frame.distance) = (left_room, right_room, distance)
  @shown = proof_only(frame)
  reach
}

// Does what most frames don't need. Returns true if it has played the frame too.
fn Ring.attend(edit self, scripts: Scripts, edit frame: Frame) -> Bool {
  proved require @is_listening(scripts) and @is_recent(frame)
  spec before = (old self).plain_at((old @time).clock())
  spec followed = PlainBout {
    ..before,
    left: before.left.follow(before.left_moves, before.clock),
    right: before.right.follow(before.right_moves, before.clock),
  }

  claim if result {
    @is_sound(scripts) and identical(@plain(), followed.act()) and frame == @shown
  } else {
    @is_listening(scripts)
      and @has_scripts()
      and @time.at > 1
      and identical(@plain_at(@time.clock()), followed)
      and frame == old frame
  }

  @left.follow(@time)
  @right.follow(@time)
  if @time.at == 1 {
    @left.player.rewind(@time)
    @right.player.rewind(@time)
    @time.rewind()
  }

  if has_script(@left.player.moves) and has_script(@right.player.moves) { return false }
  @play_plainly(scripts, edit frame)
  true
}

fn Ring.play_plainly(edit self, scripts: Scripts, edit frame: Frame) {
  proved require @is_listening(scripts) and @time.at > 1 and not @has_scripts() and frame == @shown
  claim identical(@plain(), (old self).plain_at((old @time).clock()).act())
  claim @is_sound(scripts) and frame == @shown

  var left = fight.Intent {}, right = fight.Intent {}
  if frame.freeze_left > 0 {
    @time.count_as_frozen()
  } else {
    left = @left.player.intent(@time, frame.left.action)
    right = @right.player.intent(@time, frame.right.action)
  }

  frame = fight.next_frame(frame, @left.player.moves, @right.player.moves, left, right)
  @shown = proof_only(frame)
}

// Returns whether either strike connected.
fn Ring.exchange_strikes(edit self, edit frame: Frame, scripts: Scripts) -> Bool {
  proved require @is_sound(scripts) and @has_scripts() and @pause == 0 and frame == @shown
  spec before = (old self).plain()
  claim identical(@plain(), PlainBout { ..before, frame })
  claim frame == contact.exchanged(old frame, before.left_moves, before.right_moves)
  claim @is_sound(scripts) and (result or (frame == old frame and @pause == 0))

  (frame.left.landed, frame.right.landed) = (none, none)
  contact.exchange_strikes(edit frame, @left.player.moves, @right.player.moves)
  if frame.left.landed is none and frame.right.landed is none { return false }
  (@pause, @alarm) = (u16(frame.freeze_left) + 1, stretch)
  @left.take_up(frame.left.action, @right.player.moves, proof_only(@shown.left.action))
  @right.take_up(frame.right.action, @left.player.moves, proof_only(@shown.right.action))
  @shown = proof_only(frame)
  true
}

fn Actor.follow(edit self, time: Timeline) {
  proved require @is_listening(time)
  claim @is_listening(time) and identical(@player.moves, old @player.moves)
  claim identical(@player.plain, (old @player.plain).follow(@player.moves, time.clock()))
  claim @alertness == old @alertness or @alertness == :not_idle

  if @player.follow(time) { @alertness = :not_idle }
}

// Goes on to the next row, and returns its script's rows and its place among them. `known` is what
// it showed on the last frame, and the other fighter's table.
inline fn Actor.act(
  edit self,
  input: Input,
  time: Timeline,
  own: Script,
  other: Script,
  known: ProofOnly<(Action, MoveTable)>,
) -> ([Row], Size) {
  from own, other
  proved require identical(own, @player.moves.script.value)
    and identical(other, known.1.script.value)
  proved require @is_ready_to_act(input, time, known.0, known.1)
  claim result.1 < result.0.size
  claim @has_acted(old self, known.0, time, known.1, result.0[result.1])

  spec moves = @player.moves
  spec action =
    fight.next_action(moves, known.0, @player.plain.intent(moves, known.0, time.clock()))
  proof is_free_by_rows(self, known.0, known.1)
  proof choice_can_start(@player.plain, moves, known.0, time.clock())
  proof reads_the_stick(input)
  proof if @alertness != :not_idle { @player.stays_idle(time) }
  if @row < @stop {
    proof if action is :performing(progress) { script.has_move_row(moves, @current, progress) }
    @row += 1
    proof is_on_row(self, action, input, known.1)
    (own.rows, @row)
  } else if @alertness == :press and not lookback.is_press(input, @player.input_before(time.at)) {
    proof is_on_row(self, action, input, known.1)
    (own.rows, input & 15)
  } else if @stun_left > 0 {
    @stun_left -= 1
    proof is_on_row(self, action, input, known.1)
    (other.rows, Int(@stun_row) + @stun_left + Int(input & 3 == joystick.down) * @crouch_offset)
  } else if @alertness == :press_or_turn
      and not @player.moves.lookback.may_newly_end(input, @player.input_before(time.at)) {
    (own.rows, input & 15)
  } else {
    @decide(input, time, known)
    (own.rows, @row)
  }
}

// Chooses the next row of a fighter who can act, or who can cancel its move.
simd fn Actor.decide(
  edit self,
  input: Input,
  time: Timeline,
  known: ProofOnly<(Action, MoveTable)>,
) {
  proved require @is_ready_to_act(input, time, known.0, known.1)
    and @row >= @stop
    and @stun_left == 0
  claim @row < @player.moves.script.rows.size
  claim @has_acted(old self, known.0, time, known.1, @player.moves.script.rows[@row])

  spec moves = @player.moves
  spec action =
    fight.next_action(moves, known.0, @player.plain.intent(moves, known.0, time.clock()))
  proof is_free_by_rows(self, known.0, known.1)
  proof choice_can_start(@player.plain, moves, known.0, time.clock())
  proof reads_the_stick(input)
  is_free = @row >= @current.last
  if @alertness != :not_idle { @player.skip_to(time) }
  groups = if is_free { any_move } else { @current.cancels_into }
  prove is_free == fight.is_free(@player.moves, known.0)
    and groups == player.open_groups(@player.moves, known.0)
  if @player.take_move(time, groups) is some(move) {
    proof if action is :performing(progress) {
      script.has_move_row(moves, moves.script.start(move), progress)
    }

    @begin(@player.moves.script.start(move), 0)
  } else if is_free {
    (@row, @stop, @current) = (input & 15, 0, no_take)
    @alertness = if @player.moves.lookback.has_turns() { :press_or_turn } else { :press }
  } else {
    @row += 1
    if @row >= @current.cancel_end { @stop = @current.last }
  }

  proof is_on_row(self, action, input, known.1)
}

fn Actor.begin(edit self, next: Take, frame: u32) {
  proved require 0 <= next.origin + frame <= next.last

  (@row, @alertness, @current) = (u16(Int(next.origin) + frame), :not_idle, next)
  @stop = if @row < next.cancel_end { 0 } else { next.last }
}

// Carries on from what an impact has left the fighter doing.
fn Actor.take_up(edit self, action: Action, other: MoveTable, was: ProofOnly<Action>) {
  proved require has_script(@player.moves) and has_script(other) and @shows(was, other)
  proved require contact.follows_impact(was, action, other)
  claim @shows(action, other) and @alertness == :not_idle

  match action {
    :performing(progress) => {
      proof if was is :performing(before) { script.has_take_after(@player.moves, @current, before) }
      next = @player.moves.script.after(@current, progress.strike)
      proof script.has_move_row(@player.moves, next, progress)
      @begin(next, progress.frame)
    }
    :stunned(stun) => {
      (@stop, @alertness, @current, @stun_left) = (0, :not_idle, no_take, stun.frames_left)
      (@stun_row, @crouch_offset) = other.script.stun(stun)
    }
    :ready(_) | :guarding(_) => panic("a fighter in an impact has struck or been struck")
  }
}
