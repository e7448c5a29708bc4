// Plays a bout from its fighters' scripts. It gives the same frames as the rules in fight.stet, but
// an ordinary frame only steps each fighter to a row, and moves them.
//
// `advance` is written for the machine code that it becomes, so time any change to it. For one, an
// action is only copied in one piece if it's read straight from `rows[index]`.

import ../joystick { Input }
import ./contact
import ./fight
import ./frame { Action, Fighter, Frame, Stage }
import ./lookback { any_move }
import ./move_table { MoveTable }
import ./player { Player }
import ./script { Row, RowNumber, Script, Take }
import ./timeline { Position, Timeline, stretch }

pub type Ring {
  // A frame at this position or a lower one isn't ordinary. During a pause, that's every frame.
  alarm: Position,
  // The same for frames that need `attend`. It's usually only the last one of a stretch.
  attend_at: Position,
  // After an impact, this counts down the frozen frames and the one that follows them.
  pause: u16 = 0,
  width: Room,
  pub readonly left: Actor,
  pub readonly right: Actor,
  time: Timeline,
}

// These are kept outside the Ring, so that a loop which changes it can still look them up just
// once.
pub type Scripts { left: Frozen<Script>, right: Frozen<Script> }

pub fn Scripts.new(left: MoveTable, right: MoveTable) -> Scripts {
  Scripts { left: left.script, right: right.script }
}

type Room = Int where 0 <= it <= 3 * 65535

// Where one fighter is in its script.
pub type Actor {
  room: Room,
  row: RowNumber = 0,
  // The fighter goes on to the next row without a thought, until it's on this one.
  stop: RowNumber = 0,
  alertness: Alertness = :not_idle,
  // A stun's rows are in the other fighter's script. It shows the one that's `stun_left` after
  // `stun_row`, or for a crouching guard, `crouch_offset` further on.
  stun_left: u8 = 0,
  stun_row: RowNumber = 0,
  crouch_offset: u16 = 0,
  current: Take = no_take,
  pub readonly player: Player,
}

// What could start a move, for a fighter who is free and has nothing waiting.
type Alertness = not_idle | press | press_or_turn

const no_take = Take { origin: 0, last: 0 }

const mirrored: [Input; 256] = mirror_table()

fn mirror_table() -> [Input; 256] {
  var inputs = [u8(0); 256]
  for input in 0..256 { inputs[input] = joystick.mirror(u8(input)) }
  inputs
}

pub fn Ring.new(left: MoveTable, right: MoveTable, stage: Stage) -> Ring {
  is_usual = [left, right].all(moves => moves.patterns.is_empty() and has_script(moves))
  alarm = if is_usual { 1 } else { stretch }
  Ring {
    alarm,
    attend_at: alarm,
    width: Frame(stage).width(),
    left: Actor { room: stage.left_room, player: Player(left) },
    right: Actor { room: stage.right_room, player: Player(right) },
    time: Timeline(),
  }
}

fn has_script(moves: MoveTable) -> Bool { not moves.script.rows.is_empty() }

// Turns `frame` into the next one. It only has to be as recent as the last call that returned true,
// since all that has changed since then is written again.
pub inline fn Ring.advance(
  edit self,
  left_input: Input,
  right_input: Input,
  scripts: Scripts,
  edit frame: Frame,
) -> Bool {
  @time.tick()
  (left_stick, right_stick) = (left_input, mirrored[right_input])
  @left.player.record(@time, left_stick)
  @right.player.record(@time, right_stick)

  var is_eventful = false
  if @time.at <= @alarm {
    if @time.at <= @attend_at {
      if @attend(edit frame) { return true }
    }

    if @pause != 0 {
      @pause -= 1
      (frame.left.landed, frame.right.landed) = (none, none)
      if @pause != 0 {
        (frame.is_frozen, frame.freeze_left) = (true, u8(@pause - 1))
        @time.count_as_frozen()
        return false
      }

      (frame.is_frozen, frame.freeze_left, is_eventful) = (false, 0, true)
      @alarm = @attend_at
    }
  }

  (left_rows, left_row) = @left.act(left_stick, @time, scripts.left, scripts.right)
  left = left_rows[left_row]
  frame.left.action = left.action
  (right_rows, right_row) = @right.act(right_stick, @time, scripts.right, scripts.left)
  right = right_rows[right_row]
  frame.right.action = right.action

  var left_room = Int(@left.room) + left.travel - (left.retreat & right.lets_retreat)
  var right_room = Int(@right.room) + right.travel - (right.retreat & left.lets_retreat)
  reach = Int(left.reach) + right.reach
  var distance = @width - left_room - right_room
  if left_room < 0 or right_room < 0 or distance < 0 {
    (left_room, right_room) = fight.separate(left_room, right_room, @width)
    distance = @width - left_room - right_room
  }

  (@left.room, @right.room) = (left_room, right_room)
  (frame.left.room, frame.right.room, frame.distance) = (left_room, right_room, distance)
  if distance < reach { return @exchange_strikes(edit frame) | is_eventful }

  is_eventful
}

// Does what most frames don't need. Returns true if it has played the frame too.
fn Ring.attend(edit self, edit frame: Frame) -> Bool {
  @left.follow(@time)
  @right.follow(@time)
  if @time.at == 1 {
    @left.player.rewind(@time)
    @right.player.rewind(@time)
    @time.rewind()
  }

  if has_script(@left.player.moves) and has_script(@right.player.moves) { return false }
  @play_plainly(edit frame)
  true
}

fn Ring.play_plainly(edit self, edit frame: Frame) {
  var left = fight.Intent {}, right = fight.Intent {}
  if frame.freeze_left > 0 {
    @time.count_as_frozen()
  } else {
    left = @left.player.intent(@time, frame.left.action)
    right = @right.player.intent(@time, frame.right.action)
  }

  frame = fight.next_frame(frame, @left.player.moves, @right.player.moves, left, right)
}

// Returns whether either strike connected.
fn Ring.exchange_strikes(edit self, edit frame: Frame) -> Bool {
  (frame.left.landed, frame.right.landed) = (none, none)
  contact.exchange_strikes(edit frame, @left.player.moves, @right.player.moves)
  if frame.left.landed is none and frame.right.landed is none { return false }
  (@pause, @alarm) = (u16(frame.freeze_left) + 1, stretch)
  @left.take_up(frame.left.action, @right.player.moves.script)
  @right.take_up(frame.right.action, @left.player.moves.script)
  true
}

fn Actor.follow(edit self, time: Timeline) {
  if @player.follow(time) { @alertness = :not_idle }
}

// Goes on to the next row, and returns its script's rows and its place among them.
inline fn Actor.act(
  edit self,
  input: Input,
  time: Timeline,
  own: Script,
  other: Script,
) -> ([Row], Size) {
  from own, other

  if @row < @stop {
    @row += 1
    (own.rows, @row)
  } else if @alertness == :press and not lookback.is_press(input, @player.input_before(time.at)) {
    (own.rows, input & 15)
  } else if @stun_left > 0 {
    @stun_left -= 1
    (other.rows, Int(@stun_row) + @stun_left + Int(input & 3 == joystick.down) * @crouch_offset)
  } else if @alertness == :press_or_turn
      and not @player.moves.lookback.may_newly_end(input, @player.input_before(time.at)) {
    (own.rows, input & 15)
  } else {
    @decide(input, time)
    (own.rows, @row)
  }
}

// Chooses the next row of a fighter who can act, or who can cancel its move.
simd fn Actor.decide(edit self, input: Input, time: Timeline) {
  is_free = @row >= @current.last
  if @alertness != :not_idle { @player.skip_to(time) }
  if @player.take_move(time, if is_free { any_move } else { @current.cancels_into }) is some(move) {
    @begin(@player.moves.script.start(move), 0)
  } else if is_free {
    (@row, @stop, @current) = (input & 15, 0, no_take)
    @alertness = if @player.moves.lookback.has_turns() { :press_or_turn } else { :press }
  } else {
    @row += 1
    if @row >= @current.cancel_end { @stop = @current.last }
  }
}

fn Actor.begin(edit self, next: Take, frame: u32) {
  (@row, @alertness, @current) = (u16(Int(next.origin) + frame), :not_idle, next)
  @stop = if @row < next.cancel_end { 0 } else { next.last }
}

// Carries on from what an impact has left the fighter doing.
fn Actor.take_up(edit self, action: Action, other: Script) {
  match action {
    :performing(progress) => {
      @begin(@player.moves.script.after(@current, progress.strike), progress.frame)
    }
    :stunned(stun) => {
      (@stop, @alertness, @current, @stun_left) = (0, :not_idle, no_take, stun.frames_left)
      (@stun_row, @crouch_offset) = other.stun(stun)
    }
    :ready(_) | :guarding(_) => panic("a fighter in an impact has struck or been struck")
  }
}
