// Why stepping through rows gives the plain bout's frames.

part of ring

// The plain bout that this one stands for, between two frames.
pub spec fn Ring.plain(self) -> PlainBout { @plain_at(@time.unfrozen()) }

spec fn Ring.plain_at(self, clock: Int) -> PlainBout {
  PlainBout {
    left_moves: @left.player.moves,
    right_moves: @right.player.moves,
    left: @left.player.plain,
    right: @right.player.plain,
    frame: @shown,
    clock,
  }
}

// What holds between two frames.
pub spec fn Ring.is_sound(self, scripts: Scripts) -> Bool {
  @is_set_up(scripts)
    and @agrees_with_shown()
    and @time.at > 1
    and @left.is_waiting(@time)
    and @right.is_waiting(@time)
}

// What holds once a frame's inputs have been recorded, and until it's played.
spec fn Ring.is_listening(self, scripts: Scripts) -> Bool {
  @is_set_up(scripts)
    and @agrees_with_shown()
    and @left.is_listening(@time)
    and @right.is_listening(@time)
}

// The same, for a frame that isn't frozen. If it ends a pause, the pause has been cleared.
spec fn Ring.is_ready_to_fight(self, scripts: Scripts, frame: Frame) -> Bool {
  @is_set_up(scripts)
    and @has_scripts()
    and @is_placed()
    and @left.is_listening(@time)
    and @right.is_listening(@time)
    and (@pause, @alarm, @shown.freeze_left) == (0, @attend_at, 0)
    and is_ordinary(frame)
    and has_damage_of(frame, @shown)
}

spec fn Ring.has_scripts(self) -> Bool {
  has_script(@left.player.moves) and has_script(@right.player.moves)
}

spec fn Ring.is_set_up(self, scripts: Scripts) -> Bool {
  (left, right) = (@left.player.moves, @right.player.moves)
  identical(scripts.left, left.script)
    and identical(scripts.right, right.script)
    and (@attend_at == stretch
      or (@has_scripts() and left.patterns.is_empty() and right.patterns.is_empty()))
}

spec fn Ring.agrees_with_shown(self) -> Bool {
  are_alert = @left.alertness == :not_idle and @right.alertness == :not_idle
  @is_placed()
    and @alarm == (if @pause == 0 { @attend_at } else { stretch })
    and if not @has_scripts() {
      @pause == 0 and are_alert
    } else if @pause == 0 {
      is_ordinary(@shown)
    } else {
      @shown.freeze_left == @pause - 1 and are_alert
    }
}

spec fn Ring.is_placed(self) -> Bool {
  (left, right) = (@left.player.moves, @right.player.moves)
  fight.is_possible(@shown, left, right)
    and @shown.left.room + @shown.distance + @shown.right.room == @width
    and if @has_scripts() {
      (@left.room, @right.room) == (@shown.left.room, @shown.right.room)
        and @left.shows(@shown.left.action, right)
        and @right.shows(@shown.right.action, left)
    }
}

spec fn is_ordinary(frame: Frame) -> Bool {
  frame.left.landed is none
    and frame.right.landed is none
    and not frame.is_frozen
    and frame.freeze_left == 0
}

// Whether a frame differs from the latest only in what `advance` is about to write.
pub spec fn Ring.is_recent(self, frame: Frame) -> Bool {
  if not @has_scripts() { return frame == @shown }
  has_damage_of(frame, @shown)
    and if @pause == 0 {
      is_ordinary(frame)
    } else {
      (frame.left.action, frame.right.action) == (@shown.left.action, @shown.right.action)
        and (frame.left.room, frame.right.room, frame.distance)
          == (@shown.left.room, @shown.right.room, @shown.distance)
    }
}

spec fn has_damage_of(frame: Frame, other: Frame) -> Bool {
  frame.left.damage == other.left.damage and frame.right.damage == other.right.damage
}

spec fn Actor.is_waiting(self, time: Timeline) -> Bool {
  @player.is_in_step(time) and (@alertness == :not_idle or @player.is_idle(time.unfrozen()))
}

spec fn Actor.is_listening(self, time: Timeline) -> Bool {
  @player.is_listening(time) and (@alertness == :not_idle or @player.was_idle(time.clock()))
}

// Whether the fighter is at the place in the scripts for this action.
spec fn Actor.shows(self, action: Action, other: MoveTable) -> Bool {
  moves = @player.moves
  match action {
    :ready(_) | :guarding(_) => @stop == 0
      and @current.last == 0
      and @stun_left == 0
      and (@alertness != :press or not moves.lookback.has_turns())
    :stunned(stun) => @stop == 0
      and @current.last == 0
      and @alertness == :not_idle
      and @stun_left == stun.frames_left
      and other.script.has_stun_at(stun, @stun_row, @crouch_offset)
    :performing(progress) => @alertness == :not_idle
      and @stun_left == 0
      and moves.reel.has(progress)
      and moves.script.is_take_of(@current, progress)
      and @row == @current.origin + progress.frame
      and @stop == if @row < @current.cancel_end { 0 } else { @current.last }
  }
}

// Whether a fighter has done just what a plain player's would have, and shows it by this row.
spec fn Actor.has_acted(
  self,
  before: Actor,
  was: Action,
  time: Timeline,
  other: MoveTable,
  row: Row,
) -> Bool {
  require before.player.moves.allows(was)

  moves = before.player.moves
  intent = before.player.plain.intent(moves, was, time.clock())
  action = fight.next_action(moves, was, intent)
  identical(@player.moves, moves)
    and identical(@player.plain, before.player.plain.after(intent.move))
    and @room == before.room
    and @is_waiting(time)
    and @shows(action, other)
    and row.shows(moves, action, intent.direction)
}

spec fn Actor.is_ready_to_act(
  self,
  input: Input,
  time: Timeline,
  was: Action,
  other: MoveTable,
) -> Bool {
  has_script(@player.moves)
    and has_script(other)
    and @is_listening(time)
    and @player.plain.latest() == input
    and @shows(was, other)
}

// A fighter's place in the scripts says what it's free to do.
proof fn is_free_by_rows(actor: Actor, was: Action, other: MoveTable) {
  require has_script(actor.player.moves) and actor.shows(was, other)

  spec moves = actor.player.moves
  spec is_busy = actor.row < actor.stop or actor.stun_left > 0
  spec is_free = not is_busy and actor.row >= actor.current.last
  claim fight.is_free(moves, was) == is_free
  claim player.open_groups(moves, was)
    == if is_busy { 0 } else if is_free { any_move } else { actor.current.cancels_into }

  if was is :performing(progress) { script.has_move_row(moves, actor.current, progress) }
}

// The move that a plain player chooses can start, and it chooses none when it's busy or idle.
proof fn choice_can_start(plain: PlainPlayer, moves: MoveTable, was: Action, clock: Int) {
  require moves.allows(was)

  spec choice = plain.intent(moves, was, clock).move
  claim if choice is some(move) {
    plain.is_waiting(move, clock)
      and move < moves.set.moves.size
      and fight.can_start(moves, was, moves.set.moves[move])
  }

  claim if player.open_groups(moves, was) == 0 { choice is none }

  plain_player.groups_are_right(moves, was)
}

// A fighter who is at the place for an action is on its row.
proof fn is_on_row(actor: Actor, action: Action, input: Input, other: MoveTable) {
  require has_script(actor.player.moves) and has_script(other) and actor.shows(action, other)
  require action is :performing(_) | :stunned(_)
    or action == script.free_row(actor.player.moves.set, input & 15).action

  spec moves = actor.player.moves
  spec rows = if action is :stunned(_) { other.script.rows } else { moves.script.rows }
  spec at = match action {
    :performing(_) => actor.row
    :stunned(stun) => actor.stun_row
      + actor.stun_left
      + if stun.stance == :crouching { actor.crouch_offset } else { 0 }
    :ready(_) | :guarding(_) => input & 15
  }

  claim at < rows.size and rows[at].shows(moves, action, joystick.direction(input))

  if action is :performing(progress) { script.has_move_row(moves, actor.current, progress) }

  // A stun's row is in the other fighter's script.
  if action is :stunned(stun) {
    script.has_stun_row(other, stun, actor.stun_row, actor.crouch_offset)
  }

  // Each kind of row moves and reaches as the plain rules say.
  script.row_shows(moves, action, input)
}

proof fn reads_the_stick(input: Input) {
  claim joystick.direction(input & 15) == joystick.direction(input)
  claim joystick.direction(input).is_down == (input & 3 == joystick.down)
}

// Whether the fighters are as the plain rules leave them before they settle strikes.
spec fn Ring.has_moved(self, before: Ring, frame: Frame) -> Bool {
  require before.is_placed()

  (left_moves, right_moves) = (before.left.player.moves, before.right.player.moves)
  left = before.left.player.plain.intent(left_moves, before.shown.left.action, @time.clock())
  right = before.right.player.plain.intent(right_moves, before.shown.right.action, @time.clock())
  frame == fight.move_fighters(before.shown, left_moves, right_moves, left, right)
    and identical(@left.player.plain, before.left.player.plain.after(left.move))
    and identical(@right.player.plain, before.right.player.plain.after(right.move))
}

proof fn rows_move(
  left: Row,
  right: Row,
  moves: (MoveTable, MoveTable),
  actions: (Action, Action),
  directions: (joystick.Direction, joystick.Direction),
) {
  require left.shows(moves.0, actions.0, directions.0)
    and right.shows(moves.1, actions.1, directions.1)
  claim left.action == actions.0 and moves.0.allows(actions.0)
  claim left.travel - (left.retreat & right.lets_retreat)
    == fight.travel(moves.0, actions.0, directions.0, actions.1)
  claim every distance: Int {
    if distance >= left.reach + right.reach {
      not contact.may_land(moves.0, actions.0, moves.1, actions.1, distance)
    }
  }
}
