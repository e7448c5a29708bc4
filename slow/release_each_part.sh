#!/bin/sh
# Releases a game for each public function, which calls little else, and then one that calls them
# all. Which claims a release proves again depends on what the game calls, so any one of them could
# fail alone. Run this from the package's folder.

set -eu
. test/support/game.sh

# Each line has a function, and an expression that calls it, after any statement that it needs.
calls='
Bout.new Bout(table(), table(), stage).frame.distance
Bout.step var stepped = Bout(table(), table(), stage); stepped.step(0, 0).distance
Bout.play var played = Bout(table(), table(), stage); played.play([0], [0]).size
Bout.hurt_boxes Bout(table(), table(), stage).hurt_boxes(:left).size
Bout.hit_boxes Bout(table(), table(), stage).hit_boxes(:left).size
Bout.moves Bout(table(), table(), stage).moves(:left).set.name
MoveTable.new MoveTable(fighter()).set.name
MoveTable.load MoveTable.load(packed.pack(fighter())).set.name
MoveTable.find table().find("dash") is none
Frame.new Frame(stage).distance
Frame.fighter Frame(stage).fighter(:left).room
Frame.width Frame(stage).width()
Frame.x Frame(stage).x(:left)
Frame.mirrored Frame(stage).mirrored().distance
lab.survey lab.survey(table(), table(), [50]).size
lab.survey_chosen lab.survey_chosen(table(), table(), [50], [0]).size
lab.trial lab.trial(table(), 0, table(), stage).distance
lab.trial_chosen lab.trial_chosen(table(), 0, table(), stage, [0]).distance
Trial.is_safe lab.trial(table(), 0, table(), stage).is_safe()
Trial.counters lab.trial(table(), 0, table(), stage).counters().size
Answer.last_chance lab.trial(table(), 0, table(), stage).answers[0].last_chance() is none
combos.survey combos.survey(table(), table(), [50], 4).size
combos.stakes combos.stakes(table(), 0, table(), stage, 4).distance
chart.text chart.text(table(), table(), [])
chart.combos_text chart.combos_text(table(), table(), [])
packed.pack packed.pack(fighter()).size
packed.unpack packed.unpack(packed.pack(fighter())).name
moves.any_of moves.any_of([:down])
joystick.mirror joystick.mirror(joystick.left)
joystick.direction joystick.direction(joystick.left)
'

# Prints a main file that makes the calls on standard input.
game_that_calls() {
  cat <<'STET'
import dojo/sparring { Bout, Frame, MoveTable, Stage }
import dojo/sparring/chart
import dojo/sparring/combos
import dojo/sparring/joystick
import dojo/sparring/lab
import dojo/sparring/moves { Move, MoveSet, Pose, Step }
import dojo/sparring/packed

const stage = Stage { distance: 50 }

fn fighter() -> MoveSet {
  MoveSet {
    name: "Student",
    walk_forward: 4,
    walk_back: 3,
    buffer: 3,
    standing: [],
    crouching: [],
    moves: [Move { name: "dash", gesture: [Step {}], recovery: [Pose { frames: 4, hurt: [] }] }],
  }
}

fn table() -> MoveTable { MoveTable(fighter()) }

fn main() {
STET
  sed -En 's/^[^ ]+ (.*; )?(.*)/  \1Console.print("{\2}")/p'
  echo '}'
}

for file in $(grep -l '^pub module' "$package"/*.stet) \
  "$package/engine/frame.stet" "$package/engine/move_table.stet" "$package/engine/trial.stet"; do
  for name in $(sed -En 's/^pub (inline )?fn ([A-Za-z_.]+).*/\2/p' "$file"); do
    if ! echo "$calls" | grep -Eq "^($(basename "$file" .stet)\.)?$name "; then
      echo "no game calls $name" >&2
      exit 1
    fi
  done
done

status=0
for name in $(echo "$calls" | cut -d ' ' -f 1) '.*'; do
  echo "$calls" | grep "^$name " | game_that_calls > src/main.stet
  if { release_game && out/main; } > "$scratch/log" 2>&1; then
    echo "$name: released"
  else
    echo "$name: $(tail -n 1 "$scratch/log")"
    status=1
  fi
done

exit $status
