// The demo's fighters in the lab, and in the bouts that bear its charts out.

import ../chart
import ../demo/roster { boxer, karateka }
import ../joystick { a, b, c, d, down, left, right }
import ../lab
import ../moves { Move, MoveSet }
import ../packed
import ../sparring { Bout, Impact, MoveTable, Stage }
import ./chart_rows { rows_of, trial_row }
import ./demo_fighters {
  boxer_with_follow_up, boxer_with_low_rush, boxer_with_rush_on, karateka_with_high,
}
import ./fixtures { holding, in_the_open }

test "a high jab that a low guard ducks and punishes isn't safe" {
  var bout = Bout(MoveTable(karateka_with_high("jab")), MoveTable(boxer()), Stage { distance: 30 })
  frames = bout.play(holding(0, 9, [(0, a)]), holding(right | down, 9, [(6, right | down | a)]))
  expect frames[8].right.landed?.kind == :counter_hit

  expect trial_row(karateka_with_high("jab"), "jab", boxer())
    == ["+5", "+2, misses crouching", "no", "jab 5-9, one-two 5-6", "jab 0"]
  expect trial_row(karateka_with_high("jab"), "jab", boxer(), in_the_open(80))
    == ["misses", "misses", "yes", "-", "-"]
}

test "a rush that comes out as a jab is no counter" {
  set = boxer_with_low_rush()
  var bout = Bout(MoveTable(karateka()), MoveTable(set), Stage { distance: 80 })
  frames = bout.play(holding(0, 41), holding(right, 41, [(40, left | a)]))
  expect frames[40].right.action is :performing(progress) and set.moves[progress.move].name == "jab"

  expect trial_row(karateka(), "sweep", set, in_the_open(80)) == ["-5", "-13", "yes", "-", "-"]
  expect trial_row(karateka(), "sweep", set)[3] == "jab 34-44, one-two 34-41"
  expect trial_row(karateka(), "rising fist", set, in_the_open(80))
    == ["misses", "misses", "yes", "-", "-"]
}

test "a rush whose buttons each start another move is no counter" {
  set = boxer_with_rush_on(each(a | b, a | b | c))
  expect trial_row(karateka(), "sweep", set, in_the_open(80)) == ["-5", "-13", "yes", "-", "-"]
}

test "a rush on two buttons is a counter if one is its own, or it outranks their moves" {
  set = each(boxer_with_rush_on(a | d), boxer_with_rush_on(a | b, priority: 1))
  expect trial_row(karateka(), "sweep", set, in_the_open(80))[2..4] == ["no", "rush 34-36"]
}

test "a Boxer who holds A through the block gets the rush on A+D by pressing D" {
  defender = MoveTable(boxer_with_rush_on(a | d))
  var bout = Bout(MoveTable(karateka()), defender, Stage { distance: 80 })
  guard = holding(right | down, 10) + holding(right | down | a, 24)
  frames = bout.play(holding(0, 45, [(0, down | b)]), guard + holding(0, 11, [(0, a | d)]))
  expect frames[44].right.landed is some(impact) and (impact.move, impact.kind) == (3, :counter_hit)
}

test "a hidden move is still tried as an attack" {
  stage = in_the_open(each(30, 80))
  set = each(boxer_with_low_rush(), boxer_with_rush_on(a | b))
  expect trial_row(set, "rush", karateka(), stage) == trial_row(boxer(), "rush", karateka(), stage)
}

test "a move with a step that has no directions loads, and is no counter" {
  var set = boxer()
  set.moves[3].gesture[0].directions = 0
  expect MoveTable.load(packed.pack(set)).find("rush") == 3
  expect trial_row(karateka(), "sweep", set, in_the_open(80))[2] == "yes"
}

test "a follow-up that only a cancel reaches is no counter, but keeps its place" {
  expect trial_row(karateka(), "kick", boxer_with_follow_up())[3..]
    == ["jab 36", "jab 0-6, one-two 0-3"]

  (attacker, defender) = (MoveTable(karateka()), MoveTable(boxer_with_follow_up()))
  answers = lab.trial(attacker, 1, defender, Stage { distance: 30 }).answers
  expect answers.size == 5 and answers[4] == lab.Answer { move: 4, together: :answer_wins }
}

test "a cancel still reaches a hidden move" {
  var bout = Bout(MoveTable(boxer_with_follow_up()), MoveTable(karateka()), Stage { distance: 30 })
  frames = bout.play(holding(0, 12, [(0, a), (5, a)]), holding(0, 12))
  expect frames[11].left.action is :performing(progress)
    and (progress.move, progress.frame) == (4, 0)
}

test "every move of the unchanged fighters is a counter to something" {
  (one, two) = (MoveTable(karateka()), MoveTable(boxer()))
  for (attacker, defender) in [(one, two), (two, one)] {
    counters = lab.survey(attacker, defender, [30]).flat_map(trial => trial.counters())
    expect Set.of(counters.map(answer => answer.move)).size == defender.set.moves.size
  }
}

fn jabber() -> MoveTable { MoveTable(MoveSet { ..boxer(), moves: [boxer().moves[0]] }) }

// It steps back by 40 and then kicks, unless a wall holds it in a jab's reach.
fn swayer() -> MoveTable {
  var sway = Move { ..karateka().moves[1], name: "sway" }
  (sway.strikes[0].windup[0].frames, sway.strikes[0].windup[0].travel) = (4, -10)
  MoveTable(MoveSet { ..karateka(), moves: [sway] })
}

test "a defender with its back to the wall can't sway away from a jab" {
  found = lab.trial(jabber(), 0, swayer(), Stage { distance: 50, left_room: 1000, right_room: 0 })
  expect found.answers[0].together == :attack_wins and found.answers[0].interrupts == []
}

test "an attacker with its back to the wall can't sway away from a jab" {
  found = lab.trial(swayer(), 0, jabber(), Stage { distance: 50, left_room: 0, right_room: 1000 })
  expect found.answers
    == [lab.Answer { move: 0, together: :answer_wins, interrupts: [0, 1], punishes: [31] }]
}

test "a blocked strike can be canceled" {
  stage = in_the_open(30)
  var bout = Bout(MoveTable(karateka()), MoveTable(boxer()), stage)
  jab_into_palm = holding(0, 60, [(0, a), (5, down), (6, down | right), (7, right | a)])
  frames = bout.play(jab_into_palm, holding(right, 60))
  expect frames[3].left.landed == Impact { move: 0, strike: 0, kind: :blocked }
  expect frames[12].left.action is :performing(palm) and (palm.move, palm.frame) == (3, 0)
  expect frames[20].left.landed == Impact { move: 3, strike: 0, kind: :blocked }
  expect bout.frame.right.damage == 0
}

test "a survey keeps its distances as they were given" {
  (one, two) = (MoveTable(karateka()), MoveTable(boxer()))
  kicks = lab.survey(one, two, [80, 30, 80]).filter(trial => trial.attack == 1)
  expect kicks.map(trial => trial.distance) == [80, 30, 80]
  expect rows_of(chart.text(one, two, kicks)) == [
    ["+5", "-3", "yes", "-", "-"],
    ["+5", "-3", "no", "jab 36", "jab 0-6, one-two 0-3"],
    ["+5", "-3", "yes", "-", "-"],
  ]
}
