import ./joystick { b }
import ./moves { Move }
import ./tests/fixtures { jab, leaning_fighter, move, move_set, slide, strike }

fn runs(frames: [Int]) -> Text {
  var out = ""
  add_runs(edit out, frames)
  out
}

expect runs([4]) == "4"
expect runs([0, 1, 2, 7, 9, 10]) == "0-2/7/9-10"
expect runs([99, 100, 101, 1000]) == "99-101/1000"

test "a chart says when it takes a low guard to punish a move" {
  (attacker, defender) = (MoveTable(move_set([slide(:mid)])), leaning_fighter())
  expect text(attacker, defender, lab.survey(attacker, defender, [50])).lines() == [
    "attack  distance  on hit          on guard  safe  punished by  interrupted by",
    "slide         50      +1  -2, -4 crouching  no    jab 13-14    -",
  ]
}

test "both guards' figures are written in the same way" {
  moves = MoveTable(move_set([jab()]))
  figures: List<(Ending?, Text)> = [
    (none, "misses"),
    (Ending { is_blocked: false, advantage: 1 }, "hits"),
    (Ending { is_blocked: true, advantage: 1 }, "+1"),
  ]

  (standing, low) = (figures[each(0..3)], figures[each(0..3)])
  var trials = lab.survey(moves, moves, [20])
  trials[0] = Trial { ..trials[0], guard: :crouching, guarded_standing: standing.0, guarded: low.0 }
  expect text(moves, moves, trials).contains("  {standing.1}, {low.1} crouching  ")
}

test "a chart has a line for each trial" {
  var throw = move("throw", b, [strike(5, 1)], 14)
  throw.strikes[0].effect.height = :unblockable
  (attacker, defender) = (MoveTable(move_set([jab(), throw])), MoveTable(move_set([jab()])))
  expect text(attacker, defender, lab.survey(attacker, defender, [20, 50])).lines() == [
    "attack  distance  on hit  on guard  safe  punished by  interrupted by",
    "jab           20      +3         0  yes   -            -",
    "jab           50  misses    misses  yes   -            -",
    "throw         20      -5      hits  no    jab 19-21    jab 0-2",
    "throw         50  misses    misses  yes   -            -",
  ]
}

test "the chart of combos has a line for each attack at each distance" {
  opener = Move { ..jab(), cancels_into: 1 }
  var throw = Move { ..move("thröw", b, [strike(5, 1)], 14), groups: 1 }
  throw.strikes[0].effect.damage = 100
  attacker = MoveTable(move_set([opener, throw]))
  defender = MoveTable(move_set([Move { ..opener, name: "poke" }]))
  expect combos_text(attacker, defender, combos.survey(attacker, defender, [20, 50], 3)).lines()
    == [
      "attack  distance  reward  combo                     risk  punish",
      "jab           20    120+  jab 0, jab 13 > thröw 20     -  -",
      "jab           50       -  -                            -  -",
      "thröw         20     100  thröw 0                    30+  poke 16, poke 29, poke 42",
      "thröw         50       -  -                            -  -",
    ]

  expect combos_text(attacker, defender, []) == "attack  distance  reward  combo  risk  punish\n"
}
