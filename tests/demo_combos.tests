// The combos of the demo's fighters, with the small changes that a designer might make to them.

import ../chart
import ../combos { BadLimit }
import ../demo/roster { boxer, karateka }
import ../joystick { a, b, c, d, down, right }
import ../moves { Move, MoveSet, Pose, Step }
import ../sparring { Bout, MoveTable, Stage }
import ./chart_rows { combo_row, rows_of, trial_row }
import ./demo_fighters {
  boxer_with_follow_up, boxer_with_low_rush, boxer_with_rush_on, dasher, karateka_with_high,
}
import ./fixtures { holding, in_the_open }

const far = Stage { distance: 80 }

test "the rewards and risks in the open" {
  expect combo_row(karateka(), "jab", boxer())
    == ["180", "jab 0, jab 20, jab 40 > palm 52", "-", "-"]
  expect combo_row(karateka(), "jab", boxer(), far) == ["-", "-", "-", "-"]
  expect combo_row(karateka(), "kick", boxer())
    == ["210", "kick 0, jab 39 > palm 51", "150", "jab 36, jab 56 > rush 67"]
  expect combo_row(boxer(), "hammer", karateka())
    == ["360", "hammer 0, one-two 43, jab 95, jab 115 > rush 126", "-", "-"]

  // The sweep and the palm tie with the kick.
  expect combo_row(boxer(), "hammer", karateka(), far) == ["-", "-", "90", "kick 21"]
}

test "a reward keeps to the limit, and says if a combo is longer" {
  expect combo_row(karateka(), "jab", boxer(), limit: 1)[..2] == ["30+", "jab 0"]
  expect combo_row(karateka(), "jab", boxer(), limit: 3)[..2] == ["150+", "jab 0, jab 20 > palm 32"]
  expect combo_row(karateka(), "jab", boxer(), limit: 4)[0] == "180"
}

test "a risk keeps to the limit, and says if a combo is longer" {
  expect combo_row(karateka(), "rising fist", boxer(), limit: 1)[2..] == ["120+", "one-two 31"]
  expect combo_row(karateka(), "rising fist", boxer(), limit: 3)[2..]
    == ["240+", "one-two 31, jab 83 > rush 94"]
  expect combo_row(karateka(), "rising fist", boxer())[2..]
    == ["330", "hammer 31, one-two 74, jab 126 > rush 137"]
}

test "a limit of 0 or 17 is refused" {
  limit = each(0, 17)
  expect combo_row(karateka(), "jab", boxer(), limit: limit) fails BadLimit { limit }
}

test "a jab repeats forever on a fighter with its back to the wall" {
  cornered = Stage { distance: 30, left_room: 1000, right_room: 0 }
  expect combo_row(karateka(), "jab", boxer(), cornered)[..2]
    == ["300+", "jab 0, jab 20, jab 40, jab 60, jab 80, jab 100, jab 120 > palm 132"]
  expect combo_row(karateka(), "jab", boxer(), cornered, limit: 16)[0] == "540+"
  expect combo_row(karateka(), "kick", boxer(), cornered)[2..]
    == ["180", "jab 36, jab 56, jab 76 > rush 87"]

  expect combo_row(karateka(), "kick", boxer(), Stage {
    distance: 30,
    left_room: 0,
    right_room: 1000,
  })
    == [
      "210",
      "kick 0, jab 39 > palm 51",
      "300+",
      "jab 36, jab 56, jab 76, jab 96, jab 116, jab 136, jab 156 > rush 167",
    ]
}

test "the jab's combo works in a bout, though the victim holds back" {
  presses =
    holding(0, 120, [(0, a), (20, a), (40, a), (46, down), (47, down | right), (48, right | a)])
  var bout = Bout(MoveTable(karateka()), MoveTable(boxer()), Stage { distance: 30 })
  frames = bout.play(presses, holding(0, 4) + holding(right, 116))
  hits = List.filled_by(120, at => at).filter(at => frames[at].left.landed?.kind == :hit)
  expect hits == [3, 23, 43, 60] and bout.frame.right.damage == 180
}

test "a move's second strike only counts if the victim is still stunned" {
  var set = boxer()
  set.moves[1].strikes[0].effect.hit_stun = 7
  expect combo_row(set, "one-two", karateka())[..2] == ["30", "one-two 0"]
  set.moves[1].strikes[0].effect.hit_stun = 8
  expect combo_row(set, "one-two", karateka())[..2]
    == ["270", "one-two 0, jab 52, jab 72 > rush 83"]
}

test "a hidden move follows by a cancel, unless that allows the move that hides it" {
  var set = boxer_with_low_rush()
  expect combo_row(set, "jab", karateka())[..2] == ["180", "jab 0, jab 20, jab 40 > rush 51"]
  expect combo_row(karateka(), "sweep", set, far)[2..] == ["-", "-"]

  set.moves[0].groups = set.moves[0].cancels_into
  expect combo_row(set, "jab", karateka(), limit: 3)[..2] == ["90+", "jab 0 > jab 11 > jab 22"]
  set.moves[3].priority = 1
  expect combo_row(set, "jab", karateka(), limit: 3)[..2] == ["150+", "jab 0 > jab 11 > rush 22"]
}

test "a rush whose buttons each start another move is no risk" {
  set = boxer_with_rush_on(each(a | b, a | b | c))
  expect combo_row(karateka(), "sweep", set, far)[2..] == ["-", "-"]
}

test "a cancel reaches a rush on two buttons, unless it allows moves that take both" {
  var set = boxer_with_rush_on(a | c)
  special = set.moves[0].cancels_into
  set.moves[0].groups = special
  expect combo_row(set, "jab", karateka(), limit: 2)[..2] == ["120+", "jab 0 > rush 11"]
  set.moves[2].groups = special
  expect combo_row(set, "jab", karateka(), limit: 2)[..2] == ["60+", "jab 0 > jab 11"]
}

test "a move with a step that has no directions never follows, but is still an attack" {
  var set = boxer()
  set.moves[3].gesture[0].directions = 0
  expect combo_row(set, "jab", karateka())[..2] == ["90", "jab 0, jab 20, jab 40"]
  expect combo_row(set, "rush", karateka()) == combo_row(boxer(), "rush", karateka())
}

test "a hidden follow-up only follows by a cancel, and is still an attack" {
  var set = boxer_with_follow_up()
  set.moves[4].strikes[0].effect.damage = 100
  expect combo_row(set, "jab", karateka(), limit: 3)[..2]
    == ["160+", "jab 0 > follow-up 11, jab 30"]
  expect combo_row(set, "follow-up", karateka(), limit: 3)[..2]
    == ["230+", "follow-up 0, jab 19 > follow-up 30"]
}

test "a jab that only the low guard punishes has that guard's risk" {
  expect combo_row(karateka_with_high("jab"), "jab", boxer())
    == ["180", "jab 0, jab 20, jab 40 > palm 52", "270", "one-two 5, jab 57, jab 77 > rush 88"]
}

test "a loop through a dash gets a +" {
  presses = List.filled(100, holding(0, 16, [(0, a), (12, d)])).flat_map(lap => lap)
  stage = Stage { distance: 30, right_room: 65535 }
  var bout = Bout(MoveTable(dasher()), MoveTable(boxer()), stage)
  _ = bout.play(presses, holding(0, 4) + holding(right, presses.size - 4))
  expect bout.frame.right.damage == 100 * 30

  expect combo_row(dasher(), "jab", boxer(), limit: 16)[0] == "390+"
}

test "a dash is listed, and counts toward the limit and in ties" {
  expect combo_row(dasher(), "jab", boxer(), limit: each(4, 5))[..2]
    == ["180+", "jab 0, jab 20, jab 40 > palm 52"]
  expect combo_row(dasher(), "jab", boxer(), limit: 6)[..2]
    == ["210+", "jab 0 > dash 12, jab 16, jab 36, jab 56 > palm 68"]
}

test "a dash has no reward of its own" {
  expect combo_row(dasher(), "dash", boxer())[..2] == ["-", "-"]
}

test "a dash that no cancel reaches is too slow for the jab's loop" {
  var set = dasher()
  set.moves[5].groups = 0
  expect combo_row(set, "jab", boxer(), limit: 16)[0] == "180"
}

test "a dash is never last, but a hit after it is noticed past the limit" {
  set = MoveSet { ..dasher(), moves: [dasher().moves[0], dasher().moves[5]] }
  stage = Stage { distance: 55 }
  expect combo_row(set, "jab", boxer(), stage, limit: each(1, 2))[..2] == ["30+", "jab 0"]
  expect combo_row(set, "jab", boxer(), stage, limit: 3)[..2] == ["60+", "jab 0 > dash 12, jab 16"]
}

test "a risk can have a dash" {
  expect combo_row(boxer(), "one-two", dasher(), limit: 5)[2..]
    == ["180+", "jab 48 > dash 60, jab 64, jab 84 > palm 96"]
}

test "a dash can be punished" {
  expect trial_row(dasher(), "dash", boxer()) == ["misses", "misses", "no", "jab 0-1", "-"]
  expect combo_row(dasher(), "dash", boxer(), in_the_open(30), limit: 4)
    == ["-", "-", "180+", "jab 0, jab 20, jab 40 > rush 51"]
}

test "a cancel reaches a hidden dash, unless it allows the jab that hides it" {
  var set = dasher()
  set.moves[5].gesture = [Step { buttons: a }]
  expect combo_row(set, "jab", boxer(), in_the_open(30), limit: 6)[..2]
    == ["210+", "jab 0 > dash 12, jab 16, jab 36, jab 56 > palm 68"]

  set.moves[0].groups = set.moves[0].cancels_into
  expect combo_row(set, "jab", boxer(), in_the_open(30), limit: 16)[..2]
    == ["330", "jab 0 > jab 12 > jab 24 > jab 36 > jab 48 > jab 60 > jab 72 > jab 84 > palm 96"]
}

// The lunge ends up as far from the Boxer as the jab does, but further from its own wall. So its
// search mustn't reuse the jab's, in which the wall cut the sway's step back short.
test "a wall counts even if a dash only touches it partway" {
  var set = dasher()
  jab = set.moves[0]
  var lunge = Move { ..jab, name: "lunge" }
  lunge.strikes[0].windup[0].travel = 5
  back = Pose { frames: 2, travel: -10, hurt: set.standing }
  sway = Move { ..set.moves[5], name: "sway", recovery: [back, Pose { ..back, travel: 10 }] }
  set.moves = [jab, lunge, sway]

  (one, two) = (MoveTable(set), MoveTable(boxer()))
  found = combos.survey(one, two, [55, 70], limit: 3, left_room: 15)
  rows = rows_of(chart.combos_text(one, two, found))
  (jab_at_55, lunge_at_70) = (rows[0], rows[3])
  expect jab_at_55[..2] == ["60", "jab 0 > sway 12, jab 16"]
  expect lunge_at_70[..2] == ["30", "lunge 0"]
}
