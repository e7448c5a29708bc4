// The demo's fighters, charted against a choice of the defender's moves.

import ../chart
import ../demo/roster { boxer, karateka }
import ../joystick { a, b, right }
import ../lab { Answer }
import ../moves { MoveSet }
import ../sparring { Bout, MoveTable, Stage }
import ./chart_rows { rows_of, trial_row }
import ./demo_fighters { boxer_with_low_rush, boxer_with_rush_on, karateka_with_high }
import ./fixtures { holding, in_the_open }

// The places of the Boxer's moves.
const jab = 0
const one_two = 1
const hammer = 2
const rush = 3

fn survey_rows(
  attacker: MoveSet,
  defender: MoveSet,
  distance: u16,
  choice: [Int],
) -> List<List<Text>> {
  (one, two) = (MoveTable(attacker), MoveTable(defender))
  rows_of(chart.text(one, two, lab.survey_chosen(one, two, [distance], choice)))
}

test "a survey tries every attack against the jab and the rush" {
  expect survey_rows(karateka(), boxer(), 30, [jab, rush]) == [
    ["+5", "+2", "yes", "-", "jab 0"],
    ["+5", "-3", "no", "jab 36", "jab 0-6"],
    ["-5", "-13", "no", "jab 34-44, rush 34-36", "jab 0-4"],
    ["+2", "-6", "no", "jab 35-38", "jab 0-5"],
    ["-13", "-21", "no", "jab 31-49, rush 31-41", "-"],
  ]
}

test "a survey tries every attack against the sweep" {
  found = survey_rows(boxer(), karateka(), 80, [2])
  expect found.size == 4 and found[jab] == ["misses", "misses", "no", "sweep 4", "sweep 0-3"]
  expect found[hammer][3..] == ["sweep 21-23", "sweep 0-20"]
  expect found[rush][3..] == ["sweep 37-38", "sweep 0-2"]
}

test "a trial has one answer for each chosen move, in the table's order" {
  choice = [3, 1, 3]
  found = lab.trial_chosen(MoveTable(karateka()), 2, MoveTable(boxer()), in_the_open(30), choice)
  expect found.answers.map(answer => (answer.move, answer.together))
    == [(1, :answer_wins), (3, :attack_wins)]
  expect trial_row(karateka(), "sweep", boxer(), choice: choice)[3..]
    == ["one-two 34-41, rush 34-36", "one-two 0-1"]
  expect trial_row(karateka(), "sweep", boxer(), in_the_open(80), choice: choice)[3..]
    == ["rush 34-36", "-"]
}

test "a chosen move punishes the palm only from the corner" {
  expect trial_row(karateka(), "palm", boxer(), in_the_open(80), choice: [one_two])
    == ["+2", "-6", "yes", "-", "one-two 0-2"]

  cornered = Stage { distance: 80, left_room: 1000, right_room: 0 }
  expect trial_row(karateka(), "palm", boxer(), cornered, choice: [one_two])
    == ["+2", "-6", "no", "one-two 35", "one-two 0-2"]
}

test "the chosen moves decide which guard a row is for" {
  set = karateka_with_high("kick")
  expect trial_row(set, "kick", boxer(), choice: [jab, one_two, hammer, rush])
    == ["+5", "-3", "no", "jab 36", "jab 0-6, one-two 0-3"]
  expect trial_row(set, "kick", boxer(), choice: [one_two])
    == ["+5", "-3, misses crouching", "no", "one-two 12-21", "one-two 0-3"]
}

test "an attack that only an unchosen move punishes isn't safe" {
  var bout = Bout(MoveTable(karateka()), MoveTable(boxer()), in_the_open(30))
  frames = bout.play(holding(0, 39, [(0, joystick.b)]), holding(right, 39, [(36, a)]))
  expect frames[9].left.landed?.kind == :blocked and frames[38].right.landed?.kind == :counter_hit

  expect trial_row(karateka(), "kick", boxer(), choice: [hammer]) == ["+5", "-3", "no", "-", "-"]
}

test "an attack that an unchosen move punishes only from the low guard isn't safe" {
  expect trial_row(karateka_with_high("jab"), "jab", boxer(), choice: [hammer])
    == ["+5", "+2", "no", "-", "-"]
}

test "a chosen move that an unchosen one hides is no counter" {
  (attacker, defender) = (MoveTable(karateka()), MoveTable(boxer_with_low_rush()))
  found = lab.trial_chosen(attacker, 2, defender, in_the_open(80), [rush])
  expect found.answers == [Answer { move: 3, together: :attack_wins }] and found.is_safe()
}

test "a chosen move whose buttons are taken by two unchosen moves is no counter" {
  expect trial_row(karateka(), "sweep", boxer_with_rush_on(a | b), in_the_open(80), choice: [rush])
    == ["-5", "-13", "yes", "-", "-"]
}

test "a trial refuses an empty choice, and the first place that isn't in the table" {
  (one, two) = (MoveTable(karateka()), MoveTable(boxer()))
  expect lab.trial_chosen(one, 0, two, in_the_open(30), []) fails :empty

  place = each(4, -1, 255, 256, Int.min_value(), Int.max_value())
  expect lab.trial_chosen(one, 0, two, in_the_open(30), [0, place, 9]) fails :no_such_place(found)
    and found == place
}

test "a survey refuses a bad choice, even with nothing to try" {
  (one, two) = (MoveTable(karateka()), MoveTable(boxer()))
  distances = List.filled(each(0, 1), u16(30))
  expect lab.survey_chosen(one, two, distances, []) fails :empty
  expect lab.survey_chosen(one, two, distances, [0, 4]) fails :no_such_place(4)
  expect lab.survey_chosen(
    one,
    MoveTable(MoveSet { ..boxer(), moves: [] }),
    distances,
    [],
  ) fails :empty
}

test "a refused choice says what's wrong" {
  expect "{lab.BadChoice.empty}" == "a choice needs at least one of the defender's moves"
  expect "{lab.BadChoice.no_such_place(4)}" == "the defender's table has no move in place 4"
}
