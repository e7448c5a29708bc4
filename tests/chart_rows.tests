// Reads a chart back as cells, so that a test can expect just what a designer would see.

import ../chart
import ../combos
import ../lab
import ../moves { MoveSet }
import ../sparring { MoveId, MoveTable, Stage }
import ./fixtures { in_the_open }

// Returns the cells of each row, without the attack and the distance.
pub fn rows_of(text: Str) -> List<List<Text>> {
  text.lines()[1..].map(line => {
    line.split_text("  ")
      .filter(cell => not cell.is_empty())
      .map(cell => copy cell.trim())[2..]
      .list()
  })
}

// Returns an attack's cells in the lab's chart, from "on hit" to "interrupted by".
pub fn trial_row(
  attacker: MoveSet,
  attack: Str,
  defender: MoveSet,
  stage: Stage = in_the_open(30),
  choice: List<Int>? = none,
) -> List<Text> {
  (one, index, two) = load(attacker, attack, defender)
  (trial, survey) = if choice is some(places) {
    (
      lab.trial_chosen(one, index, two, stage, places),
      lab.survey_chosen(one, two, [stage.distance], places),
    )
  } else {
    (lab.trial(one, index, two, stage), lab.survey(one, two, [stage.distance]))
  }

  if stage == in_the_open(stage.distance) { expect survey[index] == trial }
  rows_of(chart.text(one, two, [trial]))[0]
}

// Returns an attack's cells in the chart of combos: its reward, combo, risk and punish.
pub fn combo_row(
  attacker: MoveSet,
  attack: Str,
  defender: MoveSet,
  stage: Stage = Stage { distance: 30 },
  limit: Int = 8,
) -> List<Text> {
  (one, index, two) = load(attacker, attack, defender)
  survey = combos.survey(one, two, [stage.distance], limit, stage.left_room, stage.right_room)
  expect survey[index] == combos.stakes(one, index, two, stage, limit)
  rows_of(chart.combos_text(one, two, survey))[index]
}

fn load(attacker: MoveSet, attack: Str, defender: MoveSet) -> (MoveTable, MoveId, MoveTable) {
  one = MoveTable(attacker)
  index = one.find(attack) else panic("it's one of the attacker's moves")
  (one, index, MoveTable(defender))
}
