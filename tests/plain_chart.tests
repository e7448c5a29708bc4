// A slow and obvious chart, with a Text for each cell, which the real one has to match exactly.

import random
import unicode
import ../bench/team
import ../chart
import ../lab { Answer, Ending, Trial }
import ../sparring { MoveTable }
import ./random_bouts

fn text(attacker: MoveTable, defender: MoveTable, trials: [Trial]) -> Text {
  var rows: List<List<Text>> = [
    ["attack", "distance", "on hit", "on guard", "safe", "punished by", "interrupted by"],
  ]
  for trial in trials {
    (standing, low) = (on_guard(trial.guarded_standing), on_guard(trial.guarded))
    rows.push([
      attacker.set.moves[trial.attack].name,
      "{trial.distance}",
      advantage(trial.unguarded),
      if trial.guard == :crouching {
        "{standing}, {low} crouching"
      } else {
        on_guard(trial.guarded)
      },
      if trial.is_safe() { "yes" } else { "no" },
      counters(defender, trial.answers, answer => answer.punishes),
      counters(defender, trial.answers, answer => answer.interrupts),
    ])
  }

  unicode.format_table(rows, [:left, :right, :right, :right])
}

fn on_guard(ending: Ending?) -> Text {
  if ending?.is_blocked == false { "hits" } else { advantage(ending) }
}

fn advantage(ending: Ending?) -> Text {
  frames = ending?.advantage else return "misses"
  if frames > 0 { "+{frames}" } else { "{frames}" }
}

fn counters(defender: MoveTable, answers: [Answer], starts: fn(Answer) -> List<Int>) -> Text {
  var found = List<Text>()
  for answer in answers {
    frames = starts(answer)
    if not frames.is_empty() {
      found.push("{defender.set.moves[answer.move].name} {runs(frames)}")
    }
  }

  if found.is_empty() { "-" } else { found.join(", ") }
}

// Writes rising frames as runs, such as "0-2/7".
fn runs(frames: [Int]) -> Text {
  var out = ""
  for index, frame in frames {
    continues_run = frames.get(index - 1) == frame - 1
    ends_run = frames.get(index + 1) != frame + 1
    if not continues_run {
      out.add(if index == 0 { "{frame}" } else { "/{frame}" })
    } else if ends_run {
      out.add("-{frame}")
    }
  }

  out
}

const odd_names: List<Text> = [
  "",
  " ",
  "a b ",
  "~",
  "tab\t",
  "\u{7f}",
  "\u{301}",
  "昇龍拳",
  "é",
  "\u{200f}x",
]

test "a chart of moves with any names matches the plain one" (seed: u32, name: Text) {
  var rng = random.new(seed)
  var sets = List.filled_by(2, _ => random_bouts.move_set(edit rng))
  for edit set in sets {
    for edit move in set.moves {
      move.name = match rng.below(20) {
        0 => name.first_bytes(255)
        1..=2 => odd_names[rng.below(odd_names.size)]
        else => "x".repeat(rng.below(40))
      }
    }
  }

  (attacker, defender) = (MoveTable(sets[0]), MoveTable(sets[1]))
  distances =
    List.filled_by(rng.below(4), _ => if rng.chance(0.1) { u16(65535) } else { u16(rng.below(15)) })
  trials = lab.survey(attacker, defender, distances)
  expect chart.text(attacker, defender, trials) == text(attacker, defender, trials)
}

test "a chart of a team's fighters matches the plain one" {
  var rng = random.new(1)
  attacker = MoveTable(team.fighter(edit rng, "one"))
  defender = MoveTable(team.fighter(edit rng, "two"))
  trials = lab.survey(attacker, defender, [0, 60, 120, 180])
  expect chart.text(attacker, defender, trials) == text(attacker, defender, trials)
}
