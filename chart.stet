// Writes the lab's findings as a table for a designer to read.

pub module

import unicode
import ./lab { Answer, Ending, Trial }
import ./sparring { MoveTable }

// Returns a line for each trial, which has to have been made with these two tables.
pub fn text(attacker: MoveTable, defender: MoveTable, trials: [Trial]) -> Text {
  var rows: List<List<Text>> = [
    ["attack", "distance", "on hit", "on guard", "safe", "punished by", "interrupted by"],
  ]
  for trial in trials {
    rows.push([
      attacker.set.moves[trial.attack].name,
      "{trial.distance}",
      advantage(trial.unguarded),
      if trial.guarded?.is_blocked == false { "hits" } else { advantage(trial.guarded) },
      if trial.is_safe() { "yes" } else { "no" },
      counters(defender, trial.answers, answer => answer.punishes),
      counters(defender, trial.answers, answer => answer.interrupts),
    ])
  }

  unicode.format_table(rows, [:left, :right, :right, :right])
}

fn advantage(ending: Ending?) -> Text {
  frames = ending?.advantage else return "misses"
  if frames > 0 { "+{frames}" } else { "{frames}" }
}

fn counters(defender: MoveTable, answers: [Answer], starts: fn(Answer) -> List<Int>) -> Text {
  var found = List<Text>()
  for answer in answers {
    frames = starts(answer)
    if not frames.is_empty() {
      found.push("{defender.set.moves[answer.move].name} {runs(frames)}")
    }
  }

  if found.is_empty() { "-" } else { found.join(", ") }
}

// Writes rising frames as runs, such as "0-2/7".
fn runs(frames: [Int]) -> Text {
  var out = ""
  for index, frame in frames {
    continues_run = frames.get(index - 1) == frame - 1
    ends_run = frames.get(index + 1) != frame + 1
    if not continues_run {
      out.add(if index == 0 { "{frame}" } else { "/{frame}" })
    } else if ends_run {
      out.add("-{frame}")
    }
  }

  out
}
