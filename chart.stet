// Writes the lab's findings, and the combos that go with them, as tables for a designer to read.

pub module

import parallel
import unicode
import ./combos { Combo, Stakes }
import ./lab { Answer, Ending, Trial }
import ./sparring { MoveTable }

const columns = 7

const titles: List<Text> = [
  "attack", "distance", "on hit", "on guard", "safe", "punished by", "interrupted by",
]

// The columns after these are aligned left.
const alignments: [unicode.Align; 4] = [:left, :right, :right, :right]

// Each core writes the cells of about this many answers at a time.
const answers_in_a_block = 2000

// Returns a line for each trial, which has to have been made with these two tables.
pub fn text(attacker: MoveTable, defender: MoveTable, trials: [Trial]) -> Text {
  var heading = Cells {}
  for title in titles { heading.add((edit out) => out.add(title)) }
  groups = trials.chunks(answers_in_a_block / (defender.set.moves.size + 1)).list()
  var blocks = if groups.size <= 2 {
    groups.map(group => cells_of(attacker, defender, group))
  } else {
    parallel.map(groups, group => cells_of(attacker, defender, group))
  }

  blocks.insert(0, heading)

  // Both ways give the same table. `lined_up` halves the chart's time, since it copies and measures
  // no cell, but only `format_table` knows how wide a character outside printable ASCII is.
  if has_plain_names(attacker) and has_plain_names(defender) { return lined_up(blocks) }
  rows = blocks.flat_map(cells => {
    List.filled_by(
      cells.rows(),
      row => List.filled_by(columns, column => copy cells.at(row, column)),
    )
  })

  unicode.format_table(rows, alignments)
}

fn cells_of(attacker: MoveTable, defender: MoveTable, trials: [Trial]) -> Cells {
  var cells = Cells {}
  cells.bounds.reserve_exact(trials.size * columns)

  // This is a guess, which saves each core from keeping a freed buffer of every smaller size.
  cells.text.reserve(trials.size * (32 + 16 * defender.set.moves.size))
  for trial in trials {
    cells.add((edit out) => out.add(attacker.set.moves[trial.attack].name))
    cells.add((edit out) => out.add_int(trial.distance))
    cells.add((edit out) => add_advantage(edit out, trial.unguarded))
    cells.add((edit out) => {
      add_on_guard(edit out, trial.guarded_standing)
      if trial.guard == :crouching {
        out.add(", ")
        add_on_guard(edit out, trial.guarded)
        out.add(" crouching")
      }
    })

    cells.add((edit out) => out.add(if trial.is_safe() { "yes" } else { "no" }))
    cells.add((edit out) => add_counters(edit out, defender, trial.answers, :punishes))
    cells.add((edit out) => add_counters(edit out, defender, trial.answers, :interrupts))
  }

  cells
}

// Whether each byte of each name takes one column on the screen.
fn has_plain_names(moves: MoveTable) -> Bool {
  moves.set.moves.all(move => move.name.bytes.all(byte => byte is ' '..='~'))
}

// The text of some rows' cells, end to end, and where each begins and ends.
type Cells { text: Text = "", bounds: List<Size> = [0] }

inline fn Cells.add(edit self, write: fn(edit Text)) {
  write(edit @text)
  @bounds.push(@text.size)
}

fn Cells.at(self, row: Size, column: Size) -> Str {
  @text[@bounds[row * columns + column]..@bounds[row * columns + column + 1]]
}

fn Cells.rows(self) -> Size { @bounds.size / columns }

// This is `unicode.format_table` for cells whose width is their size.
fn lined_up(blocks: [Cells]) -> Text {
  var widths = [0; columns - 1], size = 0
  for cells in blocks {
    for row in 0..cells.rows() {
      for column, edit width in widths { width = max(width, cells.at(row, column).size) }
      size += cells.at(row, columns - 1).size + 1
    }
  }

  spaces = " ".repeat(widths.sum() + 2 * widths.size)
  var out = ""
  out.reserve(size + blocks.sum(cells => cells.rows()) * spaces.size)
  for cells in blocks {
    for row in 0..cells.rows() {
      for column, width in widths {
        cell = cells.at(row, column)
        before = if alignments.get(column) == :right { width - cell.size } else { 0 }
        out.add(spaces[..before])
        out.add(cell)
        out.add(spaces[..width - cell.size - before + 2])
      }

      out.add(cells.at(row, columns - 1))
      out.push('\n')
    }
  }

  out
}

fn add_on_guard(edit out: Text, ending: Ending?) {
  if ending?.is_blocked == false { out.add("hits") } else { add_advantage(edit out, ending) }
}

fn add_advantage(edit out: Text, ending: Ending?) {
  match ending?.advantage {
    some(frames) if frames > 0 => out.add("+{frames}")
    some(frames) => out.add_int(frames)
    none => out.add("misses")
  }
}

type Kind = punishes | interrupts

inline fn add_counters(edit out: Text, defender: MoveTable, answers: [Answer], kind: Kind) {
  start = out.size
  for answer in answers {
    frames = if kind == :punishes { answer.punishes[..] } else { answer.interrupts[..] }
    if frames.is_empty() { continue }
    if out.size > start { out.add(", ") }
    out.add(defender.set.moves[answer.move].name)
    out.push(' ')
    add_runs(edit out, frames)
  }

  if out.size == start { out.push('-') }
}

// Writes rising frames as runs, such as "0-2/7".
inline fn add_runs(edit out: Text, frames: [Int]) {
  var first = 0
  while first < frames.size {
    // There's usually just one run, and its ends are enough to tell.
    var last = frames.size - 1
    if frames[last] - frames[first] != last - first {
      last = first
      while frames.get(last + 1) == frames[last] + 1 { last += 1 }
    }

    if first > 0 { out.push('/') }
    add_frame(edit out, frames[first])
    if last > first {
      out.push('-')
      add_frame(edit out, frames[last])
    }

    first = last + 1
  }
}

// A chart is mostly frames of one or two digits, and writing those here takes about 4% less time in
// all than calling `add_int` for each.
inline fn add_frame(edit out: Text, frame: Int) {
  if 0 <= frame < 100 {
    if frame >= 10 { out.push(u8('0' + frame / 10)) }
    out.push(u8('0' + frame % 10))
  } else {
    out.add_int(frame)
  }
}

// Returns a line for each attack's reward and risk, which have to have been found with these two
// tables.
pub fn combos_text(attacker: MoveTable, defender: MoveTable, found: [Stakes]) -> Text {
  var rows: List<List<Text>> = [["attack", "distance", "reward", "combo", "risk", "punish"]]
  for Stakes { attack, distance, reward, risk } in found {
    rows.push([
      attacker.set.moves[attack].name,
      "{distance}",
      damage_text(reward),
      links_text(attacker, reward),
      damage_text(risk),
      links_text(defender, risk),
    ])
  }

  unicode.format_table(rows, [:left, :right, :right, :left, :right])
}

fn damage_text(found: Combo?) -> Text {
  combo = found else return "-"
  if combo.has_longer { "{combo.damage}+" } else { "{combo.damage}" }
}

fn links_text(fighter: MoveTable, found: Combo?) -> Text {
  combo = found else return "-"
  var out = ""
  for index, link in combo.links {
    if index > 0 {
      out.add(if link.is_cancel { " > " } else { ", " })
    }

    out.add("{fighter.set.moves[link.move].name} {link.start}")
  }

  out
}
