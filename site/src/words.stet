// The page's sentences, for things that need more than a fixed label.
import time
import ./best { Best, Finish, stars_of }
import ./day { Day, first_day, last_day }
import ./game { Move }
import ./lattice { Cell, Lattice, Strip }
import ./levels { Errand }
import ./link { NoWall }
import ./puzzle { Puzzle }
import ./wall { Refusal }

// Strips have letters so that a screen reader can tell them apart.
pub fn letter(strip: Strip) -> Text { "{Char(u8('A' + strip))}" }

pub fn crossing(cell: Cell) -> Text { "{letter(cell.rising)} and {letter(cell.falling)}" }

pub fn notches(turn: Int) -> Text {
  "{turn.abs().with_noun("notch", "notches")} {if turn < 0 { "left" } else { "right" }}"
}

pub fn describe_strip(strip: Strip, turn_left: Int, linked: [Strip]) -> Text {
  need = if turn_left == 0 { "in place" } else { "needs {notches(turn_left)}" }
  others = linked.filter(other => other != strip).sorted().map(letter)
  if others.is_empty() { return "Strip {letter(strip)}, {need}" }
  "Strip {letter(strip)}, {need}, linked to {others.join(", ")}"
}

pub fn describe_swing(linked_count: Size) -> Text {
  if linked_count == 1 { "1 strip swings alone" } else { "{linked_count} strips swing together" }
}

pub fn explain(refusal: Refusal, lattice: Lattice) -> Text {
  match refusal {
    :inside_out(cell) => {
      shape = if lattice.cells.has(cell) { "diamond" } else { "half diamond" }
      "No further: the striped {shape} would go flat and turn inside out."
    }
    :end_stop => "No further: these slats have turned as far as they go."
    :cell_taken => "That diamond already has a brace."
    :no_such_place => "A brace can't be set down. It has to go in another diamond."
  }
}

pub const weekdays: [Str; 7] = [
  "Monday", "Tuesday", "Wednesday", "Thursday", "Friday", "Saturday", "Sunday",
]

// As in "1 March 2027".
pub fn date(day: Day) -> Text {
  "{day.date().day} {time.month_names[day.date().month - 1]} {day.date().year}"
}

pub fn title(puzzle: Puzzle) -> Text {
  match puzzle {
    :level(level) => "{level.number()}. {level.title}"
    :day(day) => "{weekdays[day.date().weekday() - 1]} {date(day)}"
  }
}

pub fn no_wall(reason: NoWall) -> Text {
  why = match reason {
    :not_a_date => "it doesn't name a real date"
    :before_first => "the first is on {date(first_day)}"
    :after_last => "the last is on {date(last_day)}"
    :not_yet(day) => "it's too soon for {date(day)}"
  }

  "There's no wall at that link: {why}. Here's your last level."
}

pub table task(errand: Errand) -> Str {
  :cart    => "Fold it into the outline on the cart."
  :doorway => "Bend it into the outline round the door."
}

pub fn praise(puzzle: Puzzle, moves: Size, finish: Finish?) -> Text {
  deed = if puzzle.errand() == :cart { "On the cart" } else { "Round the door" }
  verdict = if moves > puzzle.par() {
    "It can be done in {puzzle.par()}."
  } else {
    "That's par. No herder does it better."
  }

  help = if finish is some(made) { ", {hints_used(made.has_hints)}" } else { "" }
  "{deed} in {moves} moves{help}. {verdict}"
}

pub fn boast(finish: Finish) -> Text {
  result = "{finish.moves} moves, par {finish.day.par()}, {hints_used(finish.has_hints)}"
  "Fold the Lattice Wall, {finish.day.name()}: {result}"
}

fn hints_used(has_hints: Bool) -> Str {
  if has_hints { "with hints" } else { "no hints" }
}

pub table hint_rule(has_shown_hint: Bool) -> Str {
  false => `Hints are free, but after the first, every finish of this day's wall says "with hints".`
  true  => `This day's wall has shown a hint, so every finish from now on says "with hints".`
}

pub fn so_far(moves: Size) -> Text { "{moves.with_noun("move", "moves")} so far" }

pub fn describe_day(day: Day, best: Best?, moves_so_far: Size) -> Text {
  var parts: List<Text> = [title(:day(day)), "Par {day.par()}"]
  if best is not none {
    parts.extend(["{stars_of(best, day)} of 3 stars", describe_best(best)])
  }

  if moves_so_far > 0 { parts.push("Unfinished, {so_far(moves_so_far)}") }
  parts.join(". ")
}

pub fn describe_best(best: Best?) -> Text {
  kept = best else return "No result yet"
  match kept.without_hints {
    some(moves) if moves != kept.moves => "Best {kept.moves}, and {moves} with no hints"
    else => "Best {kept.moves}, {hints_used(kept.without_hints is none)}"
  }
}

pub fn suggest(move: Move) -> Text {
  match move {
    :swing(_, turn) => "Hint: swing the ringed tag {notches(turn)}."
    :shift(_, _) => "Hint: move the ringed brace to the other ring."
  }
}

pub fn narrate(move: Move) -> Text {
  match move {
    :swing(_, turn) => "Swing the ringed tag {notches(turn)}."
    :shift(_, _) => "Move the ringed brace to the other ring."
  }
}

// What the rings show, for a screen reader.
pub fn locate(move: Move) -> Text {
  match move {
    :swing(strip, _) => "That's strip {letter(strip)}."
    :shift(_, to) => "That's at {crossing(to)}."
  }
}
