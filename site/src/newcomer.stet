// Someone who came by a day's link may never have seen the first levels' advice.
import ./day_results
import ./level_results
import ./play
import ./puzzle { Puzzle }

// The walls that this tab knows to have had a move, even if it's been taken back since.
var begun = Set<Puzzle>()

pub live needs_advice = day_results.entry is some(entry)
  and entry.best is none
  and play.game.move_count() == 0
  and not @begun.has(play.puzzle)
  and not level_results.progress.has_finished_a_level()

pub fn note_begun(puzzle: Puzzle) { @begun.add(puzzle) }
