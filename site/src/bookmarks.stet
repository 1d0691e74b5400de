// Remembers which level to open. It's kept apart from the results, so that no move rewrites those.
import storage
import ./level_results
import ./levels { Level }
import ./puzzle { Puzzle }

live in_this_tab = storage.slot("lattice-wall-own-level", "", area: :session, shows_notice: false)
live in_any_tab = storage.slot("lattice-wall-last-level", "", shows_notice: false)

// The level that was last chosen or moved on, in any tab. Earlier versions of the page saved it
// with the results, and that stands in until there's a bookmark.
pub live last_level: Level = Level.from_name(@in_any_tab.value)
  else Level.from_name(level_results.progress.last_level)
  else :first_fold

// A reload stays on its tab's own level. A new tab has none, and takes the last.
pub live level_to_load = Level.from_name(@in_this_tab.value) else @last_level

// A day needs no bookmark, since it's in the address.
pub fn set_own_level(puzzle: Puzzle) {
  @in_this_tab.set(if puzzle is :level(level) { level.name } else { "" })
}

// A day leaves the last level as it is.
pub fn set_last_level(puzzle: Puzzle) {
  if puzzle is :level(level) { @in_any_tab.set(level.name) }
}
