// Remembers which level to open. It's kept apart from the results, so that no move rewrites those.
import storage
import ./levels { Level }
import ./puzzle { Puzzle }

live in_this_tab = storage.slot("lattice-wall-own-level", "", area: :session, shows_notice: false)
live in_any_tab = storage.slot("lattice-wall-last-level", "", shows_notice: false)

// The level that this tab has open. A day needs no note, since it's in the address.
pub live own = Level.from_name(@in_this_tab.value)

// The level that was last chosen or moved on.
pub live latest = Level.from_name(@in_any_tab.value)

pub fn note_open(puzzle: Puzzle) {
  @in_this_tab.set(if puzzle is :level(level) { level.name } else { "" })
}

pub fn note_played(puzzle: Puzzle) {
  if puzzle is :level(level) { @in_any_tab.set(level.name) }
}
