// Takes on what other tabs do with the wall that's open.
import storage
import ./complaints
import ./day_results
import ./hand
import ./hints
import ./level_results
import ./newcomer
import ./play
import ./shelf
import ./sound

live other_games = storage.watch(shelf.prefix, on.outside_change: catch_up_if_unfinished())

task catch_up_on_waking {
  loop {
    await Window.wait_for(["visibilitychange"])
    catch_up_if_unfinished()
  }
}

// A finish stays on the screen until the player leaves it.
pub fn catch_up_if_unfinished() {
  if not play.is_solved { _ = catch_up() }
}

// Returns whether another tab had left a game to take on.
pub fn catch_up() -> Bool {
  // Following is silent, earns no result, and changes no game or result that's saved.
  claim sound.pluck never called
    and level_results.record never called
    and day_results.record never called
  claim never uses Storage.set except [shelf.write_trial]

  newer = shelf.reconcile(play.puzzle, play.game) else return false
  hand.empty()
  hints.forget()

  // A refusal was about the game that's going. A link that has no wall still has none.
  complaints.clear_refusal()
  newcomer.note_begun(play.puzzle)
  play.take_on(newer)
  day_results.read_diary()
  true
}
