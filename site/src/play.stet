// The puzzle that's being played.
import storage
import ./best { Best, Finish }
import ./bookmarks
import ./complaints
import ./device
import ./diary
import ./game { Game, Move }
import ./hand
import ./hints
import ./level_results
import ./puzzle { Puzzle }
import ./shelf
import ./sound
import ./visit { Visit }

pub var puzzle: Puzzle = if device.link() is :day(day) {
  :day(day)
} else {
  :level(bookmarks.level_to_load)
}

task stay_through_a_reload {
  restart on @puzzle

  bookmarks.set_own_level(@puzzle)
}

var visit = Visit(shelf.game_for(@puzzle))

// What the diary has for the day that's open. A level has none.
pub data Entry { best: Best?, has_shown_hint: Bool, is_unsaved: Bool }

pub var entry = entry_for(@puzzle)
live other_diaries = storage.watch(diary.prefix, on.outside_change: read_diary())
live other_games = storage.watch(shelf.prefix, on.outside_change: catch_up_if_unfinished())

// A hint that another tab shows afterward doesn't change this.
var last_finish: Finish? = none

// The walls that this tab knows to have had a move, even if it's been taken back since.
var played = Set<Puzzle>()

pub live game = @visit.game
pub live can_undo = @visit.can_undo()
pub live is_solved = @game.is_solved()
pub live day_finish = if @is_solved { @last_finish } else { none }

// Someone who came by a day's link may never have seen the first levels' advice.
pub live is_newcomer = @entry is some(entry)
  and entry.best is none
  and @game.move_count() == 0
  and not @played.has(@puzzle)
  and not level_results.progress.has_finished_a_level()

pub fn open(puzzle: Puzzle) {
  @puzzle = puzzle
  @visit = Visit(shelf.game_for(puzzle))
  @last_finish = none
  read_diary()

  // A game that couldn't be saved may have been overtaken since.
  _ = catch_up()
}

fn entry_for(puzzle: Puzzle) -> Entry? {
  :day(day) = puzzle else return none
  Entry {
    best: diary.best_of(day),
    has_shown_hint: diary.has_shown_hint(day),
    is_unsaved: diary.is_unsaved(day),
  }
}

fn read_diary() { @entry = entry_for(@puzzle) }

pub fn note_hint() {
  if @puzzle is :day(day) { diary.note_hint(day) }
  read_diary()
}

// Takes on what another tab has done with this wall, and returns whether there was anything. A tab
// that's asleep hears nothing, so each change to the game asks first, and is dropped if there was.
fn catch_up() -> Bool {
  // Following is silent, earns no result, and changes no game or result that's saved.
  claim sound.pluck never called and finish never called
  claim never uses Storage.set except [shelf.has_room_for]

  newer = shelf.newer_game(@puzzle, @game) else return false
  hand.empty()
  hints.forget()

  // A refusal was about the game that's going. A link that has no wall still has none.
  complaints.clear_refusal()
  @played.add(@puzzle)
  @visit = Visit(newer)
  read_diary()
  true
}

// A finish stays on the screen until the player leaves it.
pub fn catch_up_if_unfinished() {
  if not @is_solved { _ = catch_up() }
}

task catch_up_on_waking {
  loop {
    await Window.wait_for(["visibilitychange"])
    catch_up_if_unfinished()
  }
}

fn keep_game(shown: Game) {
  @played.add(@puzzle)
  shelf.keep(@puzzle, @game, shown)
  bookmarks.set_last_level(@puzzle)
}

pub fn undo() {
  if catch_up() or not @can_undo { return }
  shown = @game
  @visit.undo()
  keep_game(shown)
}

pub fn restart() {
  if catch_up() { return }
  shown = @game
  @visit.restart()
  if shown.is_under_way() { keep_game(shown) }
}

// The count of a puzzle's unfinished game, or 0 if it has none.
pub fn moves_so_far(puzzle: Puzzle) -> Size { shelf.game_for(puzzle).move_count() }

pub fn make(move: Move) {
  if @is_solved or catch_up() { return }
  complaints.clear()
  shown = @game
  @visit.play(move) catch refusal {
    complaints.show_refusal(refusal)
    return
  }

  // A hint that couldn't be saved goes before the game that it helped.
  if @puzzle is :day(day) { diary.save(day) }
  keep_game(shown)
  sound.made(move, @game.wall)
  if @is_solved { finish(@puzzle, @game.move_count()) }
}

fn finish(puzzle: Puzzle, moves: Size) {
  match puzzle {
    :level(level) => level_results.record(level, moves)
    :day(day) => {
      @last_finish = diary.record(day, moves, device.today())
      read_diary()
    }
  }

  sound.finish()
}
