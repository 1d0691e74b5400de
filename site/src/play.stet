// The puzzle that's being played.
import storage
import ./best { Best, Finish }
import ./bookmarks
import ./device
import ./diary
import ./game { Game, Move, stops_at_goal }
import ./level_results
import ./puzzle { Puzzle }
import ./shelf
import ./sound
import ./visit { Visit }

pub var puzzle: Puzzle = if device.link() is :day(day) {
  :day(day)
} else {
  :level(bookmarks.level_to_load)
}

task stay_through_a_reload {
  restart on @puzzle

  bookmarks.set_own_level(@puzzle)
}

var visit = Visit(shelf.game_for(@puzzle))

// What the diary has for the day that's open. A level has none.
pub data Entry { best: Best?, has_shown_hint: Bool, is_unsaved: Bool }

pub var entry = entry_for(@puzzle)
live other_diaries = storage.watch(diary.prefix, on.outside_change: read_diary())

// A hint that another tab shows afterward doesn't change this.
var last_finish: Finish? = none

// The walls that this tab knows to have had a move, even if it's been taken back since.
var played = Set<Puzzle>()

pub live game = @visit.game
pub live can_undo = @visit.can_undo()
pub live is_solved = @game.is_solved()
pub live day_finish = if @is_solved { @last_finish } else { none }

// Someone who came by a day's link may never have seen the first levels' advice.
pub live is_newcomer = @entry is some(entry)
  and entry.best is none
  and @game.move_count() == 0
  and not @played.has(@puzzle)
  and not level_results.progress.has_finished_a_level()

pub fn open(puzzle: Puzzle) {
  @puzzle = puzzle
  @visit = Visit(shelf.game_for(puzzle))
  @last_finish = none
  read_diary()
}

fn entry_for(puzzle: Puzzle) -> Entry? {
  :day(day) = puzzle else return none
  Entry {
    best: diary.best_of(day),
    has_shown_hint: diary.has_shown_hint(day),
    is_unsaved: diary.is_unsaved(day),
  }
}

pub fn read_diary() { @entry = entry_for(@puzzle) }

pub fn note_hint() {
  if @puzzle is :day(day) { diary.note_hint(day) }
  read_diary()
}

pub fn note_move() { @played.add(@puzzle) }

// Puts another tab's game in place of this one's.
pub fn take_on(game: Game) {
  proved require stops_at_goal(game)

  @visit = Visit(game)
}

pub fn make(move: Move) { @visit.play(move) }

// Returns whether there was anything to take back.
pub fn undo() -> Bool {
  if not @can_undo { return false }
  @visit.undo()
  true
}

// Returns whether it cleared an unfinished game.
pub fn restart() -> Bool {
  was_under_way = @game.is_under_way()
  @visit.restart()
  was_under_way
}

pub fn finish(puzzle: Puzzle, moves: Size) {
  match puzzle {
    :level(level) => level_results.record(level, moves)
    :day(day) => {
      @last_finish = diary.record(day, moves, device.today())
      read_diary()
    }
  }

  sound.finish()
}
