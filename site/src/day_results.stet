// What the page shows of the open day's results and hints. The diary is where they're kept.
import storage
import ./best { Best, Finish }
import ./day { Day }
import ./device
import ./diary
import ./play
import ./puzzle { Puzzle }

// What the diary has for the day that's open. A level has none.
pub data Entry { best: Best?, has_shown_hint: Bool, is_unsaved: Bool }

pub var entry = entry_for(play.puzzle)
live other_diaries = storage.watch(diary.prefix, on.outside_change: read_diary())

// A hint that another tab shows afterward doesn't change this.
var last_finish: Finish? = none

// The finish that's on the screen, if it's a day's.
pub live finish = if play.is_solved { @last_finish } else { none }

pub fn note_new_puzzle() {
  @last_finish = none
  read_diary()
}

pub fn note_hint() {
  if play.puzzle is :day(day) { diary.note_hint(day) }
  read_diary()
}

pub fn record(day: Day, moves: Size) {
  @last_finish = diary.record(day, moves, device.today())
  read_diary()
}

pub fn read_diary() { @entry = entry_for(play.puzzle) }

fn entry_for(puzzle: Puzzle) -> Entry? {
  :day(day) = puzzle else return none
  Entry {
    best: diary.best_of(day),
    has_shown_hint: diary.has_shown_hint(day),
    is_unsaved: diary.is_unsaved(day),
  }
}
