// Keeps each day's best result, and whether its wall has shown a hint, under keys of their own.
// They are read afresh each time, since another tab may have written them.
import time
import ./best { Best, Finish, best_in, text_of }
import ./day { Day, first_number, last_number }
import ./puzzle { Puzzle }
import ./shelf
import ./streak { streak }

pub const prefix = "lattice-wall-day/"

// What the browser wouldn't take lasts until a reload.
var hinted_here = Set<Day>()
var unsaved = Map<Day, Best>()

// Any text at all counts, so damage can't hide a hint.
pub fn has_shown_hint(day: Day) -> Bool {
  @hinted_here.has(day) or Storage.get(:local, hint_key(day)) is not none
}

pub fn note_hint(day: Day) {
  claim @hinted_here.has(day) and any Storage.set(_, key, _) returned _ { key == hint_key(day) }

  @hinted_here.add(day)
  save(day)
}

pub fn best_of(day: Day) -> Best? {
  text = Storage.get(:local, best_key(day)) else return @unsaved.get(day)
  saved = best_in(text, day) else return @unsaved.get(day)
  saved.joined(@unsaved.get(day) else saved)
}

pub fn record(day: Day, moves: Size, date: time.Date) -> Finish {
  claim result.day == day and result.moves == moves and result.date == date

  // It says "no hints" exactly when neither this tab nor the browser's storage has a note of one.
  claim result.has_hints
    == (@hinted_here.has(day)
      or any Storage.get(_, key) returned text { key == hint_key(day) and text is not none })

  proof keys_are_apart(day, day, :day(day))
  finish = Finish { day, moves, has_hints: has_shown_hint(day), date }
  best = Best.of(finish)
  @unsaved[day] = best.joined(best_of(day) else best)
  save(day)
  finish
}

pub fn streak_on(today: time.Date) -> Size {
  var on_time = Set<Int>()
  for number in first_number..=min(today.day_number(), last_number) {
    if best_of(Day { number })?.is_on_time == true { on_time.add(number) }
  }

  streak(on_time, today.day_number())
}

pub fn is_unsaved(day: Day) -> Bool { @unsaved.has(day) }

// Writes whatever the browser hasn't yet got of this day.
pub fn save(day: Day) {
  // It writes only this day's keys, and never removes one.
  claim before Storage.set(_, key, text) {
    (key == hint_key(day) or key == best_key(day)) and text is not none
  }

  if @hinted_here.has(day) { _ = Storage.set(:local, hint_key(day), "shown") }
  if @unsaved.has(day) and best_of(day) is some(best) {
    if Storage.set(:local, best_key(day), text_of(best, day)) { _ = @unsaved.swap_remove(day) }
  }
}

fn hint_key(day: Day) -> Text { "{prefix}hint/{day.name()}" }

fn best_key(day: Day) -> Text { "{prefix}best/{day.name()}" }

// No key belongs to two days, or to a day's result or hint and also to a game.
pub proof fn keys_are_apart(day: Day, other: Day, puzzle: Puzzle) {
  claim hint_key(day) != best_key(other)
  claim day == other or (hint_key(day) != hint_key(other) and best_key(day) != best_key(other))
  claim shelf.key_for(puzzle) != hint_key(day) and shelf.key_for(puzzle) != best_key(day)

  prove hint_key(day)[prefix.size] == 'h' and best_key(other)[prefix.size] == 'b'
}
