// Keeps each day's best result, and whether its wall has shown a hint, under keys of their own.
// They are read afresh each time, since another tab may have written them.
import time
import ./best { Best, Finish, best_in, text_of }
import ./day { Day, first_number, last_number }
import ./streak { streak }

pub const prefix = "lattice-wall-day/"

// What the browser wouldn't take lasts until a reload.
var hinted_here = Set<Day>()
var unsaved = Map<Day, Best>()

// Any text at all counts, so damage can't hide a hint.
pub fn has_shown_hint(day: Day) -> Bool {
  @hinted_here.has(day) or Storage.get(:local, hint_key(day)) is not none
}

pub fn note_hint(day: Day) {
  @hinted_here.add(day)
  save(day)
}

pub fn best_of(day: Day) -> Best? {
  text = Storage.get(:local, best_key(day)) else return @unsaved.get(day)
  saved = best_in(text, day) else return @unsaved.get(day)
  saved.joined(@unsaved.get(day) else saved)
}

pub fn record(finish: Finish) {
  best = Best.of(finish)
  @unsaved[finish.day] = best.joined(best_of(finish.day) else best)
  save(finish.day)
}

pub fn streak_on(today: time.Date) -> Size {
  var on_time = Set<Int>()
  for number in first_number..=min(today.day_number(), last_number) {
    if best_of(Day { number })?.is_on_time == true { on_time.add(number) }
  }

  streak(on_time, today.day_number())
}

pub fn is_unsaved(day: Day) -> Bool { @unsaved.has(day) }

// Writes whatever the browser hasn't yet got of this day.
pub fn save(day: Day) {
  if @hinted_here.has(day) { _ = Storage.set(:local, hint_key(day), "shown") }
  if @unsaved.has(day) and best_of(day) is some(best) {
    if Storage.set(:local, best_key(day), text_of(best, day)) { _ = @unsaved.swap_remove(day) }
  }
}

fn hint_key(day: Day) -> Text { "{prefix}hint/{day.name()}" }

fn best_key(day: Day) -> Text { "{prefix}best/{day.name()}" }
