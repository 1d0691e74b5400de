// Days and clocks for tests.
import clock { FakeClock }
import time
import ../day { Day, first_number }

// Finds a day that a test names, such as "2027-03-01".
pub fn day_named(name: Str) -> Day {
  date = time.Date.parse(name) else panic("{name} isn't a date.")
  Day.on(date) else panic("{name} has no wall.")
}

// The days before the walls come round again.
pub fn first_round() -> List<Day> { List.filled_by(378, at => Day { number: first_number + at }) }

pub fn clock_at(moment: Str) -> FakeClock {
  FakeClock { ms: time.parse(moment)?.ms() else panic("{moment} isn't a moment.") }
}
