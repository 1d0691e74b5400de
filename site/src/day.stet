// The dates that have a wall, and what each date settles about it.
import time
import ./levels { Errand, Season }

// These are 2027-01-01 and 2099-12-31, in days since 1970.
pub const first_number = 20_819
pub const last_number = 47_481

pub data Day { number: Int } where first_number <= number <= last_number

pub const first_day = Day { number: first_number }
pub const last_day = Day { number: last_number }

pub fn Day.on(date: time.Date) -> Day? {
  claim (result is none) == (date.day_number() < first_number or date.day_number() > last_number)
  claim if result is some(day) { day.number == date.day_number() }

  number = date.day_number()
  if first_number <= number <= last_number { Day { number } } else { none }
}

pub fn Day.date(self) -> time.Date { time.Date.from_day_number(@number) }

// As in "2027-03-01".
pub fn Day.name(self) -> Text { "{@date()}" }

pub fn Day.par(self) -> Size {
  match @date().weekday() {
    1 | 2 => 5
    3 | 4 => 6
    5 | 6 => 7
    else => 8
  }
}

pub fn Day.errand(self) -> Errand {
  if @number % 2 == 0 { :doorway } else { :cart }
}

pub fn Day.season(self) -> Season {
  match @date().month {
    3..=5 => :spring
    6..=8 => :summer
    9..=11 => :autumn
    else => :winter
  }
}
