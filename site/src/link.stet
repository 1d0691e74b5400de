// What the part of an address after its `#` asks for.
import time
import ./day { Day, first_number }

pub type NoWall = not_a_date | before_first | after_last | not_yet(Day)
pub type Link = plain | day(Day) | no_wall(NoWall)

const field = "day"

pub fn fragment_for(day: Day) -> Text { "{field}={day.name()}" }

// The same, for the router. Putting the whole fragment in an Href would escape its `=`, and
// `safe_href` would add 2 KB to the page's download.
pub fn href_for(day: Day) -> Href { "#{field}={day.name()}" }

// Tomorrow's wall opens too, since a friend may be a day ahead.
pub fn link_in(fragment: Str, today: time.Date) -> Link {
  claim if result is :day(day) { day.number <= today.day_number() + 1 }
  claim (result == :plain) == fragment.is_empty()

  if fragment.is_empty() { return :plain }
  name = fragment.strip_prefix("{field}=") else return :no_wall(:not_a_date)
  date = time.Date.parse(name) else return :no_wall(:not_a_date)
  if date.day_number() < first_number { return :no_wall(:before_first) }
  day = Day.on(date) else return :no_wall(:after_last)
  if day.number > today.day_number() + 1 { :no_wall(:not_yet(day)) } else { :day(day) }
}

// A link that's sent opens its own day, for anyone whose date is no more than a day behind it.
pub proof fn opens_its_own_day(day: Day, today: time.Date) {
  require day.number <= today.day_number() + 1
  claim link_in(fragment_for(day), today) == :day(day)
}
