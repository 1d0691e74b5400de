// The days so far, a month at a time.
import icons { Icon }
import time
import ./best { stars_of }
import ./day { Day, first_day }
import ./diary
import ./play
import ./shelf
import ./stars { Stars }
import ./words

pub view Calendar(latest: Day, on.choose: Day) {
  var month = first_shown(latest).date().year_month()
  live has_earlier = @month.first_day() > first_day.date()
  live has_later = @month.last_day() < latest.date()

  // A button that has become disabled hands the focus to the other.
  fn turn(months: Int) {
    @month = @month.plus_months(months) else panic("The calendar has run out of years.")
    if not @has_earlier { Window.focus("next-month") }
    if not @has_later { Window.focus("previous-month") }
  }

  <section class="calendar" aria-label="Earlier days">
    <div class="months">
      <button
        id="previous-month"
        class="icon"
        aria-label="Previous month"
        disabled={not @has_earlier}
        on.click={turn(-1)}
      >
        <Icon name={icons.chevron_left}/>
      </button>
      <h3 id="month" aria-live="polite">"{time.month_names[@month.month - 1]} {@month.year}"</h3>
      <button
        id="next-month"
        class="icon"
        aria-label="Next month"
        disabled={not @has_later}
        on.click={turn(1)}
      >
        <Icon name={icons.chevron_right}/>
      </button>
    </div>
    <div class="days">
      for weekday in words.weekdays { <small aria-hidden="true">{weekday[..3]}</small> }
      for _ in 1..@month.first_day().weekday() { <span></span> }
      for date in @month.first_day().through(@month.last_day()) key date {
        if Day.on(date) is some(day) and day.number <= latest.number {
          <DayButton day={day} is_today={day == latest} on.click={on.choose(day)}/>
        } else {
          <span class="later" aria-hidden="true">{date.day}</span>
        }
      }
    </div>
    <small class="legend" aria-hidden="true">
      <span class="unfinished"></span>"Unfinished game"
    </small>
  </section>
}

fn first_shown(latest: Day) -> Day {
  if play.puzzle is :day(day) and day.number < latest.number { day } else { latest }
}

// The best is in a plain title. A tooltip would open with the sheet's focus, and take its Escape.
view DayButton(day: Day, is_today: Bool, ...button) {
  var best = diary.best_of(day)
  var moves_so_far = shelf.moves_so_far(:day(day))
  live is_open = play.puzzle == :day(day)

  <button
    id="day-{day.name()}"
    class="plain day"
    aria-label={words.describe_day(day, @best, @moves_so_far)}
    aria-current={if @is_open { "true" }}
    title={if @best is not none { words.describe_best(@best) }}
    autofocus={@is_open and not is_today}
    ...
  >
    <span>{day.date().day}</span>
    if @best is not none { <Stars earned={stars_of(@best, day)}/> }
    if @moves_so_far > 0 { <span class="unfinished"></span> }
  </button>
}
