import test_tabs { BrowserTab, css, wait }
import ./helpers/dates { clock_at }
import ./helpers/games { finish_day, finish_day_slowly, make_a_move }
import ./helpers/layout { are_apart, is_inside }
import ./helpers/readings { moves, title }
import ./helpers/visits { edit_address, open_muted, open_today }

with test_tabs

fn month(tab: BrowserTab) -> Text { tab.texts(css("#month")).join("") }

fn day(name: Str) -> Text { css("#day-{name}") }

test "the keys turn the calendar back to January 2027 and no further, and open a day" {
  tab = open_muted()
  tab.press("l")
  expect month(tab) == "March 2027" and tab.texts(css(".day")) == ["1"]
  expect tab.is_disabled("Next month")
  tab.press_in("Previous month", "enter")
  expect month(tab) == "February 2027" and tab.count(css(".day")) == 28
  tab.press("enter")
  expect month(tab) == "January 2027" and tab.count(css(".day")) == 31
  expect tab.is_disabled("Previous month") and tab.is_focused("Next month")
  for key in ["tab", "tab", "enter"] { tab.press(key) }
  expect title(tab) == "Saturday 2 January 2027" and tab.address() == "/#day=2027-01-02"

  // The sheet opens at the day that's being played.
  tab.press("l")
  expect month(tab) == "January 2027" and tab.is_focused(day("2027-01-02"))
  for _ in 0..2 { tab.press_in("Next month", "enter") }
  expect month(tab) == "March 2027" and tab.is_focused("Previous month")
  tab.press_in(day("2027-03-01"), "enter")
  tab.press("l")
  expect tab.is_focused(css("#today"))
}

test "each day shows its own stars and its unfinished game" {
  tab = open_muted(address: "/#day=2027-02-28")
  finish_day(tab, "2027-02-28")
  tab.press("r")
  make_a_move(tab)
  edit_address(tab, "day=2027-02-27")
  make_a_move(tab)
  edit_address(tab, "day=2027-02-01")
  finish_day_slowly(tab, "2027-02-01")
  tab.press("l")
  days = ["2027-02-01", "2027-02-26", "2027-02-27", "2027-02-28"]
  expect days.map(name => tab.count(css("#day-{name} .earned"))) == [2, 0, 0, 3]
  expect days.map(name => tab.count(css("#day-{name} .unfinished"))) == [0, 0, 1, 1]
  expect tab.name_of(day("2027-02-28"))
    == "Sunday 28 February 2027. Par 8. 3 of 3 stars. Best 8, no hints. Unfinished, 1 move so far"

  expect tab.attribute(day("2027-02-01"), "title") == "Best 7, no hints"

  // The focus is on a day with a result, and one Escape still closes the sheet.
  expect tab.is_focused(day("2027-02-01"))
  tab.press("escape")
  expect tab.count(css("dialog")) == 0
  tab.press("l")
  tab.press_in(day("2027-02-27"), "enter")
  expect title(tab) == "Saturday 27 February 2027" and moves(tab) == "1"
}

test "tomorrow isn't offered, even while it's open" with Clock = clock_at("2027-03-01T03:00:00Z") {
  tab = open_muted(address: "/#day=2027-03-01", zone: "America/Los_Angeles")
  tab.press("l")
  expect month(tab) == "February 2027" and tab.is_disabled("Next month")
  expect tab.count(day("2027-03-01")) == 0 and tab.is_focused(css("#today"))
}

test "after midnight, yesterday is marked as unfinished, and then has its stars"
    with Clock = clock_at("2027-03-01T23:59:00Z") {
  tab = open_muted()
  open_today(tab)
  make_a_move(tab)
  wait(2m)
  tab.press("l")
  expect tab.texts(css(".day")) == ["1", "2"] and tab.count(css("#day-2027-03-01 .unfinished")) == 1
  for key in ["escape", "z"] { tab.press(key) }
  finish_day(tab, "2027-03-01")
  tab.press("l")
  expect tab.count(css("#day-2027-03-01 .earned")) == 3 and tab.count(css(".day .unfinished")) == 0
}

test "before 2027 there's no Today and no calendar" with Clock = clock_at("2026-12-31T12:00:00Z") {
  tab = open_muted(address: "/#day=2027-01-01")
  tab.press("l")
  expect title(tab) == "Friday 1 January 2027" and tab.count(css("#today, .calendar")) == 0
  expect tab.has_text(css(".daily"), "There's no wall for this device's date.")
}

test "after 2099 the calendar ends at its last day" with Clock = clock_at("2100-02-01T12:00:00Z") {
  tab = open_muted()
  tab.press("l")
  expect month(tab) == "December 2099" and tab.is_disabled("Next month")
  expect tab.count(css("#today")) == 0 and tab.count(css(".day")) == 31
}

test "on a phone, the sheet needs no sideways scrolling, and each day is under its weekday" {
  tab = open_muted()
  tab.resize(390, 800)
  tab.tap("Levels")
  wait(600ms)
  for _ in 0..2 { tab.tap("Previous month") }
  expect not tab.overflows_horizontally(css("dialog"))
    and not tab.overflows_horizontally(css(".walls"))
    and not tab.overflows_horizontally(css("html"))

  // Today stays in sight when the sheet has been scrolled.
  expect tab.bounding_box(css("#today")).y >= tab.bounding_box(css(".walls")).y >= 0
  friday = tab.bounding_box(css(".days small", text: "Fri"))
  for name in ["2027-01-01", "2027-01-29"] {
    expect tab.bounding_box(day(name)).x.is_near(friday.x, 0.5)
  }

  tab.tap(day("2027-01-31"))
  expect title(tab) == "Sunday 31 January 2027"
}

test "on a phone, the sheet opens with both an earlier day and Close in view" {
  tab = open_muted(address: "/#day=2027-02-25")
  (width, height) = each((390, 800), (320, 640), (667, 375))
  tab.resize(width, height)
  tab.tap("Levels")
  wait(600ms)
  sheet = tab.bounding_box(css("dialog"))
  expect sheet.y >= 0 and sheet.y + sheet.height <= F64(height)
  expect is_inside(tab.bounding_box("Close"), sheet)
  expect is_inside(tab.bounding_box(day("2027-02-25")), tab.bounding_box(css(".walls")))
  expect is_inside(tab.bounding_box(css(".walls")), sheet)
  expect are_apart(tab.bounding_boxes(css("dialog header, #today, #day-2027-02-25")))
  tab.tap("Close")
  expect tab.count(css("dialog")) == 0
}
