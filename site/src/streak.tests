import test_tabs { css, wait }
import ./helpers/dates { clock_at }
import ./helpers/drawing { drawn_angles }
import ./helpers/games { finish_day, finish_day_slowly, make_a_move }
import ./helpers/gestures { follow_hint_by_buttons }
import ./helpers/readings { best_shown, moves, title, today_tile }
import ./helpers/visits { edit_address, open_muted, open_today }

fn on_the_tenth(days: [Int]) -> Size { streak(Set.of(days), 10) }

test on_the_tenth {
  []              => 0
  [10]            => 1
  [8, 9]          => 2
  [10, 8, 9, 6]   => 3
  [7, 8]          => 0
  [8, 10, 11, 12] => 1
  [11]            => 0
}

test "Today opens the day's wall, whose stars and streak are apart from the year's" with test_tabs {
  tab = open_muted()
  expect today_tile(tab) == "Monday 1 March 2027, Par 5, Streak 0, 0 stars"
  open_today(tab)
  expect tab.address() == "/#day=2027-03-01"
  for _ in 0..5 { follow_hint_by_buttons(tab) }
  expect today_tile(tab) == "Monday 1 March 2027, Par 5, Streak 1, 3 stars, Best 5, with hints"
  tab.press("l")
  expect tab.texts(css("#total")) == ["0 of 36 stars"]
  expect tab.count(css("#today polygon")) == tab.count(css(".cell"))
}

test "Today shows both bests, and yesterday's wall adds nothing to the streak" with test_tabs {
  tab = open_muted(address: "/#day=2027-03-01")
  finish_day_slowly(tab, "2027-03-01")
  expect today_tile(tab).ends_with("Streak 1, 2 stars, Best 7, no hints")
  for key in ["r", "h", "r"] { tab.press(key) }
  tab.reload()
  finish_day(tab, "2027-03-01")
  edit_address(tab, "day=2027-02-28")
  finish_day(tab, "2027-02-28")
  expect today_tile(tab).ends_with("Streak 1, 3 stars, Best 5, and 7 with no hints")
}

test "a streak lasts through the next day, and a late finish never mends it" with test_tabs {
  tab = open_muted()
  for day in 1..=3 {
    open_today(tab)
    finish_day(tab, "2027-03-0{day}")
    wait(24h)
  }

  expect today_tile(tab) == "Thursday 4 March 2027, Par 6, Streak 3, 0 stars"

  // Nor does playing a day again, when it's past, break it.
  tab.press("r")
  finish_day(tab, "2027-03-03")
  expect today_tile(tab).contains("Streak 3,")
  wait(24h)
  expect today_tile(tab).contains("Streak 0,")
  edit_address(tab, "day=2027-03-04")
  finish_day(tab, "2027-03-04")
  expect best_shown(tab) == "Best 6, no hints" and today_tile(tab).contains("Streak 0,")
  open_today(tab)
  finish_day(tab, "2027-03-05")
  expect today_tile(tab).contains("Streak 1,")
}

test "tomorrow's wall counts once its date has come, even on an open sheet" with test_tabs {
  tab = open_muted(address: "/#day=2027-03-02")
  finish_day(tab, "2027-03-02")
  wait(14h + 59m)
  tab.press("l")
  expect tab.texts(css("#today-date, #streak")) == ["Monday 1 March 2027", "Streak 0"]
  wait(2m)
  expect tab.texts(css("#today-date, #streak")) == ["Tuesday 2 March 2027", "Streak 1"]
}

test "midnight doesn't swap the wall, but a finish after it is late"
    with test_tabs, Clock = clock_at("2027-03-01T23:59:00Z") {
  tab = open_muted()
  open_today(tab)
  make_a_move(tab)
  wait(1s)
  angles = drawn_angles(tab)
  wait(2m)
  for is_reloaded in [false, true] {
    if is_reloaded { tab.reload() }
    expect title(tab) == "Monday 1 March 2027" and moves(tab) == "1" and drawn_angles(tab) == angles
  }

  expect today_tile(tab) == "Tuesday 2 March 2027, Par 5, Streak 0, 0 stars"
  for key in ["r", "z"] { tab.press(key) }
  expect moves(tab) == "1"
  tab.press("z")
  finish_day(tab, "2027-03-01")
  expect best_shown(tab) == "Best 5, no hints" and today_tile(tab).contains("Streak 0,")
}

test "Today, and being on time, go by the device's own date"
    with test_tabs, Clock = clock_at("2027-03-01T03:00:00Z") {
  tab = open_muted(zone: "America/Los_Angeles")
  open_today(tab)
  make_a_move(tab)
  expect today_tile(tab) == "Sunday 28 February 2027, Par 8, Streak 0, 0 stars, 1 move so far"
  tab.press("z")
  finish_day(tab, "2027-02-28")
  expect today_tile(tab).contains("Streak 1,")
}
