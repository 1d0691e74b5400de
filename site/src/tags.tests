import test_tabs { css, wait }
import ./helpers/dates { clock_at, first_round }
import ./helpers/gestures { swing_by_buttons }
import ./helpers/layout { are_apart, large_enough_tags }
import ./helpers/readings { title }
import ./helpers/visits { edit_address, open_level, open_muted }

with test_tabs

test "on a phone, each level starts with tags that are 28 pixels across and apart" {
  set_time_limit(120s)
  tab = open_muted()
  tab.resize(390, 800)
  for level in 1..=12 {
    open_level(tab, level)
    expect are_apart(large_enough_tags(tab))
  }
}

test "so does every day's wall" with Clock = clock_at("2028-03-01T09:00:00Z") {
  set_time_limit(180s)
  first = 63 * each(0..6)
  tab = open_muted()
  tab.resize(390, 800)
  for day in first_round()[first..first + 63] {
    edit_address(tab, "day={day.name()}")
    expect title(tab).contains(" {day.date().day} ") and are_apart(large_enough_tags(tab))
  }
}

test "tags stay that large as the wall widens, and when the phone is turned" {
  tab = open_muted()
  tab.resize(390, 800)
  open_level(tab, 6)
  width = tab.bounding_box(css(".outline")).width
  for (strip, notches) in [(0, 2), (9, -2)] { swing_by_buttons(tab, strip, notches) }
  wait(1s)
  expect tab.bounding_box(css(".outline")).width < width
  expect large_enough_tags(tab).size == 10
  tab.resize(800, 390)
  expect large_enough_tags(tab).size == 10
}
