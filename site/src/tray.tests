import test_tabs { BrowserTab, css }
import ./helpers/games { finish_day, make_a_move, solve_first_level }
import ./helpers/readings { message }
import ./helpers/visits { edit_address, open_level, open_muted }

with test_tabs

fn says_to_drag(tab: BrowserTab) -> Bool { tab.is_visible("Drag the tags and the braces.") }

test "a day tells a newcomer what to do, until they make a move there or finish a level" {
  tab = open_muted(address: "/#day=2027-03-01")
  expect says_to_drag(tab) and message(tab).starts_with("Hints are free, but")
  make_a_move(tab)
  expect not says_to_drag(tab) and message(tab).starts_with("Hints are free, but")

  // Neither a move on another day nor one on a level is enough.
  open_level(tab, 1)
  expect not says_to_drag(tab)
  make_a_move(tab)
  edit_address(tab, "day=2027-02-28")
  expect says_to_drag(tab)
  open_level(tab, 1)
  tab.press("r")
  solve_first_level(tab)
  edit_address(tab, "day=2027-02-28")
  expect not says_to_drag(tab)
}

test "the advice outlasts a hint, but doesn't come back when the move is taken back" {
  tab = open_muted(address: "/#day=2027-03-01")
  for key in ["h", "z", "r"] { tab.press(key) }
  expect says_to_drag(tab)
  make_a_move(tab)
  if each(false, true) { tab.reload() }
  expect not says_to_drag(tab)
  tab.press(each("z", "r"))
  expect not says_to_drag(tab)
  for date in ["2027-02-28", "2027-03-01"] { edit_address(tab, "day={date}") }
  expect not says_to_drag(tab)
}

test "a day that's been finished doesn't give the advice after a reload" {
  tab = open_muted(address: "/#day=2027-03-01")
  finish_day(tab, "2027-03-01")
  tab.reload()
  expect tab.is_visible("Hint") and not says_to_drag(tab)
}

test "on a phone, the advice fits the tray, so the wall stays put when it goes" {
  tab = open_muted(address: "/#day=2027-03-01")
  tab.resize(390, 800)
  with_advice = tab.bounding_box(css(".tray"))
  make_a_move(tab)
  expect tab.bounding_box(css(".tray")) == with_advice
}
