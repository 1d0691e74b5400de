import test_tabs { BrowserTab, css }
import ./helpers/dates { clock_at }
import ./helpers/drawing { braced_cells, drawn_angles }
import ./helpers/games { make_a_move }
import ./helpers/gestures { follow_hint_by_buttons }
import ./helpers/readings { message, moves, par, title }
import ./helpers/visits { edit_address, open_level, open_muted, open_today }
import ./levels { advice }

with test_tabs

test "a day's link opens the same wall in Tokyo, and survives a reload" {
  here = open_muted(address: "/#day=2027-03-01")
  tokyo = open_muted(browser: "another", address: "/#day=2027-03-01", zone: "Asia/Tokyo")
  here.reload()
  expect here.address() == "/#day=2027-03-01" and here.count(css("main.spring")) == 1
  expect title(here) == "Monday 1 March 2027" and par(here) == "5"
  expect drawn_angles(tokyo) == drawn_angles(here) and braced_cells(tokyo) == braced_cells(here)
  for cell in 1..=here.count(css(".outline polygon")) {
    diamond = css(".outline polygon:nth-child({cell})")
    expect tokyo.attribute(diamond, "points") == here.attribute(diamond, "points")
  }
}

test "opening a level clears a day's address, and the plain address opens the last level" {
  tab = open_muted()
  open_level(tab, 3)
  edit_address(tab, "day=2027-02-28")
  expect title(tab) == "Sunday 28 February 2027" and tab.count(css("main.winter")) == 1
  expect title(open_muted()) == "3. The handcart"
  tab.back()
  expect title(tab) == "3. The handcart"
  tab.forward()
  expect par(tab) == "8"
  open_level(tab, 2)
  expect tab.address() == "/" and title(tab) == "2. The lambs' door"
}

test "a link with no wall says why, and shows the last level with its move"
    with Clock = clock_at("2027-03-01T03:00:00Z") {
  tab = open_muted(zone: "America/Los_Angeles")
  open_level(tab, 2)
  make_a_move(tab)
  is_reloaded = each(false, true)
  for (date, why) in [
    ("2027-03-02", "it's too soon for 2 March 2027"),
    ("2027-02-30", "it doesn't name a real date"),
    ("2026-12-31", "the first is on 1 January 2027"),
    ("2100-01-01", "the last is on 31 December 2099"),
    ("soon", "it doesn't name a real date"),
  ] {
    edit_address(tab, "day=2027-03-01")
    expect title(tab) == "Monday 1 March 2027" and par(tab) == "5" and moves(tab) == "0"
    edit_address(tab, "day={date}")
    if is_reloaded { tab.reload() }
    expect message(tab) == "There's no wall at that link: {why}. Here's your last level."
    expect title(tab) == "2. The lambs' door" and moves(tab) == "1"
  }

  open_level(tab, 2)
  expect tab.address() == "/" and message(tab).starts_with("Drag a brace")
}

test "editing the address closes a sheet and drops a hint, without loading the page again" {
  tab = open_muted()
  tab.set_storage_full(true)
  make_a_move(tab)
  for key in ["h", "l"] { tab.press(key) }
  edit_address(tab, "day=2027-03-01")
  expect tab.count(css("dialog")) == 0 and tab.count(css(".beacon")) == 0
  tab.press("?")
  edit_address(tab, "day=soon")

  // That move couldn't be saved, so a load would have lost it.
  expect tab.count(css("dialog")) == 0 and moves(tab) == "1"
}

test "following the hints finishes a week's walls in par, and the first, the last and a leap day's"
    with Clock = clock_at("2099-12-31T09:00:00Z") {
  set_time_limit(120s)
  tab = open_muted()
  week = List.filled_by(7, at => ("2027-02-{22 + at}", [5, 5, 6, 6, 7, 7, 8][at]))
  for (date, expected) in week + [("2027-01-01", 7), ("2028-02-29", 5), ("2099-12-31", 6)] {
    edit_address(tab, "day={date}")
    for _ in 0..expected { follow_hint_by_buttons(tab) }
    expect par(tab) == "{expected}" and moves(tab) == "{expected}"
    expect tab.count(css(".result .earned")) == 3
  }
}

test "a day opens from an address with an odd query, and a level clears it again" {
  set_time_limit(120s)
  tab = open_muted(address: `/?from=a\b|c`)
  open_today(tab)
  expect title(tab) == "Monday 1 March 2027" and tab.address().ends_with("c#day=2027-03-01")
  open_level(tab, 2)
  tab.reload()
  expect title(tab) == "2. The lambs' door" and not tab.address().contains("day")
}

fn open_and_close_help(tab: BrowserTab) {
  tab.press("?")
  tab.press_in("Close", "enter")
}

test "a sheet lets go of a hinted brace but keeps the hint, and Z drops it with nothing to undo" {
  hint = "Hint: move the ringed brace to the other ring. That's at A and D."
  tab = open_muted()
  open_level(tab, 2)
  tab.press("h")
  expect tab.count(css(".beacon")) == 2 and tab.count(css(".place")) == 3
  open_and_close_help(tab)
  expect tab.count(css(".beacon")) == 2 and tab.count(css(".place")) == 0 and message(tab) == hint
  open_level(tab, 2)
  expect tab.count(css(".beacon")) == 2 and message(tab) == hint
  tab.press("z")
  expect tab.count(css(".beacon")) == 0
    and message(tab) == advice(:lambs_door)
    and moves(tab) == "0"
}

test "a sheet or Z ends the reason that a link has no wall, but the address stays" {
  reason = "There's no wall at that link: it doesn't name a real date. Here's your last level."
  tab = open_muted(address: "/#day=soon")
  expect message(tab) == reason
  open_and_close_help(tab)
  expect message(tab) == advice(:first_fold)
  tab.reload()
  expect message(tab) == reason
  tab.press("z")
  expect message(tab) == advice(:first_fold) and tab.address() == "/#day=soon"
}
