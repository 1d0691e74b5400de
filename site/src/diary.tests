import test_tabs { BrowserTab, css }
import ./helpers/drawing { drawn_angles }
import ./helpers/games { finish_day, finish_day_slowly, make_a_move, solve_first_level }
import ./helpers/readings { all_saved, best_shown, kept_marks, message, moves }
import ./helpers/visits { edit_address, open_level, open_muted }

with test_tabs

const today = "2027-03-01"

fn open_on_today() -> BrowserTab { open_muted(address: "/#day={today}") }

test "the page says what a hint costs before the first, and keeps both bests" {
  tab = open_on_today()
  expect message(tab).starts_with("Hints are free, but") and best_shown(tab) == "No result yet"
  finish_day_slowly(tab, today)
  expect message(tab) == "Round the door in 7 moves, no hints. It can be done in 5."
  expect best_shown(tab) == "Best 7, no hints"
  for key in ["r", "h", "r"] { tab.press(key) }
  expect message(tab).starts_with("This day's wall has shown a hint")
  finish_day(tab, today)
  expect message(tab).starts_with("Round the door in 5 moves, with hints.")
  tab.reload()
  expect best_shown(tab) == "Best 5, and 7 with no hints" and moves(tab) == "0"
}

fn keys_of(tab: BrowserTab, date: Str) -> List<Text> {
  tab.stored_keys(:local).filter(key => key.contains(date))
}

type Between = undo | restart | play_again | reload | level | other_day | damage | closed_tab

test "nothing that comes between a hint and a finish makes it one with no hints" {
  var tab = open_on_today()
  tab.press("h")
  match each(Between.all) {
    :undo => {
      make_a_move(tab)
      tab.press("z")
    }
    :restart => tab.press("r")
    :play_again => {
      finish_day(tab, today)
      tab.click("Play again")
    }
    :reload => tab.reload()
    :level => open_level(tab, 2)
    :other_day => edit_address(tab, "day=2027-02-28")
    :damage => {
      for key in keys_of(tab, today) { tab.store(:local, key, "") }
      tab.reload()
    }
    :closed_tab => {
      tab.close()
      tab = open_on_today()
    }
  }

  edit_address(tab, "day={today}")
  finish_day(tab, today)
  expect message(tab).contains("with hints") and best_shown(tab) == "Best 5, with hints"
}

test "a hint in one tab marks another's later finish, and not its earlier one" {
  (one, other) = (open_on_today(), open_on_today())
  finish_day_slowly(one, today)
  other.press("h")
  expect message(one).contains("7 moves, no hints") and best_shown(other) == "Best 7, no hints"
  one.press("r")
  expect message(one).starts_with("This day's wall has shown a hint")
  finish_day(one, today)
  other.press("r")
  finish_day_slowly(other, today)
  for tab in [one, other] {
    expect message(tab).contains("with hints") and best_shown(tab) == "Best 5, and 7 with no hints"
  }
}

test "a hint counts even if this tab slept through the news of it" {
  tab = open_on_today()
  tab.store(:local, "lattice-wall-day/hint/{today}", "shown", is_heard: false)
  finish_day(tab, today)
  expect best_shown(tab) == "Best 5, with hints"
}

test "a hint on a level or on another day doesn't count against this one" {
  tab = open_muted()
  tab.press("h")
  edit_address(tab, "day=2027-02-28")
  tab.press("h")
  edit_address(tab, "day={today}")
  finish_day(tab, today)

  // A finished wall shows no hint.
  for key in ["h", "r"] { tab.press(key) }
  expect best_shown(tab) == "Best 5, no hints" and message(tab).starts_with("Hints are free")
}

test "if the browser can't save, a hint and a result last in the tab, and are saved once it can" {
  tab = open_on_today()
  tab.set_storage_full(true)
  tab.press("h")
  for date in ["2027-02-28", today] { edit_address(tab, "day={date}") }
  finish_day(tab, today)
  expect best_shown(tab) == "Best 5, with hints"
  expect message(tab).ends_with("This result couldn't be saved.")
  tab.set_storage_full(false)
  tab.press("r")
  make_a_move(tab)
  tab.reload()
  expect best_shown(tab) == "Best 5, with hints" and message(tab).contains("has shown a hint")
}

test "playing a day changes nothing else that's kept, and nor does damage to it" {
  set_time_limit(120s)
  tab = open_muted()
  solve_first_level(tab)
  open_level(tab, 2)
  make_a_move(tab)
  edit_address(tab, "day=2027-02-28")
  finish_day(tab, "2027-02-28")
  tab.press("r")
  make_a_move(tab)
  others = all_saved(tab, but: "2027-02-27")
  edit_address(tab, "day=2027-02-27")
  start = drawn_angles(tab)
  finish_day(tab, "2027-02-27")
  for key in ["z", "h", "r", "z", "r"] { tab.press(key) }
  make_a_move(tab)
  expect all_saved(tab, but: "2027-02-27") == others
  damaged = keys_of(tab, "2027-02-27")
  expect damaged.size == 3
  for key in damaged { tab.store(:local, key, "nonsense") }
  tab.reload()
  expect moves(tab) == "0" and drawn_angles(tab) == start and best_shown(tab) == "No result yet"
  edit_address(tab, "day=2027-02-28")
  expect moves(tab) == "1" and best_shown(tab) == "Best 8, no hints"
  expect kept_marks(tab) == ["2: 1 move so far"]
  tab.press("l")
  expect tab.texts(css("#total")) == ["3 of 36 stars"]
}
