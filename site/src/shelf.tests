import random
import test_tabs { BrowserTab, css, open_blank_tab, wait }
import ./helpers/drawing { braced_cells, drawn_angles, first_angles, first_braces }
import ./helpers/games { solve_first_level }
import ./helpers/gestures { follow_hint_by_buttons, move_brace_by_keys, swing_by_buttons, tag }
import ./helpers/readings { kept_marks, moves }
import ./helpers/visits { open_level, open_muted }

with test_tabs

fn results(tab: BrowserTab) -> List<Text> {
  tab.press("l")
  shown = tab.texts(css("#total")) + tab.texts(css(".tile small", showing: "Best"))
  tab.press("escape")
  shown
}

test "a half-played wall comes back after another level and a reload, and play goes on" {
  tab = open_muted()
  swing_by_buttons(tab, 0, -2)
  move_brace_by_keys(tab, "Brace at B and E", "C and F")
  swing_by_buttons(tab, 3, 1)
  open_level(tab, 2)
  expect kept_marks(tab) == ["1: 3 moves so far"] and moves(tab) == "0"
  tab.reload()
  open_level(tab, 1)
  expect drawn_angles(tab) == [-60, -60, -30, -75, 60, 30, 45, 45]
  expect braced_cells(tab) == ["CF", "DG", "AE", "DH"] and moves(tab) == "3"
  swing_by_buttons(tab, 3, 1)
  expect moves(tab) == "3"
  for _ in 0..3 { tab.click("Undo") }
  wait(1s)
  expect drawn_angles(tab) == first_angles and braced_cells(tab) == first_braces
  expect moves(tab) == "0" and kept_marks(tab) == []
  tab.reload()
  expect moves(tab) == "0" and kept_marks(tab) == []
}

test "a game that's finished after a reload counts all its moves, and then isn't kept" {
  tab = open_muted()
  swing_by_buttons(tab, 2, -1)
  swing_by_buttons(tab, 0, -2)
  tab.reload()
  expect kept_marks(tab) == ["1: 2 moves so far"] and results(tab) == ["0 of 36 stars"]
  for _ in 0..3 { follow_hint_by_buttons(tab) }
  expect moves(tab) == "5" and kept_marks(tab) == []
  tab.reload()
  expect moves(tab) == "0" and drawn_angles(tab) == first_angles
  expect results(tab) == ["2 of 36 stars", "Best 5, par 4"]
}

test "a kept game that's damaged or illegal is dropped alone" {
  set_time_limit(120s)
  tab = open_muted()
  solve_first_level(tab)
  open_level(tab, 3)
  swing_by_buttons(tab, 0, -1)
  open_level(tab, 2)
  swing_by_buttons(tab, 0, 1)
  key = "lattice-wall-game/lambs_door"
  text = tab.stored(:local, key) else panic("Level 2 isn't kept.")

  // Six notches would make AD flat. Two are legal, but aren't what was played.
  damaged = [text.replace("[0,1]", "[0,6]"), text.replace("[0,1]", "[0,2]"), text[..20], "", "null"]
  for wrong in damaged {
    expect wrong != text
    tab.store(:local, key, wrong)
    tab.reload()
    expect moves(tab) == "0" and drawn_angles(tab) == [-45, -45, -45, 45, 45, 45]
    expect kept_marks(tab) == ["3: 1 move so far"]
    expect results(tab) == ["3 of 36 stars", "Best 4, par 4"]
  }

  open_level(tab, 3)
  expect moves(tab) == "1" and drawn_angles(tab) == [-45, -30, 30, 15]
  open_level(tab, 1)
  expect moves(tab) == "0" and drawn_angles(tab) == first_angles
}

test "results that were saved before games were kept still open" {
  tab = open_blank_tab()
  saved = `{"last_level":"lambs_door","fewest_moves":{"first_fold":4,"home":11}}`
  tab.store(:local, "lattice-wall", saved)
  tab.visit("/")
  expect tab.texts(css("header h2")) == ["2. The lambs' door"] and kept_marks(tab) == []
  expect results(tab) == ["5 of 36 stars", "Best 4, par 4", "Best 11, par 9"]
}

test "if the browser can't save, play goes on, and a reload brings back no older game" {
  tab = open_muted()
  swing_by_buttons(tab, 0, -2)
  tab.set_storage_full(true)
  swing_by_buttons(tab, 2, -2)
  open_level(tab, 2)
  expect kept_marks(tab) == ["1: 2 moves so far"]
  open_level(tab, 1)
  expect moves(tab) == "2" and drawn_angles(tab) == [-60, -60, -60, -90, 60, 30, 30, 30]
  tab.reload()
  expect moves(tab) == "0" and drawn_angles(tab) == first_angles

  // Once there's room again, the next move saves the whole game.
  swing_by_buttons(tab, 0, -2)
  tab.set_storage_full(false)
  swing_by_buttons(tab, 2, -2)
  open_level(tab, 2)
  open_level(tab, 1)
  expect moves(tab) == "2"
  tab.reload()
  expect moves(tab) == "2"
}

// All that the page says, with nothing in hand.
fn state(tab: BrowserTab) -> Text {
  tab.press("escape")
  tab.screen()
}

test "on every level, a player who keeps leaving has the same game as one who never does" {
  set_time_limit(120s)
  level = each(1..=12)
  (stays, leaves) = (open_muted(), open_muted(browser: "another"))
  for tab in [stays, leaves] {
    tab.set_frame_rate(4)
    open_level(tab, level)
  }

  var dice = random.new(level), returns = 0
  for _ in 0..16 {
    // With few strips and braces to pick from, many moves adjust the one before.
    (kind, pick, place) = (dice.below(8), dice.below(2), dice.below(2) + 1)
    for tab in [stays, leaves] {
      match kind {
        0..=4 => {
          tab.press_in(tag(2 * pick), "enter")
          tab.press(if place == 1 { "left" } else { "right" })
        }
        5 | 6 => {
          tab.press_in(css("#brace-{pick % tab.count(css(".stud"))}"), "enter")
          tab.press_in(css(".place:nth-last-child({place})"), "enter")
        }
        else => for key in ["r", "z", "z"] { tab.press(key) }
      }
    }

    if dice.below(2) == 0 {
      leaves.reload()
    } else {
      for number in [level % 12 + 1, level] { open_level(leaves, number) }
    }

    expect state(leaves) == state(stays)
    returns += Int(moves(leaves) != "0")
  }

  expect returns > 4
  while stays.is_enabled("Undo") {
    for tab in [stays, leaves] { tab.press("z") }
    expect state(leaves) == state(stays)
  }

  expect results(leaves) == ["0 of 36 stars"]
}
