import test_tabs { css, open_blank_tab, wait }
import ./helpers/drawing { drawn_angles, first_angles }
import ./helpers/games { solve_first_level }
import ./helpers/gestures { follow_hint_by_buttons, swing_by_buttons, tag }
import ./helpers/readings { moves }
import ./helpers/visits { open_level, open_muted }

with test_tabs

test "the best result and the level are kept after a reload, and a worse try changes nothing" {
  tab = open_muted()
  solve_first_level(tab)
  tab.click("Play again")
  swing_by_buttons(tab, 2, -1)
  for (strip, notches) in [(0, -2), (2, -1), (3, 2), (5, 2)] {
    swing_by_buttons(tab, strip, notches)
  }

  tab.click("Next level")
  tab.reload()
  expect tab.texts(css("header h2")) == ["2. The lambs' door"]
  tab.click("Levels")
  expect tab.texts(css("#total")) == ["3 of 36 stars"]
  expect tab.texts(css(".tile small"))[..3] == ["Best 4, par 4", "Par 3", "Par 5"]
  expect tab.count(css("#level-1 .earned")) == 3 and tab.count(css("#level-2 .earned")) == 0
}

test "the map opens any level, but doesn't restart the one that's under way" {
  tab = open_muted()
  swing_by_buttons(tab, 7, 1)
  tab.click("Levels")
  tab.click(css("#level-1"))
  expect moves(tab) == "1" and tab.count(css("dialog")) == 0

  // The strip that's chosen here doesn't exist in the next wall.
  tab.focus(tag(7))
  tab.click("Levels")
  tab.click(css("#level-3"))
  expect moves(tab) == "0" and drawn_angles(tab) == [-30, -30, 30, 30]
}

test "a save that's damaged or from other levels opens the first level" {
  for text in ["not JSON", `{"last_level":"gone","fewest_moves":{"gone":1}}`] {
    tab = open_blank_tab()
    for key in ["lattice-wall", "lattice-wall-last-level"] { tab.store(:local, key, text) }
    tab.visit("/")
    expect drawn_angles(tab) == first_angles
    tab.click("Levels")
    expect tab.texts(css("#total")) == ["0 of 36 stars"]
  }
}

test "finishing the last level gives a best result to it and to no other" {
  set_time_limit(120s)
  tab = open_muted()
  open_level(tab, 12)
  for _ in 0..9 { follow_hint_by_buttons(tab) }
  wait(1s)
  tab.click("Levels")
  expect tab.texts(css("#level-12 small")) == ["Best 9, par 9"]
  expect tab.count(css(".tile"), showing: "Best") == 1
  expect tab.texts(css("#total")) == ["3 of 36 stars"]
}
