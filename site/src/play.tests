import test_tabs { BrowserTab, css, wait }
import ./helpers/drawing { braced_cells, drawn_angles, first_angles, first_braces }
import ./helpers/games { solve_first_level }
import ./helpers/gestures { move_brace_by_keys, swing_by_buttons }
import ./helpers/readings { kept_marks, moves }
import ./helpers/visits { open_level, open_muted }

with test_tabs

test "undo brings back all that two restarts cleared, but not after a move" {
  tab = open_muted()
  swing_by_buttons(tab, 0, -2)
  swing_by_buttons(tab, 2, -2)
  for _ in 0..2 { tab.press("r") }
  wait(1s)
  expect drawn_angles(tab) == first_angles and moves(tab) == "0" and kept_marks(tab) == []
  tab.click("Undo")
  wait(1s)
  expect drawn_angles(tab) == [-60, -60, -60, -90, 60, 30, 30, 30] and moves(tab) == "2"
  tab.click("Undo")
  expect moves(tab) == "1"
  tab.press("r")
  swing_by_buttons(tab, 5, 1)
  tab.click("Undo")
  wait(1s)
  expect drawn_angles(tab) == first_angles and moves(tab) == "0" and tab.is_disabled("Undo")
}

fn open_restarted() -> BrowserTab {
  tab = open_muted()
  swing_by_buttons(tab, 0, -2)
  move_brace_by_keys(tab, "Brace at B and E", "C and F")
  tab.click("Restart")
  tab
}

test "a hint, a look at the levels or a refused move doesn't lose a cleared game" {
  tab = open_restarted()
  tab.press("h")
  open_level(tab, 1)
  tab.click("Brace at B and E")
  tab.point_at(css("main"), 60, 600)
  tab.pointer_down()
  tab.pointer_up()
  expect tab.count(css(".refused")) == 1
  tab.click("Undo")

  // It's kept again, too.
  tab.reload()
  expect moves(tab) == "2" and braced_cells(tab) == ["CF", "DG", "AE", "DH"]
}

test "a cleared game is gone after another level, a reload, or a move that's swung back" {
  tab = open_restarted()
  match each("level", "reload", "move") {
    "level" => for level in [2, 1] {
      open_level(tab, level)
      expect tab.is_disabled("Undo")
    }
    "reload" => tab.reload()
    else => for notches in [1, -1] { swing_by_buttons(tab, 5, notches) }
  }

  expect tab.is_disabled("Undo")
  tab.press("z")
  expect moves(tab) == "0" and braced_cells(tab) == first_braces
}

test "undo doesn't bring back a finished game, and restarting it keeps its result" {
  tab = open_muted()
  solve_first_level(tab)
  for key in ["r", "z"] { tab.press(key) }
  expect moves(tab) == "0" and tab.is_disabled("Undo")
  tab.reload()
  tab.press("l")
  expect tab.texts(css("#level-1 small")) == ["Best 4, par 4"]
}
