// Several tabs of one browser.
import test_tabs { BrowserTab, css, wait }
import ./helpers { drawn_angles, first_angles, kept_marks, make, moves, open_muted }

with test_tabs

fn swing_all(tab: BrowserTab, swings: [(Size, Int)]) {
  for (strip, turn) in swings { make(tab, :swing(strip, turn)) }
}

test "two tabs on one level show one game, through a move, a reload, Undo and Restart" {
  (one, other) = (open_muted(), open_muted())
  swing_all(one, [(0, -1), (2, -2), (0, -1), (3, 2)])
  wait(1s)
  expect moves(other) == "4" and drawn_angles(other) == [-60, -60, -60, -60, 60, 30, 60, 60]
  make(other, :swing(5, 1))
  one.reload()
  expect moves(one) == "5" and moves(other) == "5"
  for (key, count) in [("z", "4"), ("r", "0"), ("z", "4")] {
    one.press(key)
    wait(1s)
    expect moves(one) == count and moves(other) == count
    expect drawn_angles(other) == drawn_angles(one)
  }

  other.press("l")
  expect other.texts(css("#total")) == ["0 of 36 stars"]
}

test "a finish stays while another tab begins that wall, and Play again or Undo opens its game" {
  (one, other) = (open_muted(), open_muted())
  swing_all(one, [(0, -2), (2, -2), (3, 2), (5, 2)])
  wait(1s)
  expect one.count(css(".result .earned")) == 3
  expect moves(other) == "0" and drawn_angles(other) == first_angles and other.is_disabled("Undo")
  swing_all(other, [(0, -1), (2, -2)])
  expect one.count(css(".result .earned")) == 3 and moves(one) == "4"
  expect kept_marks(one) == ["1: 2 moves so far"]
  if each("Play again", "Undo") == "Undo" { one.press("z") } else { one.click("Play again") }
  wait(1s)
  expect moves(one) == "2" and moves(other) == "2"
  expect drawn_angles(one) == [-45, -45, -60, -90, 75, 30, 30, 30]
  one.press("l")
  expect one.texts(css("#level-1 small")) == ["Best 4, par 4"]
}
