import test_tabs { BrowserTab, css, role, wait }
import ./helpers/drawing { lit_strips }
import ./helpers/games { solve_first_level }
import ./helpers/gestures { click_at, swing_by_buttons }
import ./helpers/layout { middle_of }
import ./helpers/readings { message, moves }
import ./helpers/visits { open_muted }

with test_tabs

test "a double click on Next level opens it with no hint, and a later click on Hint gives one" {
  tab = open_muted()
  solve_first_level(tab)
  pixel = middle_of(tab, "Next level")
  click_at(tab, pixel)
  wait(150ms)
  click_at(tab, pixel)
  expect tab.texts(css("header h2")) == ["2. The lambs' door"] and moves(tab) == "0"
  expect message(tab).starts_with("Drag a brace") and tab.count(css(".beacon")) == 0
  expect lit_strips(tab) == [] and tab.count(css(".place")) == 0
  wait(1s)
  click_at(tab, pixel)
  expect message(tab).starts_with("Hint:")
}

// A step has to be measured from something that isn't behind a dialog.
fn press_at(tab: BrowserTab, pixel: (F64, F64), is_finger: Bool) {
  top = css(if tab.count(css("dialog")) == 1 { "dialog" } else { "main" })
  box = tab.bounding_box(top)
  (x, y) = (pixel.0 - box.x, pixel.1 - box.y)
  if is_finger {
    tab.finger_down(top, x, y)
    tab.finger_up()
  } else {
    tab.point_at(top, x, y)
    tab.pointer_down()
    tab.pointer_up()
  }
}

// The second press is a little off the first, as a real one is.
fn expect_idle_second_press(tab: BrowserTab, button: Str, is_finger: Bool) {
  wait(1s)
  (x, y) = middle_of(tab, button)
  before = tab.screen()
  press_at(tab, (x, y), is_finger)

  // Any longer, and a tooltip may show, which every press rightly hides.
  wait(280ms)
  if not is_finger and tab.count(css("dialog")) == 0 { tab.point_at(css("main"), x + 4, y - 3) }
  (after, focused) = (tab.screen(), tab.texts(css(":focus")))
  expect after != before
  press_at(tab, (x + (if is_finger { 18.0 } else { 4.0 }), y - 3), is_finger)
  expect tab.screen() == after and tab.texts(css(":focus")) == focused
}

test "when a click changes the screen, its second does nothing to whatever is there now" {
  set_time_limit(120s)
  tab = open_muted()
  (width, is_finger) = (each(1280, 390), each(false, true))
  tab.resize(width, 800)
  for button in ["Play again", "Next level"] {
    solve_first_level(tab)
    expect_idle_second_press(tab, button, is_finger)
  }

  for level in [5, 9] {
    expect_idle_second_press(tab, css("[aria-label='Levels']"), is_finger)
    expect_idle_second_press(tab, css("#level-{level}"), is_finger)
  }

  expect_idle_second_press(tab, role(:button, "How to play"), is_finger)
  expect_idle_second_press(tab, "Close", is_finger)
}

test "a button that stays takes every quick click, and a key is never taken for a second click" {
  tab = open_muted()
  for strip in [0, 2, 5] { swing_by_buttons(tab, strip, -1) }
  tab.double_click("Undo")
  expect moves(tab) == "1"
  tab.focus(css("#strip-2"))
  pixel = middle_of(tab, "Swing left")
  for _ in 0..2 { click_at(tab, pixel) }
  expect tab.is_visible("Strip C, in place")
  for (strip, notches) in [(0, -1), (3, 2), (5, 2)] { swing_by_buttons(tab, strip, notches) }
  tab.click("Next level")
  tab.press_in("Hint", "enter")
  expect message(tab).starts_with("Hint:")
}
