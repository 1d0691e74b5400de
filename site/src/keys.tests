import test_tabs { css, wait }
import ./helpers/drawing { drawn_angles, lit_strips }
import ./helpers/gestures { swing_by_buttons, tag }
import ./helpers/readings { moves }
import ./helpers/visits { open_muted }

with test_tabs

test "a level can be played with the keys alone" {
  tab = open_muted()
  for key in ["down", "left", "left", "down", "down", "left", "left", "down", "right", "right"] {
    tab.press(key)
  }

  expect moves(tab) == "3" and tab.is_focused(tag(3))
  for key in ["down", "down", "right", "right"] { tab.press(key) }
  expect tab.is_visible("Next level")

  // Keys that are still going when the level ends don't spoil it.
  for key in ["right", "down", "h"] { tab.press(key) }
  expect moves(tab) == "4" and tab.is_visible("Next level")
  tab.press("enter")
  expect tab.texts(css("header h2")) == ["2. The lambs' door"]
}

test "an arrow key swings the strip that's lit, even if another was picked before" {
  tab = open_muted()
  tab.focus(tag(2))
  tab.hover(tag(5))
  expect lit_strips(tab) == [5]
  tab.press("right")
  wait(1s)
  expect drawn_angles(tab) == [-30, -30, -30, -90, 90, 45, 30, 30]
}

test "keys don't reach the wall while the help is open" {
  tab = open_muted()
  swing_by_buttons(tab, 2, -1)
  tab.press("?")
  expect tab.is_visible("Pick the next strip")
  tab.press("z")
  tab.press("escape")
  expect moves(tab) == "1" and tab.count(css("dialog")) == 0
}

test "after an undo, Enter picks the strip whose tag still has the focus" {
  tab = open_muted()
  tab.focus(tag(5))
  for key in ["left", "z"] { tab.press(key) }
  expect tab.is_focused(tag(5)) and lit_strips(tab) == []
  for key in ["enter", "right"] { tab.press(key) }
  expect lit_strips(tab) == [5] and moves(tab) == "1"
}

// A browser doesn't press a button that's drawn in SVG, so each needs its own key handlers.
test "every button on the wall answers to Enter and to Space" {
  tab = open_muted()
  key = each("enter", "space")
  buttons = List.filled_by(8, tag) + List.filled_by(4, brace => css("#brace-{brace}"))
  expect tab.count(css(".stage [role='button']")) == buttons.size
  for button in buttons {
    tab.press_in(button, "escape")
    expect lit_strips(tab) == []
    tab.press(key)
    expect lit_strips(tab) != []
  }

  tab.press_in("Move the brace to C and F", key)
  expect moves(tab) == "1"
}
