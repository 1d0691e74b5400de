import test_tabs { BrowserTab, becomes_true, css, wait }
import ./helpers/drawing { drawn_angles, first_angles, lit_strips, striped_shape }
import ./helpers/gestures { pull_tag, swing_by_buttons, tag }
import ./helpers/layout { middle_of }
import ./helpers/readings { message, moves }
import ./helpers/visits { open_level, open_muted }

with test_tabs

fn free_notches(tab: BrowserTab) -> List<Int> {
  notches = List.filled_by(23, at => at - 11)
  notches.filter(notch => tab.count(css(".ruler .free[data-notch='{notch}']")) == 1)
}

test "the strips that light up beforehand are the ones that a drag moves" {
  tab = open_muted()
  expect lit_strips(tab).is_empty() and tab.is_disabled("Swing left")
  tab.hover(tag(2))
  expect lit_strips(tab) == [2] and tab.is_visible("1 strip swings alone")
  tab.hover(tag(4))
  expect lit_strips(tab) == [0, 1, 4] and tab.is_visible("3 strips swing together")
  pull_tag(tab, 4, -2)

  // The tags count down during the drag, but it isn't a move until it's let go.
  expect tab.count(css(".tag.done")) == 3 and moves(tab) == "0"
  tab.pointer_up()
  wait(1s)
  expect drawn_angles(tab) == [-60, -60, -30, -90, 60, 30, 30, 30]
  expect tab.count(css(".tag.done")) == 3 and moves(tab) == "1"
}

test "a drag stops short of flattening a diamond, and shows which one" {
  tab = open_muted()
  pull_tag(tab, 2, 9)
  wait(1s)
  expect drawn_angles(tab)[2] == 15
  expect message(tab) == "No further: the striped diamond would go flat and turn inside out."

  // CF and CG would both go flat, and the one that's drawn first is marked.
  expect striped_shape(tab) == "CF"
  tab.pointer_up()
  expect tab.count(css(".jam")) == 0
}

test "the buttons swing a notch at a time, and the ruler shows the room that's left" {
  tab = open_muted()
  swing_by_buttons(tab, 2, 1)
  expect tab.attribute(css(".ruler .here"), "data-notch") == "-1"
  expect tab.attribute(css(".ruler .goal"), "data-notch") == "-4"

  // Strip 4 is at 6 and strip 5 is at 2, so strip 2 is free from -5 to 1.
  expect free_notches(tab) == [-5, -4, -3, -2, -1, 0, 1]
  swing_by_buttons(tab, 2, 3)
  wait(1s)
  expect drawn_angles(tab)[2] == 15 and tab.count(css(".jam")) == 1
}

test "slats keep their length and braces their angle while the wall is moving" {
  tab = open_muted()
  swing_by_buttons(tab, 0, -3)
  wait(60ms)
  angles = drawn_angles(tab)
  expect -75 < angles[0] < -30
  expect angles[4] - angles[0] == 120 and angles[4] - angles[1] == 120
}

test "an interrupted touch puts the wall back, and a second finger does nothing" {
  tab = open_muted()
  tab.finger_down(tag(2), 25, 25)
  tab.finger_down(tag(4), 25, 25, finger: 2)
  tab.finger_move(tag(2), -27, 25)
  tab.finger_move(tag(4), -60, 25, finger: 2)
  tab.finger_up(finger: 2)
  wait(1s)
  expect drawn_angles(tab) == [-30, -30, -60, -90, 90, 30, 30, 30]
  tab.cancel_touch()
  wait(1s)
  expect drawn_angles(tab) == first_angles
}

test "escape, undo or restart in the middle of a drag leaves no move behind" {
  for key in ["escape", "z", "r"] {
    tab = open_muted()
    pull_tag(tab, 4, -2)
    tab.press(key)
    tab.pointer_up()
    wait(1s)
    expect moves(tab) == "0" and drawn_angles(tab) == first_angles
    tab.close()
  }
}

test "a dent in the rim that stops a swing is marked by its three corners" {
  tab = open_muted()
  swing_by_buttons(tab, 2, -4)
  wait(1s)
  expect message(tab) == "No further: the striped half diamond would go flat and turn inside out."
  expect striped_shape(tab) == "half CE"
}

test "the stripes mark the diamond that's in the way, and not the strip's first" {
  tab = open_muted()
  swing_by_buttons(tab, 5, 1)
  pull_tag(tab, 2, 9)
  wait(1s)
  expect drawn_angles(tab)[2] == 15 and striped_shape(tab) == "CG"

  // Easing off takes the stripes away again.
  (x, y) = middle_of(tab, tag(2))
  tab.point_at(css("main"), x - 100, y)
  expect striped_shape(tab) is none and message(tab).starts_with("Drag a tag")
}

test "a drag or a key goes all the way to the end stop, which has its own sentence and no stripes" {
  end_stop = "No further: these slats have turned as far as they go."
  tab = open_muted()
  open_level(tab, 3)
  swing_by_buttons(tab, 0, 3)
  swing_by_buttons(tab, 1, 3)
  wait(1s)
  pull_tag(tab, 2, 12)
  wait(1s)
  expect drawn_angles(tab) == [15, 15, 165, 75]
  expect free_notches(tab) == [2, 3, 4, 5, 6, 7, 8, 9, 10, 11]
  expect message(tab) == end_stop and striped_shape(tab) is none
  tab.pointer_up()
  expect moves(tab) == "3" and message(tab) != end_stop
  swing_by_buttons(tab, 2, 1)
  wait(1s)
  expect drawn_angles(tab) == [15, 15, 165, 75]
  expect message(tab) == end_stop and striped_shape(tab) is none
}

test "a bare slat is a handle too, for a mouse or a finger" {
  tab = open_muted()
  lowest_slat = css(".slats[data-strip='2'] .wood:last-child")
  (x, y) = middle_of(tab, lowest_slat)
  tab.point_at(css("main"), x, y)
  tab.pointer_down()
  tab.point_at(css("main"), x - 26, y)
  tab.pointer_up()
  wait(1s)
  expect drawn_angles(tab) == [-30, -30, -45, -90, 90, 30, 30, 30]
  (next_x, next_y) = middle_of(tab, lowest_slat)
  tab.finger_down(css("main"), next_x, next_y)
  tab.finger_move(css("main"), next_x - 26, next_y)
  tab.finger_up()
  wait(1s)
  expect drawn_angles(tab) == [-30, -30, -60, -90, 90, 30, 30, 30] and moves(tab) == "1"
}

test "a drag is dropped each time that the window loses the focus" {
  tab = open_muted()
  for _ in 0..2 {
    pull_tag(tab, 4, -2)
    wait(1s)
    expect drawn_angles(tab) != first_angles
    tab.hide()
    tab.show()
    wait(1s)
    expect drawn_angles(tab) == first_angles
    tab.pointer_up()
    expect moves(tab) == "0"
  }

  pull_tag(tab, 4, -2)
  tab.pointer_up()
  expect moves(tab) == "1"
}

test "keys can't swing a strip or lift a brace in the middle of a drag" {
  tab = open_muted()
  pull_tag(tab, 4, -2)
  for key in ["left", "down", "right"] {
    tab.press(key)
    expect moves(tab) == "0" and lit_strips(tab) == [0, 1, 4]
  }

  tab.press_in("Brace at D and H", "enter")
  tab.pointer_up()
  wait(1s)
  expect moves(tab) == "1" and drawn_angles(tab) == [-60, -60, -30, -90, 60, 30, 30, 30]
  expect tab.count(css(".place")) == 0
}

test "slats that are free to turn aren't said to be at the end stop" {
  tab = open_muted()
  open_level(tab, 3)
  for (strip, notches) in [(0, 3), (1, 3), (2, 10)] { swing_by_buttons(tab, strip, notches) }
  expect message(tab) == "No further: these slats have turned as far as they go."
  tab.press("up")
  expect lit_strips(tab) == [1] and message(tab).ends_with("in the way of something.")
}

test "a refusal's words and stripes go as soon as anything else is picked, by any means" {
  tab = open_muted()
  swing_by_buttons(tab, 2, 3)
  tab.press_in(tag(2), "right")
  expect tab.count(css(".refused")) == 1 and striped_shape(tab) == "CF"
  match each("up", "down", "tab", "shift+tab", "h", "escape", "a tag", "a brace") {
    "a tag" => tab.click(tag(7))
    "a brace" => tab.click("Brace at B and E")
    key => tab.press(key)
  }

  expect not lit_strips(tab).has(2)
  expect tab.count(css(".refused")) == 0 and striped_shape(tab) is none
}

// Presses a strip's tag and drags it level to `x`, without letting go.
fn drag_tag_to(tab: BrowserTab, strip: Int, x: F64) -> F64 {
  (from, y) = middle_of(tab, tag(strip))
  tab.finger_down(css("main"), from, y)
  tab.finger_move(css("main"), x, y)
  y
}

fn open_wide_arch_on_phone() -> BrowserTab {
  tab = open_muted()
  tab.resize(390, 800)
  open_level(tab, 6)
  tab
}

test "on a phone, a tag that's held at the left edge swings as far as it may, in one move" {
  tab = open_wide_arch_on_phone()
  _ = drag_tag_to(tab, 0, 0)
  wait(5s)
  tab.finger_up()
  wait(1s)
  expect drawn_angles(tab) == [-120, -45, -45, -45, -45, 45, 45, 45, 45, 45] and moves(tab) == "1"
}

fn notch_in_hand(tab: BrowserTab) -> Int {
  tab.attribute(css(".ruler .here"), "data-notch")?.to_int() else panic("No strip is in hand.")
}

test "at either edge, a held drag rests on each notch in turn, up to the last that's allowed" {
  set_time_limit(120s)
  tab = open_muted()
  tab.resize(390, 800)
  tab.set_frame_rate(4)
  open_level(tab, each(1..=12))
  for (strip, x, direction) in [(0, 3.0, -1), (tab.count(css(".tag")) - 1, 387.0, 1)] {
    _ = drag_tag_to(tab, strip, x)
    last = free_notches(tab).max_by(notch => notch * direction) else panic("No notch is free.")
    var notch = notch_in_hand(tab)
    while notch != last {
      wait(400ms)
      expect notch_in_hand(tab) == notch
      expect becomes_true(400ms, () => notch_in_hand(tab) == notch + direction)
      notch += direction
    }

    wait(2s)
    expect notch_in_hand(tab) == last and message(tab).starts_with("No further")
    tab.cancel_touch()
    wait(1s)
    expect moves(tab) == "0"
  }
}

test "a drag that leaves the edge stays at its notch, and comes back from there" {
  tab = open_wide_arch_on_phone()
  y = drag_tag_to(tab, 0, 20)
  wait(2s)
  expect notch_in_hand(tab) == -4
  tab.finger_move(css("main"), 0, y)
  wait(9s)

  // A trembling finger doesn't clear the refusal, and the time at the limit isn't stored up.
  tab.finger_move(css("main"), 1, y)
  expect notch_in_hand(tab) == -8 and message(tab).starts_with("No further")
  tab.finger_move(css("main"), 26, y)
  wait(2s)
  expect notch_in_hand(tab) == -7 and not message(tab).starts_with("No further")
  tab.finger_up()
  wait(2s)
  expect drawn_angles(tab)[0] == -105 and moves(tab) == "1"
}

test "a press that only rests near the edge swings nothing" {
  tab = open_wide_arch_on_phone()
  tab.resize(240, 800)
  slat = tab.bounding_box(css(".slats[data-strip='0'] .wood:nth-child(3)"))
  (x, y) = (slat.x + 2, slat.y + slat.height - 2)
  expect x < 16
  tab.finger_down(css("main"), x, y)
  tab.finger_move(css("main"), x - 2, y)
  wait(2s)
  expect lit_strips(tab) != []
  tab.finger_up()
  expect moves(tab) == "0"
}
