import test_tabs { css, open_tab, wait }
import ./helpers {
  braces, carry, drawn_angles, follow_hint, lit_strips, message, middle_of, moves, number_at, pull,
  solve_first_level, swing_by_keys, tag,
}

with test_tabs

// In the first level, braces link strips 0, 1 and 4, and strips 3, 6 and 7.
const first_angles: List<Int> = [-30, -30, -30, -90, 90, 30, 30, 30]

test "the first level shows its slats, its braces, its outline and how far each strip has to go" {
  tab = open_tab("/")
  expect tab.count(css(".wood")) == 22 and tab.count(css(".brace")) == 4
  expect tab.count(css(".outline line")) == 16
  expect drawn_angles(tab) == first_angles
  expect tab.texts(css(".tag text")) == List.filled(8, "2")
  expect tab.attribute(tag(1), "aria-label") == "Strip B, needs 2 notches left, linked to A, E"
  expect tab.attribute(tag(5), "aria-label") == "Strip F, needs 2 notches right"
}

test "the strips that light up beforehand are the ones that a drag moves" {
  tab = open_tab("/")
  expect lit_strips(tab).is_empty() and tab.is_disabled("Swing left")
  tab.hover(tag(2))
  expect lit_strips(tab) == [2] and tab.is_visible("1 strip swings alone")
  tab.hover(tag(4))
  expect lit_strips(tab) == [0, 1, 4] and tab.is_visible("3 strips swing together")
  pull(tab, 4, -2)
  tab.pointer_up()
  wait(1s)
  expect drawn_angles(tab) == [-60, -60, -30, -90, 60, 30, 30, 30]
  expect tab.count(css(".tag.done")) == 3
}

test "a drag stops short of flattening a diamond, and shows which one" {
  tab = open_tab("/")
  pull(tab, 2, 9)
  wait(1s)
  expect drawn_angles(tab)[2] == 15
  expect message(tab).starts_with("No further: the striped diamond")
  expect tab.count(css(".jam")) == 1
  tab.pointer_up()
  expect tab.count(css(".jam")) == 0
}

test "the buttons swing a notch at a time, and the ruler shows the room that's left" {
  tab = open_tab("/")
  swing_by_keys(tab, 2, 1)
  expect tab.attribute(css(".ruler .here"), "data-notch") == "-1"
  expect tab.attribute(css(".ruler .goal"), "data-notch") == "-4"

  // Strip 4 is at 6 and strip 5 is at 2, so strip 2 is free from -5 to 1.
  expect tab.count(css(".ruler .free")) == 7
  swing_by_keys(tab, 2, 3)
  wait(1s)
  expect drawn_angles(tab)[2] == 15 and tab.count(css(".jam")) == 1
}

test "slats keep their length and braces their angle while the wall is moving" {
  tab = open_tab("/")
  swing_by_keys(tab, 0, -3)
  wait(60ms)
  angles = drawn_angles(tab)
  expect -75 < angles[0] < -30
  expect angles[4] - angles[0] == 120 and angles[4] - angles[1] == 120
}

test "an interrupted touch puts the wall back, and a second finger does nothing" {
  tab = open_tab("/")
  tab.finger_down(tag(2), 25, 25)
  tab.finger_down(tag(4), 25, 25, finger: 2)
  tab.finger_move(tag(4), -60, 25, finger: 2)
  tab.finger_move(tag(2), -27, 25)
  wait(1s)
  expect drawn_angles(tab) == [-30, -30, -60, -90, 90, 30, 30, 30]
  tab.cancel_touch()
  wait(1s)
  expect drawn_angles(tab) == first_angles
}

const first_braces: List<Text> = ["BE", "DG", "AE", "DH"]

test "a brace that's clicked into another diamond links other strips" {
  tab = open_tab("/")
  expect braces(tab) == first_braces
  tab.click("Brace at B and E")
  expect tab.count(css(".place")) == 3
  tab.hover("Move the brace to C and G")
  expect lit_strips(tab) == [2, 3, 6, 7]
  tab.click("Move the brace to C and G")
  expect braces(tab) == ["CG", "DG", "AE", "DH"] and tab.count(css(".place")) == 0
  swing_by_keys(tab, 2, -1)
  wait(1s)
  expect drawn_angles(tab) == [-30, -30, -45, -105, 90, 30, 15, 15]
}

test "a brace can be dragged to a free diamond, but not set down or doubled up" {
  tab = open_tab("/")
  carry(tab, "Brace at B and E", (60, 600))
  tab.pointer_up()
  expect braces(tab) == first_braces and message(tab).starts_with("A brace can't be set down.")
  carry(tab, "Brace at B and E", middle_of(tab, "Brace at D and H"))
  tab.pointer_up()
  expect braces(tab) == first_braces and message(tab) == "That diamond already has a brace."
  carry(tab, "Brace at B and E", middle_of(tab, css(".cell:nth-child(2)")))
  tab.pointer_up()
  expect braces(tab) == ["CF", "DG", "AE", "DH"] and tab.count(css(".place")) == 0
}

test "a brace that's picked up and then forgotten goes on holding its strips" {
  tab = open_tab("/")
  tab.press_in("Brace at B and E", "enter")
  tab.focus("Move the brace to C and F")
  swing_by_keys(tab, 1, -1)
  wait(1s)
  expect braces(tab) == first_braces and tab.count(css(".place")) == 0
  expect drawn_angles(tab) == [-45, -45, -30, -90, 75, 30, 30, 30]
}

test "the keyboard moves a brace, and the focus goes with it" {
  tab = open_tab("/")
  tab.press_in("Brace at A and E", "enter")
  tab.press_in("Move the brace to B and F", "enter")
  expect braces(tab) == ["BE", "DG", "BF", "DH"] and tab.is_focused("Brace at B and F")
}

test "the wall ends on its outline, and par earns three stars and leads on" {
  tab = open_tab("/")
  solve_first_level(tab)
  wait(1s)
  expect drawn_angles(tab) == [-60, -60, -60, -60, 60, 60, 60, 60]
  for cell in 1..=7 {
    drawn = tab.attribute(css(".cell:nth-child({cell})"), "points")
    expect drawn == tab.attribute(css(".outline polygon:nth-child({cell})"), "points")
  }

  expect message(tab) == "On the cart in 4 moves. That's par. No herder does it better."
  expect tab.count(css(".result .earned")) == 3 and tab.count(css(".tag")) == 0
  expect tab.is_focused("Next level")
  tab.click("Next level")
  expect tab.texts(css("header h2")) == ["2. The lambs' door"]
  expect moves(tab) == "0" and tab.texts(css("#par")) == ["3"]
  expect drawn_angles(tab) == [-45, -45, -45, 45, 45, 45] and lit_strips(tab).is_empty()
}

test "a longer way earns fewer stars" {
  tab = open_tab("/")
  swing_by_keys(tab, 2, -1)
  for (strip, notches) in [(0, -2), (2, -1), (3, 2), (5, 2)] { swing_by_keys(tab, strip, notches) }
  expect message(tab) == "On the cart in 5 moves. It can be done in 4."
  expect tab.count(css(".result .earned")) == 2
  tab.click("Play again")
  wait(1s)
  expect moves(tab) == "0" and drawn_angles(tab) == first_angles
}

test "undo takes back one move at a time, and restart takes back all" {
  tab = open_tab("/")
  expect tab.is_disabled("Undo") and tab.is_disabled("Restart")
  swing_by_keys(tab, 2, -2)
  tab.click("Brace at B and E")
  tab.click("Move the brace to C and F")
  swing_by_keys(tab, 5, 1)
  expect moves(tab) == "3"
  tab.click("Undo")
  wait(1s)
  expect moves(tab) == "2" and drawn_angles(tab) == [-30, -30, -60, -90, 90, 30, 30, 30]
  expect braces(tab) == ["CF", "DG", "AE", "DH"]
  tab.click("Restart")
  wait(1s)
  expect moves(tab) == "0" and drawn_angles(tab) == first_angles and braces(tab) == first_braces
}

test "a brace that's put in a diamond that's still moving holds it at once" {
  tab = open_tab("/")
  swing_by_keys(tab, 2, -2)
  tab.press_in("Brace at B and E", "enter")
  tab.press_in("Move the brace to C and F", "enter")
  expect drawn_angles(tab) == [-30, -30, -60, -90, 90, 30, 30, 30]
}

test "the best result and the level are kept after a reload, and a worse try changes nothing" {
  tab = open_tab("/")
  solve_first_level(tab)
  tab.click("Play again")
  swing_by_keys(tab, 2, -1)
  for (strip, notches) in [(0, -2), (2, -1), (3, 2), (5, 2)] { swing_by_keys(tab, strip, notches) }
  tab.click("Next level")
  tab.reload()
  expect tab.texts(css("header h2")) == ["2. The lambs' door"]
  tab.click("Levels")
  expect tab.texts(css("#total")) == ["3 of 36 stars"]
  expect tab.texts(css(".tile small"))[..3] == ["Best 4, par 4", "Par 3", "Par 5"]
  expect tab.count(css("#level-1 .earned")) == 3 and tab.count(css("#level-2 .earned")) == 0
}

test "the map opens any level, but doesn't restart the one that's under way" {
  tab = open_tab("/")
  swing_by_keys(tab, 7, 1)
  tab.click("Levels")
  tab.click(css("#level-1"))
  expect moves(tab) == "1" and tab.count(css("dialog")) == 0

  // The strip that's chosen here doesn't exist in the next wall.
  tab.focus(tag(7))
  tab.click("Levels")
  tab.click(css("#level-3"))
  expect moves(tab) == "0" and drawn_angles(tab) == [-30, -30, 30, 30]
}

test "two tabs keep each other's results" {
  (one, other) = (open_tab("/"), open_tab("/"))
  other.click("Levels")
  other.click(css("#level-2"))
  solve_first_level(one)
  other.click("Brace at B and D")
  other.click("Move the brace to A and D")
  swing_by_keys(other, 0, -2)
  swing_by_keys(other, 2, 2)
  one.click("Levels")
  expect one.texts(css("#total")) == ["6 of 36 stars"]
  expect one.texts(css("main > header h2")) == ["1. First fold"]
}

test "a save that's damaged or from other levels opens the first level" {
  for text in ["not JSON", `{"last_level":"gone","fewest_moves":{"gone":1}}`] {
    tab = open_tab("/")
    tab.store(:local, "lattice-wall", text)
    tab.reload()
    expect drawn_angles(tab) == first_angles
    tab.click("Levels")
    expect tab.texts(css("#total")) == ["0 of 36 stars"]
  }
}

test "following the hints plays the whole year at par" {
  set_time_limit(120s)
  tab = open_tab("/")
  for number, par in [4, 3, 5, 5, 6, 7, 9, 7, 8, 7, 9, 9] {
    for _ in 0..par { follow_hint(tab) }
    expect moves(tab) == "{par}" and tab.count(css(".result .earned")) == 3
    tab.click(if number < 11 { "Next level" } else { "See your year" })
  }

  expect tab.texts(css("#total")) == ["36 of 36 stars"]
}

test "a hint rings its tag, counts down as it's followed, and goes at any other move" {
  tab = open_tab("/")
  tab.click("Hint")
  expect message(tab) == "Hint: swing the ringed tag 2 notches left."
  expect tab.attribute(css(".beacon"), "transform") == tab.attribute(tag(0), "transform")
  tab.click("Swing left")
  expect message(tab) == "Hint: swing the ringed tag 1 notch left."
  swing_by_keys(tab, 5, 1)
  expect tab.count(css(".beacon")) == 0 and message(tab).starts_with("Drag a tag")
  tab.click("Hint")
  expect tab.count(css(".beacon")) == 1
}

test "a level can be played with the keys alone" {
  tab = open_tab("/")
  for key in ["down", "left", "left", "down", "down", "left", "left", "down", "right", "right"] {
    tab.press(key)
  }

  expect moves(tab) == "3" and tab.is_focused(tag(3))
  for key in ["down", "down", "right", "right"] { tab.press(key) }
  expect tab.is_visible("Next level")

  // Keys that are still going when the level ends don't spoil it.
  for key in ["right", "down", "h"] { tab.press(key) }
  expect moves(tab) == "4" and tab.is_visible("Next level")
  tab.press("enter")
  expect tab.texts(css("header h2")) == ["2. The lambs' door"]
}

test "an arrow key swings the strip that's lit, even if another was picked before" {
  tab = open_tab("/")
  tab.focus(tag(2))
  tab.hover(tag(5))
  expect lit_strips(tab) == [5]
  tab.press("right")
  wait(1s)
  expect drawn_angles(tab) == [-30, -30, -30, -90, 90, 45, 30, 30]
}

test "escape, undo or restart in the middle of a drag leaves no move behind" {
  for key in ["escape", "z", "r"] {
    tab = open_tab("/")
    pull(tab, 4, -2)
    tab.press(key)
    tab.pointer_up()
    wait(1s)
    expect moves(tab) == "0" and drawn_angles(tab) == first_angles
    tab.close()
  }
}

test "keys don't reach the wall while the help is open" {
  tab = open_tab("/")
  swing_by_keys(tab, 2, -1)
  tab.press("?")
  expect tab.is_visible("Pick the next strip")
  tab.press("z")
  tab.press("escape")
  expect moves(tab) == "1" and tab.count(css("dialog")) == 0
}

test "a click away from the wall doesn't set a brace down" {
  tab = open_tab("/")
  tab.click("Brace at B and E")
  tab.point_at(css("main"), 60, 600)
  tab.pointer_down()
  tab.pointer_up()
  expect message(tab).starts_with("A brace can't be set down.")
  expect braces(tab) == first_braces and tab.count(css(".place")) == 0 and moves(tab) == "0"
}

test "a dent in the rim that stops a swing is marked by its three corners" {
  tab = open_tab("/")
  swing_by_keys(tab, 2, -4)
  expect message(tab).starts_with("No further: the striped half diamond")
  expect tab.attribute(css(".jam"), "points")?.words().list().size == 3
}

test "a phone fits everything, and a finger can swing a strip and move a brace" {
  tab = open_tab("/")
  for (width, height) in [(667, 375), (360, 640)] {
    tab.resize(width, height)
    tray = tab.bounding_box(css(".tray"))
    expect not tab.overflows_horizontally(css("html"))
      and not tab.overflows_horizontally(css(".tray"))
    expect tray.y + tray.height <= F64(height) and not tab.bounding_box(css(".wall")).overlaps(tray)
  }

  tab.finger_down(tag(2), 15, 15)
  tab.finger_move(tag(2), -37, 15)
  tab.finger_up()
  wait(1s)
  tab.tap("Brace at B and E")
  tab.tap("Move the brace to C and F")
  expect moves(tab) == "2" and braces(tab) == ["CF", "DG", "AE", "DH"]
  expect drawn_angles(tab) == [-30, -30, -60, -90, 90, 30, 30, 30]
}

test "clicking at random breaks nothing" {
  set_time_limit(120s)
  tab = open_tab("/")
  tab.run_random_steps(80)
}

test "sound stays off after a reload" {
  tab = open_tab("/")
  tab.click("Turn sound off")
  tab.reload()
  expect tab.is_visible("Turn sound on")
}
