import random
import test_tabs { BrowserTab, css, open_tab, wait }
import ./helpers/drawing {
  braced_cells, drawn_angles, first_angles, first_braces, linked_by, lit_strips, number_at, spot_of,
  striped_shape,
}
import ./helpers/games { solve_first_level }
import ./helpers/gestures { pull_tag, swing_by_buttons, tag }
import ./helpers/readings { message, moves }
import ./helpers/visits { open_level, open_muted }

with test_tabs

test "the first level shows its slats, its braces, its outline and how far each strip has to go" {
  tab = open_tab("/")
  expect tab.count(css(".wood")) == 22 and tab.count(css(".brace")) == 4
  expect tab.count(css(".outline line")) == 16
  expect drawn_angles(tab) == first_angles

  // The outline is four slats wide, and the cart's bed is 30 more at each end.
  expect number_at(tab, css("rect.bed"), "width").is_near(460, 0.01)
  expect tab.texts(css(".tag text")) == List.filled(8, "2")
  expect tab.attribute(tag(1), "aria-label") == "Strip B, needs 2 notches left, linked to A, E"
  expect tab.attribute(css("#strip-1 .arrow"), "d") == "M-14 0l8-7v14z"
  expect tab.attribute(css("#strip-5 .arrow"), "d") == "M14 0l-8-7v14z"
  expect tab.attribute(tag(5), "aria-label") == "Strip F, needs 2 notches right"
}

test "the wall ends on its outline, and par earns three stars and leads on" {
  tab = open_tab("/")
  solve_first_level(tab)
  wait(1s)
  expect drawn_angles(tab) == [-60, -60, -60, -60, 60, 60, 60, 60]
  for cell in 1..=7 {
    drawn = tab.attribute(css(".cell:nth-child({cell})"), "points")
    expect drawn == tab.attribute(css(".outline polygon:nth-child({cell})"), "points")
  }

  expect message(tab) == "On the cart in 4 moves. That's par. No herder does it better."
  expect tab.count(css(".result .earned")) == 3 and tab.count(css(".tag")) == 0
  expect tab.is_focused("Next level")
  tab.click("Next level")
  expect tab.texts(css("header h2")) == ["2. The lambs' door"]
  expect moves(tab) == "0" and tab.texts(css("#par")) == ["3"]
  expect drawn_angles(tab) == [-45, -45, -45, 45, 45, 45] and lit_strips(tab).is_empty()
}

// The strips whose tags show a number, from left to right.
fn numbered_tags(tab: BrowserTab) -> List<Int> {
  strips = List.filled_by(8, strip => strip)
  strips
    .filter(strip => tab.count(css("#strip-{strip} text")) == 1)
    .sorted_by(strip => spot_of(tab, tag(strip)).x.to_int_clamped())
}

test "README.md's example finishes the first level in par, going only by what's on the screen" {
  set_time_limit(120s)
  tab = open_tab("/")

  // It takes the leftmost numbered tag twice, and then the rightmost twice.
  for (notches, still_numbered) in [(-2, 5), (-2, 4), (2, 1), (2, 0)] {
    tags = numbered_tags(tab)
    pull_tag(tab, if notches < 0 { tags[0] } else { tags[tags.size - 1] }, notches)
    tab.pointer_up()
    wait(1s)
    expect numbered_tags(tab).size == still_numbered
  }

  expect message(tab) == "On the cart in 4 moves. That's par. No herder does it better."
  expect tab.count(css(".result .earned")) == 3
}

test "a longer way earns fewer stars" {
  tab = open_tab("/")
  swing_by_buttons(tab, 2, -1)
  for (strip, notches) in [(0, -2), (2, -1), (3, 2), (5, 2)] {
    swing_by_buttons(tab, strip, notches)
  }

  expect message(tab) == "On the cart in 5 moves. It can be done in 4."
  expect tab.count(css(".result .earned")) == 2
  tab.click("Play again")
  wait(1s)
  expect moves(tab) == "0" and drawn_angles(tab) == first_angles
}

test "undo takes back one move at a time, and restart takes back all" {
  tab = open_tab("/")
  expect tab.is_disabled("Undo") and tab.is_disabled("Restart")
  swing_by_buttons(tab, 2, -2)
  tab.click("Brace at B and E")
  tab.click("Move the brace to C and F")
  swing_by_buttons(tab, 5, 1)
  expect moves(tab) == "3"
  tab.click("Undo")
  wait(1s)
  expect moves(tab) == "2" and drawn_angles(tab) == [-30, -30, -60, -90, 90, 30, 30, 30]
  expect braced_cells(tab) == ["CF", "DG", "AE", "DH"]
  tab.click("Restart")
  wait(1s)
  expect moves(tab) == "0"
    and drawn_angles(tab) == first_angles
    and braced_cells(tab) == first_braces
}

test "a phone fits everything, and a finger can swing a strip and move a brace" {
  tab = open_tab("/")
  for (width, height) in [(667, 375), (360, 640)] {
    tab.resize(width, height)
    tray = tab.bounding_box(css(".tray"))
    expect not tab.overflows_horizontally(css("html"))
      and not tab.overflows_horizontally(css(".tray"))
    expect tray.y + tray.height <= F64(height) and not tab.bounding_box(css(".wall")).overlaps(tray)
  }

  tab.finger_down(tag(2), 15, 15)
  tab.finger_move(tag(2), -37, 15)
  tab.finger_up()
  wait(1s)
  tab.tap("Brace at B and E")
  tab.tap("Move the brace to C and F")
  expect moves(tab) == "2" and braced_cells(tab) == ["CF", "DG", "AE", "DH"]
  expect drawn_angles(tab) == [-30, -30, -60, -90, 90, 30, 30, 30]
}

test "clicking at random breaks nothing" {
  set_time_limit(120s)
  tab = open_tab("/")
  tab.run_random_steps(80)
}

test "sound stays off after a reload" {
  tab = open_tab("/")
  tab.click("Turn sound off")
  tab.reload()
  expect tab.is_visible("Turn sound on")
}

// Checks that what the page blames would really go flat, or past the end stop, at the next notch.
fn expect_true_reason(tab: BrowserTab, angles: [Int], lit: [Int], degrees: Int) {
  next = List.filled_by(angles.size, strip => angles[strip] + degrees * Int(lit.has(strip)))
  if striped_shape(tab) is some(shape) {
    name = shape.replace("half ", "")
    expect name.size == 2 and message(tab).contains("half") == shape.starts_with("half")
    expect next[Int(name[1] - 'A')] - next[Int(name[0] - 'A')] is 0 | 180
  } else {
    expect message(tab).ends_with("as far as they go.") and next.any(angle => angle.abs() == 180)
  }
}

test "in random play on every level, a swing moves all of the lit strips or is refused" {
  set_time_limit(180s)
  var dice = random.new(3), refusals = 0
  tab = open_muted()
  tab.set_frame_rate(4)
  for level in 1..=12 {
    open_level(tab, level)
    wait(1s)
    var before = drawn_angles(tab)
    for _ in 0..4 {
      tab.press_in(css("#brace-{dice.below(tab.count(css(".stud")))}"), "enter")
      place = dice.below(tab.count(css(".place"))) + 1
      tab.press_in(css(".place:nth-last-child({place})"), "enter")
      strip = dice.below(before.size)
      (key, degrees) = if dice.below(2) == 0 { ("left", -15) } else { ("right", 15) }
      tab.focus(tag(strip))
      lit = lit_strips(tab)
      expect lit == linked_by(braced_cells(tab), strip)
      for _ in 0..3 {
        tab.press(key)
        wait(1s)
        is_refused = message(tab).starts_with("No further")
        refusals += Int(is_refused)
        turn = if is_refused { 0 } else { degrees }
        after = drawn_angles(tab)
        expect after == List.filled_by(before.size, s => before[s] + turn * Int(lit.has(s)))
        if is_refused { expect_true_reason(tab, after, lit, degrees) }
        before = after
      }
    }
  }

  expect 0 < refusals < 72
}
