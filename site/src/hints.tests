import test_tabs { BrowserTab, css, role, wait }
import ./helpers/drawing { braced_cells, lit_strips }
import ./helpers/games { solve_first_level }
import ./helpers/gestures {
  carry, click_at, follow_hint_by_buttons, move_brace_by_keys, pull_tag, swing_by_buttons, tag,
}
import ./helpers/layout { middle_of }
import ./helpers/readings { message, moves }
import ./helpers/visits { edit_address, open_level, open_muted }

with test_tabs

test "following the hints plays the whole year at par" {
  set_time_limit(120s)
  tab = open_muted()
  for number, par in [4, 3, 5, 5, 6, 7, 9, 7, 8, 7, 9, 9] {
    for _ in 0..par { follow_hint_by_buttons(tab) }
    expect moves(tab) == "{par}" and tab.count(css(".result .earned")) == 3
    wait(600ms)
    tab.click(if number < 11 { "Next level" } else { "See your year" })
    wait(600ms)
  }

  expect tab.texts(css("#total")) == ["36 of 36 stars"]
}

test "a hint rings its tag, counts down as it's followed, and goes at any other move" {
  tab = open_muted()
  tab.click("Hint")
  expect message(tab) == "Hint: swing the ringed tag 2 notches left."
  expect tab.attribute(css(".beacon"), "transform") == tab.attribute(tag(0), "transform")
  tab.click("Swing left")
  expect message(tab) == "Hint: swing the ringed tag 1 notch left."
  swing_by_buttons(tab, 5, 1)
  expect tab.count(css(".beacon")) == 0 and message(tab).starts_with("Drag a tag")
  tab.click("Hint")
  expect tab.count(css(".beacon")) == 1
}

test "a hint rings a brace and the diamond that it should go to, until the level is restarted" {
  tab = open_muted()
  solve_first_level(tab)
  tab.click("Next level")
  tab.click("Hint")
  expect message(tab).ends_with("That's at A and D.")
  rings = [1, 2].map(ring => tab.attribute(css(".beacon:nth-child({ring})"), "transform"))
  expect rings[0] == tab.attribute("Brace at B and D", "transform")
  tab.press("r")
  expect tab.count(css(".beacon")) == 0
  follow_hint_by_buttons(tab)
  expect rings[1] == tab.attribute("Brace at A and D", "transform")
}

test "hints lead home from a wall where the search finds no way" {
  set_time_limit(120s)
  tab = open_muted()
  open_level(tab, 12)
  swing_by_buttons(tab, 1, 3)
  move_brace_by_keys(tab, css("#brace-4"), "E and J")
  swing_by_buttons(tab, 7, -2)
  move_brace_by_keys(tab, css("#brace-3"), "C and F")
  tab.click("Hint")
  expect message(tab).starts_with("Hint:")
  for _ in 0..30 {
    if not tab.is_visible("Play again") { follow_hint_by_buttons(tab) }
  }

  expect tab.is_visible("Play again")
}

// The second level's first hint moves the brace at B and D to A and D.
fn open_second_level() -> BrowserTab {
  tab = open_muted()
  open_level(tab, 2)
  tab
}

test "a hint is followed by clicking the ringed brace and then the other ring" {
  tab = open_second_level()
  tab.click("Hint")
  for ring in [1, 2] {
    (x, y) = middle_of(tab, css(".beacon:nth-child({ring})"))
    tab.point_at(css("main"), x, y)
    tab.pointer_down()
    tab.pointer_up()
  }

  expect braced_cells(tab) == ["AD", "CF"] and moves(tab) == "1"
}

type Touch = click | tap | enter | space

fn touch(tab: BrowserTab, target: Str, way: Touch) {
  match way {
    :click => tab.click(target)
    :tap => tab.tap(target)
    :enter | :space => tab.press_in(target, way.name)
  }
}

test "a hinted brace moves whether or not it's picked up, and whatever was in hand before" {
  set_time_limit(120s)
  tab = open_second_level()
  way = each(Touch.all)
  for earlier in ["Brace at B and D", "Brace at C and F", "Hint"] {
    for is_picked_up in [false, true] {
      touch(tab, earlier, way)
      touch(tab, "Hint", way)
      if is_picked_up { touch(tab, "Brace at B and D", way) }
      expect tab.count(css(".place")) == 3
      touch(tab, "Move the brace to A and D", way)
      expect braced_cells(tab) == ["AD", "CF"] and moves(tab) == "1"
      tab.click("Undo")
    }
  }
}

test "with a hinted brace in hand, a click on a tag takes its strip and leaves the brace" {
  tab = open_second_level()
  tab.click("Hint")
  click_at(tab, middle_of(tab, tag(2)))
  expect moves(tab) == "0" and braced_cells(tab) == ["BD", "CF"] and lit_strips(tab) == [2, 5]
}

fn tab_to(tab: BrowserTab, target: Str, key: Str = "tab") {
  for _ in 0..60 {
    if tab.is_focused(target) { return }
    tab.press(key)
    expect tab.count(css(".place")) > 0
  }

  panic("{key} never reaches {target}.")
}

test "after a click on a tag, a hinted brace is moved by H, Tab and Enter" {
  tab = open_second_level()
  tab.click("Hint")
  click_at(tab, middle_of(tab, tag(2)))
  tab.press("h")
  tab_to(tab, "Move the brace to A and D")
  tab.press("enter")
  expect moves(tab) == "1" and braced_cells(tab) == ["AD", "CF"]
}

test "a hinted brace stays in hand wherever Tab goes, from anywhere and in either direction" {
  set_time_limit(120s)
  tab = open_second_level()
  (key, is_by_key) = (each("tab", "shift+tab"), each(false, true))
  for start in [role(:button, "Levels"), tag(0), tag(5), "Brace at C and F", "Hint"] {
    if is_by_key { tab.press_in(start, "h") } else { tab.click("Hint") }
    expect tab.is_focused("Brace at B and D")
    tab_to(tab, start, key: key)
    tab_to(tab, "Move the brace to A and D", key: key)
    tab.press("enter")
    expect moves(tab) == "1" and braced_cells(tab) == ["AD", "CF"]
    tab.press("z")
  }
}

test "a tag still takes its strip from a hinted brace by Enter, Space or an arrow" {
  tab = open_second_level()
  tab.click("Hint")
  tab.press_in(tag(0), each("enter", "space", "down"))
  expect lit_strips(tab) == [0] and tab.count(css(".place")) == 0 and moves(tab) == "0"
}

test "a refusal isn't read out with the place of the hint that's still up" {
  tab = open_second_level()
  tab.click("Hint")
  carry(tab, "Brace at B and D", middle_of(tab, "Brace at C and F"))
  tab.pointer_up()
  expect message(tab) == "That diamond already has a brace." and tab.count(css(".beacon")) == 2
}

type Interruption = flat_diamond | taken_diamond | set_down | bad_link | nothing

test "whatever else the tray has to say, a hint's place is given with the hint and only with it" {
  tab = open_second_level()
  tab.press("h")
  interruption = each(Interruption.all)
  match interruption {
    :flat_diamond => pull_tag(tab, 0, 20)
    :taken_diamond => {
      carry(tab, "Brace at B and D", middle_of(tab, "Brace at C and F"))
      tab.pointer_up()
    }
    :set_down => click_at(tab, (60, 600))
    :bad_link => edit_address(tab, "day=soon")
    :nothing => {}
  }

  expect tab.count(css(".beacon")) == 2
  expect message(tab).starts_with("Hint:") == (interruption == :nothing)
  expect message(tab).contains("That's at") == message(tab).starts_with("Hint:")
  tab.press("escape")
  expect message(tab) == "Hint: move the ringed brace to the other ring. That's at A and D."
}
