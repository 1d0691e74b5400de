import test_tabs { css }
import ./helpers { follow_hint, message, moves, open_muted, swing_by_keys, tag }

with test_tabs

test "following the hints plays the whole year at par" {
  set_time_limit(120s)
  tab = open_muted()
  for number, par in [4, 3, 5, 5, 6, 7, 9, 7, 8, 7, 9, 9] {
    for _ in 0..par { follow_hint(tab) }
    expect moves(tab) == "{par}" and tab.count(css(".result .earned")) == 3
    tab.click(if number < 11 { "Next level" } else { "See your year" })
  }

  expect tab.texts(css("#total")) == ["36 of 36 stars"]
}

test "a hint rings its tag, counts down as it's followed, and goes at any other move" {
  tab = open_muted()
  tab.click("Hint")
  expect message(tab) == "Hint: swing the ringed tag 2 notches left."
  expect tab.attribute(css(".beacon"), "transform") == tab.attribute(tag(0), "transform")
  tab.click("Swing left")
  expect message(tab) == "Hint: swing the ringed tag 1 notch left."
  swing_by_keys(tab, 5, 1)
  expect tab.count(css(".beacon")) == 0 and message(tab).starts_with("Drag a tag")
  tab.click("Hint")
  expect tab.count(css(".beacon")) == 1
}
