import test_tabs { BrowserTab, css, wait }
import ./helpers { click_at, lit_strips, message, middle_of, moves, open_muted, solve_first_level }

with test_tabs

test "a double click on Next level opens it with no hint, and a later click on Hint gives one" {
  tab = open_muted()
  solve_first_level(tab)
  pixel = middle_of(tab, "Next level")
  click_at(tab, pixel)
  wait(150ms)
  click_at(tab, pixel)
  expect tab.texts(css("header h2")) == ["2. The lambs' door"] and moves(tab) == "0"
  expect message(tab).starts_with("Drag a brace") and tab.count(css(".beacon")) == 0
  expect lit_strips(tab) == [] and tab.count(css(".place")) == 0
  wait(1s)
  click_at(tab, pixel)
  expect message(tab).starts_with("Hint:")
}
