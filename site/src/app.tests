import test_tabs { css, open_tab }

with test_tabs

test "the first level shows its slats, its braces and its outline" {
  tab = open_tab("/")
  expect tab.count(css(".wood")) == 22 and tab.count(css(".brace")) == 4
  expect tab.count(css(".outline line")) == 16
}
