import test_tabs { css }
import ./helpers/visits { open_muted }

with test_tabs

test "How to play draws each of the ruler's marks beside its meaning" {
  tab = open_muted()
  tab.press("?")
  marks = [".here", ".goal", ".free", "span:not([class])"]
  expect marks.map(mark => tab.texts(css("dialog dt:has(.ruler {mark}) + dd")).join("")) == [
    "Where the strip is now",
    "Where the outline needs it",
    "A notch that it can reach",
    "A notch that's out of reach for now",
  ]
}

test "How to play mentions Show me how" {
  tab = open_muted()
  tab.press("?")
  expect tab.has_text(css("dialog"), "Press Show me how to watch a shortest way.")
}
