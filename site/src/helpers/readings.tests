// What the page says in words, and what it has saved.
import test_tabs { BrowserTab, css }

pub fn title(tab: BrowserTab) -> Text { tab.texts(css("main > header h2")).join("") }

pub fn par(tab: BrowserTab) -> Text { tab.texts(css("#par")).join("") }

pub fn moves(tab: BrowserTab) -> Text { tab.texts(css("#moves")).join("") }

pub fn best_shown(tab: BrowserTab) -> Text { tab.texts(css("#best")).join("") }

pub fn message(tab: BrowserTab) -> Text { tab.texts(css(".message")).join("") }

// The marks on the Levels sheet, such as "1: 3 moves so far".
pub fn kept_marks(tab: BrowserTab) -> List<Text> {
  tab.press("l")
  expect tab.count(css(".tile")) == 12
  marks = List.filled_by(12, at => at + 1).flat_map(level => {
    tab.texts(css("#level-{level} .kept")).map(mark => "{level}: {mark}")
  })

  tab.press("escape")
  marks
}

// What the Today tile says, in the form "Monday 1 March 2027, Par 5, Streak 1, 3 stars".
pub fn today_tile(tab: BrowserTab) -> Text {
  tab.press("l")
  facts = tab.texts(css("#today-date, #today-par, #streak"))
    + ["{tab.count(css("#today .earned"))} stars"]
    + tab.texts(css("#today small, #today .kept"))

  tab.press("escape")
  facts.join(", ")
}

// Each key that the browser has, with its text, apart from any whose name contains `but`.
pub fn all_saved(tab: BrowserTab, but: Str? = none) -> List<(Text, Text?)> {
  keys = tab.stored_keys(:local).filter(key => not (but is some(part) and key.contains(part)))
  keys.map(key => (key, tab.stored(:local, key)))
}
