import test_tabs { BrowserTab, css, role }
import ./helpers/games { finish_28_february_slowly, finish_day, finish_day_slowly }
import ./helpers/gestures { follow_hint_by_buttons, make_by_keys }
import ./helpers/readings { best_shown, message, moves }
import ./helpers/visits { edit_address, open_muted }

with test_tabs

fn shared(tab: BrowserTab) -> List<Text> {
  expect not message(tab).starts_with("Copied")
  tab.press_in("Share", "enter")
  expect message(tab).starts_with("Copied")
  (tab.copied() else panic("Nothing was copied.")).lines().map(line => "{line}")
}

test "a finished day offers Share, which copies its result and a link that opens it" {
  tab = open_muted(address: "/?from=mail#day=2027-03-01")
  for _ in 0..5 { follow_hint_by_buttons(tab) }
  expect tab.is_focused("Share") and tab.count(css(".tray button")) == 2
  [result, link] = shared(tab) else panic("That isn't two lines.")
  expect result == "Fold the Lattice Wall, 2027-03-01: 5 moves, par 5, with hints"
  expect link.starts_with("http") and link.ends_with("/#day=2027-03-01")
}

test "Share tells of the finish that's showing, and not of the best" {
  tab = open_muted(address: "/#day=2027-03-01")
  finish_day_slowly(tab, "2027-03-01")
  open_muted(address: "/#day=2027-03-01").press("h")
  expect shared(tab)[0].ends_with(": 7 moves, par 5, no hints")
  tab.press_in("Play again", "enter")
  for key in ["h", "r"] { tab.press(key) }
  tab.reload()
  finish_day(tab, "2027-03-01")
  expect shared(tab)[0].ends_with(": 5 moves, par 5, with hints")
  tab.press("r")
  finish_day_slowly(tab, "2027-03-01")
  expect shared(tab)[0].ends_with(": 7 moves, par 5, with hints")
  edit_address(tab, "day=2027-02-28")
  finish_day(tab, "2027-02-28")
  expect shared(tab)[0] == "Fold the Lattice Wall, 2027-02-28: 8 moves, par 8, no hints"
}

test "Share's confirmation outlasts a showing, but not Undo and another finish" {
  tab = open_muted(address: "/#day=2027-02-28")
  finish_28_february_slowly(tab)
  for button in ["Share", "Show me how"] { tab.press_in(button, "enter") }
  tab.press("escape")
  expect message(tab) == "Copied your result and this day's link. Paste them to a friend."
  tab.press("z")
  expect moves(tab) == "8"
  make_by_keys(tab, :swing(5, 3))
  expect message(tab) == "On the cart in 9 moves, with hints. It can be done in 8."
  expect best_shown(tab) == "Best 9, no hints"
}

type RefusingCopier {}

RefusingCopier is Copier {
  fn write(self, _text: Str) -> Copier.write { :refused }
}

test "if copying is refused, the text is shown to select" with Copier = RefusingCopier {} {
  tab = open_muted(address: "/#day=2027-03-01")
  finish_day(tab, "2027-03-01")
  tab.press("enter")
  expect tab.is_focused(css("textarea")) and not message(tab).starts_with("Copied")
  [result, link] = tab.value(css("textarea")).lines() else panic("That isn't two lines.")
  expect result == "Fold the Lattice Wall, 2027-03-01: 5 moves, par 5, no hints"
  expect link.ends_with("/#day=2027-03-01")
  tab.press("escape")
  expect tab.count(role(:dialog)) == 0 and tab.is_focused("Share")
}
