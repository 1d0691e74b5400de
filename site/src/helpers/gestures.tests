// Single moves, by pointer, by the tray's buttons or by keys.
import test_tabs { BrowserTab, css }
import ../game { Move }
import ./layout { middle_of }
import ./readings { message }

pub fn tag(strip: Int) -> Text { css("#strip-{strip}") }

// Clicks whatever is on top at a pixel.
pub fn click_at(tab: BrowserTab, pixel: (F64, F64)) {
  tab.point_at(css("main"), pixel.0, pixel.1)
  tab.pointer_down()
  tab.pointer_up()
}

// Presses on a brace and drags it to a pixel, without letting go.
pub fn carry(tab: BrowserTab, brace: Str, to: (F64, F64)) {
  tab.hover(brace)
  tab.pointer_down()
  tab.point_at(css("main"), to.0, to.1)
}

// Presses a strip's tag and pulls it sideways, without letting go.
pub fn pull_tag(tab: BrowserTab, strip: Int, notches: Int) {
  (x, y) = middle_of(tab, tag(strip))
  tab.point_at(css("main"), x, y)
  tab.pointer_down()
  tab.point_at(css("main"), x + 26 * F64(notches), y)
}

pub fn swing_by_buttons(tab: BrowserTab, strip: Int, notches: Int) {
  tab.focus(tag(strip))
  click_swing_buttons(tab, notches)
}

fn click_swing_buttons(tab: BrowserTab, notches: Int) {
  for _ in 0..notches.abs() {
    tab.click(if notches < 0 { "Swing left" } else { "Swing right" })
  }
}

// Makes a move by keyboard. It's the same however the wall is drawn, so it needs no real browser.
pub fn make_by_keys(tab: BrowserTab, move: Move) {
  match move {
    :swing(strip, turn) => {
      tab.press_in(tag(strip), "enter")
      press_arrows(tab, turn)
    }
    :shift(brace, to) => {
      place = [to.rising, to.falling].map(strip => "{Char(u8('A' + strip))}").join(" and ")
      move_brace_by_keys(tab, css("#brace-{brace}"), place)
    }
  }
}

fn press_arrows(tab: BrowserTab, notches: Int) {
  for _ in 0..notches.abs() {
    tab.press(if notches < 0 { "left" } else { "right" })
  }
}

// `place` is such as "C and F".
pub fn move_brace_by_keys(tab: BrowserTab, brace: Str, place: Str) {
  tab.press_in(brace, "enter")
  put_brace_at(tab, place)
}

fn put_brace_at(tab: BrowserTab, place: Str) { tab.press_in("Move the brace to {place}", "enter") }

pub fn follow_hint_by_buttons(tab: BrowserTab) {
  tab.click("Hint")
  do_as_hinted(tab, notches => click_swing_buttons(tab, notches))
}

// A swing goes only one notch of the way, which leaves the rest as an adjustment.
pub fn follow_hint_a_notch_by_keys(tab: BrowserTab) {
  tab.press("h")
  do_as_hinted(tab, notches => press_arrows(tab, notches.clamp(-1, 1)))
}

// Goes by the hint's words. Its strip or its brace is already in hand.
fn do_as_hinted(tab: BrowserTab, swing: fn(Int)) {
  hint = message(tab)
  if hint.cut_text("That's at ").1 is some(place) {
    put_brace_at(tab, place.replace(".", ""))
  } else {
    notches = hint.words().list().filter_map(word => word.to_int())[0]
    swing(if hint.ends_with("left.") { -notches } else { notches })
  }
}
