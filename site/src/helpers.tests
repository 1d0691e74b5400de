// Steps and questions that the page tests share.
import test_tabs { BrowserTab, css, open_tab }

// In the first level, braces link strips 0, 1 and 4, and strips 3, 6 and 7.
pub const first_angles: List<Int> = [-30, -30, -30, -90, 90, 30, 30, 30]
pub const first_braces: List<Text> = ["BE", "DG", "AE", "DH"]

// Sound needs a real browser, which is slower than the simulated one.
pub fn open_muted() -> BrowserTab {
  tab = open_tab("/")
  if tab.count(css("[aria-label='Turn sound off']")) == 1 { tab.click("Turn sound off") }
  tab
}

pub fn tag(strip: Int) -> Text { css("#strip-{strip}") }

pub fn middle_of(tab: BrowserTab, target: Str) -> (F64, F64) {
  box = tab.bounding_box(target)
  (box.x + box.width / 2, box.y + box.height / 2)
}

// Presses on a brace and drags it to a pixel, without letting go.
pub fn carry(tab: BrowserTab, brace: Str, to: (F64, F64)) {
  tab.hover(brace)
  tab.pointer_down()
  tab.point_at(css("main"), to.0, to.1)
}

// Presses a strip's tag and pulls it sideways, without letting go.
pub fn pull_tag(tab: BrowserTab, strip: Int, notches: Int) {
  (x, y) = middle_of(tab, tag(strip))
  tab.point_at(css("main"), x, y)
  tab.pointer_down()
  tab.point_at(css("main"), x + 26 * F64(notches), y)
}

pub fn swing_by_keys(tab: BrowserTab, strip: Int, notches: Int) {
  tab.focus(tag(strip))
  for _ in 0..notches.abs() {
    tab.click(if notches < 0 { "Swing left" } else { "Swing right" })
  }
}

pub fn number_at(tab: BrowserTab, target: Str, name: Str) -> F64 {
  tab.attribute(target, name)?.to_float() else panic("{target} has no number for {name}.")
}

// Measures each strip's slats as they're drawn, in degrees. On the way, it checks that every slat
// has its full length and is parallel to the others in its strip.
pub fn drawn_angles(tab: BrowserTab) -> List<Int> {
  var angles = List<Int>()
  for strip in 0..tab.count(css(".slats")) {
    wood = ".slats[data-strip='{strip}'] .wood"
    var degrees = Set<Int>()
    for slat in 1..=tab.count(css(wood)) {
      line = css("{wood}:nth-child({3 * slat})")
      across = number_at(tab, line, "x2") - number_at(tab, line, "x1")
      down = number_at(tab, line, "y2") - number_at(tab, line, "y1")
      expect across.hypot(down).is_near(100, 1e-6)
      degrees.add(down.atan2(across).to_degrees().round().to_int_clamped())
    }

    expect degrees.size == 1
    for angle in degrees { angles.push(angle) }
  }

  angles
}

pub fn lit_strips(tab: BrowserTab) -> List<Int> {
  strips = List.filled_by(tab.count(css(".slats")), strip => strip)
  strips.filter(strip => tab.count(css(".slats.lit[data-strip='{strip}']")) == 1)
}

pub fn message(tab: BrowserTab) -> Text { tab.texts(css(".message")).join("") }

pub fn braced_cells(tab: BrowserTab) -> List<Text> {
  List.filled_by(tab.count(css(".stud")), brace => {
    label = tab.attribute(css("#brace-{brace}"), "aria-label") else panic("A brace has no label.")
    label.replace("Brace at ", "").replace(" and ", "")
  })
}

pub fn moves(tab: BrowserTab) -> Text { tab.texts(css("#moves")).join("") }

pub fn solve_first_level(tab: BrowserTab) {
  for (strip, notches) in [(0, -2), (2, -2), (3, 2), (5, 2)] { swing_by_keys(tab, strip, notches) }
}

// Asks for a hint, and does what its words say.
pub fn follow_hint(tab: BrowserTab) {
  tab.click("Hint")
  hint = message(tab)
  if hint.cut_text("That's at ").1 is some(place) {
    tab.press_in("Move the brace to {place.replace(".", "")}", "enter")
    return
  }

  notches = hint.words().list().filter_map(word => word.to_int())[0]
  for _ in 0..notches {
    tab.click(if hint.ends_with("left.") { "Swing left" } else { "Swing right" })
  }
}
