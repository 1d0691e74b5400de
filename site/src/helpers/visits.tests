// Opening the page, and going from wall to wall.
import test_tabs { BrowserTab, css, open_blank_tab, wait }

// Sound needs a real browser, which is slower than the simulated one.
pub fn open_muted(browser: Str = "tab", address: Str = "/", zone: Str = "UTC") -> BrowserTab {
  tab = open_blank_tab(browser: browser)
  tab.set_time_zone(zone)
  tab.visit(address)
  if tab.count(css("[aria-label='Turn sound off']")) == 1 { tab.click("Turn sound off") }
  tab
}

// Types an address into a page that's open, which doesn't load it again.
pub fn edit_address(tab: BrowserTab, fragment: Str) { tab.visit("/#{fragment}") }

// Without the pauses, the page would ask where each next click is, and that needs a real browser.
pub fn open_level(tab: BrowserTab, number: Int) {
  tab.click(css("button[aria-label='Levels']"))
  wait(600ms)
  tab.click(css("#level-{number}"))
  wait(600ms)
}

pub fn open_today(tab: BrowserTab) {
  tab.press("l")
  tab.press_in(css("#today"), "enter")
}
