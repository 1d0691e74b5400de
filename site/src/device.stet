// What the device says of the date, and the page's address.
import browser
import router
import time
import ./day { Day }
import ./link { Link, fragment_for, href_for, link_in }
import ./puzzle { Puzzle }

pub fn today() -> time.Date { time.date(Clock.now() + 1m * Window.utc_offset_minutes()) }

pub fn link() -> Link { link_in(router.fragment(), today()) }

// The whole address of a day, for a friend. It leaves out any query that this page was opened with.
pub fn link_to(day: Day) -> Text {
  "{window.origin}{router.url.cut('#').0.cut('?').0}#{fragment_for(day)}"
}

pub fn show_in_address(puzzle: Puzzle) {
  if puzzle is :day(day) {
    router.replace(href_for(day))
  } else if not router.fragment().is_empty() {
    // An address that's too odd to be a link keeps its bare `#`.
    router.replace(Href.on_this_site(router.url.cut('#').0) else "#")
  }
}
