// Where things are on the screen, in pixels. Asking takes a real browser.
import test_tabs { BoundingBox, BrowserTab, css }

pub fn middle_of(tab: BrowserTab, target: Str) -> (F64, F64) {
  box = tab.bounding_box(target)
  (box.x + box.width / 2, box.y + box.height / 2)
}

// Checks that each tag with a number is at least 28 pixels across, and returns all of their discs.
pub fn large_enough_tags(tab: BrowserTab) -> List<BoundingBox> {
  expect tab.bounding_boxes(css(".tag:not(.done) .disc")).all(disc => disc.width >= 28)
  tab.bounding_boxes(css(".tag .disc"))
}

pub fn are_apart(boxes: [BoundingBox]) -> Bool {
  boxes.all(box => boxes.count(other => other.overlaps(box)) == 1)
}

pub fn is_inside(box: BoundingBox, frame: BoundingBox) -> Bool {
  frame.x <= box.x
    and frame.y <= box.y
    and box.x + box.width <= frame.x + frame.width
    and box.y + box.height <= frame.y + frame.height
}
