import test_tabs { wait }
import ./helpers { drawn_angles, first_angles, open_muted, pull_tag, swing_by_keys }

with test_tabs

test "a long swing is drawn frame by frame, and never goes past its end" {
  tab = open_muted()
  swing_by_keys(tab, 0, -7)
  wait(1s)
  tab.click("Undo")
  var seen = List<Int>()
  for _ in 0..30 {
    angles = drawn_angles(tab)
    angle = angles[0]
    expect angles == [angle, angle, -30, -90, angle + 120, 30, 30, 30]
    seen.push(angle)
    wait(17ms)
  }

  expect seen[0] == -135 and seen[29] == -30 and seen == seen.sorted()
  expect Set.of(seen).size > 5
}

test "with reduced motion, the drawing follows every swing, drag and undo at once" {
  tab = open_muted()
  tab.set_reduced_motion(true)
  swing_by_keys(tab, 0, -7)
  expect drawn_angles(tab) == [-135, -135, -30, -90, -15, 30, 30, 30]
  tab.click("Undo")
  expect drawn_angles(tab) == first_angles
  pull_tag(tab, 4, -2)
  expect drawn_angles(tab) == [-60, -60, -30, -90, 60, 30, 30, 30]
  tab.press("escape")
  expect drawn_angles(tab) == first_angles
}
