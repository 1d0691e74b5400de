import test_tabs { wait }
import ./helpers/drawing { drawn_angles, first_angles }
import ./helpers/gestures { pull_tag, swing_by_buttons }
import ./helpers/visits { open_muted }

with test_tabs

test "a long swing glides steadily to its end, with its braces held" {
  tab = open_muted()
  swing_by_buttons(tab, 0, -7)
  wait(1s)
  tab.click("Undo")
  var seen = List<Int>()
  for _ in 0..30 {
    angles = drawn_angles(tab)
    angle = angles[0]
    expect angles == [angle, angle, -30, -90, angle + 120, 30, 30, 30]
    seen.push(angle)
    wait(17ms)
  }

  expect seen[0] == -135 and seen[29] == -30 and seen == seen.sorted()
  expect Set.of(seen).size > 5
}

// A wait may run several frames, so only `always` sees them all.
test "no single frame of a long swing is past either of its ends" {
  tab = open_muted()
  swing_by_buttons(tab, 0, -7)
  wait(1s)
  always(
    () => -135 <= drawn_angles(tab)[0] <= -30,
    () => {
      tab.click("Undo")
      wait(500ms)
    },
  )

  expect drawn_angles(tab) == first_angles
}

test "with reduced motion, the drawing follows every swing, drag and undo at once" {
  tab = open_muted()
  tab.set_reduced_motion(true)
  swing_by_buttons(tab, 0, -7)
  expect drawn_angles(tab) == [-135, -135, -30, -90, -15, 30, 30, 30]
  tab.click("Undo")
  expect drawn_angles(tab) == first_angles
  pull_tag(tab, 4, -2)
  expect drawn_angles(tab) == [-60, -60, -30, -90, 60, 30, 30, 30]
  tab.press("escape")
  expect drawn_angles(tab) == first_angles
}
