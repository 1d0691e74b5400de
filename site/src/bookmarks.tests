import test_tabs { css, open_blank_tab }
import ./helpers/gestures { make_by_keys, move_brace_by_keys }
import ./helpers/readings { title }
import ./helpers/visits { open_muted }

with test_tabs

test "an earlier version's last level opens until another is chosen, and its stars stay" {
  tab = open_blank_tab()
  tab.store(:local, "lattice-wall", `{"last_level":"lambs_door","fewest_moves":{"first_fold":4}}`)
  tab.visit("/")
  expect title(tab) == "2. The lambs' door"
  tab.click("Turn sound off")
  make_by_keys(tab, :swing(2, 1))
  move_brace_by_keys(tab, "Brace at B and D", "A and D")
  make_by_keys(tab, :swing(2, 1))
  make_by_keys(tab, :swing(0, -2))
  tab.press_in("Next level", "enter")
  fresh = open_muted()
  expect title(fresh) == "3. The handcart"
  fresh.press("l")
  expect fresh.texts(css("#total")) == ["5 of 36 stars"]
}
