import test_tabs { css, open_blank_tab }
import ./helpers { make, move_brace, open_muted, title }

with test_tabs

test "an earlier version's last level opens until another is chosen, and its stars stay" {
  tab = open_blank_tab()
  tab.store(:local, "lattice-wall", `{"last_level":"lambs_door","fewest_moves":{"first_fold":4}}`)
  tab.visit("/")
  expect title(tab) == "2. The lambs' door"
  tab.click("Turn sound off")
  make(tab, :swing(2, 1))
  move_brace(tab, "B and D", "A and D")
  make(tab, :swing(2, 1))
  make(tab, :swing(0, -2))
  tab.press_in("Next level", "enter")
  fresh = open_muted()
  expect title(fresh) == "3. The handcart"
  fresh.press("l")
  expect fresh.texts(css("#total")) == ["5 of 36 stars"]
}
