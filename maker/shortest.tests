import /site/src/levels { Level }

test "the search agrees with the pars of the first levels" {
  level = each(Level.all[..5])
  expect can_finish(level.new_game(), level.par) and not can_finish(level.new_game(), level.par - 1)
}
