import test_tabs { css, wait }
import ./helpers { bales, is_blowing, start_game }

with test_tabs

test "a horn that's held through a pause or a fresh start still halts the wagons" {
  tab = start_game()
  tab.key_down("space")
  for key in each(["p", "p"], ["m", "r"]) { tab.press(key) }
  wait(6s)
  expect bales(tab) == ["15", "0", "0"] and is_blowing(tab)
}
