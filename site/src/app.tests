import test_tabs { open_tab, wait }

with test_tabs

test "pressing things at random never breaks the page" {
  set_time_limit(120s)
  tab = open_tab("/?village={each("1", "12", "12&travelers=2")}")
  tab.set_frame_rate(10)
  for _ in 0..6 {
    tab.run_random_steps(12)
    wait(3s)
  }
}
