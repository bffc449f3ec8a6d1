import test_tabs { css, open_tab }

with test_tabs

test "every panel fits a phone" {
  tab = open_tab("/")
  tab.resize(360, 740)
  for control in ["Materials", "Yard", "Pieces", "Edit Swings", "Build sheet"] {
    tab.click(control)
    expect not tab.overflows_horizontally(css("html"))
  }
}

test "nothing that's clicked or typed at random breaks the page" {
  set_time_limit(3m)
  open_tab("/").run_random_steps(150)
}
