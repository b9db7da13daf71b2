import test_tabs { css, open_tab }

with test_tabs

const screens: List<Text> = ["Find help", "Schedule", "Helpers", "Languages", "Recruit"]

test "a screen opens at its top" {
  tab = open_tab("/#helpers")
  tab.resize(1360, 600)
  tab.focus("Edit Selam Tesfay")
  expect tab.bounding_box(css("h1")).y < 0.0
  tab.click("Languages")
  expect tab.bounding_box(css("h1")).y > 50.0
}

test "every screen fits a phone" {
  set_time_limit(120s)
  tab = open_tab("/")
  tab.resize(360, 740)
  for name in screens {
    tab.click(name)
    expect not tab.overflows_horizontally(css("html"))
  }

  tab.click("Helpers")
  tab.click("Edit Omar Haddad")
  tab.click("Add time away")
  expect not tab.overflows_horizontally(css("dialog"))
}

test "clicking and typing at random breaks nothing" {
  set_time_limit(240s)
  for start in Screen.all {
    tab = open_tab("/#{start.name}", browser: start.name)
    tab.run_random_steps(60)
    tab.close()
  }
}
