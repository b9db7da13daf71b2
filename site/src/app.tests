import test_tabs { css, open_tab }
import ./steps { click_each }

with test_tabs

const screens: List<Text> = ["Find help", "Schedule", "Helpers", "Languages", "Recruit"]

test "a screen opens at its top" {
  tab = open_tab("/#helpers")
  tab.resize(1360, 600)
  tab.focus("Edit Selam Tesfay")
  expect tab.bounding_box(css("h1")).y < 0.0
  tab.click("Languages")
  expect tab.bounding_box(css("h1")).y > 50.0
}

test "every screen fits a phone" {
  set_time_limit(120s)
  tab = open_tab("/")
  tab.resize(360, 740)
  for name in screens {
    tab.click(name)
    expect not tab.overflows_horizontally(css("html"))
  }

  tab.click("Helpers")
  tab.click("Edit Omar Haddad")
  tab.click("Add time away")
  expect not tab.overflows_horizontally(css("dialog"))
}

// A helper's form gives their hours, abilities and approval, and the answer's heading gives the
// time of the visit that's offered.
const told_elsewhere = ".bar.duty, .week span, .abilities span, .approved, .bar.proposed"

test "the keyboard can reach every tooltip that says something new" {
  tab = open_tab("/#{each(Screen.all).name}")
  expect tab.count(css("[data-tip]:not(button, [tabindex='0'], {told_elsewhere})")) == 0
}

test "a double click removes just one row of any list" {
  set_time_limit(120s)
  added: [Str] = ["Edit Joy Santos", "Add time away", "Add hours on Monday", "Add time away"]
  (address, clicks, rows, button) = each(
    ("/#helpers", added, ".language", "Remove Tagalog"),
    ("/#helpers", added, ".shifts .range", "Remove Monday, 9 am"),
    ("/#helpers", added, ".range:has([type=date])", css(".range:has(+ .range [type=date]) button")),
    ("/", ["Evenings", "Weekends"][..], ".stretch", "Remove stretch 1"),
    ("/#languages", added[..0], ".substitutes li", "Remove Hindi for Urdu, speaking"),
    ("/#recruit", added[..0], "tbody tr", "Remove Rohingya, Fri, Feb 26"),
  )
  tab = open_tab(address)
  click_each(tab, clicks)
  before = tab.count(css(rows))
  tab.double_click(button)
  expect tab.count(css(rows)) == before - 1
}

test "clicking and typing at random breaks nothing" {
  set_time_limit(240s)
  for start in Screen.all {
    tab = open_tab("/#{start.name}", browser: start.name)
    tab.run_random_steps(60)
    tab.close()
  }
}
