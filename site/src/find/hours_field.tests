import test_tabs { BrowserTab, css }
import ../rules/fixtures { stretch }
import ../steps { add_hours, ask, asking_the_three, click_each, offered, stored_desk, verdict }

with test_tabs

test "the whole visit lies within the hours, and stretches that touch count as one" {
  tab = asking_the_three()
  expect offered(tab) == ["Today at 10 am"]
  add_hours(tab, [:tuesday, :thursday], "1:45 pm", "4 pm")
  expect offered(tab).is_empty()
  tab.type("Length", "15 minutes")
  expect offered(tab) == ["Tomorrow at 1:45 pm"]

  add_hours(tab, [:thursday], "1:30 pm", "1:45 pm")
  tab.type("Length", "30 minutes")
  expect offered(tab) == ["Thu, Mar 4 at 1:30 pm"]
}

test "a stretch with a flaw leaves nothing to book or record, until it's removed" {
  tab = asking_the_three()
  add_hours(tab, [:thursday], "1:30 pm", "4 pm")
  (has_weekday, to, flaw) = each(
    (true, "2 pm", "doesn’t end after it starts"),
    (true, "3 pm", "doesn’t end after it starts"),
    (false, "4 pm", "has no weekday"),
  )
  add_hours(tab, if has_weekday { [:friday] } else { [] }, "3 pm", to)
  expect verdict(tab) == ["A stretch of hours {flaw}"] and tab.count(css(".answer button")) == 0
  expect tab.count(css(".stretch + .flawed")) == 1 and tab.count(css(".flawed")) == 1

  tab.click("Remove stretch 2")
  expect offered(tab) == ["Thu, Mar 4 at 1:30 pm"]
}

test "a booking is saved with the hours as they were entered, and the next request has none" {
  tab = asking_the_three()
  click_each(tab, ["Evenings", "Weekends", "Evenings"])
  add_hours(tab, [:friday, :monday, :tuesday, :monday], "12:15 pm", "Midnight")
  tab.click("Book this time")
  expect stored_desk(tab).bookings.values()[0].request.hours == [
    stretch([:monday, :tuesday, :wednesday, :thursday, :friday], 17.0, 24.0),
    stretch([:saturday, :sunday], 0.0, 24.0),
    stretch([:tuesday, :friday], 12.25, 24.0),
  ]

  ask(tab, "Dari", "Housing")
  expect tab.count(css(".stretch")) == 0 and offered(tab) == ["Today at 10 am"]
}

test "hours that come before the language are kept, and New request clears them" {
  tab = asking_the_three()
  tab.click("Weekends")
  tab.click("New request")
  tab.click("Evenings")
  ask(tab, "Dari", "Housing")
  expect tab.count(css(".stretch")) == 1 and offered(tab) == ["Wed, Mar 3 at 6:30 pm"]
}

test "Search again brings the hours back, and entering a language clears them" {
  tab = asking_the_three()
  click_each(tab, ["Weekends", "Record as unmet", "Recruit", "Search again: Dari, Today"])

  expect tab.count(css(".stretch")) == 1 and offered(tab).is_empty()
  ask(tab, "Dari", "Housing")
  expect tab.count(css(".stretch")) == 0 and offered(tab) == ["Today at 10 am"]
}

test "the hours are last in the form, so they move no other field" {
  tab = asking_the_three()
  expect tab.count(css(".request > [aria-labelledby=hours]:last-child")) == 1
  tab.resize(1360, 1400)
  before = tab.bounding_box("Confidential")
  click_each(tab, ["Evenings", "Weekends"])
  expect tab.count(css(".stretch")) == 2 and tab.bounding_box("Confidential") == before
}
