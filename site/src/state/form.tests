// The request that's being taken, as time goes by.
import test_tabs { BrowserTab, css, open_tab, wait }
import ../parts/words
import ../rules/fixtures { monday }
import ../steps { JumpingClock, add_hours, ask, click_each, offered, stored_desk, with_amina }
import ./clock { DeviceClock }

with test_tabs, DeviceClock = JumpingClock {}

test "a time that passed while the device slept isn't booked" {
  (sleep, next) = each((61m, "Today at 10:15 am"), (80m, "Today at 10:30 am"))
  tab = with_amina()
  ask(tab, "Dari", "Housing")
  DeviceClock.jump(sleep)
  expect offered(tab) == ["Today at 10 am"]

  tab.click("Book this time")
  expect stored_desk(tab).bookings.is_empty()
  expect tab.has_text(css(".toasts"), "That time has passed.")
  expect offered(tab) == [next]
}

test "a time can still be booked in the minute that it starts" {
  tab = with_amina()
  ask(tab, "Dari", "Housing")
  DeviceClock.jump(60m)
  tab.click("Book this time")
  expect tab.texts(css(".booked h2")) == ["Booked: Today at 10 am"]
}

// What From, Starting at and Until read.
fn days_shown(tab: BrowserTab) -> List<Text> { tab.texts(css(".pairs option:checked"))[..3] }

// The page sees the new date at its next minute.
fn pass_days(count: Int) {
  DeviceClock.jump(24h * count)
  wait(1m)
}

fn says_days_have_passed(tab: BrowserTab) -> Bool {
  tab.has_text(css("main"), "The visitor’s days have passed")
}

test "changing From moves Until only where it must" {
  tab = with_amina([:friday])
  ask(tab, "Dari", "Housing")
  tab.type("Until", "Wed, Mar 3")
  tab.type("From", "Wed, Mar 3")
  expect days_shown(tab) == ["Wed, Mar 3", "Opening", "Wed, Mar 3"] and offered(tab).is_empty()
  expect tab.texts(css(".suggestion strong")) == ["Fri, Mar 5 at 10 am"]

  tab.type("From", "Fri, Mar 12")
  expect days_shown(tab)[2] == "Fri, Mar 12" and offered(tab) == ["Fri, Mar 12 at 10 am"]

  tab.type("Until", "Thu, Apr 8")
  tab.type("From", "Today")
  expect days_shown(tab) == ["Today", "Now", "Sun, Mar 28"]
}

test "Until stays put overnight, and once it has passed there's nothing to book or record" {
  tab = with_amina([:wednesday])
  ask(tab, "Dari", "Housing")
  tab.type("Until", "Tomorrow")
  pass_days(1)
  expect days_shown(tab) == ["Today", "Now", "Today"] and offered(tab).is_empty()
  expect tab.is_visible("Record as unmet") and not says_days_have_passed(tab)

  pass_days(1)
  expect days_shown(tab) == ["Today", "Now", "Tue, Mar 2"] and says_days_have_passed(tab)
  expect tab.count(css(".answer button")) == 0

  tab.type("Until", "Today")
  expect offered(tab) == ["Today at 10 am"] and not says_days_have_passed(tab)
}

test "a request isn't recorded if its days passed while the device slept" {
  tab = with_amina([:wednesday])
  ask(tab, "Dari", "Housing")
  tab.type("Until", "Today")
  DeviceClock.jump(24h)
  tab.click("Record as unmet")
  expect stored_desk(tab).unmet.is_empty() and says_days_have_passed(tab)
}

test "a request isn't recorded if the last of its hours passed while the device slept" {
  tab = with_amina([:wednesday])
  ask(tab, "Dari", "Housing")
  add_hours(tab, [:monday], "9 am", "10 am")
  (sleep, recorded) = each((30m, 1), (31m, 0))
  DeviceClock.jump(sleep)
  tab.click("Record as unmet")
  expect stored_desk(tab).unmet.size == recorded
  expect tab.has_text(css(".answer"), "leave no room") == (recorded == 0)
}

test "Starting at lapses with From's date" {
  tab = with_amina()
  ask(tab, "Dari", "Housing")
  tab.type("Starting at", "3 pm")
  tab.type("Until", "Wed, Mar 3")
  expect offered(tab) == ["Tomorrow at 10 am"]
  pass_days(1)
  expect offered(tab) == ["Today at 10 am"] and days_shown(tab) == ["Today", "Now", "Tomorrow"]
}

test "an untouched form offers a week from today, however long it's left" {
  tab = open_tab("/")
  if each(none, some("New request"), some("Book this time")) is some(target) { tab.click(target) }
  pass_days(9)
  expect days_shown(tab) == ["Today", "Now", "Tue, Mar 16"]
}

test "the days that Wait longer or Search again sets are fixed dates too" {
  tab = with_amina([:friday])
  ask(tab, "Dari", "Housing")
  tab.type("Until", "Wed, Mar 3")
  is_waiting = each(true, false)
  if is_waiting {
    tab.click("Wait longer")
  } else {
    click_each(tab, ["Record as unmet", "Recruit", "Search again: Dari, Today"])
  }

  pass_days(1)
  expect days_shown(tab)[2] == if is_waiting { "Fri, Mar 5" } else { "Tomorrow" }
}

test "Move doesn't carry the clock's time to another day, but keeps a time that's chosen" {
  tab = open_tab("/")
  is_booked_at_two = each(false, true)
  if is_booked_at_two { DeviceClock.jump(5h) }
  tab.click("New request")
  ask(tab, "Ukrainian", "Settling in Canada")
  tab.click("Book this time")
  if not is_booked_at_two { DeviceClock.jump(5h) }
  click_each(tab, ["Schedule", "Move Ukrainian, Wed, Mar 3 at 10 am"])

  (shown, start) = each(("Opening", "9 am"), ("11 am", "11 am"))
  if shown != "Opening" { tab.type("Starting at", shown) }
  tab.type("From", "Sat, Mar 6")
  expect days_shown(tab)[1] == shown and offered(tab) == ["Sat, Mar 6 at {start}"]
  expect tab.texts(css(".chain .person strong")) == ["Visitor", "Oksana Melnyk"]
}

test "Move doesn't carry the time that was first asked for to another day" {
  tab = open_tab("/#schedule")
  tab.click("Move Cantonese, Today at 2 pm")
  expect days_shown(tab)[1] == "2 pm" and offered(tab) == ["Today at 2 pm"]
  tab.type("From", "Tomorrow")
  expect offered(tab) == ["Tomorrow at 9 am"]
  expect tab.texts(css(".chain .person strong")) == ["Visitor", "Mei-Ling Chan"]
}

test "Search again doesn't carry the clock's time to another day" {
  tab = open_tab("/")
  DeviceClock.jump(8h + 10m)
  tab.click("New request")
  ask(tab, "Spanish", "Government forms")
  tab.type("Until", "Today")
  click_each(tab, ["Record as unmet", "Recruit", "Search again: Spanish, Today"])
  tab.type("From", "Thu, Mar 4")
  expect offered(tab) == ["Thu, Mar 4 at 9 am"]
  expect tab.texts(css(".chain .person strong")) == ["Visitor", "Lucía Ferreira"]
}

test "a chosen time outlasts other changes, but only for the request that it was chosen for" {
  tab = open_tab("/")
  tab.click("New request")
  tab.type("Starting at", "11 am")
  ask(tab, "Spanish", "Government forms")
  for (field, day) in [("From", "Tomorrow"), ("Until", "Fri, Mar 5"), ("From", "Wed, Mar 3")] {
    tab.type(field, day)
    expect days_shown(tab)[1] == "11 am"
  }

  tab.type("From", "Today")
  click_each(tab, ["Book this time", "Schedule", "Move Spanish, Today at 11 am"])
  if each(false, true) {
    tab.type("Starting at", "1 pm")
    ask(tab, "Tagalog", "Government forms")
  }

  tab.type("From", "Tomorrow")
  expect days_shown(tab)[1] == "Opening"
}

// Each choice is a place in its list of 28 days.
type Choice = Int where 0 <= it < 28
type Nights = Int where 1 <= it <= 9
type Step = from(Choice) | until(Choice) | start_at_three | leave_for(Nights)
type Steps = List<Step> where it.size <= 10

test "whatever is chosen, and whenever, the offer is on the visitor's days" (steps: Steps) {
  set_time_limit(180s)
  tab = with_amina()
  ask(tab, "Dari", "Housing")
  var today = monday, from = monday, until = monday + 6, is_from_three = false
  for step in steps {
    match step {
      :from(choice) => if today + choice != from {
        from = today + choice
        until = until.clamp(from, from + 27)
        tab.type("From", words.day(from, today))
      }
      :until(choice) => {
        until = from + choice
        tab.type("Until", words.day(until, today))
      }
      :start_at_three => {
        is_from_three = true
        tab.type("Starting at", "3 pm")
      }
      :leave_for(nights) => {
        today += nights
        if from < today { (from, is_from_three) = (today, false) }
        pass_days(nights)
      }
    }

    shown = days_shown(tab)
    expect (shown[0], shown[2]) == (words.day(from, today), words.day(until, today))
    expect (shown[1] == "3 pm") == is_from_three
    expect says_days_have_passed(tab) == (until < today)

    // Amina has left by 3 pm.
    soonest = if is_from_three { from + 1 } else { from }
    expect offered(tab)
      == if soonest <= until { ["{words.day(soonest, today)} at 10 am"] } else { [] }
  }
}
