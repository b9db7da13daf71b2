// A device whose date jumps ahead.
import json
import test_tabs { BrowserTab, css, open_blank_tab, open_tab, wait }
import ../rules/fixtures { monday }
import ../sample/branch { sample_desk }
import ../steps {
  JumpingClock, ask, click_each, column, downloaded_backup, offered, printed, reopened_after,
  restore_file, stored_desk, visits_and_unmet, with_amina,
}
import ../ways { Way, remove_a_request }
import ./store { Saved }

with test_tabs, DeviceClock = JumpingClock {}

const confirm = "Yes, the date is right"

fn with_visit_tomorrow() -> BrowserTab {
  tab = with_amina()
  ask(tab, "Dari", "Housing")
  tab.type("From", "Tomorrow")
  tab.type("Visitor’s name or a note", "Mr. Rahimi")
  tab.click("Book this time")
  tab
}

test "a date over four weeks ahead is asked about, and erases nothing if it's put back" {
  tab = reopened_after(with_visit_tomorrow(), 31, "/#schedule")
  expect stored_desk(tab).bookings.size == 1
  expect tab.texts(css(".date-question strong")) == ["Is today Thu, Apr 1, 2027?"]
  tab.reload()
  expect tab.is_visible(confirm) and open_tab("/").is_visible(confirm)
  expect downloaded_backup(tab).contains("Mr. Rahimi")

  DeviceClock.jump(24h * -31)
  if each(true, false) { tab.reload() } else { wait(1m) }
  expect not tab.is_visible(confirm)
  expect tab.texts(css("tbody strong")) == ["Tomorrow at 10 am"] and column(tab, 4) == ["Amina"]
}

test "once a doubtful date is confirmed, old visits are erased, and no tab asks again" {
  tab = reopened_after(with_visit_tomorrow(), 31, "/#schedule")
  other = open_tab("/")
  tab.click(confirm)
  expect stored_desk(tab).bookings.is_empty()
  expect not tab.is_visible(confirm) and not other.is_visible(confirm)
  tab.reload()
  expect not tab.is_visible(confirm)
}

test "the date is asked about from the 29th day after the page was last open" {
  days = each(28, 29)
  expect reopened_after(with_visit_tomorrow(), days, "/#schedule").is_visible(confirm)
    == (days == 29)
}

test "older records, and a backup just restored, count as open today" {
  old_tab = with_visit_tomorrow()
  backup = downloaded_backup(old_tab)
  DeviceClock.jump(24h * 40)
  tab = open_tab("/", browser: "new")
  if each(true, false) {
    for key in tab.stored_keys(:local) { tab.store(:local, key, none, is_heard: false) }
    tab.store(:local, "desk", backup, is_heard: false)
  } else {
    restore_file(tab, backup)
    tab.click("Erase and continue")
  }

  tab.reload()
  expect not tab.is_visible(confirm) and stored_desk(tab).directory.helpers.size == 1
  DeviceClock.jump(24h * 29)
  tab.reload()
  expect tab.is_visible(confirm)
}

// The page is opened five weeks early, so that the sample's visits are to come by either date. The
// visit that's booked then would be erased on the later one.
test "until the date is confirmed nothing is changed, even by a tab that hasn't seen it jump" {
  set_time_limit(120s)
  DeviceClock.jump(24h * -35)
  tab = open_blank_tab()
  tab.store(:local, "desk", json.encode(Saved { desk: sample_desk(monday), is_sample: true }))
  tab.visit("/")
  tab.click("Book this time")

  // The page reads its clock on the minute, which has to come while Undo is still showing.
  wait(55s)
  remove_a_request(tab)
  saved = tab.stored(:local, "desk")
  (way, is_seen) = (each(Way.all), each(true, false))
  if is_seen {
    DeviceClock.jump(24h * 35)
    wait(5s)
    expect tab.count(css(".date-question")) == 1
  }

  way.begin(tab)
  if not is_seen { DeviceClock.jump(24h * 35) }
  way.finish(tab)
  expect tab.stored(:local, "desk") == saved
  expect tab.count(css(".date-question")) == 1
  if is_seen { expect tab.has_text(css("body"), "Nothing was changed") }
}

test "no visit is moved while the date is in doubt, though it's to come by either date" {
  tab = with_amina([:friday])
  ask(tab, "Dari", "Housing")
  tab.type("From", "Sun, Mar 28")
  tab.type("Until", "Fri, Apr 2")
  click_each(tab, ["Book this time", "Schedule", "Move Dari, Fri, Apr 2 at 10 am"])

  tab.type("Length", "1 hour")
  saved = tab.stored(:local, "desk")
  DeviceClock.jump(24h * 29)
  tab.click("Move to this time")
  expect tab.stored(:local, "desk") == saved and tab.has_text(css(".toasts"), "Nothing was changed")
}

test "a date in doubt stops no sheet, and is given as the reason before unreadable records" {
  tab = open_tab("/")
  ask(tab, "Greek", "Housing")
  click_each(tab, ["Record as unmet", "Schedule"])
  DeviceClock.jump(24h * 35)
  wait(1m)
  paper = printed(tab)
  expect paper.heading[0] == "Visits on Mon, Apr 5, 2027" and paper.lines.is_empty()
  expect tab.is_visible(confirm) and visits_and_unmet(tab) == (6, 10)

  tab.store(:local, "desk", "damaged")
  click_each(tab, ["Find help", "A relay through Arabic", "Book this time"])
  expect tab.has_text(css(".toasts"), "today’s date hasn’t been confirmed")
  expect not tab.has_text(css(".toasts"), "Nothing was saved")

  click_each(tab, [confirm, "Book this time"])
  expect tab.has_text(css(".toasts"), "Nothing was saved")
  expect tab.stored(:local, "desk") == "damaged"
}

test "an edit just after the date is put back doesn't take a visit to come for a past one" {
  tab = reopened_after(with_visit_tomorrow(), 31, "/#schedule")
  click_each(tab, ["Helpers", "Edit Amina", "Housing"])
  DeviceClock.jump(24h * -31)
  tab.click("Save")
  expect tab.has_text(css("body"), "This would cancel 1 booked visit")
}

test "a request that's begun under a wrong date doesn't keep that date once it's put back" {
  tab = reopened_after(with_amina(), 31, "/#schedule")
  tab.click("Find help")
  ask(tab, "Dari", "Housing")
  DeviceClock.jump(24h * -31)
  wait(1m)
  expect offered(tab) == ["Today at 10 am"]
}

test "the date can be confirmed while the browser's storage is full" {
  tab = reopened_after(with_visit_tomorrow(), 31, "/#schedule")
  tab.set_storage_full(true)
  tab.click(confirm)
  tab.click("Find help")
  ask(tab, "Dari", "Housing")
  tab.click("Book this time")
  expect not tab.is_visible(confirm) and tab.texts(css(".booked h2")) == ["Booked: Today at 10 am"]
}
