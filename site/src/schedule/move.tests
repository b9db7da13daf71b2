import test_tabs { BrowserTab, css, open_tab, wait }
import ../rules/ticks
import ../steps {
  JumpingClock, another_tab_saves, ask, asking_the_three, click_each, column, offered, stored_desk,
  visits_and_unmet,
}
import ../state/clock { DeviceClock }

with test_tabs, DeviceClock = JumpingClock {}

const move_at_ten = "Move Dari, Today at 10 am"

fn visits(tab: BrowserTab) -> List<Text> {
  tab.click("Schedule")
  tab.texts(css("tbody strong"))
}

fn with_visit_at_ten(length: Str = "30 minutes") -> BrowserTab {
  tab = asking_the_three()
  tab.type("Length", length)
  tab.type("Visitor’s name or a note", "Lease")
  tab.click("Book this time")
  tab.click("Schedule")
  tab
}

test "a visit's own time is free for its move alone, until it's moved in one step" {
  tab = with_visit_at_ten(length: "1 hour")
  tab.click(move_at_ten)
  expect tab.texts(css(".moving strong"))
    == ["Moving the visit in Dari: Today at 10 am, with Amina."]
  expect offered(tab) == ["Today at 10 am"] and not tab.is_visible("Book this time")
  tab.type("Starting at", "10:15 am")
  expect offered(tab) == ["Today at 10:15 am"]
  expect tab.count(css(".bar[aria-label='Being moved, 10 am to 11 am, Dari']")) == 1

  other = open_tab("/")
  ask(other, "Dari", "Housing")
  other.type("Length", "15 minutes")
  expect offered(other) == ["Today at 11 am"]

  tab.click("Move to this time")
  expect visits(tab) == ["Today at 10:15 am"] and column(tab, 3) == ["Housing Lease"]
  expect offered(other) == ["Today at 10 am"]
}

test "a move can change any field, and the page gives the old and new times and helpers" {
  tab = with_visit_at_ten()
  tab.click(move_at_ten)
  tab.click("Evenings")
  tab.type("Length", "1 hour")
  tab.type("Visitor’s name or a note", "Rent")
  tab.click("Move to this time")
  expect tab.texts(css(".booked hgroup > *")) == [
    "Moved: Wed, Mar 3 at 6:30 pm",
    "With Bashir and Carol, for 1 hour.",
    "It was Today at 10 am, with Amina, for 30 minutes.",
  ]
  expect stored_desk(tab).bookings.values().map(it => it.request.note) == ["Rent"]

  tab.click("Schedule")
  tab.click("Move Dari, Wed, Mar 3 at 6:30 pm")
  expect tab.count(css(".stretch")) == 1 and offered(tab) == ["Wed, Mar 3 at 6:30 pm"]
  expect tab.count(css(".bar[aria-label='Both free, 6:30 pm to 8 pm']")) == 1
}

test "Wait longer and Any time count the time of the visit that's being moved as free" {
  tab = asking_the_three()
  tab.type("From", "Tomorrow")
  click_each(tab, ["Book this time", "Schedule", "Move Dari, Tomorrow at 10 am"])
  tab.type("From", "Today")
  tab.type("Starting at", "3 pm")
  button = each("Wait longer", "Any time")
  if button == "Any time" { tab.click("Weekends") } else { tab.type("Until", "Today") }
  expect tab.texts(css(".suggestion strong")) == ["Tomorrow at 10 am"]
  tab.click(button)
  expect offered(tab) == ["Tomorrow at 10 am"] and tab.is_visible("Move to this time")
}

test "a move's suggestion of a lower rating can be the visit's own time" {
  tab = open_tab("/")
  tab.click("New request")
  ask(tab, "Punjabi", "Jobs and résumés")
  click_each(tab, ["Basic", "Book this time", "Schedule", "Move Punjabi, Today at 9 am", "Good"])
  expect tab.texts(css(".suggestion p")) == ["If Basic would do: Today at 9 am, with Rohan Mehta."]
}

test "a move's suggestion of a sooner relay can be the visit's own time" {
  tab = open_tab("/")
  tab.click("New request")
  ask(tab, "Polish", "Housing")
  tab.type("From", "Thu, Mar 4")
  click_each(tab, ["Basic", "Can’t wait", "Book this time"])
  click_each(tab, ["Schedule", "Move Polish, Sat, Mar 6 at 11 am"])
  tab.type("Until", "Sun, Mar 7")
  expect offered(tab) == ["Sun, Mar 7 at 12 pm"]
  expect tab.texts(css(".suggestion p"))
    == ["A relay could be sooner: Sat, Mar 6 at 11 am, with Oksana Melnyk and Omar Haddad."]
}

test "Move asks before it shows a covered visit, and has no Record as unmet" {
  tab = asking_the_three()
  tab.click("Confidential")
  tab.type("From", "Tomorrow")
  tab.type("Visitor’s name or a note", "Eviction")
  click_each(tab, [
    "Book this time",
    "Schedule",
    "Move Dari, Tomorrow at 10 am",
    "Keep it covered",
    "Find help",
  ])

  expect tab.count(css(".moving")) == 0 and not tab.screen().contains("Eviction")
  tab.click("Schedule")
  is_revealed = each(false, true)
  if is_revealed { tab.click("Show confidential details") }
  tab.click("Move Dari, Tomorrow at 10 am")
  if not is_revealed { tab.click("Show it") }
  expect tab.is_checked("Confidential") and tab.screen().contains("Eviction")

  tab.click("Evenings")
  expect offered(tab).is_empty() and tab.texts(css(".answer button")) == ["Any time"]
}

type Ending = keep | new_request | language | reload

test "ending a move changes no record, and leaves nothing of it to the next visitor" {
  tab = with_visit_at_ten()
  saved = tab.stored(:local, "desk")
  tab.click(move_at_ten)
  tab.click("Evenings")
  match each(Ending.all) {
    :keep => tab.click("Keep the visit")
    :new_request => tab.click("New request")
    :language => ask(tab, "Dari", "Housing")
    :reload => tab.reload()
  }

  expect tab.count(css(".moving, .stretch")) == 0 and tab.stored(:local, "desk") == saved
  ask(tab, "Dari", "Housing")
  tab.click("Book this time")
  expect tab.texts(css(".booked h2")) == ["Booked: Today at 10:30 am"]
  expect stored_desk(tab).bookings.values().map(it => it.request.note) == ["Lease", ""]
}

const move_cantonese = "Move Cantonese, Today at 2 pm"
const search_for_rohingya = "Search again: Rohingya, Fri, Feb 26"

test "Move ends a Search again, and leaves that request on the list" {
  tab = open_tab("/#recruit")
  tab.click(search_for_rohingya)
  expect tab.has_text(css(".answer"), "This is an unmet request")
  click_each(tab, ["Schedule", move_cantonese])
  expect not tab.has_text(css(".answer"), "unmet request")
  tab.type("From", "Tomorrow")
  tab.click("Move to this time")
  expect tab.texts(css(".booked h2")) == ["Moved: Tomorrow at 9 am"]
  expect visits_and_unmet(tab) == (6, 9)
}

test "Search again ends a move, and leaves that visit as it was" {
  tab = open_tab("/#schedule")
  tab.click(move_cantonese)
  expect tab.has_text(css("main"), "Moving the visit")
  click_each(tab, ["Recruit", search_for_rohingya])
  expect not tab.has_text(css("main"), "Moving the visit")
  click_each(tab, ["Record as unmet", "Schedule"])
  expect visits_and_unmet(tab) == (6, 9) and tab.is_visible(move_cantonese)
}

test "entering a language ends the move of a visit that was cancelled meanwhile" {
  tab = open_tab("/#schedule")
  tab.click(move_cantonese)
  expect tab.is_visible("Keep the visit")
  click_each(tab, ["Schedule", "Cancel Cantonese, Today at 2 pm", "Cancel the visit", "Find help"])
  expect tab.is_visible("End the move") and not tab.is_visible("Keep the visit")

  ask(tab, "Tagalog", "Government forms")
  expect tab.has_text(css(".toasts"), "The move has ended, and changed nothing.")
  expect tab.is_visible("Book this time") and visits_and_unmet(tab) == (5, 9)
}

test "a visit that's under way can be moved, but not once it's over" {
  tab = with_visit_at_ten()
  wait(70m)
  tab.click(move_at_ten)
  expect offered(tab) == ["Today at 10:15 am"]
  (left_for, slept) = each((0m, 0m), (25m, 0m), (0m, 25m))
  wait(left_for)
  DeviceClock.jump(slept)
  tab.click("Move to this time")
  is_over = left_for + slept > 0m
  expect tab.has_text(css("body"), "That visit is over") == is_over
  expect stored_desk(tab).bookings.values().map(it => ticks.time_of(it.start))
    == [if is_over { 40 } else { 41 }]
}

test "a visit isn't moved to a time that passed while the device slept" {
  tab = with_visit_at_ten(length: "1 hour")
  saved = tab.stored(:local, "desk")
  tab.click(move_at_ten)
  DeviceClock.jump(61m)
  tab.click("Move to this time")
  expect tab.has_text(css(".toasts"), "That time has passed.")
    and tab.stored(:local, "desk") == saved
}

type Meddling = cancel | move | edit_helper | take_the_time

fn meddle(tab: BrowserTab, how: Meddling) {
  tab.click("Schedule")
  match how {
    :cancel => click_each(tab, ["Cancel Dari, Today at 10 am", "Cancel the visit"])
    :move => click_each(tab, [move_at_ten, "Evenings", "Move to this time"])
    :edit_helper =>
      click_each(tab, ["Helpers", "Edit Amina", "Add time away", "Save", "Change it anyway"])
    :take_the_time => {
      tab.click("Find help")
      ask(tab, "Dari", "Housing")
      tab.type("From", "Thu, Mar 4")
      tab.click("Book this time")
    }
  }
}

test "a move is refused with the reason if another tab got there first, even unheard" {
  (how, reason) = each(
    (Meddling.cancel, "has been cancelled"),
    (Meddling.move, "has been changed"),
    (Meddling.edit_helper, "has been cancelled"),
    (Meddling.take_the_time, "That time was just changed"),
  )
  tab = with_visit_at_ten()
  tab.click(move_at_ten)
  tab.type("From", "Thu, Mar 4")

  has_lapsed = how != :take_the_time
  theirs = another_tab_saves(tab, other => meddle(other, how), is_heard: each(false, has_lapsed))
  their_visits = stored_desk(tab).bookings.size
  tab.click("Move to this time")
  expect tab.has_text(css(".toasts"), reason) and tab.stored(:local, "desk") == theirs
  expect tab.has_text(css(".moving p"), reason) == has_lapsed

  // A second press can only move the visit, and never books another.
  tab.click("Move to this time")
  expect stored_desk(tab).bookings.size == their_visits
  expect (tab.stored(:local, "desk") == theirs) == has_lapsed
}
