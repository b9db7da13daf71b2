// Searching again for a request that leaves the list meanwhile.
import test_tabs { BrowserTab, css, open_tab, role, wait }
import ../state/clock { DeviceClock }
import ../steps {
  JumpingClock, another_tab_saves, ask, click_each, go_to_recruit, offered, ranking, stored_desk,
  visits_and_unmet, with_amina, with_anas_visit_lost,
}

with test_tabs, DeviceClock = JumpingClock {}

const off_the_list = "This request is no longer on the list"

fn searching_again_for_ana() -> BrowserTab {
  tab = with_anas_visit_lost()
  go_to_recruit(tab)
  tab.click("Search again: Spanish, Today")
  tab
}

test "a request that's removed and brought back during Search again is booked once" {
  tab = searching_again_for_ana()
  go_to_recruit(tab)
  click_each(tab, ["Remove Spanish, Today", role(:button, "Undo"), "Find help"])
  expect offered(tab) == ["Tomorrow at 12 pm"] and tab.count(css(".to-tell")) == 1
  tab.click("Book this time")
  expect visits_and_unmet(tab) == (6, 9) and tab.count(css(".to-tell")) == 0
}

test "a request that's removed and brought back during Search again is counted once" {
  tab = open_tab("/#recruit")
  click_each(tab, [
    "Search again: Rohingya, Fri, Feb 26",
    "Recruit",
    "Remove Rohingya, Fri, Feb 26",
    role(:button, "Undo"),
    "Find help",
    "Record as unmet",
  ])

  expect visits_and_unmet(tab) == (6, 9)
  expect ranking(tab)[1] == "Speaking Rohingya, 3 requests"
}

fn expect_refusals(tab: BrowserTab, left: (Int, Int)) {
  for _ in 0..3 {
    tab.click("Book this time")
    expect tab.has_text(css(".toasts"), off_the_list) and tab.has_text(css(".answer"), off_the_list)
    expect visits_and_unmet(tab) == left
  }
}

test "a request that another tab has booked is refused, until another request is started" {
  first = searching_again_for_ana()
  second = open_tab("/#recruit")
  second.click("Search again: Spanish, Today")
  first.click("Book this time")
  expect second.has_text(css(".answer"), off_the_list)
  expect_refusals(second, (6, 9))

  if each(true, false) { second.click("New request") }
  ask(second, "Tagalog", "Government forms")
  expect not second.has_text(css(".answer"), off_the_list)
  second.click("Book this time")
  expect visits_and_unmet(second) == (7, 9)
}

fn book_ana_on_thursday(tab: BrowserTab) {
  go_to_recruit(tab)
  tab.click("Search again: Spanish, Today")
  tab.type("From", "Thu, Mar 4")
  tab.click("Book this time")
}

test "a request that another tab has booked is refused, even if this tab hasn't heard of that" {
  tab = searching_again_for_ana()
  another_tab_saves(tab, book_ana_on_thursday, is_heard: false)
  expect not tab.has_text(css(".answer"), off_the_list)
  expect_refusals(tab, (6, 9))
}

test "a request that's removed during Search again is refused" {
  tab = searching_again_for_ana()
  go_to_recruit(tab)
  click_each(tab, ["Remove Spanish, Today", "Find help"])
  expect_refusals(tab, (5, 9))
}

test "a time that has passed is given as the reason before a request that has left the list" {
  tab = searching_again_for_ana()
  go_to_recruit(tab)
  click_each(tab, ["Remove Spanish, Today", "Find help"])
  DeviceClock.jump(28h)
  tab.click("Book this time")
  expect tab.has_text(css(".toasts"), "That time has passed.")
  expect not tab.has_text(css(".toasts"), off_the_list)
}

type Move = search_again | remove | undo | book | record
data Step { is_in_second_tab: Bool, move: Move }
type Steps = List<Step> where it.size <= 6

// Recording a request again puts a new record in its place, so `version` counts those.
type Place = listed(version: Int) | removed(version: Int, by: Int) | booked

test "whatever two tabs do with one request, its visitor is never there twice" (steps: Steps) {
  set_time_limit(240s)
  first = with_amina()
  ask(first, "Dari", "Legal referrals")
  first.click("Record as unmet")
  tabs = [first, open_tab("/")]
  for tab in tabs { click_each(tab, ["Recruit", "Search again: Dari, Today"]) }

  var place = Place.listed(0)
  var opened: List<Int?> = [some(0), some(0)]
  for step in steps {
    at = if step.is_in_second_tab { 1 } else { 0 }
    tab = tabs[at]

    // A press that comes at once, in the same place, would count as a double click.
    wait(600ms)
    match (step.move, copy place) {
      (:search_again, :listed(version)) => {
        click_each(tab, ["Recruit", "Search again: Dari, Today"])
        opened[at] = version
      }
      (:remove, :listed(version)) => {
        click_each(tab, ["Recruit", "Remove Dari, Today", "Find help"])
        place = :removed(version, at)
      }
      (:undo, :removed(version, by)) => {
        tabs[by].click(role(:button, "Undo"))
        place = :listed(version)
      }
      (:book | :record, _) => if opened[at] is some(version) {
        is_booking = step.move == :book
        tab.type("Topic", if is_booking { "Housing" } else { "Legal referrals" })
        tab.click(if is_booking { "Book this time" } else { "Record as unmet" })
        if place == :listed(version) {
          place = if is_booking { :booked } else { :listed(version + 1) }
          opened[at] = none
        }
      }
      else => {}
    }

    expect visits_and_unmet(tab) == match place {
      :listed(_) => (0, 1)
      :removed(_, _) => (0, 0)
      :booked => (1, 0)
    }

    for i, it in tabs {
      expect it.has_text(css(".answer"), off_the_list)
        == (opened[i] is some(version) and place != :listed(version))
    }
  }
}
