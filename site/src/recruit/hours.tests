// Requests with hours, once they're on record.
import test_tabs { BrowserTab, css, open_tab, wait }
import ../rules/fixtures { monday }
import ../steps {
  add_hours, asking_the_three, click_each, downloaded_backup, go_to_recruit, offered, ranking,
  reopened_after, restore_file, stored_desk,
}

with test_tabs

fn standing(tab: BrowserTab) -> List<Text> { tab.texts(css(".standing")) }

fn hours_listed(tab: BrowserTab) -> List<Text> { tab.texts(css(".visitor-hours span")) }

// Carol could advise then, but Bashir isn't approved to interpret, and Amina has gone home.
fn with_unmet_on_wednesday_evening() -> BrowserTab {
  tab = asking_the_three()
  tab.click("Confidential")
  add_hours(tab, [:wednesday], "5 pm", "9 pm")
  click_each(tab, ["Record as unmet", "Recruit", "Show confidential details"])
  tab
}

test "a request counts for what was lacking within its hours, until it can be met in them" {
  earlier = with_unmet_on_wednesday_evening()
  expect ranking(earlier) == ["Speaking Dari, 1 request"]
  expect earlier.has_text(css(".needs"), "1 where only more hours were needed")
  expect standing(earlier) == ["Nobody can help in the visitor’s hours"]

  (days, outlook) =
    each((0, "Can be booked: Wed, Mar 3 at 6:30 pm"), (3, "Today’s helpers could have met it"))
  tab = reopened_after(earlier, days, "/#recruit")
  expect ranking(tab) == ["Speaking Dari, 1 request"]
  click_each(tab, [
    "Helpers",
    "Edit Bashir",
    "Approved for confidential requests",
    "Save",
    "Recruit",
  ])

  expect standing(tab) == [outlook] and ranking(tab).is_empty()
}

test "Search again keeps the days that are left, though the hours leave no room in them" {
  tab = reopened_after(with_unmet_on_wednesday_evening(), 3, "/#recruit")
  tab.click("Search again: Dari, Mon, Mar 1")
  tab.click("Show it")
  expect tab.value("Until") == "{monday + 6}" and tab.has_text(css(".answer"), "leave no room")
}

test "an unmet request's hours last through a backup and Search again" {
  first = asking_the_three()
  click_each(first, ["Weekends", "Record as unmet", "Recruit"])
  expect ranking(first) == ["Speaking Dari, 1 request", "Topic: Housing, 1 request"]
  expect hours_listed(first) == ["Sat and Sun, all day"]
  restore_file(first, downloaded_backup(first))
  first.click("Erase and continue")

  tab = reopened_after(first, 7, "/#recruit")
  expect hours_listed(tab) == ["Sat and Sun, all day"]
  tab.click("Search again: Dari, Mon, Mar 1")
  expect (tab.value("From"), tab.value("Until")) == ("{monday + 7}", "{monday + 13}")
  expect offered(tab).is_empty()
  tab.click("Record as unmet")
  expect stored_desk(tab).unmet.values().map(it => it.request.hours.size) == [1]
  tab.click("Recruit")
  expect hours_listed(tab) == ["Sat and Sun, all day"]
}

fn with_evening_relay() -> BrowserTab {
  tab = asking_the_three()
  click_each(tab, ["Evenings", "Weekends", "Book this time", "Schedule"])
  tab
}

test "a visit that falls through keeps its hours, and isn't bookable outside them" {
  tab = with_evening_relay()
  in_words: List<Text> = ["Mon to Fri, 5 pm to midnight", "Sat and Sun, all day"]
  expect hours_listed(tab) == in_words

  click_each(tab, ["Helpers", "Edit Carol", "Add time away"])
  for field in ["First day away", "Last day away"] { tab.type(field, "2027-03-03") }
  click_each(tab, ["Save", "Change it anyway"])
  go_to_recruit(tab)
  expect hours_listed(tab) == in_words
  expect standing(tab) == ["Nobody can help in the visitor’s hours"]
}

test "a backup is refused if a visit is outside its hours, or a stretch has a flaw" {
  tab = with_evening_relay()
  backup = downloaded_backup(tab)
  (was, edited, is_accepted) = each(
    (`"from":68,"to":96`, `"from":68,"to":76`, true),
    (`"from":68,"to":96`, `"from":68,"to":75`, false),
    (`"from":0,"to":96`, `"from":40,"to":40`, false),
    (`["saturday","sunday"]`, "[]", false),
  )
  expect backup.contains(was)
  restore_file(tab, backup.replace(was, edited))
  expect tab.is_visible("Erase and continue") == is_accepted
  expect tab.has_text(css("body"), "nothing was changed") != is_accepted
}
