// Several tabs at work on the same records.
import test_tabs { BrowserTab, css, open_tab }
import ../steps { another_tab_saves, ask, click_each, column, pick_language, stored_desk }

with test_tabs

test "a confidential visit can't be booked just as another tab withdraws an approval" {
  tab = open_tab("/")
  tab.click("A confidential matter")
  withdrawal: [Str] = [
    "Helpers",
    "Edit Margaret Okafor",
    "Approved for confidential requests",
    "Save",
  ]
  another_tab_saves(tab, other => click_each(other, withdrawal), is_heard: false)

  tab.click("Book this time")
  expect tab.is_visible("Not enough helpers are approved") and stored_desk(tab).bookings.size == 6
}

test "an edit releases a visit that another tab has just booked" {
  tab = open_tab("/#helpers")
  tab.click("Edit Selam Tesfay")
  tab.click("Add time away")
  another_tab_saves(tab, other => other.click("Book this time"), is_heard: false)

  tab.click("Save")
  expect tab.has_text(css(".toasts"), "1 visit needs a new time.")
  expect (stored_desk(tab).bookings.size, stored_desk(tab).unmet.size) == (6, 10)
}

test "a cancellation keeps a visit that another tab has just booked" {
  tab = open_tab("/#schedule")
  tab.click("Cancel Arabic, Today at 12 pm")
  another_tab_saves(tab, other => other.click("Book this time"), is_heard: false)

  tab.click("Cancel the visit")
  expect column(tab, 4)[..3] == ["Lucía Ferreira", "Selam Tesfay and Omar Haddad", "Mei-Ling Chan"]
}

fn record_tamil(tab: BrowserTab) { click_each(tab, ["A letter in Tamil", "Record as unmet"]) }

fn book_urdu(tab: BrowserTab) { click_each(tab, ["Hindi for Urdu", "Book this time"]) }

test "a reopened request doesn't replace another that a restored backup has under its id" {
  tab = open_tab("/")
  ask(tab, "Korean", "Housing")
  tab.click("Record as unmet")
  tab.click("Recruit")
  tab.click("Search again: Korean, Today")
  another_tab_saves(tab, record_tamil, is_heard: true, from_the_sample: true)

  tab.click("Record as unmet")
  expect stored_desk(tab).unmet.size == 10 and tab.has_text(css(".toasts"), "no longer on the list")
  expect stored_desk(tab).unmet.values().last()?.request.mode == :reading
}

test "a cancellation doesn't take another visit that a restored backup has under its id" {
  tab = open_tab("/")
  tab.click("Book this time")
  tab.click("Schedule")
  tab.click("Cancel Tigrinya, Today at 1 pm")
  another_tab_saves(tab, book_urdu, is_heard: true, from_the_sample: true)

  tab.click("Cancel the visit")
  expect stored_desk(tab).bookings.size == 7
}

test "a language's form doesn't undo a change that another tab made to it" {
  tab = open_tab("/#languages")
  tab.click("Edit Greek")
  other = open_tab("/#languages")
  other.click("Edit Greek")
  other.type("Name in English", "Modern Greek")
  other.click("Save language")

  tab.click(each("Save language", "Remove language"))
  expect stored_desk(tab).directory.language_named("Modern Greek") is not none
  expect tab.has_text(css("dialog"), "This record was changed in another tab.")
}

fn add_helper(tab: BrowserTab, name: Str) {
  click_each(tab, ["Helpers", "Add a helper"])
  tab.type("Name", name)
  pick_language(tab, "Add a language", "Greek")
  tab.type("Speaking Greek", "Speaking: fluent")
  tab.click("Save")
}

test "removing a helper doesn't remove another that a restored backup has under their id" {
  tab = open_tab("/#helpers")
  add_helper(tab, "Ana")
  tab.click("Edit Ana")
  another_tab_saves(tab, other => add_helper(other, "Nikos"), is_heard: true, from_the_sample: true)

  tab.click("Remove helper")
  tab.click("Remove")
  expect stored_desk(tab).directory.helpers.values().last()?.name == "Nikos"
  expect tab.has_text(css("dialog"), "This record was changed in another tab.")
}

test "a tab that hasn't heard of a restore doesn't erase another visitor's request" {
  tab = open_tab("/")
  ask(tab, "Korean", "Housing")
  tab.click("Record as unmet")
  tab.click("Recruit")
  is_reopened = each(false, true)
  if is_reopened { tab.click("Search again: Korean, Today") }
  another_tab_saves(tab, record_tamil, is_heard: false, from_the_sample: true)

  tab.click(if is_reopened { "Record as unmet" } else { "Remove Korean, Today" })
  expect stored_desk(tab).unmet.count((_, it) => it.request.mode == :reading) == 4
  expect not tab.is_visible("Undo")
}

test "a tab that hasn't heard of a restore doesn't cancel another visitor's booking" {
  tab = open_tab("/")
  tab.click("Book this time")
  tab.click("Schedule")
  tab.click("Cancel Tigrinya, Today at 1 pm")
  another_tab_saves(tab, book_urdu, is_heard: false, from_the_sample: true)

  tab.click("Cancel the visit")
  expect stored_desk(tab).bookings.size == 7
  expect tab.has_text(css(".toasts"), "changed in another tab")
}
