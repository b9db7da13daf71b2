// Several tabs at work on the same records.
import test_tabs { BrowserTab, css, open_tab }
import ../steps { ask, click_each, column, pick_language, stored_desk }

with test_tabs

// Gives `tab` the records that `other` saved in its own browser, without telling it. That's how
// things stand when both act at once.
fn save_unheard(tab: BrowserTab, other: BrowserTab) {
  tab.store(:local, "desk", other.stored(:local, "desk"), is_heard: false)
}

test "a confidential visit can't be booked just as another tab withdraws an approval" {
  tab = open_tab("/")
  tab.click("A confidential matter")
  other = open_tab("/#helpers", browser: "other")
  other.click("Edit Margaret Okafor")
  other.click("Approved for confidential requests")
  other.click("Save")
  save_unheard(tab, other)

  tab.click("Book this time")
  expect tab.is_visible("Not enough helpers are approved") and stored_desk(tab).bookings.size == 6
}

test "an edit releases a visit that another tab has just booked" {
  tab = open_tab("/#helpers")
  tab.click("Edit Selam Tesfay")
  tab.click("Add time away")
  other = open_tab("/", browser: "other")
  other.click("Book this time")
  save_unheard(tab, other)

  tab.click("Save")
  expect tab.has_text(css(".toasts"), "1 visit needs a new time.")
  expect (stored_desk(tab).bookings.size, stored_desk(tab).unmet.size) == (6, 10)
}

test "a cancellation keeps a visit that another tab has just booked" {
  tab = open_tab("/#schedule")
  tab.click("Cancel Arabic, Today at 12 pm")
  other = open_tab("/", browser: "other")
  other.click("Book this time")
  save_unheard(tab, other)

  tab.click("Cancel the visit")
  expect column(tab, 4)[..3] == ["Lucía Ferreira", "Selam Tesfay and Omar Haddad", "Mei-Ling Chan"]
}

// Both sets of records are the sample's, but the id after its last means something else in each.
fn sample_backup_with(clicks: [Str]) -> Text? {
  other = open_tab("/", browser: "other")
  click_each(other, clicks)
  other.stored(:local, "desk")
}

test "a reopened request doesn't replace another that a restored backup has under its id" {
  tab = open_tab("/")
  ask(tab, "Korean", "Housing")
  tab.click("Record as unmet")
  tab.click("Recruit")
  tab.click("Search again: Korean, Today")
  tab.store(:local, "desk", sample_backup_with(["A letter in Tamil", "Record as unmet"]))

  tab.click("Record as unmet")
  expect stored_desk(tab).unmet.size == 10 and tab.has_text(css(".toasts"), "no longer on the list")
  expect stored_desk(tab).unmet.values().last()?.request.mode == :reading
}

test "a cancellation doesn't take another visit that a restored backup has under its id" {
  tab = open_tab("/")
  tab.click("Book this time")
  tab.click("Schedule")
  tab.click("Cancel Tigrinya, Today at 1 pm")
  tab.store(:local, "desk", sample_backup_with(["Hindi for Urdu", "Book this time"]))

  tab.click("Cancel the visit")
  expect stored_desk(tab).bookings.size == 7
}

test "a language's form doesn't undo a change that another tab made to it" {
  tab = open_tab("/#languages")
  tab.click("Edit Greek")
  other = open_tab("/#languages")
  other.click("Edit Greek")
  other.type("Name in English", "Modern Greek")
  other.click("Save language")

  tab.click(each("Save language", "Remove language"))
  expect stored_desk(tab).directory.language_named("Modern Greek") is not none
  expect tab.has_text(css("dialog"), "This record was changed in another tab.")
}

fn add_helper(tab: BrowserTab, name: Str) {
  tab.click("Add a helper")
  tab.type("Name", name)
  pick_language(tab, "Add a language", "Greek")
  tab.type("Speaking Greek", "Speaking: fluent")
  tab.click("Save")
}

test "removing a helper doesn't remove another that a restored backup has under their id" {
  tab = open_tab("/#helpers")
  add_helper(tab, "Ana")
  tab.click("Edit Ana")
  other = open_tab("/#helpers", browser: "other")
  add_helper(other, "Nikos")
  tab.store(:local, "desk", other.stored(:local, "desk"))

  tab.click("Remove helper")
  tab.click("Remove")
  expect stored_desk(tab).directory.helpers.values().last()?.name == "Nikos"
  expect tab.has_text(css("dialog"), "This record was changed in another tab.")
}

test "a tab that hasn't heard of a restore doesn't erase another visitor's request" {
  tab = open_tab("/")
  ask(tab, "Korean", "Housing")
  tab.click("Record as unmet")
  tab.click("Recruit")
  is_reopened = each(false, true)
  if is_reopened { tab.click("Search again: Korean, Today") }
  backup = sample_backup_with(["A letter in Tamil", "Record as unmet"])
  tab.store(:local, "desk", backup, is_heard: false)

  tab.click(if is_reopened { "Record as unmet" } else { "Remove Korean, Today" })
  expect stored_desk(tab).unmet.count((_, it) => it.request.mode == :reading) == 4
  expect not tab.is_visible("Undo")
}

test "nor another visitor's booking" {
  tab = open_tab("/")
  tab.click("Book this time")
  tab.click("Schedule")
  tab.click("Cancel Tigrinya, Today at 1 pm")
  backup = sample_backup_with(["Hindi for Urdu", "Book this time"])
  tab.store(:local, "desk", backup, is_heard: false)

  tab.click("Cancel the visit")
  expect stored_desk(tab).bookings.size == 7
  expect tab.has_text(css(".toasts"), "changed in another tab")
}
