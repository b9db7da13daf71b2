// Several tabs at work on the same records.
import test_tabs { BrowserTab, css, open_tab }
import ../steps { ask, column, stored_desk }

with test_tabs

// Gives `tab` the records that `other` saved in its own browser, without telling it. That's how
// things stand when both act at once.
fn save_unheard(tab: BrowserTab, other: BrowserTab) {
  tab.store(:local, "desk", other.stored(:local, "desk"), is_heard: false)
}

test "a confidential visit can't be booked just as another tab withdraws an approval" {
  tab = open_tab("/")
  tab.click("A confidential matter")
  other = open_tab("/#helpers", browser: "other")
  other.click("Edit Margaret Okafor")
  other.click("Approved for confidential requests")
  other.click("Save")
  save_unheard(tab, other)

  tab.click("Book this time")
  expect tab.is_visible("Not enough helpers are approved") and stored_desk(tab).bookings.size == 6
}

test "an edit releases a visit that another tab has just booked" {
  tab = open_tab("/#helpers")
  tab.click("Edit Selam Tesfay")
  tab.click("Add time away")
  other = open_tab("/", browser: "other")
  other.click("Book this time")
  save_unheard(tab, other)

  tab.click("Save")
  expect tab.has_text(css(".toasts"), "1 visit needs a new time.")
  expect (stored_desk(tab).bookings.size, stored_desk(tab).unmet.size) == (6, 10)
}

test "a cancellation keeps a visit that another tab has just booked" {
  tab = open_tab("/#schedule")
  tab.click("Cancel Arabic, Today at 12 pm")
  other = open_tab("/", browser: "other")
  other.click("Book this time")
  save_unheard(tab, other)

  tab.click("Cancel the visit")
  expect column(tab, 4)[..3] == ["Lucía Ferreira", "Selam Tesfay and Omar Haddad", "Mei-Ling Chan"]
}

// Both sets of records are the sample's, but the id after its last means something else in each.
fn sample_backup_with(clicks: [Str]) -> Text? {
  other = open_tab("/", browser: "other")
  for target in clicks { other.click(target) }
  other.stored(:local, "desk")
}

test "a reopened request doesn't replace another that a restored backup has under its id" {
  tab = open_tab("/")
  ask(tab, "Korean", "Housing")
  tab.click("Record as unmet")
  tab.click("Recruit")
  tab.click("Search again: Korean, Today")
  tab.store(:local, "desk", sample_backup_with(["A letter in Tamil", "Record as unmet"]))

  tab.click("Record as unmet")
  expect stored_desk(tab).unmet.size == 11
}

test "a cancellation doesn't take another visit that a restored backup has under its id" {
  tab = open_tab("/")
  tab.click("Book this time")
  tab.click("Schedule")
  tab.click("Cancel Tigrinya, Today at 1 pm")
  tab.store(:local, "desk", sample_backup_with(["Hindi for Urdu", "Book this time"]))

  tab.click("Cancel the visit")
  expect stored_desk(tab).bookings.size == 7
}
