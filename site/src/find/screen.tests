import test_tabs { BrowserTab, css, open_blank_tab, open_tab, wait }
import ../steps { ask }

with test_tabs

fn when(tab: BrowserTab) -> List<Text> { tab.texts(css(".found h2")) }

fn people(tab: BrowserTab) -> List<Text> { tab.texts(css(".chain .person strong")) }

fn links(tab: BrowserTab) -> List<Text> { tab.texts(css(".chain .language, .chain .remarks > *")) }

// Selam works from 10 to 2, and Omar from noon, but he's booked until 1.
test "the sample opens on a relay, at the first time that both helpers are free" {
  tab = open_tab("/")
  expect when(tab) == ["Today at 1 pm"]
  expect people(tab) == ["Visitor", "Selam Tesfay", "Omar Haddad"]
  expect links(tab) == ["Tigrinya", "Fluent", "Arabic", "Good", "weakest link"]
  expect tab.texts(css(".rating")) == ["Rated Good"]
}

test "accepting a lower rating can bring a relay forward" {
  tab = open_tab("/")
  tab.click("Basic")
  expect when(tab) == ["Today at 10 am"]
  expect links(tab) == ["Tigrinya", "Fluent", "English", "Basic", "weakest link"]
  expect tab.texts(css(".rating")) == ["Rated Basic"]
}

test "a substitute is named, and is rated no better than was recorded" {
  tab = open_tab("/")
  ask(tab, "urdu", "Jobs and résumés")
  expect people(tab) == ["Visitor", "Rohan Mehta"]
  expect links(tab) == ["Hindi", "Good", "stands in for Urdu"]
  tab.click("Reading")
  expect when(tab).is_empty()
}

test "a confidential request passes over a helper who isn't approved" {
  tab = open_tab("/")
  ask(tab, "English", "Jobs and résumés")
  expect (when(tab), people(tab)) == (["Today at 9 am"], ["Visitor", "Joy Santos"])
  tab.click("Confidential")
  expect (when(tab), people(tab)) == (["Tomorrow at 9 am"], ["Visitor", "Daniel Roy"])
}

test "a sign language switches the request to signing, and a spoken one switches it back" {
  tab = open_tab("/")
  ask(tab, "american sign", "Cards and borrowing")
  expect tab.is_disabled("Speaking") and people(tab) == ["Visitor", "Daniel Roy"]
  ask(tab, "espanol", "Government forms")
  expect tab.is_disabled("Signing") and people(tab) == ["Visitor", "Lucía Ferreira"]
}

test "a half-typed language has no answer" {
  tab = open_tab("/")
  tab.type("Visitor’s language", "Ta")
  expect when(tab).is_empty()
}

test "the answer keeps to the visitor's days, start and length" {
  tab = open_tab("/")
  tab.type("Length", "1 h 30 min")
  expect when(tab) == ["Wed, Mar 3 at 3 pm"]
  tab.type("From", "Wed, Mar 3")
  tab.type("Starting at", "5:45 pm")
  expect when(tab) == ["Sat, Mar 6 at 11 am"]
  tab.type("Until", "Fri, Mar 5")
  expect when(tab).is_empty()
}

test "the answer moves on with the clock, in the device's own zone" {
  tab = open_blank_tab()
  tab.set_time_zone("America/Toronto")
  tab.visit("/")
  wait(9h)
  expect when(tab) == ["Today at 1 pm"]
  wait(61s)
  expect when(tab) == ["Today at 1:15 pm"]
}
