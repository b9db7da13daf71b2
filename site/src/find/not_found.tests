import test_tabs { BrowserTab, css, open_tab }
import ../steps { ask, stored_desk }

with test_tabs

fn verdict(tab: BrowserTab) -> List<Text> { tab.texts(css(".not-found h2, .misses p")) }

test "someone who speaks a language isn't offered to read it" {
  tab = open_tab("/")
  ask(tab, "Tamil", "Jobs and résumés")
  expect tab.is_visible("Book this time")
  tab.click("Reading")
  expect verdict(tab) == [
    "Nobody reads Tamil",
    "Priya Sivakumar speaks Tamil, but isn’t recorded as able to read it.",
  ]
  expect not tab.is_visible("Book this time") and tab.count(css(".suggestion")) == 0
}

test "a substitute for speech isn't stretched to reading" {
  tab = open_tab("/")
  ask(tab, "Urdu", "Jobs and résumés")
  tab.click("Reading")
  expect verdict(tab) == [
    "Nobody reads Urdu",
    "Rohan Mehta reads Hindi, but that stands in for Urdu only in speaking.",
  ]
}

test "nothing is suggested that would give up confidentiality" {
  tab = open_tab("/")
  ask(tab, "Tamil", "Legal referrals")
  tab.click("Confidential")
  expect verdict(tab) == [
    "Not enough helpers are approved",
    "Priya Sivakumar isn’t approved for confidential requests.",
  ]
  expect tab.count(css(".suggestion")) == 0
}

test "waiting longer gives the time that was promised" {
  tab = open_tab("/")
  ask(tab, "Ukrainian", "Settling in Canada")
  tab.type("Until", "Today")
  expect verdict(tab) == [
    "Nobody is free in time",
    "Oksana Melnyk could help, but isn’t free for long enough on the visitor’s days.",
  ]
  expect tab.texts(css(".suggestion p"))
    == ["If the visitor can come later: Wed, Mar 3 at 10 am, with Oksana Melnyk."]
  tab.click("Wait longer")
  expect tab.texts(css(".found h2")) == ["Wed, Mar 3 at 10 am"]
}

test "a lower rating is suggested, but not taken unasked" {
  tab = open_tab("/")
  ask(tab, "Punjabi", "Jobs and résumés")
  expect verdict(tab) == [
    "Nobody reaches a rating of Good",
    "Rohan Mehta is rated Basic for this, and the request needs Good.",
  ]
  tab.click("Accept Basic")
  expect tab.texts(css(".rating")) == ["Rated Basic"]
}

// Piotr could help alone on Sunday. On Saturday, Oksana can interpret for Omar.
test "a visitor who can't wait for one helper is told of a relay on an earlier day" {
  tab = open_tab("/")
  ask(tab, "Russian", "Settling in Canada")
  expect tab.count(css(".suggestion")) == 0

  ask(tab, "Polish", "Housing")
  tab.type("From", "Thu, Mar 4")
  tab.click("Basic")
  expect tab.texts(css(".found hgroup > *")) == ["One helper", "Sun, Mar 7 at 12 pm"]
  tab.click("Can’t wait")
  expect tab.texts(css(".found hgroup > *"))
    == ["A relay, since nobody can help alone", "Sat, Mar 6 at 11 am"]
}

test "taking up a suggestion leaves the request confidential" {
  (language, topic, until, button, helpers) = each(
    ("Ukrainian", "Settling in Canada", "Today", "Wait longer", "Oksana Melnyk"),
    ("Ukrainian", "Housing", "Sun, Mar 7", "Accept Basic", "Oksana Melnyk, Margaret Okafor"),
    ("French", "Health services", "Sun, Mar 7", "Can’t wait", "Margaret Okafor, Lucía Ferreira"),
  )
  tab = open_tab("/")
  ask(tab, language, topic)
  tab.type("Until", until)
  tab.click("Confidential")
  tab.click(button)
  expect tab.is_checked("Confidential") and tab.is_visible("Approved helpers only")
  expect tab.texts(css(".chain .person strong"))[1..].join(", ") == helpers
}

test "recording an unmet request says so, and clears the form" {
  tab = open_tab("/")
  ask(tab, "Korean", "Housing")
  tab.click("Record as unmet")
  expect tab.has_text(css(".toast"), "Recorded as unmet") and tab.value("Visitor’s language") == ""
}

test "a request isn't recorded in a language that was removed, or made a sign language, meanwhile" {
  tab = open_tab("/")
  ask(tab, "Greek", "Housing")
  tab.type("Visitor’s name or a note", "Eleni")
  tab.click("Languages")
  tab.click("Edit Greek")
  for target in each(["Remove language"][..], ["It’s a sign language", "Save language"][..]) {
    tab.click(target)
  }

  tab.click("Find help")
  tab.click("Record as unmet")
  expect stored_desk(tab).unmet.size == 9
  expect tab.has_text(css(".toasts"), "its language was removed or changed")
  expect tab.value("Visitor’s name or a note") == "Eleni"
}
