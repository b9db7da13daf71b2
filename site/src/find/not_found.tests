import test_tabs { BrowserTab, css, open_tab }
import ../rules/fixtures { monday }
import ../rules/requests { Request }
import ../steps { add_hours, ask, asking_the_three, click_each, offered, stored_desk, verdict }

with test_tabs

test "someone who speaks a language isn't offered to read it" {
  tab = open_tab("/")
  ask(tab, "Tamil", "Jobs and résumés")
  expect tab.is_visible("Book this time")
  tab.click("Reading")
  expect verdict(tab) == [
    "Nobody reads Tamil",
    "Priya Sivakumar speaks Tamil, but isn’t recorded as able to read it.",
  ]
  expect not tab.is_visible("Book this time") and tab.count(css(".suggestion")) == 0
}

test "a substitute for speech isn't stretched to reading" {
  tab = open_tab("/")
  ask(tab, "Urdu", "Jobs and résumés")
  tab.click("Reading")
  expect verdict(tab) == [
    "Nobody reads Urdu",
    "Rohan Mehta reads Hindi, but that stands in for Urdu only in speaking.",
  ]
}

test "nothing is suggested that would give up confidentiality" {
  tab = open_tab("/")
  ask(tab, "Tamil", "Legal referrals")
  tab.click("Confidential")
  expect verdict(tab) == [
    "Not enough helpers are approved",
    "Priya Sivakumar isn’t approved for confidential requests.",
  ]
  expect tab.count(css(".suggestion")) == 0
}

test "waiting longer gives the time that was promised" {
  tab = open_tab("/")
  ask(tab, "Ukrainian", "Settling in Canada")
  tab.type("Until", "Today")
  expect verdict(tab) == [
    "Nobody is free in time",
    "Oksana Melnyk could help, but isn’t free for long enough on the visitor’s days.",
  ]
  expect tab.texts(css(".suggestion p"))
    == ["If the visitor can come later: Wed, Mar 3 at 10 am, with Oksana Melnyk."]
  tab.click("Wait longer")
  expect offered(tab) == ["Wed, Mar 3 at 10 am"]
}

test "a lower rating is suggested, but not taken unasked" {
  tab = open_tab("/")
  ask(tab, "Punjabi", "Jobs and résumés")
  expect verdict(tab) == [
    "Nobody reaches a rating of Good",
    "Rohan Mehta is rated Basic for this, and the request needs Good.",
  ]
  tab.click("Accept Basic")
  expect tab.texts(css(".rating")) == ["Rated Basic"]
}

// Piotr could help alone on Sunday. On Saturday, Oksana can interpret for Omar.
test "a visitor who can't wait for one helper is told of a relay on an earlier day" {
  tab = open_tab("/")
  ask(tab, "Russian", "Settling in Canada")
  expect tab.count(css(".suggestion")) == 0

  ask(tab, "Polish", "Housing")
  tab.type("From", "Thu, Mar 4")
  tab.click("Basic")
  expect tab.texts(css(".found hgroup > *")) == ["One helper", "Sun, Mar 7 at 12 pm"]
  tab.click("Can’t wait")
  expect tab.texts(css(".found hgroup > *"))
    == ["A relay, since nobody can help alone", "Sat, Mar 6 at 11 am"]
}

test "taking up a suggestion leaves the request confidential" {
  (language, topic, until, button, helpers) = each(
    ("Ukrainian", "Settling in Canada", "Today", "Wait longer", "Oksana Melnyk"),
    ("Ukrainian", "Housing", "Sun, Mar 7", "Accept Basic", "Oksana Melnyk, Margaret Okafor"),
    ("French", "Health services", "Sun, Mar 7", "Can’t wait", "Margaret Okafor, Lucía Ferreira"),
  )
  tab = open_tab("/")
  ask(tab, language, topic)
  tab.type("Until", until)
  tab.click("Confidential")
  tab.click(button)
  expect tab.is_checked("Confidential") and tab.is_visible("Approved helpers only")
  expect tab.texts(css(".chain .person strong"))[1..].join(", ") == helpers
}

test "recording an unmet request says so, and clears the form" {
  tab = open_tab("/")
  ask(tab, "Korean", "Housing")
  tab.click("Record as unmet")
  expect tab.has_text(css(".toast"), "Recorded as unmet") and tab.value("Visitor’s language") == ""
}

test "a request isn't recorded in a language that was removed, or made a sign language, meanwhile" {
  tab = open_tab("/")
  ask(tab, "Greek", "Housing")
  tab.type("Visitor’s name or a note", "Eleni")
  tab.click("Languages")
  tab.click("Edit Greek")
  click_each(tab, each(["Remove language"][..], ["It’s a sign language", "Save language"][..]))

  tab.click("Find help")
  tab.click("Record as unmet")
  expect stored_desk(tab).unmet.size == 9
  expect tab.has_text(css(".toasts"), "its language was removed or changed")
  expect tab.value("Visitor’s name or a note") == "Eleni"
}

fn suggestions(tab: BrowserTab) -> List<Text> { tab.texts(css(".suggestion :is(p, button)")) }

const evening_relay = "Wed, Mar 3 at 6:30 pm, with Bashir and Carol."

test "only times in the hours count, and Can't wait keeps the hours" {
  tab = asking_the_three()
  tab.click("Evenings")
  expect offered(tab) == ["Wed, Mar 3 at 6:30 pm"]
  expect tab.texts(css(".chain .person strong")) == ["Visitor", "Bashir", "Carol"]

  add_hours(tab, [:friday], "12 pm", "1 pm")
  expect tab.texts(css(".found hgroup > *")) == ["One helper", "Fri, Mar 5 at 12 pm"]
  expect suggestions(tab) == ["A relay could be sooner: {evening_relay}", "Can’t wait"]
  tab.click("Can’t wait")
  expect tab.value("Until") == "{monday + 2}" and tab.count(css(".stretch")) == 2
  expect offered(tab) == ["Wed, Mar 3 at 6:30 pm"]
}

test "Wait longer keeps the hours, and Any time keeps the days" {
  tab = asking_the_three()
  tab.click("Evenings")
  tab.type("Until", "Tomorrow")
  expect suggestions(tab) == [
    "If the visitor can come later: {evening_relay}",
    "Wait longer",
    "If any time would do: Today at 10 am, with Amina.",
    "Any time",
  ]

  (button, start, stretches, until) = each(
    ("Wait longer", "Wed, Mar 3 at 6:30 pm", 1, monday + 2),
    ("Any time", "Today at 10 am", 0, monday + 1),
  )
  tab.click(button)
  expect offered(tab) == [start] and tab.count(css(".stretch")) == stretches
  expect tab.value("Until") == "{until}"
}

// Without the hours, Rohan would be offered today.
test "a lower rating is suggested within the hours, and keeps them" {
  tab = open_tab("/")
  ask(tab, "Punjabi", "Jobs and résumés")
  tab.click("Weekends")
  expect tab.texts(css(".suggestion button")) == ["Accept Basic"]
  tab.click("Accept Basic")
  expect offered(tab)[0].starts_with("Sat, Mar 6") and tab.count(css(".stretch")) == 1
}

test "the hours are given as the reason, and Any time clears them and nothing else" {
  tab = asking_the_three()
  tab.click("Confidential")
  tab.type("Starting at", "9:30 am")
  add_hours(tab, [:wednesday], "5 pm", "9 pm")
  tab.type("Visitor’s name or a note", "Lease")
  expect verdict(tab) == [
    "Nobody can help in the visitor’s hours",
    "Amina could help, but isn’t free for long enough within the visitor’s days and hours.",
    "Bashir isn’t approved for confidential requests.",
  ]
  expect suggestions(tab) == ["If any time would do: Today at 10 am, with Amina.", "Any time"]

  tab.click("Any time")
  tab.click("Book this time")
  booked = stored_desk(tab).bookings.values()[0].request
  expect booked == Request {
    ..booked,
    is_confidential: true,
    not_before: 38,
    days: 7,
    note: "Lease",
    hours: [],
  }
}

test "hours that leave no room have suggestions, but nothing to record" {
  tab = asking_the_three()
  tab.click("Weekends")
  tab.type("Until", "Fri, Mar 5")
  expect verdict(tab) == ["The visitor’s hours leave no room for a visit"]
  expect tab.texts(css(".answer button")) == ["Any time"]

  tab.type("Until", "Sun, Mar 7")
  expect tab.texts(css(".answer button")) == ["Any time", "Record as unmet"]
}
