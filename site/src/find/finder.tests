import test_tabs { BrowserTab, css, open_blank_tab, open_tab, wait }
import ../steps { another_tab_saves, ask, column, offered }

with test_tabs

fn people(tab: BrowserTab) -> List<Text> { tab.texts(css(".chain .person strong")) }

fn links(tab: BrowserTab) -> List<Text> { tab.texts(css(".chain .language, .chain .remarks > *")) }

// Selam works from 10 to 2, and Omar from noon, but he's booked until 1.
test "the sample opens on a relay, at the first time that both helpers are free" {
  tab = open_tab("/")
  expect offered(tab) == ["Today at 1 pm"]
  expect people(tab) == ["Visitor", "Selam Tesfay", "Omar Haddad"]
  expect links(tab) == ["Tigrinya", "Fluent", "Arabic", "Good", "weakest link"]
  expect tab.texts(css(".rating")) == ["Rated Good"]
}

test "the example in README.md runs as shown, on any day and at any hour" {
  (day, hour) = (each(0..7), each(0h, 5h, 14h))
  wait(24h * day + hour)
  tab = open_tab("/")
  tab.click("New request")
  ask(tab, "Tigrinya", "Housing")
  expect people(tab) == ["Visitor", "Selam Tesfay", "Omar Haddad"] and links(tab).has("Arabic")
  start = offered(tab)[0]
  if day == 0 and hour == 0h { expect start == "Today at 1 pm" }

  tab.click("Book this time")
  expect tab.texts(css(".booked h2")) == ["Booked: {start}"]
  tab.click("Schedule")
  expect column(tab, 4).has("Selam Tesfay and Omar Haddad")
}

test "accepting a lower rating can bring a relay forward" {
  tab = open_tab("/")
  tab.click("Basic")
  expect offered(tab) == ["Today at 10 am"]
  expect links(tab) == ["Tigrinya", "Fluent", "English", "Basic", "weakest link"]
  expect tab.texts(css(".rating")) == ["Rated Basic"]
}

test "a substitute is named, and is rated no better than was recorded" {
  tab = open_tab("/")
  ask(tab, "urdu", "Jobs and résumés")
  expect people(tab) == ["Visitor", "Rohan Mehta"]
  expect links(tab) == ["Hindi", "Good", "stands in for Urdu"]
  tab.click("Reading")
  expect offered(tab).is_empty()
}

test "a confidential request passes over a helper who isn't approved" {
  tab = open_tab("/")
  ask(tab, "English", "Jobs and résumés")
  expect (offered(tab), people(tab)) == (["Today at 9 am"], ["Visitor", "Joy Santos"])
  tab.click("Confidential")
  expect (offered(tab), people(tab)) == (["Tomorrow at 9 am"], ["Visitor", "Daniel Roy"])
}

test "a sign language switches the request to signing, and a spoken one switches it back" {
  tab = open_tab("/")
  ask(tab, "american sign", "Cards and borrowing")
  expect tab.is_disabled("Speaking") and people(tab) == ["Visitor", "Daniel Roy"]
  ask(tab, "espanol", "Government forms")
  expect tab.is_disabled("Signing") and people(tab) == ["Visitor", "Lucía Ferreira"]
}

test "a half-typed language has no answer" {
  tab = open_tab("/")
  tab.type("Visitor’s language", "Ta")
  expect offered(tab).is_empty()
}

test "the answer keeps to the visitor's days, start and length" {
  tab = open_tab("/")
  tab.type("Length", "1 h 30 min")
  expect offered(tab) == ["Wed, Mar 3 at 3 pm"]
  tab.type("From", "Wed, Mar 3")
  tab.type("Starting at", "5:45 pm")
  expect offered(tab) == ["Sat, Mar 6 at 11 am"]
  tab.type("Until", "Fri, Mar 5")
  expect offered(tab).is_empty()
}

// Selam and Omar are free together from 1 to 2 today, and from 3 to 7 on Wednesday.
test "a visit of each length can be booked" {
  (length, start) = each(
    ("15 minutes", "Today at 1 pm"),
    ("45 minutes", "Today at 1 pm"),
    ("1 hour", "Today at 1 pm"),
    ("2 hours", "Wed, Mar 3 at 3 pm"),
  )
  tab = open_tab("/")
  tab.type("Length", length)
  tab.click("Book this time")
  expect tab.texts(css(".booked hgroup > *"))
    == ["Booked: {start}", "With Selam Tesfay and Omar Haddad, for {length}."]
}

test "the answer moves on with the clock, in the device's own zone" {
  tab = open_blank_tab()
  tab.set_time_zone("America/Toronto")
  tab.visit("/")
  wait(9h)
  expect offered(tab) == ["Today at 1 pm"]
  wait(61s)
  expect offered(tab) == ["Today at 1:15 pm"]
}

test "booking clears the form, says what to tell the visitor, and takes up the time" {
  tab = open_tab("/")
  tab.click("Book this time")
  expect tab.texts(css(".booked hgroup > *"))
    == ["Booked: Today at 1 pm", "With Selam Tesfay and Omar Haddad, for 30 minutes."]
  expect tab.value("Visitor’s language") == "" and not tab.is_visible("Book this time")

  tab.reload()
  expect offered(tab) == ["Today at 1:30 pm"]
}

test "a new request keeps nothing of the last one" {
  tab = open_tab("/")
  tab.click("Confidential")
  tab.type("Visitor’s name or a note", "Mr. A.")
  tab.click("New request")
  expect tab.is_focused("Visitor’s language") and not tab.is_checked("Confidential")
  ask(tab, "Arabic", "Housing")
  expect tab.value("Visitor’s name or a note") == ""
}

test "another offer can be chosen and booked, and changing the request goes back to the best" {
  tab = open_tab("/")
  ask(tab, "English", "Housing")
  expect tab.texts(css(".offers strong")) == ["Margaret Okafor", "Omar Haddad", "Piotr Nowak"]
  expect tab.texts(css(".offers time")) == ["Today at 9 am", "Today at 1 pm", "Wed, Mar 3 at 1 pm"]
  tab.click(css(".offers button", showing: "Omar Haddad"))
  expect people(tab) == ["Visitor", "Omar Haddad"]
  tab.click("Fluent")
  expect people(tab) == ["Visitor", "Margaret Okafor"]

  tab.click(css(".offers button", showing: "Piotr Nowak"))
  tab.type("Visitor’s name or a note", "Jan")
  tab.click("Book this time")
  expect tab.texts(css(".booked p")) == ["With Piotr Nowak, for 30 minutes."]
}

test "only the first six offers are listed, and the page says how many there are" {
  tab = open_tab("/")
  tab.click("New request")
  ask(tab, "English", "Cards and borrowing")
  expect tab.texts(css(".offers time"))
    == ["9 am", "9 am", "9 am", "12 pm", "1 pm", "3 pm"].map(time => "Today at {time}")
  expect tab.is_visible("These are the first 6 of 7.")
  expect not tab.texts(css(".offers strong")).has("Daniel Roy")
}

test "two tabs can't book the same time, even if one hasn't heard from the other" {
  tab = open_tab("/")
  another_tab_saves(tab, other => other.click("Book this time"), is_heard: false)
  expect offered(tab) == ["Today at 1 pm"]

  tab.click("Book this time")
  expect tab.has_text(css(".toast"), "changed in another tab")
  expect offered(tab) == ["Today at 1:30 pm"]
}

test "each example shows what its button says" {
  tab = open_tab("/")
  tab.click("Two sign languages")
  expect links(tab) == ["LSQ", "Fluent", "ASL", "Good", "weakest link"]
  tab.click("Hindi for Urdu")
  expect links(tab) == ["Hindi", "Good", "stands in for Urdu"]
  tab.click("After work")
  expect offered(tab) == ["Tomorrow at 5 pm"] and tab.count(css(".stretch")) == 2
  tab.click("A letter in Tamil")
  expect tab.is_visible("Nobody reads Tamil")
  tab.click("A confidential matter")
  expect tab.is_visible("Approved helpers only")
  expect people(tab) == ["Visitor", "Hodan Warsame", "Margaret Okafor"]
}

test "a visitor can point to their language in its own script" {
  tab = open_tab("/")
  tab.click("Let the visitor point to it")
  tab.click(css(".tiles button", showing: "العربية"))
  expect tab.value("Visitor’s language") == "Arabic" and tab.count(css("dialog")) == 0
  expect people(tab) == ["Visitor", "Omar Haddad"]
}

test "a language that's typed in full counts when the field is left" {
  tab = open_tab("/")
  tab.type("Visitor’s language", "arabic")
  tab.focus("Topic")
  expect people(tab) == ["Visitor", "Omar Haddad"]
}

test "half a name doesn't carry over to the next request" {
  tab = open_tab("/")
  tab.type("Visitor’s language", "Ta")
  tab.click("New request")
  expect tab.value("Visitor’s language") == ""
}

test "a link is called the weakest only if it's weaker than the other" {
  tab = open_tab("/")
  ask(tab, "Amharic", "Housing")
  expect links(tab) == ["Amharic", "Good", "Arabic", "Good"]
  ask(tab, "Mandarin", "Housing")
  expect links(tab) == ["Mandarin", "Good", "weakest link", "English", "Fluent"]
}

test "each offer in the list has its own weakest link's rating" {
  tab = open_tab("/")
  tab.click("Basic")
  expect tab.texts(css(".offers strong")) == [
    "Selam Tesfay and Margaret Okafor",
    "Selam Tesfay and Omar Haddad",
    "Selam Tesfay and Piotr Nowak",
  ]
  expect tab.texts(css(".offers .level")) == ["Basic", "Good", "Basic"]
}
