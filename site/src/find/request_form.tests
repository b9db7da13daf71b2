// The claims stop at the Draft, so these follow each control through to what's saved.
import test_tabs { BrowserTab, open_tab }
import ../rules/fixtures { monday }
import ../rules/requests { Request }
import ../steps { click_each, language_id, pick_language, stored_desk }

with test_tabs

type Control =
  | language
  | mode
  | topic
  | needs
  | first_day
  | not_before
  | days
  | length
  | confidential

// No control is left as it starts. In one order or the other, each has the chance to undo any
// other.
fn filled_in(language: Str, is_backward: Bool) -> BrowserTab {
  tab = open_tab("/")
  tab.click("New request")
  order: [Control] = if is_backward { Control.all.reversed() } else { Control.all }
  for control in order {
    match control {
      :language => pick_language(tab, "Visitor’s language", language)
      :mode => tab.click("Reading")
      :topic => tab.type("Topic", "Government forms")
      :needs => tab.click("Fluent")
      :first_day => tab.type("From", "Tomorrow")
      :not_before => tab.type("Starting at", "2:15 pm")
      :days => tab.type("Until", "Thu, Mar 4")
      :length => tab.type("Length", "45 minutes")
      :confidential => tab.click("Confidential")
    }
  }

  tab.type("Visitor’s name or a note", " Mrs. R. ")
  tab
}

fn as_entered(tab: BrowserTab, language: Str) -> Request {
  Request {
    language: language_id(tab, language),
    mode: :reading,
    topic: :forms,
    needs: :fluent,
    is_confidential: true,
    length: 3,
    first_day: monday + 1,
    not_before: 57,
    days: 3,
    note: "Mrs. R.",
  }
}

test "a booking is saved with the request just as it was entered" {
  tab = filled_in("Spanish", each(false, true))
  tab.click("Book this time")
  expect stored_desk(tab).bookings.values().last()?.request == as_entered(tab, "Spanish")
}

test "an unmet request is saved just as it was entered, and stays so when it's searched for again" {
  tab = filled_in("Korean", each(false, true))
  tab.click("Record as unmet")
  expect stored_desk(tab).unmet.values().last()?.request == as_entered(tab, "Korean")

  tab.click("Recruit")
  tab.click("Search again: Korean, Tomorrow")
  tab.click("Show it")
  tab.click("Record as unmet")
  expect stored_desk(tab).unmet.values().last()?.request == as_entered(tab, "Korean")
}

type Origin = new_request | example | search_again | move
type Entry = picked | typed_in_full | pointed_to | added | the_same_again

fn enter_a_language(tab: BrowserTab, how: Entry) {
  field = "Visitor’s language"
  match how {
    :picked => pick_language(tab, field, "Tagal")
    :typed_in_full => {
      tab.type(field, "tagalog")
      tab.focus("Topic")
    }
    :pointed_to => click_each(tab, ["Let the visitor point to it", "Tagalog"])
    :added => {
      pick_language(tab, field, "Kinyarwanda")
      tab.click("Save language")
    }
    :the_same_again => pick_language(tab, field, tab.value(field))
  }
}

test "however a request began, and however a language is entered, no earlier note is saved" {
  set_time_limit(120s)
  tab = open_tab("/")
  match each(Origin.all) {
    :new_request => {
      tab.click("New request")
      pick_language(tab, "Visitor’s language", "Spanish")
    }
    :example => tab.click("A confidential matter")
    :search_again => click_each(tab, ["Recruit", "Search again: Urdu, Sun, Feb 28"])
    :move => click_each(tab, ["Schedule", "Move Arabic, Today at 12 pm"])
  }

  tab.type("Visitor’s name or a note", "Earlier visitor")
  enter_a_language(tab, each(Entry.all))
  expect tab.value("Visitor’s name or a note") == ""

  tab.press_in("Visitor’s name or a note", "enter")
  desk = stored_desk(tab)
  notes = desk.bookings.values().map(it => it.request.note)
    + desk.unmet.values().map(it => it.request.note)
  expect notes.size == 16 and not notes.has("Earlier visitor")
}
