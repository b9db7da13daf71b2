// The claims stop at the Draft, so these follow each control through to what's saved.
import test_tabs { BrowserTab, open_tab }
import ../rules/fixtures { monday }
import ../rules/requests { Request }
import ../steps { language_id, pick_language, stored_desk }

with test_tabs

type Control =
  | language
  | mode
  | topic
  | needs
  | first_day
  | not_before
  | days
  | length
  | confidential

// No control is left as it starts. In one order or the other, each has the chance to undo any
// other.
fn filled_in(language: Str, is_backward: Bool) -> BrowserTab {
  tab = open_tab("/")
  tab.click("New request")
  order: [Control] = if is_backward { Control.all.reversed() } else { Control.all }
  for control in order {
    match control {
      :language => pick_language(tab, "Visitor’s language", language)
      :mode => tab.click("Reading")
      :topic => tab.type("Topic", "Government forms")
      :needs => tab.click("Fluent")
      :first_day => tab.type("From", "Tomorrow")
      :not_before => tab.type("Starting at", "2:15 pm")
      :days => tab.type("Until", "Thu, Mar 4")
      :length => tab.type("Length", "45 minutes")
      :confidential => tab.click("Confidential")
    }
  }

  tab.type("Visitor’s name or a note", " Mrs. R. ")
  tab
}

fn as_entered(tab: BrowserTab, language: Str) -> Request {
  Request {
    language: language_id(tab, language),
    mode: :reading,
    topic: :forms,
    needs: :fluent,
    is_confidential: true,
    length: 3,
    first_day: monday + 1,
    not_before: 57,
    days: 3,
    note: "Mrs. R.",
  }
}

test "a booking is saved with the request just as it was entered" {
  tab = filled_in("Spanish", each(false, true))
  tab.click("Book this time")
  expect stored_desk(tab).bookings.values().last()?.request == as_entered(tab, "Spanish")
}

test "an unmet request is saved just as it was entered, and stays so when it's searched for again" {
  tab = filled_in("Korean", each(false, true))
  tab.click("Record as unmet")
  expect stored_desk(tab).unmet.values().last()?.request == as_entered(tab, "Korean")

  tab.click("Recruit")
  tab.click("Search again: Korean, Tomorrow")
  tab.click("Show it")
  tab.click("Record as unmet")
  expect stored_desk(tab).unmet.values().last()?.request == as_entered(tab, "Korean")
}
