import test_tabs { BrowserTab, css, open_tab, role, wait }
import ../rules/fixtures { monday, reads, speaks }
import ../rules/helpers { Absence, Shift }
import ../steps {
  ask, column, language_id, offered, pick_language, stored_desk, with_anas_visit_lost,
}

with test_tabs

fn open_editor(name: Str) -> BrowserTab {
  tab = open_tab("/#helpers")
  tab.click(role(:button, "Edit {name}"))
  tab
}

fn problem(tab: BrowserTab) -> List<Text> {
  tab.click("Save")
  tab.texts(css(".editor [role=alert]"))
}

test "a new helper is found for what they speak, and not for reading it" {
  tab = open_tab("/#helpers")
  tab.click("Add a helper")
  tab.type("Name", "Min-jun Park")
  pick_language(tab, "Add a language", "Korean")
  tab.type("Speaking Korean", "Speaking: fluent")
  tab.click("Housing")
  tab.click("Add hours on Tuesday")
  tab.type("Tuesday from", "10:45 am")
  tab.click("Save")

  tab.reload()
  tab.click("Find help")
  ask(tab, "Korean", "Housing")
  expect offered(tab) == ["Tomorrow at 10:45 am"]
  tab.click("Reading")
  expect tab.is_visible("Nobody reads Korean")
}

test "a newcomer has nothing that wasn't entered, and above all no approval" {
  tab = open_tab("/#helpers")
  tab.click("Add a helper")
  tab.type("Name", " Ana ")
  pick_language(tab, "Add a language", "Greek")
  tab.type("Reading Greek", "Reading: fluent")
  tab.click("Save")
  expect stored_desk(tab).directory.helpers.values().last() == Helper {
    name: "Ana",
    role: :volunteer,
    is_approved: false,
    abilities: [reads(language_id(tab, "Greek"))],
    topics: [],
    shifts: [],
  }
}

// No row that's changed or removed is the first of its list.
test "each control changes its own part of a record, and can take away as well as add" {
  tab = open_editor("Joy Santos")
  tab.type("Role", "Volunteer")
  tab.click("Approved for confidential requests")
  tab.click("Remove Ilocano")
  tab.type("Speaking English", "Speaking: basic")
  tab.type("Reading English", "Doesn’t read")
  tab.click("Government forms")
  tab.click("Housing")
  tab.click("Remove Wednesday, 12 pm")
  tab.type("Friday from", "10 am")
  tab.type("Sunday to", "4 pm")
  tab.click("Add time away")
  tab.type("Last day away", "2027-03-04")
  tab.type("First day away", "2027-03-02")
  tab.click("Add time away")
  tab.click(css(".range + .range [aria-label='Remove time away']"))
  tab.click("Save")

  (tagalog, english) = (language_id(tab, "Tagalog"), language_id(tab, "English"))
  expect stored_desk(tab).directory.helpers.values().filter(it => it.name == "Joy Santos") == [
    Helper {
      name: "Joy Santos",
      role: :volunteer,
      is_approved: true,
      abilities: [speaks(tagalog), reads(tagalog), speaks(english, :basic)],
      topics: [:library, :jobs, :housing],
      shifts: [
        Shift { weekday: :monday, from: 36, to: 68 },
        Shift { weekday: :friday, from: 40, to: 68 },
        Shift { weekday: :sunday, from: 48, to: 64 },
      ],
      absences: [Absence { first: monday + 1, last: monday + 3 }],
    },
  ]
}

// Lucía's visit runs from 10 to 11.
test "a visit that an edit breaks in its last minutes still joins the unmet requests" {
  tab = with_anas_visit_lost(form_open_for: 118m)
  expect stored_desk(tab).unmet.size == 10
}

test "a half-filled form says what it lacks, one thing at a time" {
  tab = open_tab("/#helpers")
  tab.click("Add a helper")
  expect problem(tab) == ["Give the helper a name."]
  tab.type("Name", "Ana")
  expect problem(tab) == ["Add at least one language."]
  pick_language(tab, "Add a language", "Greek")
  pick_language(tab, "Add a language", "Greek")
  expect problem(tab) == ["Choose a level for Greek, or remove it."]
  tab.type("Reading Greek", "Reading: good")
  tab.click("Add hours on Friday")
  tab.type("Friday to", "8 am")
  expect problem(tab) == ["A shift on Friday has to end after it starts."]
  tab.click("Remove Friday, 9 am")
  tab.click("Add time away")
  tab.type("Last day away", "2027-02-27")
  expect problem(tab) == ["Time away needs a first and a last day, in that order."]
  tab.click("Remove time away")
  expect problem(tab).is_empty() and tab.count(css("tbody tr")) == 15
}

test "closing a changed form asks first, and saves nothing" {
  tab = open_editor("Joy Santos")
  tab.type("Name", "Somebody Else")
  tab.press("escape")
  tab.click("Keep editing")
  expect tab.value("Name") == "Somebody Else"
  tab.click("Cancel")
  tab.click("Discard")
  expect tab.count(css(".editor")) == 0 and tab.is_visible("Joy Santos")
}

test "withdrawing an approval cancels the confidential visit, once that's agreed to" {
  tab = open_editor("Daniel Roy")
  tab.click("Approved for confidential requests")
  tab.click("Save")
  expect tab.has_text(css("dialog.confirm"), "This would cancel 1 booked visit")
  expect tab.has_text(css("dialog.confirm"), "Tomorrow at 4 pm (Somali).")
  tab.click("Go back")
  expect tab.stored(:local, "desk") is none

  tab.click("Save")
  tab.click("Change it anyway")
  tab.click("Schedule")
  expect column(tab, 4).filter(it => it.contains("Daniel")) == ["Chantal Gagnon and Daniel Roy"]
}

test "a helper who's away is passed over, and the schedule says so" {
  tab = open_editor("Selam Tesfay")
  tab.click("Add time away")
  tab.type("Last day away", "2027-03-03")
  tab.click("Save")
  tab.click("Find help")
  expect offered(tab) == ["Sat, Mar 6 at 11 am"]
  tab.click("Schedule")
  expect tab.texts(css(".away")) == ["Away: Selam Tesfay"]
}

test "removing a helper takes them out of the search" {
  tab = open_editor("Selam Tesfay")
  tab.click("Remove helper")
  tab.click("Remove")
  tab.click("Find help")
  expect tab.is_visible("Nobody speaks Tigrinya")
}

test "a form left open can't restore an approval that another tab withdrew" {
  stale = open_editor("Selam Tesfay")
  other = open_editor("Selam Tesfay")
  other.click("Approved for confidential requests")
  other.click("Save")

  stale.click("Add hours on Friday")
  expect problem(stale) == ["This record was changed in another tab. Close it and open it again."]
}

// An empty directory has fewer ids, so Cebuano's would go to a language that's added later.
test "a form left open can't give a helper a language that's no longer listed" {
  stale = open_tab("/#helpers")
  stale.click("Add a helper")
  stale.type("Name", "Ana")
  pick_language(stale, "Add a language", "Cebuano")
  stale.click("Save language")
  stale.type("Speaking Cebuano", "Speaking: fluent")

  other = open_tab("/")
  other.click("Start your own directory")
  other.click("Erase and continue")
  expect problem(stale)
    == ["One of these languages was changed in another tab. Remove it, and add it again."]
}

test "Back doesn't lose a half-filled form" {
  tab = open_tab("/")
  tab.click("Helpers")
  tab.click("Add a helper")
  tab.type("Name", "Ana")
  tab.back()
  expect tab.value("Name") == "Ana"
}
