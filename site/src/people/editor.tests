import test_tabs { BrowserTab, css, open_tab, role }
import ../steps { ask, column, pick_language }

with test_tabs

fn open_editor(name: Str) -> BrowserTab {
  tab = open_tab("/#helpers")
  tab.click(role(:button, "Edit {name}"))
  tab
}

fn problem(tab: BrowserTab) -> List<Text> {
  tab.click("Save")
  tab.texts(css(".editor [role=alert]"))
}

test "a new helper is found for what they speak, and not for reading it" {
  tab = open_tab("/#helpers")
  tab.click("Add a helper")
  tab.type("Name", "Min-jun Park")
  pick_language(tab, "Add a language", "Korean")
  tab.type("Speaking Korean", "Speaking: fluent")
  tab.click("Housing")
  tab.click("Add hours on Tuesday")
  tab.type("Tuesday from", "10:45 am")
  tab.click("Save")

  tab.reload()
  tab.click("Find help")
  ask(tab, "Korean", "Housing")
  expect tab.texts(css(".found h2")) == ["Tomorrow at 10:45 am"]
  tab.click("Reading")
  expect tab.is_visible("Nobody reads Korean")
}

test "a half-filled form says what it lacks, one thing at a time" {
  tab = open_tab("/#helpers")
  tab.click("Add a helper")
  expect problem(tab) == ["Give the helper a name."]
  tab.type("Name", "Ana")
  expect problem(tab) == ["Add at least one language."]
  pick_language(tab, "Add a language", "Greek")
  pick_language(tab, "Add a language", "Greek")
  expect problem(tab) == ["Choose a level for Greek, or remove it."]
  tab.type("Reading Greek", "Reading: good")
  tab.click("Add hours on Friday")
  tab.type("Friday to", "8 am")
  expect problem(tab) == ["A shift on Friday has to end after it starts."]
  tab.click("Remove Friday, 9 am")
  tab.click("Add time away")
  tab.type("Last day away", "2027-02-27")
  expect problem(tab) == ["Time away needs a first and a last day, in that order."]
  tab.click("Remove time away")
  expect problem(tab).is_empty() and tab.count(css("tbody tr")) == 15
}

test "closing a changed form asks first, and saves nothing" {
  tab = open_editor("Joy Santos")
  tab.type("Name", "Somebody Else")
  tab.press("escape")
  tab.click("Keep editing")
  expect tab.value("Name") == "Somebody Else"
  tab.click("Cancel")
  tab.click("Discard")
  expect tab.count(css(".editor")) == 0 and tab.is_visible("Joy Santos")
}

test "withdrawing an approval cancels the confidential visit, once that's agreed to" {
  tab = open_editor("Daniel Roy")
  tab.click("Approved for confidential requests")
  tab.click("Save")
  expect tab.has_text(css("dialog.confirm"), "This would cancel 1 booked visit")
  expect tab.has_text(css("dialog.confirm"), "Tomorrow at 4 pm (Somali).")
  tab.click("Go back")
  expect tab.stored(:local, "desk") is none

  tab.click("Save")
  tab.click("Change it anyway")
  tab.click("Schedule")
  expect column(tab, 4).filter(it => it.contains("Daniel")) == ["Chantal Gagnon and Daniel Roy"]
}

test "a helper who's away is passed over, and the schedule says so" {
  tab = open_editor("Selam Tesfay")
  tab.click("Add time away")
  tab.type("Last day away", "2027-03-03")
  tab.click("Save")
  tab.click("Find help")
  expect tab.texts(css(".found h2")) == ["Sat, Mar 6 at 11 am"]
  tab.click("Schedule")
  expect tab.texts(css(".away")) == ["Away: Selam Tesfay"]
}

test "removing a helper takes them out of the search" {
  tab = open_editor("Selam Tesfay")
  tab.click("Remove helper")
  tab.click("Remove")
  tab.click("Find help")
  expect tab.is_visible("Nobody speaks Tigrinya")
}

test "a form left open can't restore an approval that another tab withdrew" {
  stale = open_editor("Selam Tesfay")
  other = open_editor("Selam Tesfay")
  other.click("Approved for confidential requests")
  other.click("Save")

  stale.click("Add hours on Friday")
  expect problem(stale) == ["This record was changed in another tab. Close it and open it again."]
}

// An empty directory has fewer ids, so Cebuano's would go to a language that's added later.
test "a form left open can't give a helper a language that's no longer listed" {
  stale = open_tab("/#helpers")
  stale.click("Add a helper")
  stale.type("Name", "Ana")
  pick_language(stale, "Add a language", "Cebuano")
  stale.click("Save language")
  stale.type("Speaking Cebuano", "Speaking: fluent")

  other = open_tab("/")
  other.click("Start your own directory")
  other.click("Erase and continue")
  expect problem(stale)
    == ["One of these languages was changed in another tab. Remove it, and add it again."]
}

test "Back doesn't lose a half-filled form" {
  tab = open_tab("/")
  tab.click("Helpers")
  tab.click("Add a helper")
  tab.type("Name", "Ana")
  tab.back()
  expect tab.value("Name") == "Ana"
}
