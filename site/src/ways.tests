// Every way to change the saved records. The tests of what stops a change, and of a failed save,
// try each of them, so a new way has only to be added here.
import json
import test_tabs { BrowserTab, css, role }
import ./state/store { Saved }
import ./steps { click_each, restore_file, three_helpers }

pub table Way       | replaces_all: Bool {
  book              | false
  book_again        | false
  move              | false
  cancel            | false
  record_unmet      | false
  record_again      | false
  remove_unmet      | false
  undo              | false
  edit_helper       | false
  remove_language   | false
  remove_substitute | false
  start_empty       | true
  load_sample       | true
  restore           | true
}

// The rest of a visit's label depends on the day.
fn button_for(visit: Str) -> Text { css("button[aria-label^='{visit}']") }

// Each works on the sample, from any screen. It's the last click that makes the change.
fn Way.clicks(self) -> List<Text> {
  menu = "Records and backups"
  match self {
    :book => ["Find help", "A relay through Arabic", "Book this time"]
    :book_again => ["Recruit", "Search again: Tamil, Fri, Feb 12", "Speaking", "Book this time"]
    :move => ["Schedule", button_for("Move Cantonese"), "Basic", "Move to this time"]
    :cancel => ["Schedule", button_for("Cancel Arabic"), "Cancel the visit"]
    :record_unmet => ["Find help", "A letter in Tamil", "Record as unmet"]
    :record_again => ["Recruit", "Search again: Rohingya, Fri, Feb 26", "Record as unmet"]
    :remove_unmet => ["Recruit", "Remove Rohingya, Fri, Feb 26"]
    :undo => [role(:button, "Undo")]
    :edit_helper => ["Helpers", "Edit Joy Santos", "Housing", "Save"]
    :remove_language => ["Languages", "Edit Greek", "Remove language"]
    :remove_substitute => ["Languages", "Remove Hindi for Urdu, speaking"]
    :start_empty => [menu, "Start an empty directory", "Erase and continue"]
    :load_sample => [menu, "Load the sample branch", "Erase and continue"]
    :restore => [menu, "Erase and continue"]
  }
}

// This has to come before some ways: Undo needs something to undo, and loading the sample changes
// nothing until that has been changed.
pub fn remove_a_request(tab: BrowserTab) {
  click_each(tab, ["Recruit", "Remove Tamil, Sat, Feb 20"])
}

// Does all but the last click.
pub fn Way.begin(self, tab: BrowserTab) {
  clicks = @clicks()
  for target in clicks[..clicks.size - 1] { tab.click(target) }
  if self == :restore {
    restore_file(tab, json.encode(Saved { desk: three_helpers(), is_sample: false }))
  }
}

pub fn Way.finish(self, tab: BrowserTab) {
  tab.click(@clicks().last() else panic("a way has no clicks"))
}
