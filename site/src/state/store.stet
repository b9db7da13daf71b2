// The desk, which is saved in this browser and shared by its tabs.
import json { Json }
import page
import storage
import ../rules/desk { Desk }
import ../rules/ticks { Now }
import ../sample/branch
import ./clock

const slot_key = "desk"
const edition_key = "desk-edition"

pub data Saved { desk: Desk, is_sample: Bool }
pub Saved is Json

live slot = storage.slot(slot_key, Saved { desk: branch.sample_desk(clock.today), is_sample: true })

pub live saved = @slot.value
pub live desk = @saved.desk
pub live directory = @desk.directory
pub live is_sample = @saved.is_sample
pub live is_unreadable = @slot.is_unreadable

// The browser refused the last save, so some changes are only in this tab's memory.
pub live has_unsaved_changes = @slot.has_failed

// A slot with an unsaved change stops following other tabs. This is the saved text that those
// changes started from.
var last_followed: Text? = none

// Another tab has saved since then. Only a reload mends that.
pub var is_out_of_date = false

// Nothing reads this. Declaring it starts the watch, by which the page says that it's out of date
// as soon as another tab saves, and not just at its own next change.
live watch_for_other_saves = storage.watch(slot_key, on.outside_change: _ = check_up_to_date())

// Looks at the storage for a save that this tab has missed, and marks the tab out of date if there
// is one. Returns false if the tab is out of date.
pub fn check_up_to_date() -> Bool {
  if @has_unsaved_changes and saved_text() is some(text) and text != @last_followed {
    @is_out_of_date = true
  }

  not @is_out_of_date
}

// Reads the saved records again, since this tab may not have heard of another's save yet. Returns
// false if they can't be read.
pub fn check_readable() -> Bool {
  @slot.read_again()
  not @slot.is_unreadable
}

// The saved text as it is, even if it can't be read.
pub fn saved_text() -> Text? { Storage.get(:local, slot_key) }

// This changes whenever any tab replaces the records as a whole.
pub fn edition() -> Text? { Storage.get(:local, edition_key) }

pub fn replace_all(next: Saved) {
  _ = Storage.set(:local, edition_key, page.uuid())
  @slot.set(next)

  // A slot doesn't save what it's already showing, as it is if the sample was only standing in.
  if not check_readable() { _ = Storage.set(:local, slot_key, json.encode(next)) }

  // A slot keeps a copy of any text that it couldn't read in full, confidential notes and all.
  for copy_key in ["{slot_key}.unread", "{slot_key}.replaced"] {
    _ = Storage.set(:local, copy_key, none)
  }

  @last_followed = saved_text()
}

// Only desk_changes.stet calls this, after the checks that app.stet claims come first.
pub fn save_change<R: Owned, E>(make_change: pure fn(edit Desk, Now) -> R fails E) -> R {
  if not @has_unsaved_changes { @last_followed = saved_text() }
  now = clock.now
  @slot.change(newest => make_change(edit newest.desk, now))
}
