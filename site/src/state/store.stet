// The desk, which is saved in this browser and shared by its tabs.
import json { Json }
import page
import storage
import ../rules/bookings { Booking }
import ../rules/changes { Change, Refusal }
import ../rules/desk { Desk, RequestId, Unmet }
import ../rules/originals { Seen, Visit }
import ../rules/requests { Request }
import ../rules/ticks { Now, Tick, tick_at }
import ../sample/branch
import ./clock

pub const days_remembered = 28
const slot_key = "desk"
const edition_key = "desk-edition"

pub data Saved { desk: Desk, is_sample: Bool }
pub Saved is Json

live slot = storage.slot(slot_key, Saved { desk: branch.sample_desk(clock.today), is_sample: true })

pub live saved = @slot.value
pub live desk = @saved.desk
pub live directory = @desk.directory
pub live is_sample = @saved.is_sample
pub live is_unreadable = @slot.is_unreadable

// The browser refused the last save, so some changes are only in this tab's memory.
pub live has_unsaved_changes = @slot.has_failed

// A slot with an unsaved change stops following other tabs, so that's watched for here. This is the
// saved text that those changes started from.
var last_followed: Text? = none
live other_tabs = storage.watch(slot_key, on.outside_change: _ = is_up_to_date_now())

// Another tab has saved since then. Only a reload mends that.
pub var is_out_of_date = false

// It looks again, since this tab may not have heard of another's save yet.
pub fn is_up_to_date_now() -> Bool {
  if @has_unsaved_changes and saved_text() is some(text) and text != @last_followed {
    @is_out_of_date = true
  }

  not @is_out_of_date
}

// The saved text as it is, even if it can't be read.
pub fn saved_text() -> Text? { Storage.get(:local, slot_key) }

// This changes whenever any tab replaces the records as a whole.
pub fn edition() -> Text? { Storage.get(:local, edition_key) }

pub fn replace_all(next: Saved) {
  _ = Storage.set(:local, edition_key, page.uuid())
  @slot.set(next)

  // A slot doesn't save what it's already showing, as it is if the sample was only standing in.
  if not is_readable_now() { _ = Storage.set(:local, slot_key, json.encode(next)) }

  // A slot keeps a copy of any text that it couldn't read in full, confidential notes and all.
  for copy_key in ["{slot_key}.unread", "{slot_key}.replaced"] {
    _ = Storage.set(:local, copy_key, none)
  }

  @last_followed = saved_text()
}

// It looks again, since this tab may not have heard of another's save yet.
pub fn is_readable_now() -> Bool {
  @slot.read_again()
  not @slot.is_unreadable
}

// Every change goes through here. The sample stands in for records that can't be read, so a change
// would save it over them. A change that needs the time is given the one that was checked.
fn change_desk<R: Owned, E>(make_change: pure fn(edit Desk, Now) -> R fails E) -> R {
  if not is_up_to_date_now() { fail Refusal.out_of_date }
  if not clock.check_date() { fail Refusal.date_in_doubt }
  if not is_readable_now() { fail Refusal.unreadable }
  save_change(make_change)
}

// This is apart from the checks above so that app.stet can claim that they come first.
fn save_change<R: Owned, E>(make_change: pure fn(edit Desk, Now) -> R fails E) -> R {
  if not @has_unsaved_changes { @last_followed = saved_text() }
  now = clock.now
  @slot.change(newest => make_change(edit newest.desk, now))
}

// The three ways to book return false if another tab has just taken the time, or changed a helper.
// Whatever replaces an original fails with a Lapse if that has lapsed.
pub fn book(booking: Booking) -> Bool { change_desk((newest, _) => newest.book(booking)) }

pub fn book_again(seen: Seen, booking: Booking) -> Bool {
  change_desk((newest, _) => newest.book_again(seen, booking))
}

pub fn move(visit: Visit, booking: Booking) -> Bool {
  change_desk((newest, now) => newest.move(visit, booking, now.tick()))
}

pub fn record_unmet(request: Request) {
  if not change_desk((newest, _) => newest.record_unmet(Unmet { request })) {
    fail Refusal.language_gone
  }
}

pub fn record_again(seen: Seen, request: Request) {
  if not change_desk((newest, _) => newest.record_again(seen, request)) {
    fail Refusal.language_gone
  }
}

// Undoes a removal. `earlier` is the desk as it was before that.
pub fn put_back(id: RequestId, unmet: Unmet, earlier: Desk) {
  change_desk((newest, now) => {
    if not newest.put_back(id, unmet) {
      has_language = newest.directory.lists(unmet.request.language, unmet.request.mode)
      fail if has_language { Refusal.records_replaced } else { Refusal.language_gone }
    }

    newest.recall_times(unmet.request, earlier, cutoff(now))
  })
}

pub fn dismiss(seen: Seen) {
  if not change_desk((newest, _) => newest.dismiss(seen)) { fail Refusal.already_gone }
}

pub fn cancel(id: RequestId, seen: Booking) {
  if not change_desk((newest, _) => newest.cancel(id, seen)) { fail Refusal.already_gone }
}

// Returns how many bookings the change sent to the unmet requests.
pub fn revise(change: Change) -> Int {
  change_desk((newest, now) => {
    revised = changes.applied(newest, change)
    released = newest.broken_by(revised, now.tick()).size
    newest.revise(revised, now.tick())
    released
  })
}

fn cutoff(now: Now) -> Tick { tick_at(now.day - days_remembered, 0) }

task forget_old_visits {
  restart on clock.today, clock.is_in_doubt

  var tidied = copy @desk
  tidied.forget_visits_before(cutoff(clock.now))
  if tidied != @desk {
    // If the date is in doubt, or the records can't be read, the page already says so.
    change_desk((newest, now) => newest.forget_visits_before(cutoff(now))) catch _ {}
  }
}
