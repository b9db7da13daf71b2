// The changes that the screens make to the saved desk, and the erasing of old visits.
import ../rules/bookings { Booking }
import ../rules/changes { Change }
import ../rules/desk { Desk, RequestId, Unmet }
import ../rules/originals { UnmetAsSeen, VisitAsSeen }
import ../rules/refusal { Refusal }
import ../rules/requests { Request }
import ../rules/ticks { Now, Tick, tick_at }
import ./checks
import ./clock
import ./store

pub const days_remembered = 28

// Every change goes through here. One that needs the time is given the one that was checked.
fn change_desk<R: Owned, E>(make_change: pure fn(edit Desk, Now) -> R fails E) -> R {
  checks.before_changing()
  store.save_change(make_change)
}

// The three ways to book return false if another tab has just taken the time, or changed a helper.
// Whatever replaces an original fails with a Lapse if that has lapsed.
pub fn book(booking: Booking) -> Bool { change_desk((newest, _) => newest.book(booking)) }

pub fn book_again(seen: UnmetAsSeen, booking: Booking) -> Bool {
  change_desk((newest, _) => newest.book_again(seen, booking))
}

pub fn move(visit: VisitAsSeen, booking: Booking) -> Bool {
  change_desk((newest, now) => newest.move(visit, booking, now.tick()))
}

pub fn record_unmet(request: Request) {
  if not change_desk((newest, _) => newest.record_unmet(Unmet { request })) {
    fail Refusal.language_gone
  }
}

pub fn record_again(seen: UnmetAsSeen, request: Request) {
  if not change_desk((newest, _) => newest.record_again(seen, request)) {
    fail Refusal.language_gone
  }
}

// Undoes a removal. `earlier` is the desk as it was before that.
pub fn put_back(id: RequestId, unmet: Unmet, earlier: Desk) {
  change_desk((newest, now) => {
    if not newest.put_back(id, unmet) {
      has_language = newest.directory.lists(unmet.request.language, unmet.request.mode)
      fail if has_language { Refusal.records_replaced } else { Refusal.language_gone }
    }

    newest.recall_times(unmet.request, earlier, cutoff(now))
  })
}

pub fn dismiss(seen: UnmetAsSeen) {
  if not change_desk((newest, _) => newest.dismiss(seen)) { fail Refusal.already_gone }
}

pub fn cancel(id: RequestId, seen: Booking) {
  if not change_desk((newest, _) => newest.cancel(id, seen)) { fail Refusal.already_gone }
}

// Returns how many bookings the change sent to the unmet requests.
pub fn revise(change: Change) -> Int {
  change_desk((newest, now) => {
    revised = changes.applied(newest, change)
    released = newest.broken_by(revised, now.tick()).size
    newest.revise(revised, now.tick())
    released
  })
}

fn cutoff(now: Now) -> Tick { tick_at(now.day - days_remembered, 0) }

task forget_old_visits {
  restart on clock.today, clock.is_in_doubt

  var tidied = copy store.desk
  tidied.forget_visits_before(cutoff(clock.now))
  if tidied != store.desk {
    // If the date is in doubt, or the records can't be read, the page already says so.
    change_desk((newest, now) => newest.forget_visits_before(cutoff(now))) catch _ {}
  }
}
