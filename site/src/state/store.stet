// The desk, which is saved in this browser and shared by its tabs.
import json { Json }
import storage
import ../rules/bookings { Booking }
import ../rules/changes { Change }
import ../rules/desk { Desk, RequestId, Unmet }
import ../rules/ticks { tick_at }
import ../sample/branch
import ./clock

pub const days_remembered = 28

pub data Saved { desk: Desk, is_sample: Bool }
pub Saved is Json

live slot = storage.slot("desk", Saved { desk: branch.sample_desk(clock.today), is_sample: true })

pub live saved = @slot.value
pub live desk = @saved.desk
pub live directory = @desk.directory
pub live is_sample = @saved.is_sample
pub live is_unreadable = @slot.is_unreadable

pub fn replace_all(next: Saved) { @slot.set(next) }

// Returns false if another tab has just taken the time, or changed a helper. `replaces` is the
// unmet request that this one answers, if any.
pub fn book(booking: Booking, replaces: RequestId?) -> Bool {
  @slot.change(newest => {
    is_booked = newest.desk.book(booking)
    if is_booked and replaces is some(id) { newest.desk.dismiss(id) }
    is_booked
  })
}

pub fn record_unmet(unmet: Unmet, replaces: RequestId? = none) {
  @slot.change(newest => {
    if replaces is some(id) { newest.desk.dismiss(id) }
    newest.desk.record_unmet(unmet)
  })
}

pub fn dismiss(id: RequestId) { @slot.change(newest => newest.desk.dismiss(id)) }

pub fn cancel(id: RequestId) { @slot.change(newest => newest.desk.cancel(id)) }

// Returns how many bookings the change sent to the unmet requests.
pub fn revise(change: Change) -> Int {
  now = clock.now.tick()
  @slot.change(newest => {
    revised = changes.applied(newest.desk, change)
    released = newest.desk.broken_by(revised, now).size
    newest.desk.revise(revised, now)
    released
  })
}

task forget_old_visits {
  restart on clock.today

  cutoff = tick_at(clock.today - days_remembered, 0)
  if @desk.bookings.any((_, booking) => booking.end() <= cutoff) {
    @slot.change(newest => newest.desk.forget_visits_before(cutoff))
  }
}
