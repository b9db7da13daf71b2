// The desk, which is saved in this browser and shared by its tabs.
import json { Json }
import storage
import ../rules/bookings { Booking }
import ../rules/changes { Change }
import ../rules/desk { Desk, RequestId, Unmet }
import ../rules/ticks { tick_at }
import ../sample/branch
import ./clock

pub const days_remembered = 28

pub data Saved { desk: Desk, is_sample: Bool }
pub Saved is Json

live slot = storage.slot("desk", Saved { desk: branch.sample_desk(clock.today), is_sample: true })

pub live desk = @slot.value.desk
pub live directory = @desk.directory
pub live is_sample = @slot.value.is_sample

// Returns false if another tab has just taken the time, or changed a helper. `replaces` is the
// unmet request that this one answers, if any.
pub fn book(booking: Booking, replaces: RequestId?) -> Bool {
  @slot.change(saved => {
    is_booked = saved.desk.book(booking)
    if is_booked and replaces is some(id) { saved.desk.dismiss(id) }
    is_booked
  })
}

pub fn record_unmet(unmet: Unmet, replaces: RequestId? = none) {
  @slot.change(saved => {
    if replaces is some(id) { saved.desk.dismiss(id) }
    saved.desk.record_unmet(unmet)
  })
}

pub fn dismiss(id: RequestId) { @slot.change(saved => saved.desk.dismiss(id)) }

pub fn cancel(id: RequestId) { @slot.change(saved => saved.desk.cancel(id)) }

// Returns how many bookings the change sent to the unmet requests.
pub fn revise(change: Change) -> Int {
  now = clock.now.tick()
  @slot.change(saved => {
    revised = changes.applied(saved.desk, change)
    released = saved.desk.broken_by(revised, now).size
    saved.desk.revise(revised, now)
    released
  })
}

task forget_old_visits {
  restart on clock.today

  cutoff = tick_at(clock.today - days_remembered, 0)
  if @desk.bookings.any((_, booking) => booking.end() <= cutoff) {
    @slot.change(saved => saved.desk.forget_visits_before(cutoff))
  }
}
