// What an edit to the directory does to the visits.
part of desk

// The visits that `revise` would send to the unmet requests.
pub fn Desk.broken_by(self, revised: Directory, now: Tick) -> List<Booking> {
  claim result == @bookings.values().filter(booking => falls_through(booking, revised, now))

  @bookings.values().filter(booking => booking.is_broken_by(revised, now))
}

// Replaces the directory. A booking that it no longer allows joins the unmet requests, so that
// someone tells the visitor, unless the visit is already over.
pub fn Desk.revise(edit self, revised: Directory, now: Tick) {
  claim identical(@directory, revised)
  claim every id: RequestId {
    @bookings.get(id)
      == if (old @bookings).get(id) is some(it) and brief.is_allowed(revised, it) {
        some(it)
      } else {
        none
      }
  }

  claim every id: RequestId {
    @unmet.get(id)
      == if (old @bookings).get(id) is some(it) and falls_through(it, revised, now) {
        some(Unmet { request: it.request, lost_start: it.start })
      } else {
        (old @unmet).get(id)
      }
  }

  // A visit that took place goes on taking up its helpers' time, for any request, now or later.
  claim every wanted: Booking {
    not brief.all_are_free(self, wanted) or every _, visit in old @bookings {
      visit.start + visit.request.length > now or not visit.clashes_with(wanted)
    }
  }

  // Only the time of a visit that's over can be remembered, so none is lost to the next visitor.
  claim every it in old @busy_times { @busy_times.has(it) }
  claim every it in @busy_times { (old @busy_times).has(it) or it.end <= now }

  for id, booking in @bookings {
    invariant every other: RequestId {
      @unmet.get(other)
        == if @bookings.get(other) is some(it)
            and not _rest.has(other)
            and falls_through(it, revised, now) {
              some(lost(it))
            } else {
              (old @unmet).get(other)
            }
    }

    if booking.is_broken_by(revised, now) { @unmet[id] = lost(booking) }
  }

  erased = @bookings.values().filter(it => it.end() <= now and not it.is_sound(revised))
  @busy_times += erased.map(it => it.busy_time())
  @bookings.retain((_, booking) => booking.is_sound(revised))
  @directory = revised
}

fn lost(booking: Booking) -> Unmet {
  Unmet { request: booking.request, lost_start: booking.start }
}

// The rest of this file says what the code above has to mean. It's used only in claims.

spec fn falls_through(booking: Booking, revised: Directory, now: Tick) -> Bool {
  booking.start + booking.request.length > now and not brief.is_allowed(revised, booking)
}
