// Booking, moving and cancelling visits.
part of desk

// Returns false if the booking can't be made, as when another tab has just taken the time.
pub fn Desk.book(edit self, booking: Booking) -> Bool {
  claim result == brief.is_possible(old self, booking)
  claim result or identical(self, old self)
  claim identical(@directory, old @directory) and @busy_times == old @busy_times
  claim identical(@unmet, old @unmet)
  claim if result { @has_one_new_visit(old self, booking) }

  if not @can_book(booking) { return false }
  @last_id += 1
  @bookings[RequestId(@last_id)] = booking
  true
}

// Books a visit in place of an unmet request. Fails with a Lapse if that has left the list, and
// returns false if the booking can't be made.
pub fn Desk.book_again(edit self, seen: UnmetAsSeen, booking: Booking) -> Bool {
  claim succeeds == (old self).is_meant(seen.id, seen)
  claim if succeeds { result == brief.is_possible(old self, booking) }
  claim (succeeds and result) or identical(self, old self)
  claim identical(@directory, old @directory) and @busy_times == old @busy_times
  claim if succeeds and result { @has_one_new_visit(old self, booking) }
  claim if succeeds and result {
    every id: RequestId {
      @unmet.get(id) == if id == seen.id { none } else { (old @unmet).get(id) }
    }
  }

  // Searching again only turns an unmet request into a visit, and so can do that only once.
  claim if succeeds and result { (old @unmet).has(seen.id) and not @unmet.has(seen.id) }

  if not @is_unmet(seen) { fail Lapse.off_the_list }
  @book(booking) and @dismiss(seen)
}

// Fails with a Lapse if the visit can't be moved, and returns false if the new booking can't be
// made. The visit keeps its id, so that another tab that's moving it can tell that it has changed.
pub fn Desk.move(edit self, visit: VisitAsSeen, booking: Booking, now: Tick) -> Bool {
  claim succeeds
    == ((old @bookings).get(visit.id) == visit.booking
      and visit.booking.start + visit.booking.request.length > now)
  claim if succeeds {
    result == brief.is_possible((old self).without(visit), booking)
  }

  claim (succeeds and result) or identical(self, old self)
  claim identical(self, Desk { ..old self, bookings: @bookings })
  claim if succeeds and result {
    every id: RequestId {
      @bookings.get(id) == if id == visit.id { some(booking) } else { (old @bookings).get(id) }
    }
  }

  // However it ends, as many visitors have a visit as before, and nobody else's is touched.
  claim @bookings.size == (old @bookings).size
  claim every id, was in old @bookings {
    @bookings.get(id) == was
      or (id == visit.id and was == visit.booking and @bookings.get(id) == booking)
  }

  if Original.visit(visit).lapse(self, now) is some(lapse) { fail lapse }
  if not @without(visit).can_book(booking) { return false }
  @bookings[visit.id] = booking
  true
}

// The desk that a move searches, on which the visit's own time is free.
pub fn Desk.without(self, visit: VisitAsSeen) -> Desk {
  claim identical(result, Desk { ..self, bookings: result.bookings })
  claim every id: RequestId {
    result.bookings.get(id)
      == if id == visit.id and @bookings.get(id) == visit.booking {
        none
      } else {
        @bookings.get(id)
      }
  }

  var rest = self
  _ = rest.cancel(visit.id, visit.booking)
  rest
}

// Returns false if the booking with this id is no longer the one that the supervisor saw.
pub fn Desk.cancel(edit self, id: RequestId, seen: Booking) -> Bool {
  claim result == ((old @bookings).get(id) == seen)
  claim identical(self, Desk { ..old self, bookings: @bookings })
  claim every other: RequestId {
    @bookings.get(other)
      == if other == id and (old @bookings).get(id) == seen {
        none
      } else {
        (old @bookings).get(other)
      }
  }

  if @bookings.get(id) != seen { return false }
  @bookings.retain((other, _) => other != id)
  true
}

// The rest of this file says what the code above has to mean. It's used only in claims.

// The booking is there under a new id, and the other visits are as they were.
spec fn Desk.has_one_new_visit(self, was: Desk, booking: Booking) -> Bool {
  @last_id > was.last_id and every id: RequestId {
    @bookings.get(id) == if Int(id) == @last_id { some(booking) } else { was.bookings.get(id) }
  }
}
