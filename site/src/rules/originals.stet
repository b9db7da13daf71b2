// A visit or an unmet request that has been opened again, so that a new one can take its place.
import ./bookings { Booking }
import ./desk { Desk, RequestId }
import ./requests { Request }
import ./ticks { Tick }

// A record as the supervisor saw it. Its id alone won't do, since after a restore in another tab,
// that may be some other visitor's.
pub data VisitAsSeen { id: RequestId, booking: Booking }
pub data UnmetAsSeen { id: RequestId, request: Request }

// Move opens a visit, and Search again opens an unmet request.
pub type Original = visit(VisitAsSeen) | unmet(UnmetAsSeen)

pub fn Original.request(self) -> Request {
  claim match self {
    :visit(seen) => result == seen.booking.request
    :unmet(seen) => result == seen.request
  }

  match self {
    :visit(seen) => seen.booking.request
    :unmet(seen) => seen.request
  }
}

// Why an original can no longer be replaced. Only the last is for an unmet request.
pub table Lapse | message: Str {
  changed       | "That visit has been changed since the move began, so it can’t be moved from here."
  over          | "That visit is over, so it can’t be moved."
  cancelled     | "That visit has been cancelled, so it can’t be moved."
  off_the_list  | "This request is no longer on the list of unmet requests, so it can’t be booked or recorded."
}

pub fn Original.lapse(self, desk: Desk, now: Tick) -> Lapse? {
  claim if self is :visit(seen) {
    is_over = seen.booking.start + seen.booking.request.length <= now
    match result {
      none => desk.bookings.get(seen.id) == seen.booking and not is_over
      some(:changed) => desk.bookings.get(seen.id) is some(it) and it != seen.booking
      some(:over) => is_over
      some(:cancelled) => not desk.bookings.has(seen.id)
      some(:off_the_list) => false
    }
  }

  claim if self is :unmet(seen) {
    is_listed = desk.unmet.get(seen.id) is some(it) and it.request == seen.request
    if is_listed { result is none } else { result == :off_the_list }
  }

  match self {
    :visit(seen) => {
      if desk.bookings.get(seen.id) is some(it) and it != seen.booking { return :changed }
      if seen.booking.end() <= now { return :over }
      if desk.bookings.has(seen.id) { none } else { :cancelled }
    }
    :unmet(seen) => if desk.is_unmet(seen) { none } else { :off_the_list }
  }
}
