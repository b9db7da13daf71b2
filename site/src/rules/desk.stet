// All that the branch has on record: the directory, the bookings and the requests that went unmet.
import json { Json }
import ./bookings { Booking, BusyTime }
import ./brief
import ./directory { Directory, Team }
import ./helpers { HelperId }
import ./originals { Lapse, Original, Seen, Visit }
import ./recruiting { Skill, counts_for }
import ./requests { Request }
import ./ticks { Tick }

pub type RequestId = distinct Int

// If the request had a booking that fell through, `lost_start` says when that was for.
pub data Unmet { request: Request, lost_start: Tick? = none }

fn lost(booking: Booking) -> Unmet {
  Unmet { request: booking.request, lost_start: booking.start }
}

// Only this file can change a Desk, and every function here has to keep these claims.
pub type Desk {
  pub readonly directory: Directory,
  pub readonly bookings: Map<RequestId, Booking>,
  pub readonly unmet: Map<RequestId, Unmet>,
  last_id: Int,
  // Who was busy in the visits that were erased. Without these, it would seem that they had been
  // free for an unmet request.
  pub readonly busy_times: List<BusyTime> = [],
}
  claim every _, booking in @bookings { booking.is_sound(@directory) }
  // allow(slow-guard): Old visits are erased, so a branch has only a few weeks of bookings.
  claim every i, a in @bookings {
    every j, b in @bookings { i == j or not a.clashes_with(b) }
  }
  // No id is used twice, so a new request never takes the place of another.
  claim every id, _ in @bookings { Int(id) <= @last_id and not @unmet.has(id) }
  claim every id, _ in @unmet { Int(id) <= @last_id }
  claim every method { @last_id >= old @last_id }
  // A new request goes unmet only in a language that's listed, and that can be used in that way.
  claim every method {
    every id, it in @unmet {
      (old @unmet).has(id)
        or (old @bookings).has(id)
        or brief.is_listed_for(@directory, it.request.language, it.request.mode)
    }
  }

// Reading a Desk tests its claims, so a saved one that breaks a rule is refused.
pub Desk is Json

pub fn Desk.new(take directory: Directory) -> Desk {
  Desk { directory, bookings: Map(), unmet: Map(), last_id: 0 }
}

pub fn Desk.is_free(self, id: HelperId, tick: Tick) -> Bool {
  @directory.helpers.get(id) is some(person)
    and person.is_on_duty(tick)
    and not @bookings.any((_, it) => it.start <= tick < it.end() and it.team.includes(id))
    and not @busy_times.any(it => it.start <= tick < it.end and it.team.includes(id))
}

pub fn Desk.has_room_for(self, booking: Booking) -> Bool {
  claim result == brief.all_are_free(self, booking)

  booking.fits_hours(@directory)
    and not @bookings.any((_, other) => other.clashes_with(booking))
    and not @busy_times.any(it => it.blocks(booking))
}

// Whether this helper is free for long enough at some time that suits the visitor.
pub fn Desk.has_time_for(self, request: Request, id: HelperId) -> Bool {
  claim result == any start: Tick {
    brief.all_are_free(self, Booking { request, team: :alone(id), start })
  }

  var booking = Booking { request, team: :alone(id), start: request.opens() }
  for start in request.opens()..request.closes() {
    booking.start = start
    if @has_room_for(booking) { return true }
  }

  false
}

pub fn Desk.can_book(self, booking: Booking) -> Bool {
  claim result == brief.is_possible(self, booking)

  @directory.chain(booking.request, booking.team) is not none and @has_room_for(booking)
}

// Returns false if the booking can't be made, as when another tab has just taken the time.
pub fn Desk.book(edit self, booking: Booking) -> Bool {
  claim result == brief.is_possible(old self, booking)
  claim result or identical(self, old self)
  claim identical(@directory, old @directory) and @busy_times == old @busy_times
  claim identical(@unmet, old @unmet)
  claim if result { @has_one_new_visit(old self, booking) }

  if not @can_book(booking) { return false }
  @last_id += 1
  @bookings[RequestId(@last_id)] = booking
  true
}

// Books a visit in place of an unmet request. Fails with a Lapse if that has left the list, and
// returns false if the booking can't be made.
pub fn Desk.book_again(edit self, seen: Seen, booking: Booking) -> Bool {
  claim succeeds == (old self).is_meant(seen.id, seen)
  claim if succeeds { result == brief.is_possible(old self, booking) }
  claim (succeeds and result) or identical(self, old self)
  claim identical(@directory, old @directory) and @busy_times == old @busy_times
  claim if succeeds and result { @has_one_new_visit(old self, booking) }
  claim if succeeds and result {
    every id: RequestId {
      @unmet.get(id) == if id == seen.id { none } else { (old @unmet).get(id) }
    }
  }

  // Searching again only turns an unmet request into a visit, and so can do that only once.
  claim if succeeds and result { (old @unmet).has(seen.id) and not @unmet.has(seen.id) }

  if not @is_unmet(seen) { fail Lapse.off_the_list }
  @book(booking) and @dismiss(seen)
}

// Returns false if the booking with this id is no longer the one that the supervisor saw.
pub fn Desk.cancel(edit self, id: RequestId, seen: Booking) -> Bool {
  claim result == ((old @bookings).get(id) == seen)
  claim identical(self, Desk { ..old self, bookings: @bookings })
  claim every other: RequestId {
    @bookings.get(other)
      == if other == id and (old @bookings).get(id) == seen {
        none
      } else {
        (old @bookings).get(other)
      }
  }

  if @bookings.get(id) != seen { return false }
  @bookings.retain((other, _) => other != id)
  true
}

// The desk that a move searches, on which the visit's own time is free.
pub fn Desk.without(self, visit: Visit) -> Desk {
  claim identical(result, Desk { ..self, bookings: result.bookings })
  claim every id: RequestId {
    result.bookings.get(id)
      == if id == visit.id and @bookings.get(id) == visit.booking {
        none
      } else {
        @bookings.get(id)
      }
  }

  var rest = self
  _ = rest.cancel(visit.id, visit.booking)
  rest
}

// Fails with a Lapse if the visit can't be moved, and returns false if the new booking can't be
// made. The visit keeps its id, so that another tab that's moving it can tell that it has changed.
pub fn Desk.move(edit self, visit: Visit, booking: Booking, now: Tick) -> Bool {
  claim succeeds
    == ((old @bookings).get(visit.id) == visit.booking
      and visit.booking.start + visit.booking.request.length > now)
  claim if succeeds {
    result == brief.is_possible((old self).without(visit), booking)
  }

  claim (succeeds and result) or identical(self, old self)
  claim identical(self, Desk { ..old self, bookings: @bookings })
  claim if succeeds and result {
    every id: RequestId {
      @bookings.get(id) == if id == visit.id { some(booking) } else { (old @bookings).get(id) }
    }
  }

  // However it ends, as many visitors have a visit as before, and nobody else's is touched.
  claim @bookings.size == (old @bookings).size
  claim every id, was in old @bookings {
    @bookings.get(id) == was
      or (id == visit.id and was == visit.booking and @bookings.get(id) == booking)
  }

  if Original.visit(visit).lapse(self, now) is some(lapse) { fail lapse }
  if not @without(visit).can_book(booking) { return false }
  @bookings[visit.id] = booking
  true
}

// Returns false if the request's language has been removed, or can no longer be used in that way.
pub fn Desk.record_unmet(edit self, unmet: Unmet) -> Bool {
  claim result == brief.is_listed_for(old @directory, unmet.request.language, unmet.request.mode)
  claim result or identical(self, old self)
  claim identical(self, Desk { ..old self, unmet: @unmet, last_id: @last_id })
  claim if result {
    @last_id > old @last_id and @unmet.get(RequestId(@last_id)) == unmet
  }

  claim if result {
    every id: RequestId {
      Int(id) == @last_id or @unmet.get(id) == (old @unmet).get(id)
    }
  }

  claim @keeps_the_reminders_of(old self)

  if not @directory.lists(unmet.request.language, unmet.request.mode) { return false }
  @last_id += 1
  @unmet[RequestId(@last_id)] = unmet
  true
}

// Records a request in place of an unmet one, whose reminder it takes over. Fails with a Lapse if
// that has left the list, and returns false as `record_unmet` does.
pub fn Desk.record_again(edit self, seen: Seen, request: Request) -> Bool {
  claim succeeds == (old self).is_meant(seen.id, seen)
  claim if succeeds {
    result == brief.is_listed_for(old @directory, request.language, request.mode)
  }

  claim (succeeds and result) or identical(self, old self)
  claim identical(self, Desk { ..old self, unmet: @unmet, last_id: @last_id })
  claim if succeeds and result {
    @last_id > old @last_id
      and @unmet.get(RequestId(@last_id)) == Unmet { ..(old @unmet)[seen.id], request }
  }

  claim if succeeds and result {
    every id: RequestId {
      Int(id) == @last_id
        or @unmet.get(id) == if id == seen.id { none } else { (old @unmet).get(id) }
    }
  }

  // Searching again only puts one record in the place of another, so no visitor counts twice.
  claim if succeeds and result { (old @unmet).has(seen.id) and not @unmet.has(seen.id) }
  claim @keeps_the_reminders_of(old self)

  if not @is_unmet(seen) { fail Lapse.off_the_list }
  @record_unmet(Unmet { request, lost_start: @unmet[seen.id].lost_start }) and @dismiss(seen)
}

pub fn Desk.is_unmet(self, seen: Seen) -> Bool { @unmet.get(seen.id)?.request == seen.request }

// Returns false if the request is no longer there.
pub fn Desk.dismiss(edit self, seen: Seen) -> Bool {
  claim result == (old self).is_meant(seen.id, seen)
  claim identical(self, Desk { ..old self, unmet: @unmet })
  claim every id: RequestId {
    @unmet.get(id) == if (old self).is_meant(id, seen) { none } else { (old @unmet).get(id) }
  }

  if not @is_unmet(seen) { return false }
  @unmet.retain((id, _) => id != seen.id)
  true
}

// Undoes a removal. The request gets its own id back, so that a search for it can still replace it.
// Returns false if its language has gone, or if these records don't have that id to spare.
pub fn Desk.put_back(edit self, id: RequestId, unmet: Unmet) -> Bool {
  spec is_spare =
    Int(id) <= old @last_id and not (old @unmet).has(id) and not (old @bookings).has(id)
  claim result
    == (is_spare
      and brief.is_listed_for(old @directory, unmet.request.language, unmet.request.mode))
  claim identical(self, Desk { ..old self, unmet: @unmet })
  claim every other: RequestId {
    @unmet.get(other) == if result and other == id { some(unmet) } else { (old @unmet).get(other) }
  }

  if Int(id) > @last_id or @unmet.has(id) or @bookings.has(id) { return false }
  if not @directory.lists(unmet.request.language, unmet.request.mode) { return false }
  @unmet[id] = unmet
  true
}

// The booking is there under a new id, and the other visits are as they were.
spec fn Desk.has_one_new_visit(self, was: Desk, booking: Booking) -> Bool {
  @last_id > was.last_id and every id: RequestId {
    @bookings.get(id) == if Int(id) == @last_id { some(booking) } else { was.bookings.get(id) }
  }
}

// A visitor whose booking fell through still has to be told.
spec fn Desk.keeps_the_reminders_of(self, was: Desk) -> Bool {
  every _, earlier in was.unmet {
    earlier.lost_start is none or any _, it in @unmet { it.lost_start == earlier.lost_start }
  }
}

// Whether the unmet request with this id is the very one that the supervisor saw.
spec fn Desk.is_meant(self, id: RequestId, seen: Seen) -> Bool {
  seen.id == id and @unmet.get(id) is some(there) and there.request == seen.request
}

// The visits that `revise` would send to the unmet requests.
pub fn Desk.broken_by(self, revised: Directory, now: Tick) -> List<Booking> {
  claim result == @bookings.values().filter(booking => falls_through(booking, revised, now))

  @bookings.values().filter(booking => booking.is_broken_by(revised, now))
}

spec fn falls_through(booking: Booking, revised: Directory, now: Tick) -> Bool {
  booking.start + booking.request.length > now and not brief.is_allowed(revised, booking)
}

// Replaces the directory. A booking that it no longer allows joins the unmet requests, so that
// someone tells the visitor, unless the visit is already over.
pub fn Desk.revise(edit self, revised: Directory, now: Tick) {
  claim identical(@directory, revised)
  claim every id: RequestId {
    @bookings.get(id)
      == if (old @bookings).get(id) is some(it) and brief.is_allowed(revised, it) {
        some(it)
      } else {
        none
      }
  }

  claim every id: RequestId {
    @unmet.get(id)
      == if (old @bookings).get(id) is some(it) and falls_through(it, revised, now) {
        some(Unmet { request: it.request, lost_start: it.start })
      } else {
        (old @unmet).get(id)
      }
  }

  // A visit that took place goes on taking up its helpers' time, for any request, now or later.
  claim every wanted: Booking {
    not brief.all_are_free(self, wanted) or every _, visit in old @bookings {
      visit.start + visit.request.length > now or not visit.clashes_with(wanted)
    }
  }

  // Only the time of a visit that's over can be remembered, so none is lost to the next visitor.
  claim every it in old @busy_times { @busy_times.has(it) }
  claim every it in @busy_times { (old @busy_times).has(it) or it.end <= now }

  for id, booking in @bookings {
    invariant every other: RequestId {
      @unmet.get(other)
        == if @bookings.get(other) is some(it)
            and not _rest.has(other)
            and falls_through(it, revised, now) {
              some(lost(it))
            } else {
              (old @unmet).get(other)
            }
    }

    if booking.is_broken_by(revised, now) { @unmet[id] = lost(booking) }
  }

  erased = @bookings.values().filter(it => it.end() <= now and not it.is_sound(revised))
  @busy_times += erased.map(it => it.busy_time())
  @bookings.retain((_, booking) => booking.is_sound(revised))
  @directory = revised
}

// A library has no reason to remember who came for help, so old visits are erased.
pub fn Desk.forget_visits_before(edit self, cutoff: Tick) {
  claim identical(self, Desk { ..old self, bookings: @bookings, busy_times: @busy_times })
  claim every id: RequestId {
    @bookings.get(id)
      == if (old @bookings).get(id) is some(it) and it.start + it.request.length > cutoff {
        some(it)
      } else {
        none
      }
  }

  // Whoever was free for an unmet request, or wasn't, is the same as before.
  claim every _, it in @unmet {
    every team: Team, start: Tick {
      wanted = Booking { request: it.request, team, start }
      brief.all_are_free(self, wanted) == brief.all_are_free(old self, wanted)
    }
  }

  // So no count in the ranking changes, on that day or any later one.
  claim every _, it in @unmet {
    every now: Tick, skill: Skill {
      counts_for(self, it.request, now, skill) == counts_for(old self, it.request, now, skill)
    }
  }

  // A time from before the cutoff is remembered only if it's on the days of an unmet request.
  claim every it in @busy_times {
    ((old @busy_times).has(it) or it.end <= cutoff)
      and (it.end > cutoff or any _, unmet in @unmet { it.is_during(unmet.request) })
  }

  erased = @bookings.values().filter(it => it.end() <= cutoff).map(it => it.busy_time())
  @busy_times = (@busy_times + erased).filter(time => {
    time.end > cutoff or @unmet.any((_, it) => time.is_during(it.request))
  })

  @bookings.retain((_, booking) => booking.end() > cutoff)

  // No time is newly taken, and none on an unmet request's days is freed.
  prove every wanted: Booking { not (old self).is_clear_for(wanted) or @is_clear_for(wanted) }

  prove every _, it in @unmet {
    every team: Team, start: Tick {
      wanted = Booking { request: it.request, team, start }
      if brief.visitor_can_come(it.request, start) and @is_clear_for(wanted) {
        (old self).is_clear_for(wanted)
      }
    }
  }

  prove every wanted: Booking {
    brief.all_are_free(self, wanted)
        == (brief.all_can_come(@directory, wanted) and @is_clear_for(wanted))
      and brief.all_are_free(old self, wanted)
        == (brief.all_can_come(@directory, wanted) and (old self).is_clear_for(wanted))
  } by {
    are_free_if_clear(self, wanted)
    are_free_if_clear(old self, wanted)
  }
}

// For when a request's removal is undone. `earlier` is the desk as it was before the removal, and
// what has been erased of those days since then is remembered again.
pub fn Desk.recall_times(edit self, request: Request, earlier: Desk, cutoff: Tick) {
  claim identical(self, Desk { ..old self, busy_times: @busy_times })
  claim every it: BusyTime {
    @busy_times.has(it)
      == ((old @busy_times).has(it)
        or (it.end <= cutoff
          and it.is_during(request)
          and (earlier.busy_times.has(it)
            or any _, visit in earlier.bookings { visit.busy_time() == it })))
  }

  times = earlier.busy_times + earlier.bookings.values().map(it => it.busy_time())
  @busy_times += times.filter(
    it => it.end <= cutoff and it.is_during(request) and not @busy_times.has(it)
  )
}

spec fn Desk.is_clear_for(self, wanted: Booking) -> Bool {
  (every _, it in @bookings { not it.clashes_with(wanted) })
    and every it in @busy_times { not it.blocks(wanted) }
}

proof fn are_free_if_clear(desk: Desk, wanted: Booking) {
  claim brief.all_are_free(desk, wanted)
    == (brief.all_can_come(desk.directory, wanted) and desk.is_clear_for(wanted))
}
