// Erasing old visits, and remembering just enough of them that the ranking stays as it was.
part of desk

// A library has no reason to remember who came for help, so old visits are erased.
pub fn Desk.forget_visits_before(edit self, cutoff: Tick) {
  claim identical(self, Desk { ..old self, bookings: @bookings, busy_times: @busy_times })
  claim every id: RequestId {
    @bookings.get(id)
      == if (old @bookings).get(id) is some(it) and it.start + it.request.length > cutoff {
        some(it)
      } else {
        none
      }
  }

  claim @has_the_same_free_times(old self)

  // So no count in the ranking changes, on that day or any later one.
  claim every _, it in @unmet {
    every now: Tick, skill: Skill {
      counts_for(self, it.request, now, skill) == counts_for(old self, it.request, now, skill)
    }
  }

  // A time from before the cutoff is remembered only if it's on the days of an unmet request.
  claim every it in @busy_times {
    ((old @busy_times).has(it) or it.end <= cutoff)
      and (it.end > cutoff or any _, unmet in @unmet { it.is_during(unmet.request) })
  }

  erased = @bookings.values().filter(it => it.end() <= cutoff).map(it => it.busy_time())
  @busy_times = (@busy_times + erased).filter(time => {
    time.end > cutoff or @unmet.any((_, it) => time.is_during(it.request))
  })

  @bookings.retain((_, booking) => booking.end() > cutoff)
  proof erasing_changes_no_free_time(old self, self)
}

// For when a request's removal is undone. `earlier` is the desk as it was before the removal, and
// what has been erased of those days since then is remembered again.
pub fn Desk.recall_times(edit self, request: Request, earlier: Desk, cutoff: Tick) {
  claim identical(self, Desk { ..old self, busy_times: @busy_times })
  claim every it: BusyTime {
    @busy_times.has(it)
      == ((old @busy_times).has(it)
        or (it.end <= cutoff
          and it.is_during(request)
          and (earlier.busy_times.has(it)
            or any _, visit in earlier.bookings { visit.busy_time() == it })))
  }

  times = earlier.busy_times + earlier.bookings.values().map(it => it.busy_time())
  @busy_times += times.filter(
    it => it.end <= cutoff and it.is_during(request) and not @busy_times.has(it)
  )
}

// The rest of this file says what the code above has to mean. It's used only in claims.

// Whoever was free for an unmet request, or wasn't, is the same as before.
spec fn Desk.has_the_same_free_times(self, was: Desk) -> Bool {
  every _, it in @unmet {
    every team: Team, start: Tick {
      wanted = Booking { request: it.request, team, start }
      brief.all_are_free(self, wanted) == brief.all_are_free(was, wanted)
    }
  }
}

proof fn erasing_changes_no_free_time(was: Desk, tidied: Desk) {
  require identical(tidied.directory, was.directory)

  // Every time that's taken was taken before.
  require every id, visit in tidied.bookings { was.bookings.get(id) == visit }
  require every time in tidied.busy_times {
    was.busy_times.has(time) or any _, visit in was.bookings { visit.busy_time() == time }
  }

  // Every time that was taken on the days of an unmet request still is.
  require every _, it in tidied.unmet {
    (every time in was.busy_times {
      not time.is_during(it.request) or tidied.busy_times.has(time)
    })
      and every id, visit in was.bookings {
        not visit.busy_time().is_during(it.request)
          or tidied.bookings.get(id) == visit
          or tidied.busy_times.has(visit.busy_time())
      }
  }

  claim tidied.has_the_same_free_times(was)

  prove every wanted: Booking { not was.is_clear_for(wanted) or tidied.is_clear_for(wanted) }

  prove every _, it in tidied.unmet {
    every team: Team, start: Tick {
      wanted = Booking { request: it.request, team, start }
      if brief.visitor_can_come(it.request, start) and tidied.is_clear_for(wanted) {
        was.is_clear_for(wanted)
      }
    }
  }

  // On both desks, a team is free just when it's at work and nothing is in the way.
  prove every wanted: Booking {
    brief.all_are_free(tidied, wanted)
        == (brief.all_can_come(was.directory, wanted) and tidied.is_clear_for(wanted))
      and brief.all_are_free(was, wanted)
        == (brief.all_can_come(was.directory, wanted) and was.is_clear_for(wanted))
  } by {
    are_free_if_clear(tidied, wanted)
    are_free_if_clear(was, wanted)
  }
}

spec fn Desk.is_clear_for(self, wanted: Booking) -> Bool {
  (every _, it in @bookings { not it.clashes_with(wanted) })
    and every it in @busy_times { not it.blocks(wanted) }
}

proof fn are_free_if_clear(desk: Desk, wanted: Booking) {
  claim brief.all_are_free(desk, wanted)
    == (brief.all_can_come(desk.directory, wanted) and desk.is_clear_for(wanted))
}
