// Recording and removing unmet requests.
part of desk

pub fn Desk.is_unmet(self, seen: UnmetAsSeen) -> Bool {
  @unmet.get(seen.id)?.request == seen.request
}

// Returns false if the request's language has been removed, or can no longer be used in that way.
pub fn Desk.record_unmet(edit self, unmet: Unmet) -> Bool {
  claim result == brief.is_listed_for(old @directory, unmet.request.language, unmet.request.mode)
  claim result or identical(self, old self)
  claim identical(self, Desk { ..old self, unmet: @unmet, last_id: @last_id })
  claim if result {
    @last_id > old @last_id and @unmet.get(RequestId(@last_id)) == unmet
  }

  claim if result {
    every id: RequestId {
      Int(id) == @last_id or @unmet.get(id) == (old @unmet).get(id)
    }
  }

  claim @keeps_the_reminders_of(old self)

  if not @directory.lists(unmet.request.language, unmet.request.mode) { return false }
  @last_id += 1
  @unmet[RequestId(@last_id)] = unmet
  true
}

// Records a request in place of an unmet one, whose reminder it takes over. Fails with a Lapse if
// that has left the list, and returns false as `record_unmet` does.
pub fn Desk.record_again(edit self, seen: UnmetAsSeen, request: Request) -> Bool {
  claim succeeds == (old self).is_meant(seen.id, seen)
  claim if succeeds {
    result == brief.is_listed_for(old @directory, request.language, request.mode)
  }

  claim (succeeds and result) or identical(self, old self)
  claim identical(self, Desk { ..old self, unmet: @unmet, last_id: @last_id })
  claim if succeeds and result {
    @last_id > old @last_id
      and @unmet.get(RequestId(@last_id)) == Unmet { ..(old @unmet)[seen.id], request }
  }

  claim if succeeds and result {
    every id: RequestId {
      Int(id) == @last_id
        or @unmet.get(id) == if id == seen.id { none } else { (old @unmet).get(id) }
    }
  }

  // Searching again only puts one record in the place of another, so no visitor counts twice.
  claim if succeeds and result { (old @unmet).has(seen.id) and not @unmet.has(seen.id) }
  claim @keeps_the_reminders_of(old self)

  if not @is_unmet(seen) { fail Lapse.off_the_list }
  @record_unmet(Unmet { request, lost_start: @unmet[seen.id].lost_start }) and @dismiss(seen)
}

// Returns false if the request is no longer there.
pub fn Desk.dismiss(edit self, seen: UnmetAsSeen) -> Bool {
  claim result == (old self).is_meant(seen.id, seen)
  claim identical(self, Desk { ..old self, unmet: @unmet })
  claim every id: RequestId {
    @unmet.get(id) == if (old self).is_meant(id, seen) { none } else { (old @unmet).get(id) }
  }

  if not @is_unmet(seen) { return false }
  @unmet.retain((id, _) => id != seen.id)
  true
}

// Undoes a removal. The request gets its own id back, so that a search for it can still replace it.
// Returns false if its language has gone, or if these records don't have that id to spare.
pub fn Desk.put_back(edit self, id: RequestId, unmet: Unmet) -> Bool {
  spec is_spare =
    Int(id) <= old @last_id and not (old @unmet).has(id) and not (old @bookings).has(id)
  claim result
    == (is_spare
      and brief.is_listed_for(old @directory, unmet.request.language, unmet.request.mode))
  claim identical(self, Desk { ..old self, unmet: @unmet })
  claim every other: RequestId {
    @unmet.get(other) == if result and other == id { some(unmet) } else { (old @unmet).get(other) }
  }

  if Int(id) > @last_id or @unmet.has(id) or @bookings.has(id) { return false }
  if not @directory.lists(unmet.request.language, unmet.request.mode) { return false }
  @unmet[id] = unmet
  true
}

// The rest of this file says what the code above has to mean. It's used only in claims.

// Whether the unmet request with this id is the very one that the supervisor saw.
spec fn Desk.is_meant(self, id: RequestId, seen: UnmetAsSeen) -> Bool {
  seen.id == id and @unmet.get(id) is some(there) and there.request == seen.request
}

// A visitor whose booking fell through still has to be told.
spec fn Desk.keeps_the_reminders_of(self, was: Desk) -> Bool {
  every _, earlier in was.unmet {
    earlier.lost_start is none or any _, it in @unmet { it.lost_start == earlier.lost_start }
  }
}
