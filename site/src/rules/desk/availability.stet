// Who is free, and whether a booking could be made.
part of desk

pub fn Desk.is_free(self, id: HelperId, tick: Tick) -> Bool {
  @directory.helpers.get(id) is some(person)
    and person.is_on_duty(tick)
    and not @bookings.any((_, it) => it.start <= tick < it.end() and it.team.includes(id))
    and not @busy_times.any(it => it.start <= tick < it.end and it.team.includes(id))
}

pub fn Desk.has_room_for(self, booking: Booking) -> Bool {
  claim result == brief.all_are_free(self, booking)

  booking.suits_everyone(@directory)
    and not @bookings.any((_, other) => other.clashes_with(booking))
    and not @busy_times.any(it => it.blocks(booking))
}

// Whether this helper is free for long enough at some time that suits the visitor.
pub fn Desk.has_time_for(self, request: Request, id: HelperId) -> Bool {
  claim result == any start: Tick {
    brief.all_are_free(self, Booking { request, team: :alone(id), start })
  }

  var booking = Booking { request, team: :alone(id), start: request.opens() }
  for start in request.opens()..request.closes() {
    booking.start = start
    if @has_room_for(booking) { return true }
  }

  false
}

pub fn Desk.can_book(self, booking: Booking) -> Bool {
  claim result == brief.is_possible(self, booking)

  @directory.chain(booking.request, booking.team) is not none and @has_room_for(booking)
}
