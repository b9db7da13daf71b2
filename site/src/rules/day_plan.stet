// One day's shifts and visits, as the stretches of time that a timeline draws.
import ./bookings { Booking }
import ./desk { Desk }
import ./directory { Team }
import ./helpers { Helper, HelperId }
import ./hours { Stretch }
import ./ticks { Tick, day_of, tick_at, ticks_per_day, ticks_per_hour }

// In ticks since midnight.
pub data Span { key from: Int, to: Int }

fn spans_where(day: Int, holds: fn(Tick) -> Bool) -> List<Span> {
  var spans = List<Span>()
  for time in 0..ticks_per_day {
    if not holds(tick_at(day, time)) { continue }
    if edit spans.last() is some(span) and span.to == time {
      span.to += 1
    } else {
      spans.push(Span { from: time, to: time + 1 })
    }
  }

  spans
}

pub fn duty_spans(person: Helper, day: Int) -> List<Span> {
  spans_where(day, tick => person.is_on_duty(tick))
}

pub fn visitor_spans(stretches: [Stretch], day: Int) -> List<Span> {
  spans_where(day, tick => hours.include(stretches, tick))
}

// The part of a visit that's on this day, since one can run past midnight.
pub fn visit_span(booking: Booking, day: Int) -> Span {
  midnight = tick_at(day, 0)
  Span { from: max(booking.start - midnight, 0), to: min(booking.end() - midnight, ticks_per_day) }
}

pub fn visits_of(desk: Desk, id: HelperId, day: Int) -> List<Booking> {
  var visits = List<Booking>()
  for _, booking in desk.bookings {
    span = visit_span(booking, day)
    if span.from < span.to and booking.team.includes(id) { visits.push(booking) }
  }

  visits.sorted_by(visit => visit.start)
}

// When everyone in the team is on duty, and none of them is booked.
pub fn free_spans(desk: Desk, team: Team, day: Int) -> List<Span> {
  members = team.members()
  spans_where(day, tick => members.all(id => desk.is_free(id, tick)))
}

// Those who work that day, in the order that they arrive.
pub fn on_duty(desk: Desk, day: Int) -> List<HelperId> {
  var arrivals = List<(Int, HelperId)>()
  for id, person in desk.directory.helpers {
    if duty_spans(person, day).first() is some(span) { arrivals.push((span.from, id)) }
  }

  arrivals.sorted_by(it => it.0).map(it => it.1)
}

// The whole hours that take in these helpers' shifts, and never less than 9 to 5. They reach only a
// little way into each of the visitor's spans, since one can last all day.
pub fn span_shown(desk: Desk, ids: [HelperId], day: Int, visitor: [Span] = []) -> Span {
  var first_hour = 9, last_hour = 17
  for id in ids {
    for span in duty_spans(desk.directory.helpers.get(id) else continue, day) {
      first_hour = min(first_hour, span.from / ticks_per_hour)
      last_hour = max(last_hour, span.to.ceil_div(ticks_per_hour))
    }
  }

  for span in visitor {
    first_hour = min(first_hour, (span.to - 1) / ticks_per_hour)
    last_hour = max(last_hour, span.from / ticks_per_hour + 1)
  }

  Span { from: first_hour * ticks_per_hour, to: last_hour * ticks_per_hour }
}
