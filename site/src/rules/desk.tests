import ./directory { Team }
import ./fixtures {
  arabic, asking_in, directory_of, first, monday, person, second, speaks, tigrinya,
}
import ./helpers { Helper }
import ./ticks { tick_at }

// The two of them overlap from noon to 1.
fn pair_desk() -> Desk {
  Desk(directory_of([
    person([speaks(tigrinya), speaks(arabic)], from: 9, to: 13),
    person([speaks(arabic)], [:housing], from: 12, to: 17),
  ]))
}

fn relay_at(time: Int) -> Booking {
  Booking {
    request: Request { ..asking_in(tigrinya), is_confidential: true },
    team: :relay(first, second),
    start: tick_at(monday, time),
  }
}

fn alone_at(time: Int) -> Booking {
  Booking { request: asking_in(arabic), team: Team.alone(second), start: tick_at(monday, time) }
}

fn without_approval(desk: Desk) -> Directory {
  var revised = desk.directory
  revised.replace_helper(first, Helper { ..desk.directory.helpers[first], is_approved: false })
  revised
}

test "a relay can be booked only while both helpers are on duty" {
  expect [47, 48, 49, 50, 51].map(time => pair_desk().can_book(relay_at(time)))
    == [false, true, true, true, false]
}

test "a relay takes up both of its helpers, until the moment it ends" {
  var desk = pair_desk()
  expect desk.book(relay_at(48))
  expect not desk.book(alone_at(49))
  expect desk.book(alone_at(50))
  expect desk.cancel(RequestId(1), relay_at(48))
  expect desk.book(alone_at(48))
}

test "withdrawing an approval sends the confidential booking to the unmet list, and no other" {
  var desk = pair_desk()
  expect desk.book(relay_at(48)) and desk.book(alone_at(52))
  revised = without_approval(desk)
  expect desk.broken_by(revised, tick_at(monday, 49)) == [relay_at(48)]

  desk.revise(revised, tick_at(monday, 49))
  expect desk.bookings.values() == [alone_at(52)]
  expect desk.unmet.values().map(it => it.lost_start) == [some(tick_at(monday, 48))]
}

test "a visit that's over doesn't become unmet" {
  var desk = pair_desk()
  expect desk.book(relay_at(48))
  revised = without_approval(desk)
  expect desk.broken_by(revised, tick_at(monday, 50)).is_empty()

  desk.revise(revised, tick_at(monday, 50))
  expect desk.bookings.is_empty() and desk.unmet.is_empty()
}

const at_nine = tick_at(monday, 36)

// The adviser has the relay from noon, and another visit from 1 pm.
fn with_two_visits() -> (Desk, VisitAsSeen) {
  var desk = pair_desk()
  expect desk.book(relay_at(48)) and desk.book(alone_at(52))
  (desk, VisitAsSeen { id: RequestId(1), booking: relay_at(48) })
}

test "a visit can move onto its own time, but not onto another's or out of its helpers' hours" {
  (before, visit) = with_two_visits()
  var desk = copy before
  expect not desk.move(visit, alone_at(51), at_nine) and not desk.move(visit, relay_at(47), at_nine)
  expect desk == before
  expect desk.move(visit, relay_at(49), at_nine)
  expect desk.bookings.values() == [relay_at(49), alone_at(52)]
}

test "a visit that's over, changed or cancelled isn't moved" {
  (before, visit) = with_two_visits()
  var desk = copy before
  expect desk.move(visit, alone_at(60), tick_at(monday, 50)) fails Lapse.over
  expect desk.move(visit, alone_at(56), tick_at(monday, 49))
  expect desk.move(visit, alone_at(60), tick_at(monday, 50)) fails Lapse.changed
  expect desk.without(visit) == desk

  expect desk.cancel(visit.id, alone_at(56))
  expect desk.move(visit, alone_at(60), at_nine) fails Lapse.cancelled
  expect desk.bookings.values() == [alone_at(52)]
}

test "a removed request is put back under its own id, but never over another record" {
  var desk = pair_desk()
  unmet = Unmet { request: asking_in(tigrinya), lost_start: at_nine }
  expect desk.record_unmet(unmet) and desk.book(alone_at(52))
  before = copy desk
  expect desk.dismiss(UnmetAsSeen { id: RequestId(1), request: unmet.request })
  expect not desk.put_back(RequestId(2), unmet) and not desk.put_back(RequestId(3), unmet)
  expect desk.put_back(RequestId(1), unmet) and not desk.put_back(RequestId(1), unmet)
  expect desk == before
}

test "an unmet request that has left the list is neither booked nor recorded again" {
  var desk = pair_desk()
  seen = UnmetAsSeen { id: RequestId(1), request: asking_in(tigrinya) }
  expect desk.record_unmet(Unmet { request: seen.request })
  expect not desk.book_again(seen, relay_at(47)) and desk.book_again(seen, relay_at(48))
  expect desk.book_again(seen, alone_at(52)) fails Lapse.off_the_list
  expect desk.record_again(seen, seen.request) fails Lapse.off_the_list
  expect desk.bookings.values() == [relay_at(48)] and desk.unmet.is_empty()
}
