import ./fixtures {
  arabic, asking_in, directory_of, english, first, hindi, monday, person, second, speaks, stretch,
  third, tigrinya, urdu,
}
import ./helpers { Absence, Helper, Shift }
import ./hours { Stretch }
import ./languages { Substitute }
import ./ticks { Weekday, tick_at }

// Each offer's team, and its start in ticks since Monday began.
fn found(desk: Desk, request: Request) -> List<(Team, Int)> {
  offers(desk, request).map(it => (it.booking.team, it.booking.start - tick_at(monday, 0)))
}

fn interpreter() -> Helper { person([speaks(tigrinya), speaks(arabic)], from: 9, to: 13) }

fn adviser(from: Int) -> Helper { person([speaks(arabic)], [:housing], from: from) }

test "a relay starts when its two helpers first overlap" {
  desk = Desk(directory_of([interpreter(), adviser(12), adviser(11)]))
  expect found(desk, asking_in(tigrinya))
    == [(:relay(first, third), 44), (:relay(first, second), 48)]
}

test "helpers who only meet at the door can't relay" {
  expect found(Desk(directory_of([interpreter(), adviser(13)])), asking_in(tigrinya)).is_empty()
}

test "one helper is preferred to a relay, even a sooner one" {
  late = person([speaks(tigrinya, :basic)], [:housing], from: 16)
  desk = Desk(directory_of([interpreter(), adviser(9), late]))
  expect found(desk, asking_in(tigrinya)) == [(:alone(third), 64)]
  expect found(desk, Request { ..asking_in(tigrinya), needs: :good })
    == [(:relay(first, second), 36)]
}

test "a booking of either helper puts a relay back" {
  var desk = Desk(directory_of([interpreter(), adviser(9)]))
  expect desk.book(offers(desk, asking_in(arabic))[0].booking)
  expect found(desk, asking_in(tigrinya)) == [(:relay(first, second), 38)]
}

test "the search passes over an absence, and stops at the visitor's last day" {
  away = Helper { ..adviser(9), absences: [Absence { first: monday, last: monday }] }
  desk = Desk(directory_of([away]))
  expect found(desk, Request { ..asking_in(arabic), days: 7 }).is_empty()
  expect found(desk, Request { ..asking_in(arabic), days: 8 }) == [(:alone(first), 7 * 96 + 36)]
}

test "a tie in time goes to the better rating, and then to the visitor's own language" {
  var listed = directory_of([
    person([speaks(urdu, :basic)], [:housing]),
    person([speaks(hindi)], [:housing]),
    person([speaks(urdu, :good)], [:housing]),
  ])
  listed.substitutes.push(Substitute {
    offered: hindi,
    wanted: urdu,
    mode: :speaking,
    at_best: :good,
  })

  expect found(Desk(listed), asking_in(urdu)).map(it => it.0)
    == [:alone(third), :alone(second), :alone(first)]
}

test "an empty directory offers nothing" {
  expect found(Desk(directory_of([])), asking_in(english)).is_empty()
}

test "a relay is offered if nobody can help alone within the visitor's hours" {
  late = person([speaks(tigrinya)], [:housing], from: 16)
  desk = Desk(directory_of([interpreter(), adviser(9), late]))
  morning = stretch([:monday], 10.0, 12.0)
  expect found(desk, Request { ..asking_in(tigrinya), hours: [morning] })
    == [(:relay(first, second), 40)]
  expect found(desk, Request {
    ..asking_in(tigrinya),
    hours: [morning, stretch([:monday], 16.5, 17.0)],
  }) == [(:alone(third), 66)]
}

fn always_open() -> Desk {
  shifts = Weekday.all.map(weekday => Shift { weekday, from: 0, to: 96 })
  Desk(directory_of([Helper { ..adviser(9), shifts }]))
}

test "a visit can run from Sunday night's stretch into Monday's, but not over a gap" {
  sunday_night = stretch([:sunday], 23.75, 24.0)
  touching = Request {
    ..asking_in(arabic),
    days: 8,
    hours: [stretch([:monday], 0.0, 0.25), sunday_night],
  }

  expect found(always_open(), touching) == [(:alone(first), 7 * 96 - 1)]
  expect found(always_open(), Request { ..touching, days: 7 }).is_empty()

  apart = Request { ..touching, hours: [stretch([:monday], 0.25, 0.5), sunday_night] }
  expect found(always_open(), apart).is_empty()
}

// The stretches are short and close together, so that they often touch or overlap.
type Small = Int where 0 <= it < 7
data Drawn { day: Small, other_day: Small, from: Small, extra: Small }

test "the offer is the first whole visit in the marked quarters of the week" (
  drawn: List<Drawn>,
  extra: Small,
) {
  var is_marked = List.filled(7 * 96, drawn.is_empty()), hours = List<Stretch>()
  for it in drawn {
    (from, to) = (40 + it.from * 2, 41 + it.from * 2 + it.extra)
    hours.push(Stretch { weekdays: [Weekday.all[it.day], Weekday.all[it.other_day]], from, to })
    for day in [it.day, it.other_day] { is_marked[day * 96 + from..day * 96 + to].fill(true) }
  }

  length = extra + 1
  starts = List.filled_by(7 * 96 - length + 1, at => at)
  soonest = starts.first_where(at => not is_marked[at..at + length].has(false))
  request = Request { ..asking_in(arabic), days: 7, length, hours }
  expect found(always_open(), request).first().map(it => it.1) == soonest
}
