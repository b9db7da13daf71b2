import ./fixtures {
  arabic, asking_in, directory_of, english, first, hindi, monday, person, second, speaks, third,
  tigrinya, urdu,
}
import ./helpers { Absence, Helper }
import ./languages { Substitute }
import ./ticks { tick_at }

// Each offer's team, and its start in ticks since Monday began.
fn found(desk: Desk, request: Request) -> List<(Team, Int)> {
  offers(desk, request).map(it => (it.booking.team, it.booking.start - tick_at(monday, 0)))
}

fn interpreter() -> Helper { person([speaks(tigrinya), speaks(arabic)], from: 9, to: 13) }

fn adviser(from: Int) -> Helper { person([speaks(arabic)], [:housing], from: from) }

test "a relay starts when its two helpers first overlap" {
  desk = Desk(directory_of([interpreter(), adviser(12), adviser(11)]))
  expect found(desk, asking_in(tigrinya))
    == [(:relay(first, third), 44), (:relay(first, second), 48)]
}

test "helpers who only meet at the door can't relay" {
  expect found(Desk(directory_of([interpreter(), adviser(13)])), asking_in(tigrinya)).is_empty()
}

test "one helper is preferred to a relay, even a sooner one" {
  late = person([speaks(tigrinya, :basic)], [:housing], from: 16)
  desk = Desk(directory_of([interpreter(), adviser(9), late]))
  expect found(desk, asking_in(tigrinya)) == [(:alone(third), 64)]
  expect found(desk, Request { ..asking_in(tigrinya), needs: :good })
    == [(:relay(first, second), 36)]
}

test "a booking of either helper puts a relay back" {
  var desk = Desk(directory_of([interpreter(), adviser(9)]))
  expect desk.book(offers(desk, asking_in(arabic))[0].booking)
  expect found(desk, asking_in(tigrinya)) == [(:relay(first, second), 38)]
}

test "the search passes over an absence, and stops at the visitor's last day" {
  away = Helper { ..adviser(9), absences: [Absence { first: monday, last: monday }] }
  desk = Desk(directory_of([away]))
  expect found(desk, Request { ..asking_in(arabic), days: 7 }).is_empty()
  expect found(desk, Request { ..asking_in(arabic), days: 8 }) == [(:alone(first), 7 * 96 + 36)]
}

test "a tie in time goes to the better rating, and then to the visitor's own language" {
  var listed = directory_of([
    person([speaks(urdu, :basic)], [:housing]),
    person([speaks(hindi)], [:housing]),
    person([speaks(urdu, :good)], [:housing]),
  ])
  listed.substitutes.push(Substitute {
    offered: hindi,
    wanted: urdu,
    mode: :speaking,
    at_best: :good,
  })

  expect found(Desk(listed), asking_in(urdu)).map(it => it.0)
    == [:alone(third), :alone(second), :alone(first)]
}

test "an empty directory offers nothing" {
  expect found(Desk(directory_of([])), asking_in(english)).is_empty()
}
