import ./fixtures { arabic, asking_in, directory_of, first, monday, person, speaks }
import ./helpers { Shift }
import ./requests { Request }

test "a visit that runs past midnight shows on both of its days" {
  shifts = [
    Shift { weekday: :monday, from: 92, to: 96 },
    Shift { weekday: :tuesday, from: 0, to: 4 },
  ]
  var desk = Desk(directory_of([Helper { ..person([speaks(arabic)], [:housing]), shifts }]))
  request = Request { ..asking_in(arabic), length: 3, days: 2 }
  expect desk.book(Booking { request, team: :alone(first), start: tick_at(monday, 95) })

  shown = [monday, monday + 1, monday + 2].map(
    day => visits_of(desk, first, day).map(it => visit_span(it, day))
  )
  expect shown == [[Span { from: 95, to: 96 }], [Span { from: 0, to: 2 }], []]
}
