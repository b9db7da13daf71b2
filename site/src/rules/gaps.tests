import ./fixtures {
  arabic, asking_in, directory_of, english, first, monday, person, reads, second, speaks, stretch,
  third, tigrinya,
}
import ./helpers { Shift }
import ./ticks { tick_at }

fn gap_with(people: [Helper]) -> Gap {
  gap(Desk(directory_of(people)), Request {
    ..asking_in(tigrinya),
    needs: :good,
    is_confidential: true,
  })
}

test "each gap is told from the others" {
  interpreter = person([speaks(tigrinya), speaks(arabic)])
  adviser = person([speaks(arabic)], [:housing], from: 17, to: 20)
  expect gap_with([]) == :language
  expect gap_with([person([reads(tigrinya)], [:housing])]) == :language
  expect gap_with([interpreter]) == :topic
  expect gap_with([interpreter, person([speaks(english)], [:housing])]) == :common_language
  expect gap_with([interpreter, person([speaks(arabic, :basic)], [:housing])]) == :level
  expect gap_with([interpreter, Helper { ..adviser, is_approved: false }]) == :approval
  expect gap_with([interpreter, adviser]) == :nobody_free
}

test "each near miss has its own obstacle, and others aren't mentioned" {
  listed = directory_of([
    person([reads(tigrinya)]),
    person([speaks(tigrinya, :basic)]),
    Helper { ..person([speaks(tigrinya)]), is_approved: false },
    person([speaks(tigrinya)]),
    person([speaks(tigrinya), speaks(arabic)]),
    person([speaks(arabic)], [:housing], from: 17, to: 20),
  ])
  request = Request { ..asking_in(tigrinya), needs: :good, is_confidential: true }
  expect near_misses(listed, request).map(it => it.1)
    == [:other_mode(:reading), :too_weak(:basic), :not_approved, :no_partner, :no_time(false)]
}

// A relay can help on Mondays, and one helper alone on Wednesdays.
fn weekly_desk() -> Desk {
  Desk(directory_of([
    person([speaks(tigrinya), speaks(arabic)]),
    person([speaks(arabic)], [:housing]),
    Helper {
      ..person([speaks(tigrinya)], [:housing]),
      shifts: [Shift { weekday: :wednesday, from: 40, to: 44 }],
    },
  ]))
}

test "waiting asks for no more days than it takes" {
  offer = by_waiting(weekly_desk(), Request { ..asking_in(tigrinya), first_day: monday + 3 })
    else panic("no offer")
  expect (offer.booking.team, offer.booking.request.days) == (:relay(first, second), 5)
}

test "a sooner relay is pointed out only when there is one" {
  desk = weekly_desk()
  best = search.offers(desk, Request { ..asking_in(tigrinya), days: 7 })[0]
  expect best.booking.team == :alone(third)
  expect sooner_than(desk, best).map(it => it.booking.start) == tick_at(monday, 36)

  from_tuesday = Request { ..asking_in(tigrinya), first_day: monday + 1, days: 7 }
  expect sooner_than(desk, search.offers(desk, from_tuesday)[0]) is none
}

test "waiting is suggested even if the only visit runs past midnight" {
  night_owl = Helper {
    ..person([speaks(tigrinya)], [:housing]),
    shifts: [
      Shift { weekday: :tuesday, from: 95, to: 96 },
      Shift { weekday: :wednesday, from: 0, to: 1 },
    ],
  }

  offer = by_waiting(Desk(directory_of([night_owl])), asking_in(tigrinya))
  expect offer.map(it => (it.booking.start, Int(it.booking.request.days)))
    == (tick_at(monday + 1, 95), 3)
}

test "the visitor's hours are the reason only if there would be an offer without them" {
  evening = Request { ..asking_in(tigrinya), hours: [stretch([:monday, :tuesday], 17.0, 20.0)] }
  expect gap(weekly_desk(), evening) == :visitor_hours
  expect gap(weekly_desk(), Request { ..evening, first_day: monday + 1 }) == :nobody_free
  expect gap(weekly_desk(), Request { ..evening, topic: :legal }) == :topic
}

test "hours that are too short, on other days or already past leave no room" {
  request = Request { ..asking_in(tigrinya), hours: [stretch([:monday], 17.0, 17.5)] }
  expect gap(weekly_desk(), Request { ..request, not_before: 68 }) == :nobody_free
  expect gap(weekly_desk(), Request { ..request, not_before: 69 }) == :no_room
  expect gap(weekly_desk(), Request { ..request, length: 3 }) == :no_room
  expect gap(weekly_desk(), Request { ..request, first_day: monday + 1, days: 6 }) == :no_room
  expect gap(weekly_desk(), Request { ..request, not_before: 95, hours: [] }) == :nobody_free
}
