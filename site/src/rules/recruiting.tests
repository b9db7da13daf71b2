import ./fixtures {
  arabic, asking_in, directory_of, first, hindi, monday, person, speaks, tigrinya, urdu,
}
import ./helpers { Absence }
import ./languages { Substitute }
import ./ticks { tick_at }

fn with_unmet(listed: Directory, unmet: [Request]) -> Desk {
  var desk = Desk(listed)
  for request in unmet { expect desk.record_unmet(Unmet { request }) }
  desk
}

fn ranking(listed: Directory, unmet: [Request]) -> List<(Skill, Int)> {
  needs(reviews(with_unmet(listed, unmet), 0)).map(need => (need.skill, Int(need.requests)))
}

fn adviser() -> Helper { person([speaks(arabic)], [:housing]) }

test "speaking and reading are separate skills, and the most wanted comes first" {
  reading = Request { ..asking_in(urdu), mode: :reading }
  expect ranking(directory_of([adviser()]), [asking_in(urdu), reading, reading])
    == [(:language(urdu, :reading), 2), (:language(urdu, :speaking), 1)]
}

test "a substitute counts for the requests that it's good enough for" {
  var listed = directory_of([adviser()])
  listed.substitutes.push(Substitute {
    offered: hindi,
    wanted: urdu,
    mode: :speaking,
    at_best: :good,
  })

  unmet = [
    asking_in(urdu),
    asking_in(hindi),
    asking_in(hindi),
    Request { ..asking_in(urdu), needs: :fluent },
    Request { ..asking_in(urdu), mode: :reading },
  ]
  expect ranking(listed, unmet) == [
    (:language(hindi, :speaking), 3),
    (:language(urdu, :speaking), 2),
    (:language(urdu, :reading), 1),
  ]
}

test "a request wants the topic, the language or both, as they're lacking" {
  listed = directory_of([adviser()])
  expect ranking(listed, [Request { ..asking_in(arabic), topic: :legal }]) == [(:topic(:legal), 1)]
  expect ranking(listed, [Request { ..asking_in(urdu), topic: :legal }])
    == [(:language(urdu, :speaking), 1), (:topic(:legal), 1)]
}

test "helpers who aren't approved, or aren't in, don't count as having the skill" {
  interpreter = person([speaks(tigrinya), speaks(arabic)])
  secret = Request { ..asking_in(tigrinya), is_confidential: true }
  expect ranking(directory_of([interpreter, Helper { ..adviser(), is_approved: false }]), [secret])
    == [(:topic(:housing), 1)]
  expect ranking(directory_of([interpreter, Helper { ..adviser(), shifts: [] }]), [secret])
    == [(:topic(:housing), 1)]
  expect ranking(directory_of([person([speaks(tigrinya)]), adviser()]), [secret])
    == [(:language(tigrinya, :speaking), 1)]
}

test "a request that can now be met stops counting, and is never bookable in the past" {
  desk = with_unmet(directory_of([adviser()]), [asking_in(arabic)])
  expect reviews(desk, tick_at(monday, 41))[0].outlook == :bookable(tick_at(monday, 41))
  expect reviews(desk, tick_at(monday, 80))[0].outlook == :short(:nobody_free)
  expect reviews(desk, tick_at(monday + 1, 0))[0].outlook == :covered
  expect needs(reviews(desk, tick_at(monday, 41))).is_empty()
}

test "a visit that an edit erased was still in the way of a booking that falls through later" {
  helper = person([speaks(arabic)], [:housing, :jobs], from: 10, to: 11)
  var desk = Desk(directory_of([helper]))
  hour = Request { ..asking_in(arabic), length: 4, days: 8 }
  for (topic, day) in [(Topic.jobs, monday), (:housing, monday + 7)] {
    request = Request { ..hour, topic }
    expect desk.book(Booking { request, team: :alone(first), start: tick_at(day, 40) })
  }

  without_jobs = Helper { ..helper, topics: [:housing] }
  away = Helper { ..without_jobs, absences: [Absence { first: monday + 7, last: monday + 7 }] }
  for edited in [without_jobs, away] { desk.revise(directory_of([edited]), tick_at(monday + 1, 0)) }
  expect desk.bookings.is_empty()
  expect reviews(desk, tick_at(monday + 8, 0)).map(it => it.outlook) == [:short(:nobody_free)]
}
