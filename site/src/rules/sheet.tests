import ./fixtures { arabic, asking_in, directory_of, monday, person, speaks }
import ./helpers { Helper, HelperId, Shift }
import ./requests { Request }
import ./ticks { Weekday, tick_at }

const at_nine = Now { day: monday, minute: 9 * 60 }

// They speak Arabic, handle every topic, and are always in.
fn desk_of(names: [Str]) -> Desk {
  shifts = Weekday.all.map(weekday => Shift { weekday, from: 0, to: 96 })
  Desk(directory_of(names.map(name => Helper {
    ..person([speaks(arabic)], Topic.all),
    name,
    shifts,
  })))
}

// Books half an hour. `who` counts the helpers from 0, and `time` the ticks from Monday's start.
fn book(
  edit desk: Desk,
  who: Int,
  time: Int,
  topic: Topic = :housing,
  is_confidential: Bool = false,
) {
  request = Request { ..asking_in(arabic), topic, is_confidential, days: 7, note: "Lease" }
  team = directory.Team.alone(HelperId(Int(fixtures.first) + who))
  expect desk.book(Booking { request, team, start: tick_at(monday, time) })
}

test "lines go by start, and then by name, whatever its capitals or accents" {
  var desk = desk_of(["Zoe", "Farah", "Élodie", "de Souza", "Abel"])
  for who, time in [40, 44, 44, 44, 45] { book(edit desk, who, time) }
  book(edit desk, 0, 44)
  expect for_day(desk, monday, at_nine).lines.map(it => it.first_helper)
    == ["Zoe", "de Souza", "Élodie", "Farah", "Zoe", "Abel"]
}

test "a visit is on each day that it has time in, until its last minute has passed" {
  var desk = desk_of(["Ends at midnight", "Runs past", "Starts at midnight"])
  for who, time in [94, 95, 96] { book(edit desk, who, time) }
  (day, now, names) = each(
    (monday - 1, at_nine, ""),
    (monday, Now { day: monday, minute: 1439 }, "Ends at midnight, Runs past"),
    (monday + 1, at_nine, "Runs past, Starts at midnight"),
    (monday + 1, Now { day: monday + 1, minute: 14 }, "Runs past, Starts at midnight"),
    (monday + 1, Now { day: monday + 1, minute: 15 }, "Starts at midnight"),
    (monday + 2, at_nine, ""),
  )
  expect for_day(desk, day, now).lines.map(it => it.first_helper).join(", ") == names
}

test "the foot counts the lines' topics, the most first, and ties by name" {
  var desk = desk_of(["Amina"])
  for i, topic in [Topic.legal, :settlement, :computers, :school, :jobs, :jobs] {
    book(edit desk, 0, 34 + 2 * i, topic: topic)
  }

  expect for_day(desk, monday, at_nine).tallies.map(it => (it.topic, Int(it.visits)))
    == [(Topic.jobs, 2), (Topic.school, 1), (Topic.computers, 1), (Topic.settlement, 1)]
}

test "a confidential visit has a line, but neither that nor the foot says what it's about" {
  var desk = desk_of(["Amina"])
  book(edit desk, 0, 40, topic: each(Topic.all), is_confidential: true)
  book(edit desk, 0, 42, topic: :housing)
  book(edit desk, 0, 44, topic: :health)
  sheet = for_day(desk, monday, at_nine)
  expect sheet.lines.map(it => it.about is none) == [true, false, false] and sheet.left_out == 1
  expect sheet.tallies
    == [Tally { topic: :health, visits: 1 }, Tally { topic: :housing, visits: 1 }]
}
