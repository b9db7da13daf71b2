import ../rules/fixtures { asking_in, monday, stretch }
import ../rules/hours
import ../rules/ticks { Weekday }

// This asks for every language and topic at 9 am on a Monday. The total changes only if the sample
// does, or the way that the search keeps to a visitor's hours.
test "174 pairs of language and topic can be met this week from 6 pm or on the weekend" {
  desk = sample_desk(monday)
  after_six = [stretch(Weekday.all, 18.0, 24.0), hours.weekends]
  var met = 0
  for id, language in desk.directory.languages {
    for topic in Topic.all {
      request = Request {
        ..asking_in(id),
        mode: language.modes()[0],
        topic,
        needs: :good,
        not_before: 36,
        days: 7,
        hours: after_six,
      }

      if not search.offers(desk, request).is_empty() { met += 1 }
    }
  }

  expect met == 174
}
