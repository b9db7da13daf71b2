// A request as it's being filled in. The clock keeps running meanwhile, so what's left of its days
// is only worked out when it's read.
import ./brief
import ./days { Days, week_from }
import ./helpers { Topic }
import ./hours { Hours, Stretch }
import ./languages { LanguageId, Level, Mode }
import ./requests { Request, VisitTicks }
import ./ticks { Day, Now, Tick, tick_at }

pub data Draft {
  language: LanguageId? = none,
  mode: Mode = :speaking,
  topic: Topic = :library,
  needs: Level = :good,
  is_confidential: Bool = false,
  length: VisitTicks = 2,
  days: Days? = none,  // An untouched form has none, which means a week from today.
  note: Text = "",
  hours: List<Stretch> = [],
}

// The days that the form shows today.
pub fn Draft.days_on(self, today: Day) -> Days { @days?.as_of(today) else week_from(today) }

// It's none until there's a language, while a stretch has a flaw, and once the days have passed.
pub fn Draft.request(self, now: Now) -> Request? {
  claim (result is none)
    == (@language is none
      or (any it in @hours { it.weekdays.size == 0 or it.to <= it.from })
      or (@days is some(given) and given.last < max(given.first, now.day)))
  claim if result is some(request) { @asks_the_same_as(request) and request.note == @note.trim() }

  // The search looks at every time that the visitor gave, except those that have passed.
  claim if result is some(request) {
    (first, not_before, last) = if @days is some(given) {
      (given.first, given.not_before, given.last)
    } else {
      (now.day, 0, now.day + 6)
    }

    request.first_day == max(first, now.day) and every start: Tick {
      brief.visitor_can_come(request, start)
        == (start * 15 >= now.day * 1440 + now.minute
          and start >= first * 96 + not_before
          and start + @length <= (last + 1) * 96
          and brief.is_within(@hours, start, start + @length))
    }
  }

  left = @days_on(now.day)
  if left.have_passed() { return none }
  Request {
    language: try @language,
    mode: @mode,
    topic: @topic,
    needs: @needs,
    is_confidential: @is_confidential,
    length: @length,
    first_day: left.first,
    not_before: max(left.not_before, now.next_tick() - tick_at(left.first, 0)),
    days: left.last - left.first + 1,
    note: @note.trim(),
    hours: try Hours.of(@hours),
  }
}

// The draft that asks for a suggested request, which has another last day or rating, or no hours.
pub fn Draft.following(self, suggested: Request) -> Draft {
  days = Days { ..@days_on(suggested.first_day), last: suggested.last_day() }
  Draft { ..self, days, needs: suggested.needs, hours: suggested.hours }
}

// An earlier request, to search for again. It keeps the days that it has left, and if there are
// none, it gets a new week.
pub fn draft_from(earlier: Request, now: Now) -> Draft {
  claim result.asks_the_same_as(earlier) and result.note == earlier.note
  claim result.days is some(it)
    and (it.first, it.not_before, it.last)
      == if earlier.remaining(now.next_tick()) is some(rest) {
        (rest.first_day, rest.not_before, earlier.first_day + earlier.days - 1)
      } else {
        (now.day, 0, now.day + 6)
      }

  Draft {
    language: earlier.language,
    mode: earlier.mode,
    topic: earlier.topic,
    needs: earlier.needs,
    is_confidential: earlier.is_confidential,
    length: earlier.length,
    days: if earlier.remaining(now.next_tick()) is some(rest) {
      Days { first: rest.first_day, not_before: rest.not_before, last: rest.last_day() }
    } else {
      week_from(now.day)
    },
    note: earlier.note,
    hours: earlier.hours,
  }
}

spec fn Draft.asks_the_same_as(self, request: Request) -> Bool {
  @language == request.language
    and @mode == request.mode
    and @topic == request.topic
    and @needs == request.needs
    and @is_confidential == request.is_confidential
    and @length == request.length
    and @hours == request.hours
}
