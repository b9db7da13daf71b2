// A request as it's being filled in. The clock keeps running meanwhile, so its days are only
// settled against the time when it's read.
import ./brief
import ./helpers { Topic }
import ./languages { LanguageId, Level, Mode }
import ./requests { DayCount, Request, VisitTicks }
import ./ticks { Day, Now, Tick, TimeOfDay, tick_at }

pub data Draft {
  language: LanguageId? = none,
  mode: Mode = :speaking,
  topic: Topic = :library,
  needs: Level = :good,
  is_confidential: Bool = false,
  length: VisitTicks = 2,
  first_day: Day = 0,  // Any day that has passed means today.
  not_before: TimeOfDay = 0,
  days: DayCount = 7,
  note: Text = "",
}

pub fn Draft.request(self, now: Now) -> Request? {
  claim (result is none) == (@language is none)
  claim if result is some(request) { @asks_the_same_as(request) and request.note == @note.trim() }

  // The search looks at every time that the visitor gave, except those that have passed.
  claim if result is some(request) {
    day = max(@first_day, now.day)
    request.first_day == day and request.days == @days and every start: Tick {
      brief.visitor_can_come(request, start)
        == (start * 15 >= now.day * 1440 + now.minute
          and start >= day * 96 + @not_before
          and start + @length <= (day + @days) * 96)
    }
  }

  first_day = max(@first_day, now.day)
  Request {
    language: try @language,
    mode: @mode,
    topic: @topic,
    needs: @needs,
    is_confidential: @is_confidential,
    length: @length,
    first_day,
    not_before: max(@not_before, now.next_tick() - tick_at(first_day, 0)),
    days: @days,
    note: @note.trim(),
  }
}

// The draft that asks for a suggested request, which has other days or another rating.
pub fn Draft.following(self, suggested: Request) -> Draft {
  Draft { ..self, days: suggested.days, needs: suggested.needs }
}

// An earlier request, to search for again. It keeps the days that it has left, and if there are
// none, it gets a new week.
pub fn draft_from(earlier: Request, now: Now) -> Draft {
  claim result.asks_the_same_as(earlier) and result.note == earlier.note
  claim (result.first_day, result.not_before, result.days)
    == if earlier.remaining(now.next_tick()) is some(rest) {
      (rest.first_day, rest.not_before, rest.days)
    } else {
      (0, 0, 7)
    }

  var draft = Draft {
    language: earlier.language,
    mode: earlier.mode,
    topic: earlier.topic,
    needs: earlier.needs,
    is_confidential: earlier.is_confidential,
    length: earlier.length,
    note: earlier.note,
  }

  if earlier.remaining(now.next_tick()) is some(rest) {
    (draft.first_day, draft.not_before, draft.days) = (rest.first_day, rest.not_before, rest.days)
  }

  draft
}

spec fn Draft.asks_the_same_as(self, request: Request) -> Bool {
  @language == request.language
    and @mode == request.mode
    and @topic == request.topic
    and @needs == request.needs
    and @is_confidential == request.is_confidential
    and @length == request.length
}
