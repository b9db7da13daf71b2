// A request as it's being filled in. The clock keeps running meanwhile, so its days are only
// settled against the time when it's read.
import ./helpers { Topic }
import ./languages { LanguageId, Level, Mode }
import ./requests { DayCount, Request, VisitTicks }
import ./ticks { Day, Now, TimeOfDay, tick_at, tick_minutes }

pub data Draft {
  language: LanguageId? = none,
  mode: Mode = :speaking,
  topic: Topic = :library,
  needs: Level = :good,
  is_confidential: Bool = false,
  length: VisitTicks = 2,
  first_day: Day = 0,  // Any day that has passed means today.
  not_before: TimeOfDay = 0,
  days: DayCount = 7,
  note: Text = "",
}

pub fn Draft.request(self, now: Now) -> Request? {
  claim if result is some(request) { request.is_confidential == @is_confidential }

  // No search ever looks at a time that has passed.
  claim if result is some(request) {
    request.opens() * tick_minutes >= now.day * 1440 + now.minute
  }

  first_day = max(@first_day, now.day)
  Request {
    language: try @language,
    mode: @mode,
    topic: @topic,
    needs: @needs,
    is_confidential: @is_confidential,
    length: @length,
    first_day,
    not_before: max(@not_before, now.next_tick() - tick_at(first_day, 0)),
    days: @days,
    note: @note.trim(),
  }
}

// An earlier request, to search for again. It keeps the days that it has left, and if there are
// none, it gets a new week.
pub fn draft_from(earlier: Request, now: Now) -> Draft {
  claim result.language == earlier.language and result.mode == earlier.mode
  claim result.topic == earlier.topic and result.needs == earlier.needs
  claim result.is_confidential == earlier.is_confidential and result.length == earlier.length

  var draft = Draft {
    language: earlier.language,
    mode: earlier.mode,
    topic: earlier.topic,
    needs: earlier.needs,
    is_confidential: earlier.is_confidential,
    length: earlier.length,
    note: earlier.note,
  }

  if earlier.remaining(now.next_tick()) is some(rest) {
    (draft.first_day, draft.not_before, draft.days) = (rest.first_day, rest.not_before, rest.days)
  }

  draft
}
