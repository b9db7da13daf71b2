// What the brief means by a possible booking. It's used only in claims, and is worded from the
// records alone. It mustn't call the code that does the matching, or one slip would change both.
import ./bookings { Booking }
import ./desk { Desk }
import ./directory { Directory, Team }
import ./helpers { Helper, HelperId }
import ./hours { Stretch }
import ./languages { LanguageId, Level, Mode }
import ./requests { Request }
import ./ticks { Tick, day_of, time_of, weekday_of }

pub spec fn meets(level: Level, needed: Level) -> Bool {
  level == needed or level == :fluent or needed == :basic
}

pub spec fn is_listed_for(listed: Directory, id: LanguageId, mode: Mode) -> Bool {
  listed.languages.get(id) is some(language) and language.is_signed == (mode == :signing)
}

pub spec fn has_ability(person: Helper, language: LanguageId, mode: Mode, level: Level) -> Bool {
  any it in person.abilities {
    it.language == language and it.mode == mode and meets(it.level, level)
  }
}

// Whether `offered` is recorded as standing in for `wanted`, in this mode and this well.
pub spec fn stands_in(
  listed: Directory,
  offered: LanguageId,
  wanted: LanguageId,
  mode: Mode,
  level: Level,
) -> Bool {
  any it in listed.substitutes {
    it.offered == offered and it.wanted == wanted and it.mode == mode and meets(it.at_best, level)
  }
}

pub spec fn reaches(
  listed: Directory,
  person: Helper,
  language: LanguageId,
  mode: Mode,
  level: Level,
) -> Bool {
  has_ability(person, language, mode, level) or any it in listed.substitutes {
    it.wanted == language
      and it.mode == mode
      and meets(it.at_best, level)
      and has_ability(person, it.offered, mode, level)
  }
}

pub spec fn share_a_language(a: Helper, b: Helper, level: Level) -> Bool {
  any it in a.abilities {
    it.mode != :reading and meets(it.level, level) and has_ability(b, it.language, it.mode, level)
  }
}

// Whether the team could take the request at this level, leaving time aside.
pub spec fn qualifies(listed: Directory, request: Request, team: Team, level: Level) -> Bool {
  match team {
    :alone(id) => listed.helpers.get(id) is some(person)
      and reaches(listed, person, request.language, request.mode, level)
      and person.topics.has(request.topic)
      and (not request.is_confidential or person.is_approved)
    :relay(first, second) => first != second
      and listed.helpers.get(first) is some(interpreter)
      and listed.helpers.get(second) is some(adviser)
      and reaches(listed, interpreter, request.language, request.mode, level)
      and share_a_language(interpreter, adviser, level)
      and adviser.topics.has(request.topic)
      and (not request.is_confidential or (interpreter.is_approved and adviser.is_approved))
  }
}

// Whether the whole of a visit that starts at this tick is on the visitor's days.
pub spec fn is_on_the_days(request: Request, start: Tick) -> Bool {
  start >= request.first_day * 96 + request.not_before
    and start + request.length <= (request.first_day + request.days) * 96
}

// Whether each quarter of an hour from start to end is in some stretch, if there are any.
pub spec fn is_within(hours: [Stretch], start: Tick, end: Tick) -> Bool {
  hours.size == 0 or every tick in start..end {
    any it in hours {
      it.weekdays.has(weekday_of(day_of(tick))) and it.from <= time_of(tick) < it.to
    }
  }
}

pub spec fn visitor_can_come(request: Request, start: Tick) -> Bool {
  is_on_the_days(request, start) and is_within(request.hours, start, start + request.length)
}

pub spec fn is_at_work(person: Helper, tick: Tick) -> Bool {
  (any shift in person.shifts {
    shift.weekday == weekday_of(day_of(tick)) and shift.from <= time_of(tick) < shift.to
  })
    and every absence in person.absences {
      day_of(tick) < absence.first or day_of(tick) > absence.last
    }
}

spec fn works_through(listed: Directory, id: HelperId, booking: Booking) -> Bool {
  listed.helpers.get(id) is some(person)
    and every tick in booking.start..booking.start + booking.request.length {
      is_at_work(person, tick)
    }
}

// Whether the visitor can come and the whole team is at work, leaving other bookings aside.
pub spec fn all_can_come(listed: Directory, booking: Booking) -> Bool {
  visitor_can_come(booking.request, booking.start) and match booking.team {
    :alone(id) => works_through(listed, id, booking)
    :relay(first, second) =>
      works_through(listed, first, booking) and works_through(listed, second, booking)
  }
}

spec fn is_in(team: Team, id: HelperId) -> Bool {
  match team {
    :alone(only) => id == only
    :relay(first, second) => id == first or id == second
  }
}

spec fn is_booked_during(desk: Desk, id: HelperId, booking: Booking) -> Bool {
  end = booking.start + booking.request.length
  (any _, other in desk.bookings {
    is_in(other.team, id)
      and max(other.start, booking.start) < min(other.start + other.request.length, end)
  })
    or any it in desk.busy_times {
      is_in(it.team, id) and it.start < end and booking.start < it.end
    }
}

pub spec fn all_are_free(desk: Desk, booking: Booking) -> Bool {
  all_can_come(desk.directory, booking) and match booking.team {
    :alone(id) => not is_booked_during(desk, id, booking)
    :relay(first, second) =>
      not is_booked_during(desk, first, booking) and not is_booked_during(desk, second, booking)
  }
}

pub spec fn is_allowed(listed: Directory, booking: Booking) -> Bool {
  qualifies(listed, booking.request, booking.team, booking.request.needs)
    and all_can_come(listed, booking)
}

pub spec fn is_possible(desk: Desk, booking: Booking) -> Bool {
  qualifies(desk.directory, booking.request, booking.team, booking.request.needs)
    and all_are_free(desk, booking)
}
