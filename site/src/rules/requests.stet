// What a visitor needs, and when they can be at the branch.
import ./brief
import ./helpers { Topic }
import ./hours { Hours }
import ./languages { LanguageId, Level, Mode }
import ./ticks { Day, Tick, TimeOfDay, day_of, tick_at, time_of }

// A search looks at most four weeks ahead, which is every weekly shift four times over.
pub const max_days = 28

pub type DayCount = Int where 1 <= it <= max_days
pub type VisitTicks = Int where 1 <= it <= 8

pub data Request {
  language: LanguageId,
  mode: Mode,
  topic: Topic,
  needs: Level,  // The lowest rating that will do.
  is_confidential: Bool,
  length: VisitTicks,
  first_day: Day,
  not_before: TimeOfDay,  // On the first day only.
  days: DayCount,
  note: Text = "",
  hours: Hours = [],
}

pub fn Request.last_day(self) -> Int { @first_day + @days - 1 }

pub fn Request.opens(self) -> Tick { tick_at(@first_day, @not_before) }

pub fn Request.closes(self) -> Tick { tick_at(@first_day + @days, 0) }

// Whether the visitor can be there for the whole of a visit that starts at this tick.
pub fn Request.suits(self, start: Tick) -> Bool {
  claim result == brief.visitor_can_come(self, start)

  @has_days_for(start) and hours.allow(@hours, start, start + @length)
}

fn Request.has_days_for(self, start: Tick) -> Bool { @opens() <= start <= @closes() - @length }

// Whether the visitor's days and hours leave room for a visit, whoever is free.
pub fn Request.has_room(self) -> Bool {
  claim result == any start: Tick { brief.visitor_can_come(self, start) }

  for start in @opens()..@closes() {
    if @suits(start) { return true }
  }

  false
}

pub fn Request.is_ruled_out_by_hours(self) -> Bool { not @hours.is_empty() and not @has_room() }

// The same request without the time before `now`, or none if too little of its days is left for a
// visit. Its hours may still leave no room.
pub fn Request.remaining(self, now: Tick) -> Request? {
  claim every start: Tick {
    (result is some(rest) and brief.is_on_the_days(rest, start))
      == (brief.is_on_the_days(self, start) and start >= now)
  }

  claim if result is some(rest) {
    brief.is_on_the_days(rest, rest.opens())
      and rest == Request {
        ..self,
        first_day: rest.first_day,
        not_before: rest.not_before,
        days: rest.days,
      }
  }

  if now <= @opens() {
    return if @has_days_for(@opens()) { self } else { none }
  }

  if not @has_days_for(now) { return none }
  today = day_of(now)
  Request { ..self, first_day: today, not_before: time_of(now), days: @first_day + @days - today }
}

// The same, but none too if its hours leave no room in the days that remain.
pub fn Request.time_left(self, now: Tick) -> Request? {
  claim (result is not none)
    == any start: Tick { start >= now and brief.visitor_can_come(self, start) }
  claim result is none or result == @remaining(now)

  rest = try @remaining(now)
  if rest.has_room() { rest } else { none }
}
