// The days on which a visitor can come, as the form's From, Starting at and Until hold them.
import ./requests { max_days }
import ./ticks { Day, TimeOfDay }

// `not_before` is for the first day only. The first day moves up with the calendar, and the last
// doesn't, so once they've all passed, `last` is before `first`.
pub data Days {
  first: Day,
  not_before: TimeOfDay = 0,
  // Move and Search again fill in `not_before` too, and may take it from the clock.
  is_time_chosen: Bool = false,
  last: Int,
} where last < first + max_days

pub fn week_from(today: Day) -> Days { Days { first: today, last: today + 6 } }

pub fn Days.have_passed(self) -> Bool { @last < @first }

// What's left of them today.
pub fn Days.as_of(self, today: Day) -> Days {
  if @first < today { Days { first: today, last: @last } } else { self }
}

// Changes Starting at.
pub fn Days.starting_at(self, time: TimeOfDay) -> Days {
  Days { ..self, not_before: time, is_time_chosen: true }
}

// Changes From. Only a time that the supervisor chose goes along to the new day.
pub fn Days.starting_on(self, first: Day) -> Days {
  claim result.first == first and result.is_time_chosen == @is_time_chosen
  claim result.not_before == if @is_time_chosen { @not_before } else { 0 }
  claim result.last
    == if first > @last { first } else if @last - first + 1 > 28 { first + 27 } else { @last }

  not_before = if @is_time_chosen { @not_before } else { 0 }
  Days { ..self, first, not_before, last: @last.clamp(first, first + max_days - 1) }
}
