// The times of the week at which a visitor can come. In the rules, "hours" are always these, and a
// helper has shifts and absences.
import ./brief
import ./ticks {
  Tick, TimeOfDay, Weekday, day_of, ticks_per_day, ticks_per_hour, time_of, weekday_of,
}

// One that's still being entered may have a flaw.
pub data Stretch { weekdays: List<Weekday>, from: TimeOfDay, to: TimeOfDay }

pub type Flaw = no_weekday | backward

pub fn Stretch.flaw(self) -> Flaw? {
  if @weekdays.is_empty() { return :no_weekday }
  if @to <= @from { :backward } else { none }
}

pub const evenings = Stretch {
  weekdays: [:monday, :tuesday, :wednesday, :thursday, :friday],
  from: 17 * ticks_per_hour,
  to: ticks_per_day,
}

pub const weekends = Stretch { weekdays: [:saturday, :sunday], from: 0, to: ticks_per_day }

// The weekdays stay in order, so that two stretches for the same times are equal.
pub fn Stretch.toggling(self, weekday: Weekday) -> Stretch {
  Stretch { ..self, weekdays: Weekday.all.filter(it => @weekdays.has(it) != (it == weekday)) }
}

// With no stretches, any time will do.
pub type Hours = List<Stretch> where it.all(stretch => stretch.flaw() is none)

// Going a tick at a time lets a visit run from one stretch into another that touches it.
pub fn allow(hours: [Stretch], start: Tick, end: Tick) -> Bool {
  claim result == brief.is_within(hours, start, end)

  if hours.is_empty() { return true }
  for tick in start..end {
    if not include(hours, tick) { return false }
  }

  true
}

pub fn include(hours: [Stretch], tick: Tick) -> Bool {
  (weekday, time) = (weekday_of(day_of(tick)), time_of(tick))
  hours.any(it => it.from <= time < it.to and it.weekdays.has(weekday))
}
