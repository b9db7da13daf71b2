// The times of the week at which a visitor can come.
import ./brief
import ./ticks { Tick, TimeOfDay, Weekday, day_of, time_of, weekday_of }

// One that's still being entered may have a flaw.
pub data Stretch { weekdays: List<Weekday>, from: TimeOfDay, to: TimeOfDay }

pub type Flaw = no_weekday | backward

pub fn Stretch.flaw(self) -> Flaw? {
  if @weekdays.is_empty() { return :no_weekday }
  if @to <= @from { :backward } else { none }
}

// With no stretches, any time will do.
pub type Hours = List<Stretch> where it.all(stretch => stretch.flaw() is none)

// Going a tick at a time lets a visit run from one stretch into another that touches it.
pub fn allow(hours: [Stretch], start: Tick, end: Tick) -> Bool {
  claim result == brief.is_within(hours, start, end)

  if hours.is_empty() { return true }
  for tick in start..end {
    if not include(hours, tick) { return false }
  }

  true
}

pub fn include(hours: [Stretch], tick: Tick) -> Bool {
  (weekday, time) = (weekday_of(day_of(tick)), time_of(tick))
  hours.any(it => it.from <= time < it.to and it.weekdays.has(weekday))
}
