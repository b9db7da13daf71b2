// The branch's clock. Time is counted in ticks of a quarter of an hour, as the clock on the wall
// shows it, so a shift that starts at 9 starts at 9 on both sides of a change to daylight time.
import time

pub const tick_minutes = 15
pub const ticks_per_hour = 4
pub const ticks_per_day = 96

// Days since 1 January 1970, up to the end of the year 9999.
pub type Day = Int where 0 <= it <= 2_932_896

// Ticks since the start of day 0.
pub type Tick = Int

// Ticks since midnight. The last one is the midnight that ends the day.
pub type TimeOfDay = Int where 0 <= it <= ticks_per_day

pub table Weekday | label: Str  | short: Str {
  monday          | "Monday"    | "Mon"
  tuesday         | "Tuesday"   | "Tue"
  wednesday       | "Wednesday" | "Wed"
  thursday        | "Thursday"  | "Thu"
  friday          | "Friday"    | "Fri"
  saturday        | "Saturday"  | "Sat"
  sunday          | "Sunday"    | "Sun"
}

pub fn tick_at(day: Int, time_of_day: Int) -> Tick { day * ticks_per_day + time_of_day }

pub fn day_of(tick: Tick) -> Int {
  claim result * 96 <= tick < (result + 1) * 96

  tick.floor_div(ticks_per_day)
}

pub fn time_of(tick: Tick) -> Int {
  claim day_of(tick) * 96 + result == tick

  tick.floor_mod(ticks_per_day)
}

// Day 0 was a Thursday.
pub fn weekday_of(day: Int) -> Weekday {
  claim Int(result) == (day + Int(Weekday.thursday)).floor_mod(7)

  Weekday.all[(day.floor_mod(7) + 3) % 7]
}

// The tick as a Moment whose time in UTC is what the clock on the wall shows. It's for sorting,
// so a tick that's off the calendar goes with the first day.
pub fn on_the_wall(tick: Tick) -> Moment {
  claim never panics

  day = Day.of(day_of(tick)) else 0
  time.Date.from_day_number(day).start_of_day() + 1m * (time_of(tick) * tick_minutes)
}

pub type MinuteOfDay = Int where 0 <= it < 1440
pub data Now { day: Day, minute: MinuteOfDay }

// The tick that's under way.
pub fn Now.tick(self) -> Tick {
  claim result * 15 <= @day * 1440 + @minute < (result + 1) * 15

  tick_at(@day, @minute / tick_minutes)
}

// The first tick that doesn't start before this minute, so that nothing is booked in the past.
pub fn Now.next_tick(self) -> Tick {
  claim (result - 1) * 15 < @day * 1440 + @minute <= result * 15

  tick_at(@day, @minute.ceil_div(tick_minutes))
}

test "weekdays agree with the calendar" (day: Day) {
  expect Int(weekday_of(day)) + 1 == time.Date.from_day_number(day).weekday()
}

test "a time between two ticks is rounded up" {
  expect time_of(Now { day: 10, minute: 9 * 60 }.next_tick()) == 36
  expect time_of(Now { day: 10, minute: 9 * 60 + 1 }.next_tick()) == 37
  expect Now { day: 10, minute: 23 * 60 + 50 }.next_tick() == tick_at(11, 0)
}
