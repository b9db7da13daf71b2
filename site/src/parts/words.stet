// Times and days, in the words that someone at the desk would use.
import time
import ../rules/directory { Directory, Team }
import ../rules/hours { Stretch }
import ../rules/ticks {
  Day, Tick, Weekday, day_of, tick_minutes, ticks_per_day, ticks_per_hour, time_of, weekday_of,
}

pub fn clock_time(time_of_day: Int) -> Text { exact_time(time_of_day * tick_minutes) }

pub fn exact_time(minute_of_day: Int) -> Text {
  (hour, minute) = (minute_of_day / 60, minute_of_day % 60)
  half = if hour % 24 < 12 { "am" } else { "pm" }
  on_dial = (hour + 11) % 12 + 1
  if minute == 0 { "{on_dial} {half}" } else { "{on_dial}:{minute.zero_pad(2)} {half}" }
}

pub fn time_span(start: Tick, end: Tick) -> Text {
  "{clock_time(time_of(start))} to {clock_time(time_of(end))}"
}

pub fn date(day: Int) -> Text {
  claim never panics

  // A backup that was mended by hand can hold any number.
  on_calendar = time.Date.from_day_number(Day.of(day) else return "an unknown day")
  "{weekday_of(day).short}, {time.month_names[on_calendar.month - 1].first_bytes(3)} {on_calendar.day}"
}

pub fn date_with_year(day: Day) -> Text { "{date(day)}, {time.Date.from_day_number(day).year}" }

pub fn day(which: Int, today: Int) -> Text {
  match which - today {
    0 => "Today"
    1 => "Tomorrow"
    else => date(which)
  }
}

pub fn moment(tick: Tick, today: Int) -> Text {
  "{day(day_of(tick), today)} at {clock_time(time_of(tick))}"
}

pub fn duration(length: Int) -> Text {
  (hours, minutes) = (length / ticks_per_hour, length % ticks_per_hour * tick_minutes)
  if hours == 0 { return "{minutes} minutes" }
  if minutes == 0 { hours.with_noun("hour", "hours") } else { "{hours} h {minutes} min" }
}

pub fn team(listed: Directory, which: Team) -> Text {
  which.members().map(id => listed.helper_name(id)).join(" and ")
}

// As in "A, B and C".
pub fn series(items: [Text]) -> Text {
  if items.size < 3 { return items.join(" and ") }
  "{items[..items.size - 1].join(", ")} and {items[items.size - 1]}"
}

fn weekdays(chosen: [Weekday]) -> Text {
  days = Weekday.all.filter(it => chosen.has(it))
  if days.size == 7 { return "Every day" }
  if days.size > 2 and Int(days[days.size - 1]) - Int(days[0]) == days.size - 1 {
    return "{days[0].short} to {days[days.size - 1].short}"
  }

  series(days.map(it => it.short))
}

pub fn stretch(which: Stretch) -> Text {
  times = match (which.from, which.to == ticks_per_day) {
    (0, true) => "all day"
    (_, true) => "{clock_time(which.from)} to midnight"
    (_, false) => time_span(which.from, which.to)
  }

  "{weekdays(which.weekdays)}, {times}"
}

expect [0, 1, 37, 48, 49, 52, 96].map(clock_time)
  == ["12 am", "12:15 am", "9:15 am", "12 pm", "12:15 pm", "1 pm", "12 am"]

expect [20_878, 20_879, 20_880].map(it => day(it, 20_878)) == ["Today", "Tomorrow", "Wed, Mar 3"]
expect [1, 4, 6, 8].map(duration) == ["15 minutes", "1 hour", "1 h 30 min", "2 hours"]

expect [hours.evenings, hours.weekends].map(stretch)
  == ["Mon to Fri, 5 pm to midnight", "Sat and Sun, all day"]

expect stretch(Stretch { weekdays: [:sunday, :monday, :tuesday], from: 0, to: 55 })
  == "Mon, Tue and Sun, 12 am to 1:45 pm"

expect [weekdays(Weekday.all), weekdays([:friday, :friday])] == ["Every day", "Fri"]
