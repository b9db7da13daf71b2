// The time on this device, to the minute, and whether its date can be believed.
import locale
import storage
import time
import ../rules/ticks { Day, Now }

// A page test's own clock never jumps, so a test of sleeping, or of a wrong date, fakes this.
pub port DeviceClock {
  now() -> Moment
}

pub data RealClock {}

pub RealClock is DeviceClock {
  fn now(self) -> Moment { Clock.now() }
}

pub var now = read_clock()
pub live today = @now.day

const most_days_unasked = 28

// The day on which any tab was last open. It's apart from the records, so that no backup has it.
live last_open = storage.slot<Day?>("last-open", none, shows_notice: false)

// A date that's this far ahead would erase visits that are still to come, if it's wrong.
pub live is_in_doubt = @last_open.value is some(day) and @today - day > most_days_unasked

fn read_clock() -> Now {
  moment = DeviceClock.now()
  on_the_wall = moment + (locale.utc_offset(moment) else 0s)
  Now {
    day: time.date(on_the_wall).day_number(),
    minute: time.time_of_day(on_the_wall).ms_since_midnight() / 60_000,
  }
}

pub fn catch_up() { @now = read_clock() }

pub fn accept_date(day: Day) { @last_open.set(day) }

// Returns false if the date is in doubt. It looks again, since that may have only just changed.
pub fn check_date() -> Bool {
  catch_up()
  @last_open.read_again()
  if @is_in_doubt { return false }
  accept_date(@today)
  true
}

task note_each_day {
  restart on @today

  _ = check_date()
}

task keep_time {
  loop {
    await sleep(Duration.from_ms(60_000 - Clock.now().ms().floor_mod(60_000)))
    catch_up()
  }
}
