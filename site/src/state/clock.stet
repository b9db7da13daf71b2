// The time on this device, to the minute.
import locale
import time
import ../rules/ticks { Now }

// A page test's own clock never jumps, so a test of sleeping, or of a wrong date, fakes this.
pub port DeviceClock {
  now() -> Moment
}

pub data RealClock {}

pub RealClock is DeviceClock {
  fn now(self) -> Moment { Clock.now() }
}

pub var now = read_clock()
pub live today = @now.day

fn read_clock() -> Now {
  moment = DeviceClock.now()
  on_the_wall = moment + (locale.utc_offset(moment) else 0s)
  Now {
    day: time.date(on_the_wall).day_number(),
    minute: time.time_of_day(on_the_wall).ms_since_midnight() / 60_000,
  }
}

pub fn catch_up() { @now = read_clock() }

task keep_time {
  loop {
    await sleep(Duration.from_ms(60_000 - Clock.now().ms().floor_mod(60_000)))
    catch_up()
  }
}
