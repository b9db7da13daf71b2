// The time on this device, to the minute.
import locale
import time
import ../rules/ticks { Now }

pub var now = read_clock()
pub live today = @now.day

fn read_clock() -> Now {
  moment = Clock.now()
  on_the_wall = moment + (locale.utc_offset(moment) else 0s)
  Now {
    day: time.date(on_the_wall).day_number(),
    minute: time.time_of_day(on_the_wall).ms_since_midnight() / 60_000,
  }
}

pub fn catch_up() { @now = read_clock() }

task keep_time {
  loop {
    await sleep(Duration.from_ms(60_000 - Clock.now().ms().floor_mod(60_000)))
    catch_up()
  }
}
