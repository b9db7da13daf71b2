// Printing a day's sheet in place of the page.
import icons { Icon }
import ../rules/sheet
import ../rules/ticks { Day }
import ../state/clock
import ../state/store
import ./day_sheet { DaySheet }

var day_to_print: Day? = none

fn print_day(day: Day) {
  // The clock can be hours behind for the first minute after the device wakes.
  clock.catch_up()
  @day_to_print = day
  Window.print()
}

// A phone's browser may send afterprint while it's still laying out the paper. So the sheet stays
// until the page is used again.
task put_the_sheet_away {
  run while @day_to_print is not none

  await Window.wait_for(["pointerdown", "keydown", "popstate"])
  @day_to_print = none
}

pub view PrintButton(day: Int) {
  <button disabled={day < clock.today} on.click={print_day(Day(day))}>
    <Icon name={icons.printer}/>"Print this day"
  </button>
}

pub view Printout() {
  day = @day_to_print else return

  <DaySheet day={day} sheet={sheet.for_day(store.desk, day, clock.now)} now={clock.now}/>
}
