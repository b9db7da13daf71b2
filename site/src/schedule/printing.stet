// What's printed in place of the page: a day's sheet, or a line that keeps a secret off paper.
import icons { Icon }
import widgets/toasts
import ../parts/refusals
import ../rules/sheet
import ../rules/ticks { Day }
import ../state/checks
import ../state/clock
import ../state/store
import ./day_sheet { DaySheet }

pub var day_to_print: Day? = none

fn print_day(day: Day) {
  // It prints, or else says why not.
  claim Window.print called or toasts.show called

  checks.before_printing() catch refusal { return refusals.show(refusal) }
  if day < clock.today {
    toasts.show("That day has passed, so nothing was printed.", kind: :warning)
    return
  }

  @day_to_print = day
  Window.print()
}

// A phone's browser may send afterprint while it's still laying out the paper. So the sheet stays
// until the page is used again.
task put_the_sheet_away {
  run while @day_to_print is not none

  await Window.wait_for(["pointerdown", "keydown", "popstate"])
  @day_to_print = none
}

// Until then, the browser's own menu can print it again.
task keep_the_sheet_current {
  run while @day_to_print is not none

  claim never uses Storage.set

  loop {
    await Window.wait_for(["beforeprint"])
    checks.before_printing() catch _ { @day_to_print = none }
  }
}

pub view PrintButton(day: Int) {
  claim never uses Storage.set

  <button disabled={day < clock.today} on.click={print_day(Day(day))}>
    <Icon name={icons.printer}/>"Print this day"
  </button>
}

pub view Printout() {
  now = clock.now

  if @day_to_print is some(day) and day >= now.day {
    <DaySheet day={day} sheet={sheet.for_day(store.desk, day, now)} now={now}/>
  } else {
    <p class="withheld">
      "This page isn’t printed, because it’s set to show confidential details."
    </p>
  }
}
