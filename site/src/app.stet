// The frame of the page. The screen is named in the address's fragment, so that Back works and the
// page can be served from any folder of any static host.
import icons { Icon }
import router
import site
import widgets/dialog
import widgets/toasts
import widgets/tooltips
import ./find/finder { FindScreen }
import ./languages/language_list { LanguagesScreen }
import ./parts/privacy
import ./people/editor { OpenEditor }
import ./people/people { PeopleScreen }
import ./records/records { RecordsMenu, RecordsNotice }
import ./recruit/recruit { RecruitScreen }
import ./rules/bookings { Booking }
import ./rules/ticks { Now }
import ./schedule/printing { Printout }
import ./schedule/schedule { ScheduleScreen }
import ./state/clock { DeviceClock, RealClock }
import ./state/desk_changes
import ./state/form
import ./state/store
import ./state/undo

// No handler on any screen saves over records that can't be read, or replaces the records unasked.
claim never uses Storage.set except [store.save_change, store.replace_all, clock.accept_date]
claim before store.save_change(_) { store.check_readable() returned true }
claim before store.replace_all(_) { dialog.confirm returned true }

// Nor does any erase or change them while the date is in doubt.
claim before store.save_change(_) { clock.check_date() returned true }
claim before store.replace_all(_) { clock.check_date() returned true }

// Nor while this tab has an unsaved change, and has missed what another has saved since.
claim before store.save_change(_) { store.check_up_to_date() returned true }
claim before store.replace_all(_) { store.check_up_to_date() returned true }

// The page's clock is behind just after the device wakes, so it's read again for every booking, and
// the visit doesn't start before that minute.
claim before desk_changes.book(booking) { is_in_time(booking, clock.now) }
claim before desk_changes.book_again(_, booking) { is_in_time(booking, clock.now) }
claim before desk_changes.move(_, booking) { is_in_time(booking, clock.now) }

spec fn is_in_time(booking: Booking, now: Now) -> Bool {
  clock.catch_up() called and booking.start * 15 >= now.day * 1440 + now.minute
}

// While the form is open on a visit or an unmet request, nothing is booked or recorded except in
// its place. So during a move, no second visit is booked, and nothing goes unmet.
claim before desk_changes.book(_) { form.original is none }
claim before desk_changes.record_unmet(_) { form.original is none }
claim before desk_changes.move(seen, _) { form.original == some(:visit(seen)) }
claim before desk_changes.book_again(seen, _) { form.original == some(:unmet(seen)) }
claim before desk_changes.record_again(seen, _) { form.original == some(:unmet(seen)) }

// A sheet is printed from the clock and the saved records as they are then, and for no past day.
claim before Window.print() {
  clock.catch_up() called
    and store.check_readable() returned true
    and store.check_up_to_date() returned true
}

claim before Window.print() { printing.day_to_print is some(day) and day >= clock.now.day }

// Every Undo goes through undo.offer, so that none outlasts the records that it was offered for.
claim never uses toasts.show_with_button except [undo.offer]

// A request that's covered is put in the form only after a question was answered yes.
claim before form.reopen(original) {
  privacy.is_covered(original.request(), _) returned false or dialog.confirm returned true
}

with DeviceClock = RealClock {}

const config = site.Config { base: "./" }

table Screen | label: Str  | icon: icons.Drawing {
  find       | "Find help" | icons.search
  schedule   | "Schedule"  | icons.calendar_days
  helpers    | "Helpers"   | icons.users
  languages  | "Languages" | icons.earth
  recruit    | "Recruit"   | icons.sprout
}

live shown = Screen.from_name(router.fragment()) else :find

// A visit that fell through is flagged until it has been dealt with, or its time has passed.
live visitors_to_tell =
  store.desk.unmet.count((_, it) => it.lost_start is some(start) and start >= clock.now.tick())

// No element is named by the fragment, so the browser doesn't scroll by itself.
task start_at_the_top {
  restart on @shown

  Window.scroll_to("top")
}

view Page() {
  <title>"{@shown.label} · Branch Interpreter Directory"</title>
  <div class="shell" id="top">
    <header>
      <a class="brand" href="#find"><Icon name={icons.languages}/>"Interpreter Directory"</a>
      <nav>
        for item in Screen.all {
          <a href="#{item.name}" aria-current={if item == @shown { "page" }}>
            <Icon name={item.icon}/>{item.label}
            if item == :recruit and @visitors_to_tell > 0 {
              <span class="badge to-tell" role="img" aria-label="{@visitors_to_tell} to rebook">
                {@visitors_to_tell}
              </span>
            }
          </a>
        }
      </nav>
      <div class="row"><RecordsMenu/></div>
    </header>
    <main class="flow">
      <RecordsNotice/>
      match @shown {
        :find => <FindScreen/>
        :schedule => <ScheduleScreen/>
        :helpers => <PeopleScreen/>
        :languages => <LanguagesScreen/>
        :recruit => <RecruitScreen/>
      }
    </main>
    <OpenEditor/>
    <dialog.ConfirmDialog/>
    <toasts.ToastList/>
    <tooltips.Tooltips/>
  </div>
  <Printout/>
}
