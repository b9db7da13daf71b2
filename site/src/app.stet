// The frame of the page. The screen is named in the address's fragment, so that Back works and the
// page can be served from any folder of any static host.
import icons { Icon }
import router
import site
import widgets/dialog
import widgets/toasts
import widgets/tooltips
import ./find/finder { FindScreen }
import ./languages/language_list { LanguagesScreen }
import ./people/people { PeopleScreen }
import ./records/records { RecordsMenu, RecordsNotice }
import ./recruit/recruit { RecruitScreen }
import ./schedule/schedule { ScheduleScreen }

const config = site.Config { base: "./" }

table Screen | label: Str  | icon: icons.Drawing {
  find       | "Find help" | icons.search
  schedule   | "Schedule"  | icons.calendar_days
  helpers    | "Helpers"   | icons.users
  languages  | "Languages" | icons.earth
  recruit    | "Recruit"   | icons.sprout
}

live shown = Screen.from_name(router.fragment()) else :find

view Page() {
  <title>"{@shown.label} · Branch Interpreter Directory"</title>
  <div class="shell">
    <header>
      <a class="brand" href="#find"><Icon name={icons.languages}/>"Interpreter Directory"</a>
      <nav>
        for item in Screen.all {
          <a href="#{item.name}" aria-current={if item == @shown { "page" }}>
            <Icon name={item.icon}/>{item.label}
          </a>
        }
      </nav>
      <div class="row"><RecordsMenu/></div>
    </header>
    <main class="flow">
      <RecordsNotice/>
      match @shown {
        :find => <FindScreen/>
        :schedule => <ScheduleScreen/>
        :helpers => <PeopleScreen/>
        :languages => <LanguagesScreen/>
        :recruit => <RecruitScreen/>
      }
    </main>
    <dialog.ConfirmDialog/>
    <toasts.ToastList/>
    <tooltips.Tooltips/>
  </div>
}
