// Who is in on a day, and the visits that are still to come.
import icons { Icon }
import ../parts/timeline { Timeline }
import ../parts/words
import ../rules/day_plan
import ../state/clock
import ../state/desk_changes
import ../state/store
import ./printing { PrintButton }
import ./visits { Visits }

pub view ScheduleScreen() {
  var days_ahead = 0
  live day = clock.today + @days_ahead
  live ids = day_plan.on_duty(store.desk, @day)
  live away = store.directory.helpers.values().filter(it => it.is_away(@day)).map(it => it.name)

  <header>
    <hgroup>
      <h1>"Schedule"</h1>
      <p>"Who is in, and the visits that have been promised."</p>
    </hgroup>
  </header>
  <section class="card stack day">
    <div class="row">
      <h2 aria-live="polite">{words.day(@day, clock.today)}</h2>
      <PrintButton day={@day}/>
      <div class="row end">
        <button disabled={@days_ahead == 0} on.click={@days_ahead = 0}>"Back to today"</button>
        <button
          class="icon"
          aria-label="Previous day"
          disabled={@days_ahead <= -desk_changes.days_remembered}
          on.click={@days_ahead -= 1}
        >
          <Icon name={icons.chevron_left}/>
        </button>
        <button class="icon" aria-label="Next day" on.click={@days_ahead += 1}>
          <Icon name={icons.chevron_right}/>
        </button>
      </div>
    </div>
    if @ids.is_empty() {
      <p class="empty">"Nobody is on duty."</p>
    } else {
      <Timeline day={@day} ids={@ids}/>
    }
    if not @away.is_empty() { <p class="muted away">"Away: {@away.join(", ")}"</p> }
  </section>
  <Visits/>
}
