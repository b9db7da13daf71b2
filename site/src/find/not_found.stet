// The answer when nobody can help: why not, and what to try.
import avatar { Avatar }
import ../parts/reasons
import ../parts/words
import ../rules/gaps { Gap }
import ../rules/hours { Flaw }
import ../rules/requests { Request }
import ../state/form
import ../state/store
import ./found { NoteForm, Suggestion }

pub view NotFound(request: Request, gap: Gap) {
  live misses = if gap == :no_room { [] } else { gaps.near_misses(store.directory, request) }

  <section class="card not-found">
    <hgroup role="status">
      if gap != :no_room { <p class="kind">"No helper, and no relay"</p> }
      <h2>{reasons.gap(store.directory, request, gap)}</h2>
      if gap == :no_room {
        <p>
          "They don’t hold {words.duration(request.length)} in what’s left of the visitor’s days. Change the hours, the days or the length."
        </p>
      }
    </hgroup>
    if not @misses.is_empty() {
      <ul class="misses" aria-label="Who comes close">
        for (id, obstacle) in @misses key id {
          name = store.directory.helper_name(id)
          <li>
            <Avatar name={name} aria-hidden="true"/>
            <p><strong>{name}</strong>" {reasons.obstacle(store.directory, request, obstacle)}"</p>
          </li>
        }
      </ul>
    }
    if gaps.by_waiting(form.desk, request) is some(offer) {
      <Suggestion offer={offer} button="Wait longer">"If the visitor can come later"</Suggestion>
    }
    if gaps.at_lower_rating(form.desk, request) is some(offer) {
      level = offer.booking.request.needs.label
      <Suggestion offer={offer} button="Accept {level}">"If {level} would do"</Suggestion>
    }
    if gaps.at_any_time(form.desk, request) is some(offer) {
      <Suggestion offer={offer} button="Any time">"If any time would do"</Suggestion>
    }
    if gap != :no_room and form.moving is none {
      <p class="muted">"Recording the request adds it to the list of skills to recruit."</p>
      <NoteForm on.submit={form.record_unmet(request)}>"Record as unmet"</NoteForm>
    }
  </section>
}

pub view DaysPassed() {
  <section class="card not-found">
    <hgroup role="status">
      <h2>{reasons.days_passed}</h2>
      <p>"Ask when they can come, and choose new days under From and Until."</p>
    </hgroup>
  </section>
}

pub view FlawedHours(flaw: Flaw) {
  <section class="card not-found">
    <hgroup role="status">
      <h2>{reasons.flaw(flaw)}</h2>
      <p>{reasons.remedy(flaw)}</p>
    </hgroup>
  </section>
}
