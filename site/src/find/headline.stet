// On a narrow screen the answer is below the form, so its headline stays in view above that.
import icons { Icon }
import ../parts/reasons
import ../parts/words
import ../state/clock
import ../state/form
import ../state/store

// It's there even with no answer, so that the form doesn't jump when one comes.
pub view Headline() {
  <button class="plain headline" on.click={Window.scroll_to("answer")}>
    <span class="lines">
      match form.answer {
        :found(offer) => {
          <strong class="offer">{words.moment(offer.booking.start, clock.today)}</strong>
          <small>"With {words.team(store.directory, offer.booking.team)}"</small>
        }
        :not_found(request, gap) => <strong>{reasons.gap(store.directory, request, gap)}</strong>
        :days_passed => <strong>{reasons.days_passed}</strong>
        :flawed(flaw) => <strong>{reasons.flaw(flaw)}</strong>
        :no_language => <span class="muted">"Choose a language for an answer"</span>
      }
    </span>
    <Icon name={icons.arrow_down}/>
    <span class="sr-only">"Go to the answer"</span>
  </button>
}
