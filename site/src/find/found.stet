// The answer when someone can help.
import icons { Icon }
import ../parts/modes { LevelMeter }
import ../parts/timeline { Timeline }
import ../parts/words
import ../rules/gaps
import ../rules/search { Offer }
import ../rules/ticks { day_of }
import ../state/clock
import ../state/form
import ../state/store
import ./chain { ChainDiagram }

const most_offers_shown = 6

pub view Found(offer: Offer) {
  live booking = offer.booking

  <section class="card found">
    <header>
      <hgroup role="status">
        <p class="kind">
          if @booking.team is :alone(_) {
            "One helper"
          } else if @booking.request.hours.is_empty() {
            "A relay, since nobody can help alone"
          } else {
            "A relay, since nobody can help alone in these hours"
          }
        </p>
        <h2>{words.moment(@booking.start, clock.today)}</h2>
      </hgroup>
      <div class="row">
        if @booking.request.is_confidential {
          <p class="pill"><Icon name={icons.lock}/>"Approved helpers only"</p>
        }
        <p class="pill rating">"Rated " <LevelMeter level={offer.chain.rating()}/></p>
      </div>
    </header>
    <ChainDiagram offer={offer}/>
    <Timeline
      day={day_of(@booking.start)}
      ids={@booking.team.members()}
      proposed={@booking}
      moving={form.moving}
    />
    if form.offers.first() is some(best) and gaps.sooner_than(form.desk, best) is some(sooner) {
      <Suggestion offer={sooner} button="Can’t wait">"A relay could be sooner"</Suggestion>
    }
    <NoteForm on.submit={form.book(@booking)}>
      if form.moving is none { "Book this time" } else { "Move to this time" }
    </NoteForm>
  </section>
}

// An offer for a changed request, with a button that makes that change. Its children lead in.
pub view Suggestion(offer: Offer, button: Str, children: view()) {
  live booking = offer.booking

  <div class="suggestion">
    <Icon name={icons.lightbulb}/>
    <p>
      children()
      ": "<strong>{words.moment(@booking.start, clock.today)}</strong>
      ", with {words.team(store.directory, @booking.team)}."
    </p>
    <button on.click={form.follow(offer)}>{button}</button>
  </div>
}

// The last step of a request. Its children name the button.
pub view NoteForm(children: view(), on.submit) {
  <form class="finish" on.submit={on.submit()}>
    <input
      aria-label="Visitor’s name or a note"
      placeholder="Visitor’s name or a note (optional)"
      autocomplete="off"
      value={form.draft.note}
      on.input={form.set_note(value)}
    />
    <button class="primary">children()</button>
  </form>
}

pub view OtherOffers(shown: Offer) {
  if form.offers.size < 2 { return }

  <section class="card stack">
    <h2>"Who could help, soonest first"</h2>
    <ul class="offers">
      for offer in form.offers[..min(most_offers_shown, form.offers.size)] key offer.booking.team {
        <li>
          <button
            class="plain"
            aria-pressed={offer.booking.team == shown.booking.team}
            on.click={form.pick(offer.booking.team)}
          >
            <strong>{words.team(store.directory, offer.booking.team)}</strong>
            <time>{words.moment(offer.booking.start, clock.today)}</time>
            <LevelMeter level={offer.chain.rating()}/>
          </button>
        </li>
      }
    </ul>
    if form.offers.size > most_offers_shown {
      <small class="muted">"These are the first {most_offers_shown} of {form.offers.size}."</small>
    }
  </section>
}
