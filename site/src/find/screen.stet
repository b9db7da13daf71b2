// The screen where a request is taken and answered.
import ../parts/modes { LevelMeter }
import ../parts/timeline { Timeline }
import ../parts/words
import ../rules/search { Offer }
import ../rules/ticks { day_of }
import ../state/clock
import ../state/form
import ../state/store
import ./chain { ChainDiagram }
import ./request_form { RequestForm }

pub view FindScreen() {
  live offers = form.request.map(request => search.offers(store.desk, request)) else []

  <header>
    <hgroup>
      <h1>"Who can help?"</h1>
      <p>"One helper if there is one, or else two who can relay through a language they share."</p>
    </hgroup>
  </header>
  <div class="finder">
    <RequestForm/>
    <div class="answer">
      if @offers.first() is some(offer) { <Found offer={offer}/> }
    </div>
  </div>
}

view Found(offer: Offer) {
  <section class="card found">
    <header>
      <hgroup role="status">
        <p class="kind">
          if offer.chain.bridge is none {
            "One helper"
          } else {
            "A relay, since nobody can help alone"
          }
        </p>
        <h2>{words.moment(offer.booking.start, clock.today)}</h2>
      </hgroup>
      <p class="rating">"Rated " <LevelMeter level={offer.chain.rating()}/></p>
    </header>
    <ChainDiagram offer={offer}/>
    <Timeline
      day={day_of(offer.booking.start)}
      ids={offer.booking.team.members()}
      proposed={offer.booking}
    />
  </section>
}
