// The screen where a request is taken and answered.
import icons { Icon }
import ../parts/timeline { Timeline }
import ../parts/words
import ../rules/bookings { Booking }
import ../rules/day_plan
import ../sample/examples { Example }
import ../state/clock
import ../state/form
import ../state/store
import ./found { Found, OtherOffers }
import ./headline { Headline }
import ./not_found { DaysPassed, FlawedHours, NotFound }
import ./request_form { RequestForm }

pub view FindScreen() {
  <header>
    <hgroup>
      <h1>"Who can help?"</h1>
      <p>"One helper if there is one, or else two who can relay through a language they share."</p>
    </hgroup>
    <button on.click={next_visitor()}><Icon name={icons.plus}/>"New request"</button>
  </header>
  if form.moving is some(visit) {
    <Moving booking={visit.booking}/>
  } else if store.is_sample {
    <Examples/>
  }
  <div class="finder">
    <div>
      <Headline/>
      <RequestForm/>
    </div>
    <div class="answer" id="answer">
      if form.original is some(:unmet(_)) { <SearchingAgain/> }
      match form.answer {
        :found(offer) => {
          <Found offer={offer}/>
          <OtherOffers shown={offer}/>
        }
        :not_found(request, gap) => <NotFound request={request} gap={gap}/>
        :days_passed => <DaysPassed/>
        :flawed(flaw) => <FlawedHours flaw={flaw}/>
        :no_language => {
          if form.just_booked is some(outcome)
              and store.desk.bookings.any((_, it) => it == outcome.booking) {
            <Booked booking={outcome.booking} moved_from={outcome.moved_from}/>
          }
          <InToday/>
        }
      }
    </div>
  </div>
}

fn next_visitor() {
  form.start_over()
  Window.focus("language")
}

view Examples() {
  <div class="examples" role="group" aria-label="Examples">
    <span class="muted">"Try"</span>
    for example in Example.all {
      draft = example.draft(store.directory)
      <button
        class="small"
        aria-pressed={form.draft == draft}
        on.click={form.start_over(first: draft)}
      >
        {example.label}
      </button>
    }
  </div>
}

fn when_and_with(booking: Booking) -> Text {
  "{words.moment(booking.start, clock.today)}, with {words.team(store.directory, booking.team)}"
}

view SearchingAgain() {
  if form.lapse is some(lapse) {
    <p class="alert danger" role="status">"{lapse.message} Press New request to start another."</p>
  } else {
    <p class="alert">"This is an unmet request. Booking it takes it off that list."</p>
  }
}

view Moving(booking: Booking) {
  live language = store.directory.language_name(booking.request.language)

  <div
    class="alert moving"
    class.warning={form.lapse is none}
    class.danger={form.lapse is not none}
  >
    <p role="status">
      <strong>"Moving the visit in {@language}: {when_and_with(booking)}."</strong>
      " {form.lapse?.message else "It stays booked until you move it."}"
    </p>
    <button on.click={next_visitor()}>
      if form.lapse is none { "Keep the visit" } else { "End the move" }
    </button>
  </div>
}

view Booked(booking: Booking, moved_from: Booking?) {
  live done = if moved_from is none { "Booked" } else { "Moved" }

  <section class="card booked" role="status" tabindex="-1" autofocus>
    <Icon name={icons.calendar_check}/>
    <hgroup>
      <h2>"{@done}: {words.moment(booking.start, clock.today)}"</h2>
      <p>
        "With {words.team(store.directory, booking.team)}, for {words.duration(booking.request.length)}."
      </p>
      if moved_from is some(was) {
        <p>"It was {when_and_with(was)}, for {words.duration(was.request.length)}."</p>
      }
    </hgroup>
  </section>
}

view InToday() {
  live ids = day_plan.on_duty(store.desk, clock.today)

  <section class="card stack">
    <hgroup>
      <h2>"At the branch today"</h2>
      <p>"Choose the visitor’s language to see who can help, and when."</p>
    </hgroup>
    if @ids.is_empty() {
      <p class="empty">"Nobody is on duty today."</p>
    } else {
      <Timeline day={clock.today} ids={@ids}/>
    }
  </section>
}
