// The screen where a request is taken and answered.
import icons { Icon }
import ../parts/timeline { Timeline }
import ../parts/words
import ../rules/bookings { Booking }
import ../rules/day_plan
import ../sample/examples { Example }
import ../state/clock
import ../state/form
import ../state/store
import ./found { Found, OtherOffers }
import ./not_found { DaysPassed, FlawedHours, NotFound }
import ./request_form { RequestForm }

pub view FindScreen() {
  <header>
    <hgroup>
      <h1>"Who can help?"</h1>
      <p>"One helper if there is one, or else two who can relay through a language they share."</p>
    </hgroup>
    <button on.click={next_visitor()}><Icon name={icons.plus}/>"New request"</button>
  </header>
  if store.is_sample { <Examples/> }
  <div class="finder">
    <RequestForm/>
    <div class="answer">
      if form.is_reopened {
        <p class="alert">"This is an unmet request. Booking it takes it off that list."</p>
      }
      if form.offer is some(offer) {
        <Found offer={offer}/>
        <OtherOffers shown={offer}/>
      } else if form.request is some(request) {
        <NotFound request={request}/>
      } else if form.days.have_passed() {
        <DaysPassed/>
      } else if form.flaw is some(flaw) {
        <FlawedHours flaw={flaw}/>
      } else {
        if form.just_booked is some(booking) and store.desk.bookings.any((_, it) => it == booking) {
          <Booked booking={booking}/>
        }
        <InToday/>
      }
    </div>
  </div>
}

fn next_visitor() {
  form.start_over()
  Window.focus("language")
}

view Examples() {
  <div class="examples" role="group" aria-label="Examples">
    <span class="muted">"Try"</span>
    for example in Example.all {
      draft = example.draft(store.directory)
      <button
        class="small"
        aria-pressed={form.draft == draft}
        on.click={form.start_over(first: draft)}
      >
        {example.label}
      </button>
    }
  </div>
}

view Booked(booking: Booking) {
  <section class="card booked" role="status" tabindex="-1" autofocus>
    <Icon name={icons.calendar_check}/>
    <hgroup>
      <h2>"Booked: {words.moment(booking.start, clock.today)}"</h2>
      <p>
        "With {words.team(store.directory, booking.team)}, for {words.duration(booking.request.length)}."
      </p>
    </hgroup>
  </section>
}

view InToday() {
  live ids = day_plan.on_duty(store.desk, clock.today)

  <section class="card stack">
    <hgroup>
      <h2>"At the branch today"</h2>
      <p>"Choose the visitor’s language to see who can help, and when."</p>
    </hgroup>
    if @ids.is_empty() {
      <p class="empty">"Nobody is on duty today."</p>
    } else {
      <Timeline day={clock.today} ids={@ids}/>
    }
  </section>
}
