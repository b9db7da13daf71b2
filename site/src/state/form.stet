// The request that's being taken. It outlasts a visit to another screen, so that the supervisor can
// correct a helper's record and come back to it.
import widgets/toasts
import ../parts/refusals
import ../rules/bookings { Booking }
import ../rules/days { Days, week_from }
import ../rules/desk { Desk }
import ../rules/directory { Team }
import ../rules/draft { Draft, draft_from }
import ../rules/gaps { Gap }
import ../rules/hours { Flaw, Stretch }
import ../rules/languages { Language, LanguageId }
import ../rules/originals { Lapse, Original, VisitAsSeen }
import ../rules/refusal { Refusal }
import ../rules/requests { Request }
import ../rules/search { Offer }
import ../sample/examples { Example }
import ./clock
import ./desk_changes
import ./store

pub var draft = first_draft()

pub live language: Language? = if @draft.language is some(id) {
  store.directory.languages.get(id)
} else {
  none
}

pub live days = @draft.days_on(clock.today)
live request = @draft.request(clock.now)

// The visit or the unmet request that this one will replace, which stays on record until then. It
// stays here even if it lapses, or the next press would book or count its visitor a second time.
pub var original: Original? = none

pub live lapse: Lapse? = @original?.lapse(store.desk, clock.now.tick())
pub live moving: VisitAsSeen? = if @original is some(:visit(seen)) { seen } else { none }

// The desk as this request's search and suggestions see it.
pub live desk: Desk = if @moving is some(visit) { store.desk.without(visit) } else { store.desk }

// The team that the supervisor chose in place of the recommended one.
var picked: Team? = none

pub live offers = @request.map(request => search.offers(@desk, request)) else []

pub type Answer = found(Offer) | not_found(Request, Gap) | days_passed | flawed(Flaw) | no_language

// What Find help says, both in its headline and in full.
pub live answer: Answer = if @request is some(request) {
  match @offers.first_where(it => it.booking.team == @picked) else @offers.first() {
    some(offer) => :found(offer)
    none => :not_found(request, gaps.gap(@desk, request))
  }
} else if @days.have_passed() {
  :days_passed
} else if @draft.hours.filter_map(it => it.flaw()).first() is some(flaw) {
  :flawed(flaw)
} else {
  :no_language
}

// The booking that was just made, which stays on the screen for the visitor to note down.
pub data Outcome { booking: Booking, moved_from: Booking? }
pub var just_booked: Outcome? = none

// A saved request stays confidential until it's replaced, whatever the form's switch says.
pub live holds_a_secret =
  @draft.is_confidential or (@original is some(it) and it.request().is_confidential)

// This counts the times that the form has been cleared, so that its fields can start over too.
pub var generation = 0

// The sample opens on a relay, to show what the page is for.
fn first_draft() -> Draft {
  if store.is_sample { Example.relay.draft(store.directory) } else { Draft {} }
}

// From the first change to the form, its days are fixed dates, unless today's is in doubt.
fn fix_days() {
  if @draft.days is none and clock.check_date() { @draft.days = week_from(clock.today) }
}

pub fn set(take changed: Draft) {
  @draft = changed
  @picked = none
  fix_days()
}

pub fn set_days(days: Days) { set(Draft { ..@draft, days }) }

pub fn add_stretch(stretch: Stretch) { set(Draft { ..@draft, hours: @draft.hours + [stretch] }) }

pub fn set_stretch(index: Int, stretch: Stretch) {
  @draft.hours[index] = stretch
  set(@draft)
}

pub fn remove_stretch(index: Int) {
  @draft.hours.remove(index)
  set(@draft)
}

// Changes the request in the way that a suggested offer needs.
pub fn follow(suggested: Offer) { set(@draft.following(suggested.booking.request)) }

pub fn set_note(note: Str) {
  @draft.note = note
  fix_days()
}

pub fn pick(team: Team) { @picked = team }

pub fn start_over(take first: Draft = Draft {}) {
  @draft = first
  @picked = none
  @just_booked = none
  @original = none
  @generation += 1
}

// Starts a move, or a Search again.
pub fn reopen(record: Original) {
  clock.catch_up()
  start_over(first: draft_from(record.request(), clock.now))
  @original = record
}

// The booking takes the place of the original, if there is one.
pub fn book(booking: Booking) {
  // The clock can be hours behind for the first minute after the device wakes.
  clock.catch_up()

  // The desk refuses any original that has lapsed. A move is checked here too, since a visit that
  // has just ended would otherwise be refused only because the offered time has passed.
  if @moving is not none and @lapse is some(lapse) { return refusals.show_lapse(lapse) }
  if booking.start < clock.now.next_tick() {
    toasts.show("That time has passed. Please check the new answer.", kind: :warning)
    return
  }

  is_booked = match @original {
    none => desk_changes.book(booking)
    some(:unmet(seen)) => desk_changes.book_again(seen, booking)
    some(:visit(seen)) => desk_changes.move(seen, booking)
  } catch failure {
    return match failure {
      Lapse(lapse) => refusals.show_lapse(lapse)
      Refusal(refusal) => refusals.show(refusal)
    }
  }

  if not is_booked {
    toasts.show(
      "That time was just changed in another tab. Please check the new answer.",
      kind: :warning,
    )
    return
  }

  outcome = Outcome { booking, moved_from: @moving?.booking }
  start_over()
  @just_booked = outcome
}

pub fn record_unmet(unmet: Request) {
  // If the days or the last of the hours passed while the device slept, the answer now says so.
  clock.catch_up()
  if @request is not some(current) or current.is_ruled_out_by_hours() { return }

  match @original {
    none => desk_changes.record_unmet(unmet)
    some(:unmet(seen)) => desk_changes.record_again(seen, unmet)
    some(:visit(_)) => return
  } catch failure {
    return match failure {
      Lapse(lapse) => refusals.show_lapse(lapse)
      Refusal(refusal) => refusals.show(refusal)
    }
  }

  start_over()
  toasts.show("Recorded as unmet. It now counts toward the skills to recruit.")
  Window.focus("language")
}

// A sign language can't be spoken or read, so the mode may have to follow.
pub fn choose_language(id: LanguageId?) {
  // The note may be about an earlier visitor, even one who was never booked or recorded.
  claim @draft.note == ""

  // Another language means another visitor, who mustn't take the earlier one's place or hours. Nor
  // was Starting at chosen for them.
  if @moving is not none { toasts.show("The move has ended, and changed nothing.") }
  if @original is not none {
    (@original, @draft.hours) = (none, [])
    if edit @draft.days is some(given) { given.is_time_chosen = false }
  }

  set(Draft { ..@draft, language: id })
  @draft.note = ""
  @just_booked = none
  modes = @language?.modes() else return
  if not modes.has(@draft.mode) { @draft.mode = modes[0] }
}
