// What must never happen to a visitor or a helper, whatever the desk holds. These claims are worded
// from the records themselves, and don't lean on the functions that do the matching.
import ./brief
import ./desk { Desk, RequestId }
import ./draft { Draft, draft_from }
import ./gaps
import ./helpers { HelperId }
import ./hours { Stretch }
import ./requests { Request }
import ./search { Offer }
import ./sheet
import ./ticks { Day, Now, Tick, day_of, time_of, weekday_of }

pub proof fn no_unapproved_helper_hears_a_secret(desk: Desk, id: RequestId, who: HelperId) {
  claim if desk.bookings.get(id) is some(booking)
      and booking.request.is_confidential
      and booking.team.includes(who) {
    desk.directory.helpers.get(who) is some(person) and person.is_approved
  }
}

// Whether Wait longer, Accept a lower rating, Any time or Can't wait would show this offer.
spec fn is_suggested(desk: Desk, request: Request, offer: Offer) -> Bool {
  gaps.by_waiting(desk, request) == offer
    or gaps.at_any_time(desk, request) == offer
    or gaps.at_lower_rating(desk, request) == offer
    or (search.offers(desk, request).first() is some(best)
      and gaps.sooner_than(desk, best) == offer)
}

pub proof fn no_offer_gives_up_a_secret(desk: Desk, draft: Draft, now: Now, offer: Offer) {
  claim if draft.is_confidential
      and draft.request(now) is some(request)
      and (search.offers(desk, request).has(offer) or is_suggested(desk, request, offer)) {
    offer.booking.request.is_confidential
      and draft.following(offer.booking.request).is_confidential
      and every who in offer.booking.team.members() {
        desk.directory.helpers.get(who) is some(person) and person.is_approved
      }
  }
}

// A visitor who takes up a suggestion gets the very visit that they were told of.
pub proof fn no_suggestion_is_an_empty_promise(desk: Desk, draft: Draft, now: Now, offer: Offer) {
  claim if draft.request(now) is some(request) and is_suggested(desk, request, offer) {
    draft.following(offer.booking.request).request(now) is some(changed)
      and search.offers(desk, changed).first() == offer
  }
}

// However long the form is left open, nothing is offered in the past or outside the visitor's days.
pub proof fn no_offer_is_outside_the_days(desk: Desk, draft: Draft, now: Now, offer: Offer) {
  claim if draft.request(now) is some(request) and search.offers(desk, request).has(offer) {
    start = offer.booking.start
    start * 15 >= now.day * 1440 + now.minute
      and if draft.days is some(given) {
        start >= given.first * 96 + given.not_before
          and day_of(start + draft.length - 1) <= given.last
      }
  }
}

// Whatever a request asked for, and whenever it's opened again, changing From rules out no time on
// the new days that's still to come and within its hours.
pub proof fn no_new_day_starts_late(earlier: Request, opened: Now, now: Now, day: Day, at: Tick) {
  spec reopened = draft_from(earlier, opened)
  spec days = reopened.days_on(now.day).starting_on(day)
  claim if Draft { ..reopened, days }.request(now) is some(request)
      and at >= max(day * 96, now.next_tick())
      and at + earlier.length <= (days.last + 1) * 96
      and brief.is_within(earlier.hours, at, at + earlier.length) {
    brief.visitor_can_come(request, at)
  }
}

// Whether the visitor said that they could be here in this quarter of an hour.
spec fn is_their_time(given: [Stretch], tick: Tick) -> Bool {
  given.size == 0 or any it in given {
    it.from <= time_of(tick) < it.to and it.weekdays.has(weekday_of(day_of(tick)))
  }
}

// Only Any time, which says that it gives the hours up, names a visit that runs outside them.
pub proof fn no_offer_is_outside_the_hours(desk: Desk, draft: Draft, now: Now, offer: Offer) {
  claim if draft.request(now) is some(request)
      and (search.offers(desk, request).has(offer)
        or (is_suggested(desk, request, offer) and gaps.at_any_time(desk, request) != offer)) {
    draft.following(offer.booking.request).hours == draft.hours
      and every tick in offer.booking.start..offer.booking.start + draft.length {
        is_their_time(draft.hours, tick)
      }
  }
}

pub proof fn no_visit_is_outside_its_hours(desk: Desk, id: RequestId, tick: Tick) {
  claim if desk.bookings.get(id) is some(booking)
      and booking.start <= tick < booking.start + booking.request.length {
    is_their_time(booking.request.hours, tick)
  }
}

// Taking Any time leaves the form asking for all that it did, but for the hours.
pub proof fn any_time_gives_up_only_the_hours(desk: Desk, draft: Draft, now: Now) {
  claim if draft.request(now) is some(request) and gaps.at_any_time(desk, request) is some(offer) {
    draft.following(offer.booking.request)
      == Draft { ..draft, hours: [], days: draft.days_on(now.day) }
  }
}

// Someone who only speaks is never given a letter to read, and a related language is never guessed.
pub proof fn no_visitor_meets_the_wrong_ability(desk: Desk, id: RequestId) {
  claim if desk.bookings.get(id) is some(booking) {
    desk.directory.helpers.get(booking.team.interpreter()) is some(person)
      and any ability in person.abilities {
        ability.mode == booking.request.mode
          and ability.level.rank >= booking.request.needs.rank
          and (ability.language == booking.request.language
            or any it in desk.directory.substitutes {
              it.offered == ability.language
                and it.wanted == booking.request.language
                and it.mode == ability.mode
            })
      }
  }
}

// The two helpers of a relay can talk or sign to each other, and one of them knows the topic.
pub proof fn no_relay_breaks_in_the_middle(desk: Desk, id: RequestId) {
  claim if desk.bookings.get(id) is some(booking) and booking.team is :relay(first, second) {
    first != second
      and desk.directory.helpers.get(first) is some(interpreter)
      and desk.directory.helpers.get(second) is some(adviser)
      and adviser.topics.has(booking.request.topic)
      and any a in interpreter.abilities {
        any b in adviser.abilities {
          a.language == b.language
            and a.mode == b.mode
            and a.mode != :reading
            and min(a.level.rank, b.level.rank) >= booking.request.needs.rank
        }
      }
  }
}

pub proof fn nobody_is_booked_while_off(desk: Desk, id: RequestId, who: HelperId, tick: Tick) {
  claim if desk.bookings.get(id) is some(booking)
      and booking.team.includes(who)
      and booking.start <= tick < booking.start + booking.request.length {
    desk.directory.helpers.get(who) is some(person)
      and (any shift in person.shifts {
        shift.weekday == weekday_of(day_of(tick)) and shift.from <= time_of(tick) < shift.to
      })
      and (every absence in person.absences {
        day_of(tick) < absence.first or day_of(tick) > absence.last
      })
  }
}

pub proof fn nobody_is_in_two_places(desk: Desk, who: HelperId, tick: Tick) {
  claim every i, a in desk.bookings {
    every j, b in desk.bookings {
      if a.team.includes(who)
          and a.start <= tick < a.start + a.request.length
          and b.team.includes(who)
          and b.start <= tick < b.start + b.request.length {
        i == j
      }
    }
  }
}

// Anyone can read the sheet in the staff room. Whatever it says a visit is about, in a line or in
// the foot, comes from one that isn't confidential.
pub proof fn no_sheet_gives_up_a_secret(desk: Desk, day: Int, now: Now) {
  spec printed = sheet.for_day(desk, day, now)
  claim every line in printed.lines {
    line.about is none or not desk.bookings[line.id].request.is_confidential
  }

  claim every tally in printed.tallies {
    tally.visits == printed.lines.count(line => {
      request = desk.bookings[line.id].request
      request.topic == tally.topic and not request.is_confidential
    })
  }
}

// No visitor is left waiting because their visit was missing from that day's sheet.
pub proof fn no_visit_is_left_off_its_sheet(desk: Desk, id: RequestId, tick: Tick, now: Now) {
  claim if desk.bookings.get(id) is some(booking)
      and booking.start <= tick < booking.start + booking.request.length
      and tick >= now.tick() {
    any line in sheet.for_day(desk, day_of(tick), now).lines {
      line.id == id and line.start <= tick < line.end
    }
  }
}
