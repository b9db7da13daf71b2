// Why a request can't be met, and what the visitor could change so that it can.
import ./bookings { Booking }
import ./brief
import ./desk { Desk }
import ./directory { Directory, Team, may_hear }
import ./helpers { Helper, HelperId }
import ./languages { Ability, Level, Mode }
import ./requests { Request, max_days }
import ./search { Offer }
import ./ticks { Tick, day_of }

// From the furthest from being met to the nearest.
pub type Gap =
  | no_room  // The visitor's hours leave none on their days.
  | language
  | topic
  | common_language
  | level
  | approval
  | nobody_free  // On the visitor's days, whatever their hours are.
  | visitor_hours

fn able_teams(listed: Directory, request: Request) -> List<Team> {
  claim every team: Team {
    result.has(team) == brief.qualifies(listed, request, team, request.needs)
  }

  teams = listed.solo_teams() + listed.relay_teams()
  prove every team: Team {
    if brief.qualifies(listed, request, team, request.needs) { teams.has(team) }
  }

  teams.filter(team => listed.chain(request, team) is not none)
}

// For a request that has no offers. It puts the conditions back one at a time, and names the first
// that leaves nobody.
pub fn gap(desk: Desk, request: Request) -> Gap {
  claim is_true_gap(desk, request, result)
  claim (result == :no_room) == has_no_room(request)
  claim if is_possible_but_for_hours(desk, request) { result is :no_room | :visitor_hours }

  if request.is_ruled_out_by_hours() { return :no_room }
  listed = desk.directory
  if not listed.helpers.any(
    (_, it) => listed.link_to_visitor(it, request.language, request.mode) is not none
  ) {
    return :language
  }

  if not listed.helpers.any((_, it) => it.topics.has(request.topic)) { return :topic }
  open = Request { ..request, is_confidential: false }
  if not is_any_team_able(listed, Request { ..open, needs: :basic }) { return :common_language }
  if not is_any_team_able(listed, open) { return :level }
  if not is_any_team_able(listed, request) { return :approval }
  if at_any_time(desk, request) is none { :nobody_free } else { :visitor_hours }
}

fn is_any_team_able(listed: Directory, request: Request) -> Bool {
  claim result == has_team(listed, request)

  able_teams(listed, request).first() is not none
}

// What the page says of each gap is so.
spec fn is_true_gap(desk: Desk, request: Request, which: Gap) -> Bool {
  listed = desk.directory
  open = Request { ..request, is_confidential: false }
  has_language = any _, it in listed.helpers {
    brief.reaches(listed, it, request.language, request.mode, :basic)
  }

  has_topic = any _, it in listed.helpers { it.topics.has(request.topic) }
  match which {
    :no_room => has_no_room(request)
    :language => not has_language
    :topic => has_language and not has_topic
    :common_language =>
      has_language and has_topic and not has_team(listed, Request { ..open, needs: :basic })
    :level => has_team(listed, Request { ..open, needs: :basic }) and not has_team(listed, open)
    :approval => has_team(listed, open) and not has_team(listed, request)
    :nobody_free => has_team(listed, request)
    :visitor_hours => is_possible_but_for_hours(desk, request)
  }
}

spec fn has_no_room(request: Request) -> Bool {
  request.hours.size > 0 and every start: Tick { not brief.visitor_can_come(request, start) }
}

spec fn is_possible_but_for_hours(desk: Desk, request: Request) -> Bool {
  request.hours.size > 0 and any team: Team, start: Tick {
    brief.is_possible(desk, Booking { request: Request { ..request, hours: [] }, team, start })
  }
}

spec fn has_team(listed: Directory, request: Request) -> Bool {
  any team: Team { brief.qualifies(listed, request, team, request.needs) }
}

// What stops someone who seems to have the visitor's language.
pub type Obstacle =
  | other_mode(Mode)
  | substitute_in_other_mode(has: Ability, recorded_for: Mode)
  | too_weak(Level)
  | not_approved
  | no_partner
  | no_time(is_alone: Bool)

// For a request that has no offers.
pub fn near_misses(listed: Directory, request: Request) -> List<(HelperId, Obstacle)> {
  teams = able_teams(listed, request)
  var misses = List<(HelperId, Obstacle)>()
  for id, person in listed.helpers {
    link = listed.link_to_visitor(person, request.language, request.mode) else {
      if lookalike(listed, person, request) is some(obstacle) { misses.push((id, obstacle)) }
      continue
    }

    misses.push(
      (
        id,
        if link.level.rank < request.needs.rank {
          :too_weak(link.level)
        } else if not may_hear(person, request) {
          :not_approved
        } else if teams.any(team => team.interpreter() == id) {
          :no_time(teams.has(:alone(id)))
        } else {
          :no_partner
        },
      )
    )
  }

  misses
}

// An ability that could be mistaken for the one that's wanted.
fn lookalike(listed: Directory, person: Helper, request: Request) -> Obstacle? {
  if person.abilities.first_where(it => it.language == request.language) is some(ability) {
    return :other_mode(ability.mode)
  }

  for ability in person.abilities.filter(it => it.mode == request.mode) {
    for it in listed.substitutes {
      if it.offered == ability.language and it.wanted == request.language {
        return :substitute_in_other_mode(ability, it.mode)
      }
    }
  }

  none
}

// Each of the offers below is for a changed request, which is in its booking. Only its days, its
// rating or its hours differ, so it never gives up confidentiality.

// The best offer if the visitor's days ended as soon as a visit could.
fn on_soonest_day(desk: Desk, request: Request) -> Offer? {
  claim if result is some(offer) {
    days = offer.booking.request.days
    days <= request.days and is_recommended(desk, Request { ..request, days }, offer)
  }

  claim every team: Team, start: Tick {
    if brief.is_possible(desk, Booking { request, team, start }) {
      result is some(offer) and offer.booking.request.days <= days_until_end(request, start)
    }
  }

  found = search.offers(desk, request) + search.relay_offers(desk, request)
  prove every team: Team, start: Tick {
    if brief.is_possible(desk, Booking { request, team, start }) {
      any offer in found { offer.booking.start <= start }
    }
  } by {
    if team is :alone(_) {
      search.finds_the_best(desk, Booking { request, team, start })
    }
  }

  soonest = (try found.min_by(offer => offer.booking.start)).booking
  shortened = Request { ..request, days: day_of(soonest.end() - 1) - request.first_day + 1 }
  proof search.finds_the_best(desk, Booking { ..soonest, request: shortened })
  search.offers(desk, shortened).first()
}

pub fn by_waiting(desk: Desk, request: Request) -> Offer? {
  claim if result is some(offer) {
    is_recommended(desk, Request { ..request, days: offer.booking.request.days }, offer)
  }

  // If waiting up to four weeks would do, it's suggested, for no more days than it takes.
  claim every team: Team, start: Tick {
    if brief.is_possible(desk, Booking { request: Request { ..request, days: 28 }, team, start }) {
      result is some(offer) and offer.booking.request.days <= days_until_end(request, start)
    }
  }

  on_soonest_day(desk, Request { ..request, days: max_days })
}

pub fn at_lower_rating(desk: Desk, request: Request) -> Offer? {
  claim if result is some(offer) {
    needs = offer.booking.request.needs
    not brief.meets(needs, request.needs)
      and is_recommended(desk, Request { ..request, needs }, offer)
  }

  // If a lower rating would do, it's suggested, and is no lower than it has to be.
  claim every needs: Level {
    if not brief.meets(needs, request.needs)
        and not search.offers(desk, Request { ..request, needs }).is_empty() {
      result is some(offer) and brief.meets(offer.booking.request.needs, needs)
    }
  }

  for needs in [Level.good, :basic] {
    if needs.rank < request.needs.rank
        and search.offers(desk, Request { ..request, needs }).first() is some(offer) {
      return offer
    }
  }

  none
}

pub fn at_any_time(desk: Desk, request: Request) -> Offer? {
  claim (result is not none) == is_possible_but_for_hours(desk, request)
  claim if result is some(offer) {
    is_recommended(desk, Request { ..request, hours: [] }, offer)
  }

  if request.hours.is_empty() { return none }
  search.offers(desk, Request { ..request, hours: [] }).first()
}

// A relay on an earlier day than `best`, for a visitor who can't wait for that.
pub fn sooner_than(desk: Desk, best: Offer) -> Offer? {
  claim if result is some(offer) {
    days = offer.booking.request.days
    days <= best.booking.request.days
      and is_recommended(desk, Request { ..best.booking.request, days }, offer)
      and offer.booking.start < best.booking.start
  }

  claim every team: Team, start: Tick {
    request = best.booking.request
    if brief.is_possible(desk, Booking { request, team, start })
        and start + request.length <= day_of(best.booking.start) * 96 {
      result is not none
    }
  }

  offer = try on_soonest_day(desk, best.booking.request)
  if offer.booking.start < best.booking.start { offer } else { none }
}

// The offer is the one that a search for this request puts first.
spec fn is_recommended(desk: Desk, request: Request, offer: Offer) -> Bool {
  offer.booking.request == request
    and brief.is_possible(desk, offer.booking)
    and search.offers(desk, request).first() == offer
}

// How many of the visitor's days it takes to hold a visit that starts at this tick.
spec fn days_until_end(request: Request, start: Tick) -> Int {
  (start + request.length).ceil_div(96) - request.first_day
}
