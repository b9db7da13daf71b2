// Why a request can't be met, and what the visitor could change so that it can.
import ./desk { Desk }
import ./directory { Directory, Team, may_hear }
import ./helpers { Helper, HelperId }
import ./languages { Ability, Level, Mode }
import ./requests { Request, max_days }
import ./search { Offer }
import ./ticks { day_of }

// From the furthest from being met to the nearest.
pub type Gap = language | topic | common_language | level | approval | hours

fn able_teams(listed: Directory, request: Request) -> List<Team> {
  (listed.solo_teams() + listed.relay_teams()).filter(
    team => listed.chain(request, team) is not none
  )
}

// For a request that has no offers. It puts the conditions back one at a time, and names the first
// that leaves nobody.
pub fn gap(listed: Directory, request: Request) -> Gap {
  if not listed.helpers.any(
    (_, it) => listed.link_to_visitor(it, request.language, request.mode) is not none
  ) {
    return :language
  }

  if not listed.helpers.any((_, it) => it.topics.has(request.topic)) { return :topic }
  open = Request { ..request, is_confidential: false }
  if able_teams(listed, Request { ..open, needs: :basic }).is_empty() { return :common_language }
  if able_teams(listed, open).is_empty() { return :level }
  if able_teams(listed, request).is_empty() { :approval } else { :hours }
}

// What stops someone who seems to have the visitor's language.
pub type Obstacle =
  | other_mode(Mode)
  | substitute_in_other_mode(has: Ability, recorded_for: Mode)
  | too_weak(Level)
  | not_approved
  | no_partner
  | no_time(is_alone: Bool)

// For a request that has no offers.
pub fn near_misses(listed: Directory, request: Request) -> List<(HelperId, Obstacle)> {
  teams = able_teams(listed, request)
  var misses = List<(HelperId, Obstacle)>()
  for id, person in listed.helpers {
    link = listed.link_to_visitor(person, request.language, request.mode) else {
      if lookalike(listed, person, request) is some(obstacle) { misses.push((id, obstacle)) }
      continue
    }

    misses.push(
      (
        id,
        if link.level.rank < request.needs.rank {
          :too_weak(link.level)
        } else if not may_hear(person, request) {
          :not_approved
        } else if teams.any(team => team.interpreter() == id) {
          :no_time(teams.has(:alone(id)))
        } else {
          :no_partner
        },
      )
    )
  }

  misses
}

// An ability that could be mistaken for the one that's wanted.
fn lookalike(listed: Directory, person: Helper, request: Request) -> Obstacle? {
  if person.abilities.first_where(it => it.language == request.language) is some(ability) {
    return :other_mode(ability.mode)
  }

  for ability in person.abilities.filter(it => it.mode == request.mode) {
    for it in listed.substitutes {
      if it.offered == ability.language and it.wanted == request.language {
        return :substitute_in_other_mode(ability, it.mode)
      }
    }
  }

  none
}

// Each of the offers below is for a changed request, which is in its booking. None of them ever
// gives up confidentiality.

// The best offer on the first day that has any, if the visitor's days ended there.
fn on_soonest_day(desk: Desk, request: Request) -> Offer? {
  found = search.offers(desk, request) + search.relay_offers(desk, request)
  start = try found.map(offer => offer.booking.start).min()
  search.offers(desk, Request { ..request, days: day_of(start) - request.first_day + 1 }).first()
}

pub fn by_waiting(desk: Desk, request: Request) -> Offer? {
  on_soonest_day(desk, Request { ..request, days: max_days })
}

pub fn at_lower_rating(desk: Desk, request: Request) -> Offer? {
  for needs in [Level.good, :basic] {
    if needs.rank < request.needs.rank
        and search.offers(desk, Request { ..request, needs }).first() is some(offer) {
      return offer
    }
  }

  none
}

// A relay on an earlier day than `best`, for a visitor who can't wait for that.
pub fn sooner_than(desk: Desk, best: Offer) -> Offer? {
  offer = try on_soonest_day(desk, best.booking.request)
  if offer.booking.start < best.booking.start { offer } else { none }
}
