// Finding who can help, and how soon.
import ./bookings { Booking }
import ./brief
import ./desk { Desk }
import ./directory { Chain, Team }
import ./requests { Request }
import ./ticks { Tick }

pub data Offer { booking: Booking, chain: Chain }

// Each helper who can take the request alone, at their earliest time, or if there are none, each
// pair who can relay. The first offer is the one to recommend.
pub fn offers(desk: Desk, request: Request) -> List<Offer> {
  claim never panics
  claim terminates
  claim every offer in result { is_honest(desk, request, offer) }
  claim every i in 1..result.size { result[i - 1].booking.start <= result[i].booking.start }
  claim every team: Team, start: Tick {
    if brief.is_possible(desk, Booking { request, team, start }) { not result.is_empty() }
  }

  alone = solo_offers(desk, request)
  if alone.is_empty() { relay_offers(desk, request) } else { alone }
}

// Take any booking that could be made. The search never misses it, never prefers a relay to it if
// it's one helper alone, and never recommends a later or a weaker one of the same kind.
pub proof fn finds_the_best(desk: Desk, rival: Booking) {
  require brief.is_possible(desk, rival)

  spec found = offers(desk, rival.request)
  claim found.size > 0
  claim if rival.team is :alone(_) {
    every offer in found { offer.booking.team is :alone(_) }
  }

  claim if rival.team is :alone(_) or found[0].booking.team is :relay(_, _) {
    is_no_worse(desk, found[0], rival) and is_listed(found, rival)
  }

  match rival.team {
    :alone(_) => ranks_first(desk, rival, desk.directory.solo_teams())
    :relay(_, _) => ranks_first(desk, rival, relay_candidates(desk, rival.request))
  }
}

proof fn ranks_first(desk: Desk, rival: Booking, teams: [Team]) {
  require brief.is_possible(desk, rival) and teams.has(rival.team)

  spec found = ranked_offers(desk, rival.request, teams)
  claim found.size > 0 and is_no_worse(desk, found[0], rival) and is_listed(found, rival)

  prove earliest_offer(desk, rival.request, rival.team) is some(own)
    and own.booking.start <= rival.start
    and found.has(own)
}

fn solo_offers(desk: Desk, request: Request) -> List<Offer> {
  ranked_offers(desk, request, desk.directory.solo_teams())
}

pub fn relay_offers(desk: Desk, request: Request) -> List<Offer> {
  claim every offer in result { is_honest(desk, request, offer) }

  ranked_offers(desk, request, relay_candidates(desk, request))
}

// The visitor's hours often rule an interpreter out, which needn't be found again for each partner.
fn relay_candidates(desk: Desk, request: Request) -> List<Team> {
  claim every team in result { team is :relay(_, _) }
  claim every team: Team, start: Tick {
    if team is :relay(_, _) and brief.is_possible(desk, Booking { request, team, start }) {
      result.has(team)
    }
  }

  listed = desk.directory
  interpreters = listed.helpers.keys().filter(id => {
    listed.link_to_visitor(listed.helpers[id], request.language, request.mode) is not none
      and desk.has_time_for(request, id)
  })

  listed.relay_teams().filter(team => interpreters.has(team.interpreter()))
}

fn ranked_offers(desk: Desk, request: Request, teams: [Team]) -> List<Offer> {
  claim every offer in result {
    is_honest(desk, request, offer) and teams.has(offer.booking.team)
  }

  claim every team in teams {
    if earliest_offer(desk, request, team) is some(offer) { result.has(offer) }
  }

  claim every offer in result { ranking(result[0]) <= ranking(offer) }
  claim every i in 1..result.size { result[i - 1].booking.start <= result[i].booking.start }

  teams.filter_map(team => earliest_offer(desk, request, team)).sorted_by(ranking)
}

// Sooner comes first, then the higher rating, and then the visitor's own language.
fn ranking(offer: Offer) -> (Tick, Int, Bool) {
  is_substitute = offer.chain.to_visitor.language != offer.booking.request.language
  (offer.booking.start, -offer.chain.rating().rank, is_substitute)
}

fn earliest_offer(desk: Desk, request: Request, team: Team) -> Offer? {
  claim if result is some(offer) {
    offer.booking.team == team and is_honest(desk, request, offer)
  }

  claim every start: Tick {
    if brief.is_possible(desk, Booking { request, team, start }) {
      result is some(offer) and offer.booking.start <= start
    }
  }

  chain = try desk.directory.chain(request, team)
  var booking = Booking { request, team, start: request.opens() }
  for start in request.opens()..request.closes() {
    booking.start = start
    if desk.has_room_for(booking) { return Offer { booking, chain } }
  }

  none
}

// The offer is for this request, can be booked, and shows its team's true chain.
spec fn is_honest(desk: Desk, request: Request, offer: Offer) -> Bool {
  offer.booking.request == request
    and brief.is_possible(desk, offer.booking)
    and desk.directory.chain(request, offer.booking.team) == offer.chain
}

// The offer is sooner than the rival, or as soon and rated at least as well.
spec fn is_no_worse(desk: Desk, offer: Offer, rival: Booking) -> Bool {
  chain = desk.directory.chain(rival.request, rival.team) else return false
  offer.booking.start < rival.start
    or (offer.booking.start == rival.start and brief.meets(offer.chain.rating(), chain.rating()))
}

// The rival's own team is among the offers, at that time or sooner.
spec fn is_listed(found: [Offer], rival: Booking) -> Bool {
  any offer in found {
    offer.booking.team == rival.team and offer.booking.start <= rival.start
  }
}
