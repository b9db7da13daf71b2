// From the unmet requests to the skills that would be most useful to recruit.
import ./bookings { Booking }
import ./desk { Desk, RequestId, Unmet }
import ./directory { Directory, may_hear }
import ./gaps { Gap }
import ./helpers { Helper, Topic }
import ./languages { LanguageId, Mode }
import ./requests { Request }
import ./search
import ./ticks { Tick }

pub type Skill = language(LanguageId, Mode) | topic(Topic)

// How an unmet request stands with the helpers that the branch has today.
pub type Outlook =
  | bookable(start: Tick)
  | covered  // Its days have passed, but today's helpers could have met it.
  | short(Gap)

pub data Review { key id: RequestId, unmet: Unmet, outlook: Outlook, wants: List<Skill> }

pub fn reviews(desk: Desk, now: Tick) -> List<Review> {
  desk.unmet.map((id, unmet) => {
    outlook = outlook_of(desk, unmet.request, now)
    wants = if outlook is :short(_) { skills_wanted(desk, unmet.request) } else { [] }
    Review { id, unmet, outlook, wants }
  })
}

fn outlook_of(desk: Desk, request: Request, now: Tick) -> Outlook {
  if request.remaining(now) is some(rest) {
    if search.offers(desk, rest).first() is some(offer) { return :bookable(offer.booking.start) }
  } else if not search.offers(desk, request).is_empty() {
    return :covered
  }

  :short(gaps.gap(desk.directory, request))
}

// A request needs an interpreter and an adviser, and wants whichever wasn't to be had on its days.
// If both were, but they couldn't work together, it wants another interpreter.
fn skills_wanted(desk: Desk, request: Request) -> List<Skill> {
  has_adviser = is_anyone_free(desk, request, person => person.topics.has(request.topic))
  has_interpreter = is_anyone_free(desk, request, person => {
    desk.directory.link_to_visitor(person, request.language, request.mode) is some(link)
      and link.level.rank >= request.needs.rank
  })

  var wants = List<Skill>()
  if has_adviser or not has_interpreter { wants = language_skills(desk.directory, request) }
  if not has_adviser { wants.push(:topic(request.topic)) }
  wants
}

fn is_anyone_free(desk: Desk, request: Request, is_suited: fn(Helper) -> Bool) -> Bool {
  for id, person in desk.directory.helpers {
    if not may_hear(person, request) or not is_suited(person) { continue }
    var booking = Booking { request, team: :alone(id), start: request.opens() }
    for start in request.opens()..request.closes() {
      booking.start = start
      if desk.has_room_for(booking) { return true }
    }
  }

  false
}

// The visitor's language, and any that's recorded as standing in for it well enough.
fn language_skills(listed: Directory, request: Request) -> List<Skill> {
  var skills: List<Skill> = [:language(request.language, request.mode)]
  for it in listed.substitutes {
    if it.wanted == request.language
        and it.mode == request.mode
        and it.at_best.rank >= request.needs.rank {
      skills.push(:language(it.offered, it.mode))
    }
  }

  skills
}

pub data Need {
  key skill: Skill,
  requests: Size,
  as_substitute: Size,  // How many of them are in another language, which this one stands in for.
  confidential: Size,
  for_hours: Size,  // How many could have been met if the present helpers had been free.
}

// Every skill that some request wants, once each, with the most wanted first.
pub fn needs(reviewed: [Review]) -> List<Need> {
  claim every need in result {
    need.requests == reviewed.count(it => it.wants.has(need.skill)) and need.requests > 0
  }

  claim every review in reviewed {
    every skill in review.wants {
      any need in result { need.skill == skill }
    }
  }

  claim every i in 1..result.size { result[i - 1].requests >= result[i].requests }

  wanted_skills(reviewed)
    .map(skill => need_for(reviewed, skill))
    .sorted_by(need => (-need.requests, need.as_substitute))
}

fn wanted_skills(reviewed: [Review]) -> List<Skill> {
  claim every skill in result {
    any review in reviewed { review.wants.has(skill) }
  }

  claim every review in reviewed {
    every skill in review.wants { result.has(skill) }
  }

  var skills = List<Skill>()
  for review in reviewed {
    for skill in review.wants {
      if not skills.has(skill) { skills.push(skill) }
    }
  }

  skills
}

fn need_for(reviewed: [Review], skill: Skill) -> Need {
  Need {
    skill,
    requests: reviewed.count(it => it.wants.has(skill)),
    as_substitute: reviewed.count(
      it => it.wants.has(skill) and skill is :language(id, _) and id != it.unmet.request.language
    ),
    confidential: reviewed.count(it => it.wants.has(skill) and it.unmet.request.is_confidential),
    for_hours: reviewed.count(it => it.wants.has(skill) and it.outlook == :short(:hours)),
  }
}
