// From the unmet requests to the skills that would be most useful to recruit.
import ./bookings { Booking }
import ./brief
import ./desk { Desk, RequestId, Unmet }
import ./directory { Directory, Team, may_hear }
import ./gaps { Gap }
import ./helpers { Helper, HelperId, Topic }
import ./languages { LanguageId, Mode }
import ./requests { Request }
import ./search
import ./ticks { Tick }

pub type Skill = language(LanguageId, Mode) | topic(Topic)

// How an unmet request stands with the helpers that the branch has today.
pub type Outlook =
  | bookable(start: Tick)
  | covered  // It has no time left, but today's helpers could have met it.
  | short(Gap)

pub data Review { key id: RequestId, unmet: Unmet, outlook: Outlook, wants: List<Skill> }

pub fn reviews(desk: Desk, now: Tick) -> List<Review> {
  claim result.size == desk.unmet.size
  claim every i, review in result {
    review.id == desk.unmet.keys()[i]
      and review.unmet == desk.unmet.values()[i]
      and is_true_outlook(desk, review.unmet.request, now, review.outlook)
      and every skill: Skill {
        review.wants.has(skill) == counts_for(desk, review.unmet.request, now, skill)
      }
  }

  // A visitor who can't be helped is never left out of the ranking.
  claim every review in result {
    request = review.unmet.request
    review.outlook is not :short(_)
      or review.wants.has(:language(request.language, request.mode))
      or review.wants.has(:topic(request.topic))
  }

  desk.unmet.map((id, unmet) => {
    outlook = outlook_of(desk, unmet.request, now)
    wants = if outlook is :short(_) { skills_wanted(desk, unmet.request) } else { [] }
    Review { id, unmet, outlook, wants }
  })
}

fn outlook_of(desk: Desk, request: Request, now: Tick) -> Outlook {
  claim is_true_outlook(desk, request, now, result)

  if request.time_left(now) is some(rest) {
    prove every team: Team, start: Tick {
      brief.is_possible(desk, Booking { request: rest, team, start })
        == (start >= now and brief.is_possible(desk, Booking { request, team, start }))
    }

    if search.offers(desk, rest).first() is some(offer) { return :bookable(offer.booking.start) }
    return :short(gaps.gap(desk, rest))
  }

  if search.offers(desk, request).is_empty() { :short(gaps.gap(desk, request)) } else { :covered }
}

// A request needs an interpreter and an adviser, and wants whichever wasn't to be had at its times.
// If both were, but they couldn't work together, it wants another interpreter.
fn skills_wanted(desk: Desk, request: Request) -> List<Skill> {
  claim every skill: Skill { result.has(skill) == lacks(desk, request, skill) }

  has_adviser = is_anyone_free(desk, request, person => person.topics.has(request.topic))
  has_interpreter = is_anyone_free(desk, request, person => {
    desk.directory.link_to_visitor(person, request.language, request.mode) is some(link)
      and link.level.rank >= request.needs.rank
  })

  var wants = List<Skill>()
  if has_adviser or not has_interpreter { wants = language_skills(desk.directory, request) }
  if not has_adviser { wants.push(:topic(request.topic)) }
  wants
}

fn is_anyone_free(desk: Desk, request: Request, is_suited: fn(Helper) -> Bool) -> Bool {
  desk.directory.helpers.any(
    (id, person) => is_suited(person) and can_attend(desk, request, id, person)
  )
}

fn can_attend(desk: Desk, request: Request, id: HelperId, person: Helper) -> Bool {
  claim result == is_available(desk, request, id, person)

  may_hear(person, request) and desk.has_time_for(request, id)
}

// The visitor's language, and any that's recorded as standing in for it well enough.
fn language_skills(listed: Directory, request: Request) -> List<Skill> {
  claim every skill: Skill { result.has(skill) == would_serve(listed, request, skill) }

  var skills: List<Skill> = [:language(request.language, request.mode)]
  for it in listed.substitutes {
    if it.wanted == request.language
        and it.mode == request.mode
        and it.at_best.rank >= request.needs.rank {
      skills.push(:language(it.offered, it.mode))
    }
  }

  skills
}

pub data Need {
  key skill: Skill,
  requests: Size,
  as_substitute: Size,  // How many of them are in another language, which this one stands in for.
  stands_in_for: List<LanguageId>,  // Those languages, once each.
  confidential: Size,
  for_time: Size,  // How many could have been met if the present helpers had been free.
}

// `left_out` is how many requests would add to a topic if confidential details were shown.
pub data Ranking { needs: List<Need>, left_out: Size }

// While details are covered, a confidential request has no part in the ranking of topics.
pub fn ranking_to_show(reviewed: [Review], is_revealed: Bool) -> Ranking {
  claim if is_revealed { result.needs == needs(reviewed) }
  claim every need in result.needs {
    need.requests == reviewed.count(it => is_shown_for(it, need.skill, is_revealed))
      and need.requests > 0
  }

  claim every review in reviewed {
    every skill in review.wants {
      if is_shown_for(review, skill, is_revealed) {
        any need in result.needs { need.skill == skill }
      }
    }
  }

  claim every need in result.needs {
    is_revealed or need.skill is not :topic(_) or need.confidential == 0
  }

  claim every j in 0..result.needs.size {
    every i in 0..j { result.needs[i].skill != result.needs[j].skill }
  }

  claim every i in 1..result.needs.size { result.needs[i - 1].requests >= result.needs[i].requests }
  claim result.left_out
    == reviewed.count(it => it.wants.any(skill => not is_shown_for(it, skill, is_revealed)))

  if is_revealed { return Ranking { needs: needs(reviewed), left_out: 0 } }
  shown =
    reviewed.map(it => Review { ..it, wants: it.wants.filter(skill => not it.gives_away(skill)) })
  Ranking {
    needs: needs(shown),
    left_out: reviewed.count(it => it.wants.any(skill => it.gives_away(skill))),
  }
}

fn Review.gives_away(self, skill: Skill) -> Bool {
  @unmet.request.is_confidential and skill is :topic(_)
}

// Every skill that some request wants, once each, with the most wanted first.
fn needs(reviewed: [Review]) -> List<Need> {
  claim every need in result {
    need.requests == reviewed.count(it => it.wants.has(need.skill)) and need.requests > 0
  }

  claim every review in reviewed {
    every skill in review.wants {
      any need in result { need.skill == skill }
    }
  }

  claim every j in 0..result.size {
    every i in 0..j { result[i].skill != result[j].skill }
  }

  claim every i in 1..result.size { result[i - 1].requests >= result[i].requests }

  wanted_skills(reviewed)
    .map(skill => need_for(reviewed, skill))
    .sorted_by(need => (-need.requests, need.as_substitute))
}

fn wanted_skills(reviewed: [Review]) -> List<Skill> {
  claim every skill in result {
    any review in reviewed { review.wants.has(skill) }
  }

  claim every review in reviewed {
    every skill in review.wants { result.has(skill) }
  }

  claim every j in 0..result.size {
    every i in 0..j { result[i] != result[j] }
  }

  var skills = List<Skill>()
  for review in reviewed {
    for skill in review.wants {
      if not skills.has(skill) { skills.push(skill) }
    }
  }

  skills
}

fn need_for(reviewed: [Review], skill: Skill) -> Need {
  Need {
    skill,
    requests: reviewed.count(it => it.wants.has(skill)),
    as_substitute: reviewed.count(
      it => it.wants.has(skill) and skill is :language(id, _) and id != it.unmet.request.language
    ),
    stands_in_for: stood_in_for(reviewed, skill),
    confidential: reviewed.count(it => it.wants.has(skill) and it.unmet.request.is_confidential),
    for_time: reviewed.count(
      it => it.wants.has(skill) and it.outlook is :short(:nobody_free | :visitor_hours)
    ),
  }
}

fn stood_in_for(reviewed: [Review], skill: Skill) -> List<LanguageId> {
  claim every id: LanguageId {
    result.has(id)
      == (skill is :language(own, _)
        and own != id
        and any it in reviewed { it.wants.has(skill) and it.unmet.request.language == id })
  }

  var ids = List<LanguageId>()
  :language(own, _) = skill else return ids
  for it in reviewed {
    id = it.unmet.request.language
    if id != own and it.wants.has(skill) and not ids.has(id) { ids.push(id) }
  }

  ids
}

// The rest of this file says what the code above has to mean. It's used only in claims.

// From the desk to the ranking: a skill's count is the number of unmet requests that lack it.
pub proof fn ranking_counts_the_requests(desk: Desk, now: Tick) {
  claim every need in needs(reviews(desk, now)) {
    need.requests == desk.unmet.values().count(it => counts_for(desk, it.request, now, need.skill))
  }
}

spec fn is_shown_for(review: Review, skill: Skill, is_revealed: Bool) -> Bool {
  review.wants.has(skill)
    and (is_revealed or skill is :language(_, _) or not review.unmet.request.is_confidential)
}

// Whether an unmet request adds one to this skill's count.
pub spec fn counts_for(desk: Desk, request: Request, now: Tick, skill: Skill) -> Bool {
  is_out_of_reach(desk, request, now) and lacks(desk, request, skill)
}

spec fn has_time_left(request: Request, now: Tick) -> Bool {
  any start: Tick { start >= now and brief.visitor_can_come(request, start) }
}

// Today's helpers can't meet it in the time that's left or, if none is, couldn't have on its days.
spec fn is_out_of_reach(desk: Desk, request: Request, now: Tick) -> Bool {
  every team: Team, start: Tick {
    not brief.is_possible(desk, Booking { request, team, start })
      or (start < now and has_time_left(request, now))
  }
}

spec fn is_true_outlook(desk: Desk, request: Request, now: Tick, outlook: Outlook) -> Bool {
  (outlook is :short(_)) == is_out_of_reach(desk, request, now) and match outlook {
    :bookable(start) => start >= now
      and any team: Team { brief.is_possible(desk, Booking { request, team, start }) }
    :covered => not has_time_left(request, now)
    :short(gap) => gap == gaps.gap(desk, request.time_left(now) else request)
  }
}

spec fn lacks(desk: Desk, request: Request, skill: Skill) -> Bool {
  has_adviser = any id, person in desk.directory.helpers {
    person.topics.has(request.topic) and is_available(desk, request, id, person)
  }

  has_interpreter = any id, person in desk.directory.helpers {
    brief.reaches(desk.directory, person, request.language, request.mode, request.needs)
      and is_available(desk, request, id, person)
  }

  match skill {
    :topic(topic) => topic == request.topic and not has_adviser
    :language(_, _) =>
      would_serve(desk.directory, request, skill) and (has_adviser or not has_interpreter)
  }
}

spec fn would_serve(listed: Directory, request: Request, skill: Skill) -> Bool {
  skill is :language(language, mode)
    and mode == request.mode
    and (language == request.language
      or brief.stands_in(listed, language, request.language, mode, request.needs))
}

spec fn is_available(desk: Desk, request: Request, id: HelperId, person: Helper) -> Bool {
  (person.is_approved or not request.is_confidential) and any start: Tick {
    brief.all_are_free(desk, Booking { request, team: :alone(id), start })
  }
}
