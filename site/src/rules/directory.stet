// The directory, and who in it is able to take a request. Time is left to other files.
import json { Json }
import unicode
import ./brief
import ./helpers { Helper, HelperId }
import ./languages { Language, LanguageId, Level, Mode, Substitute, weaker }
import ./requests { Request }

// Ids aren't reused, so a newcomer never takes someone's place or inherits their bookings.
pub type Directory {
  pub readonly languages: Map<LanguageId, Language> = Map(),
  pub readonly helpers: Map<HelperId, Helper> = Map(),
  pub substitutes: List<Substitute> = [],
  pub readonly last_id: Int = 0,
}
  claim every id, _ in @helpers { Int(id) <= @last_id }
  claim every id, _ in @languages { Int(id) <= @last_id }
  claim every method { @last_id >= old @last_id }

// Reading a Directory tests its claims, so one whose next id is already taken is refused.
pub Directory is Json

pub fn Directory.new() -> Directory { Directory {} }

pub fn Directory.skip_id(edit self) { @last_id += 1 }

pub fn Directory.add_helper(edit self, take person: Helper) -> ignorable HelperId {
  claim Int(result) > old @last_id and not (old @helpers).has(result)

  @last_id += 1
  @helpers[HelperId(@last_id)] = person
  HelperId(@last_id)
}

pub fn Directory.replace_helper(edit self, id: HelperId, take person: Helper) {
  require @helpers.has(id)

  @helpers[id] = person
}

pub fn Directory.remove_helper(edit self, id: HelperId) {
  @helpers.retain((other, _) => other != id)
}

pub fn Directory.add_language(edit self, take language: Language) -> ignorable LanguageId {
  claim Int(result) > old @last_id and not (old @languages).has(result)

  @last_id += 1
  @languages[LanguageId(@last_id)] = language
  LanguageId(@last_id)
}

pub fn Directory.replace_language(edit self, id: LanguageId, take language: Language) {
  require @languages.has(id)

  @languages[id] = language
}

pub fn Directory.remove_language(edit self, id: LanguageId) {
  @languages.retain((other, _) => other != id)
}

pub fn Directory.lists(self, id: LanguageId, mode: Mode) -> Bool {
  @languages.get(id) is some(language) and language.modes().has(mode)
}

// Capitals and spacing make no difference.
pub fn Directory.language_named(self, name: Str) -> LanguageId? {
  key = unicode.name_key(name)
  for id, language in @languages {
    if unicode.name_key(language.name) == key { return id }
  }

  none
}

// Another tab can remove a language or a helper that's still on this tab's screen.
pub fn Directory.language_name(self, id: LanguageId) -> Text {
  @languages.get(id)?.name else "A removed language"
}

pub fn Directory.helper_name(self, id: HelperId) -> Text {
  @helpers.get(id)?.name else "A removed helper"
}

// In a relay, the interpreter talks with the visitor, and the adviser knows the topic.
pub type Team = alone(HelperId) | relay(interpreter: HelperId, adviser: HelperId)

pub fn Team.interpreter(self) -> HelperId {
  match self {
    :alone(id) | :relay(id, _) => id
  }
}

pub fn Team.adviser(self) -> HelperId {
  match self {
    :alone(id) | :relay(_, id) => id
  }
}

pub fn Team.members(self) -> List<HelperId> {
  match self {
    :alone(id) => [id]
    :relay(interpreter, adviser) => [interpreter, adviser]
  }
}

pub fn Team.includes(self, id: HelperId) -> Bool { @interpreter() == id or @adviser() == id }

pub fn Directory.solo_teams(self) -> List<Team> {
  claim every team in result { team is :alone(_) }
  claim every id, _ in @helpers { result.has(:alone(id)) }

  @helpers.keys().map(id => Team.alone(id))
}

pub fn Directory.relay_teams(self) -> List<Team> {
  claim every team in result { team is :relay(_, _) }
  claim every a, _ in @helpers {
    every b, _ in @helpers { result.has(:relay(a, b)) }
  }

  ids = @helpers.keys()
  ids.flat_map(a => ids.map(b => Team.relay(a, b)))
}

// How two people understand each other, and how well.
pub data Link { language: LanguageId, mode: Mode, level: Level }

// The links from the visitor to the adviser. Only a relay has a bridge.
pub data Chain { to_visitor: Link, bridge: Link? }

pub fn Chain.rating(self) -> Level {
  bridge = @bridge else return @to_visitor.level
  weaker(@to_visitor.level, bridge.level)
}

// The best way for a helper to reach the visitor. If a substitute is no better than the visitor's
// own language, it isn't used.
pub fn Directory.link_to_visitor(self, person: Helper, language: LanguageId, mode: Mode) -> Link? {
  claim every level: Level {
    is_at_least(result, level) == brief.reaches(self, person, language, mode, level)
  }

  claim if result is some(link) {
    link.mode == mode
      and @is_true_link(link, person, language)
      and (link.language == language or not brief.has_ability(person, language, mode, link.level))
  }

  for level in [Level.fluent, :good, :basic] {
    if person.can(language, mode, level) { return Link { language, mode, level } }
    for it in @substitutes {
      if it.wanted == language
          and it.mode == mode
          and it.at_best.rank >= level.rank
          and person.can(it.offered, mode, level) {
        return Link { language: it.offered, mode, level }
      }
    }
  }

  none
}

// The best language that two helpers have in common. A relay happens face to face, so a language
// that they only read won't do, and nor will a substitute.
pub fn link_between(a: Helper, b: Helper) -> Link? {
  claim every level: Level {
    is_at_least(result, level) == brief.share_a_language(a, b, level)
  }

  claim if result is some(link) { is_true_bridge(link, a, b) }

  link_at(a, b, :fluent) else link_at(a, b, :good) else link_at(a, b, :basic)
}

fn link_at(a: Helper, b: Helper, level: Level) -> Link? {
  common = try a.abilities.first_where(it => {
    it.mode != :reading and it.level.rank >= level.rank and b.can(it.language, it.mode, level)
  })

  Link { language: common.language, mode: common.mode, level }
}

pub fn may_hear(person: Helper, request: Request) -> Bool {
  person.is_approved or not request.is_confidential
}

// How this team would help, or none if it can't take the request.
pub fn Directory.chain(self, request: Request, team: Team) -> Chain? {
  claim (result is not none) == brief.qualifies(self, request, team, request.needs)

  // The rating is the highest level at which every link holds.
  claim if result is some(chain) {
    every level: Level {
      brief.meets(chain.rating(), level) == brief.qualifies(self, request, team, level)
    }
  }

  // Each link that's shown is one that its helpers have.
  claim if result is some(chain) {
    chain.to_visitor.mode == request.mode and match team {
      :alone(id) =>
        @is_true_link(chain.to_visitor, @helpers[id], request.language) and chain.bridge is none
      :relay(a, b) => @is_true_link(chain.to_visitor, @helpers[a], request.language)
        and chain.bridge is some(bridge)
        and is_true_bridge(bridge, @helpers[a], @helpers[b])
    }
  }

  interpreter = try @helpers.get(team.interpreter())
  adviser = try @helpers.get(team.adviser())
  if not may_hear(interpreter, request) or not may_hear(adviser, request) { return none }
  if not adviser.topics.has(request.topic) { return none }

  to_visitor = try @link_to_visitor(interpreter, request.language, request.mode)
  var chain = Chain { to_visitor, bridge: none }
  if team is :relay(first, second) {
    if first == second { return none }
    chain.bridge = try link_between(interpreter, adviser)
  }

  if chain.rating().rank >= request.needs.rank { chain } else { none }
}

spec fn is_at_least(link: Link?, level: Level) -> Bool {
  link is some(found) and brief.meets(found.level, level)
}

// Whether this is a way that the helper really has of reaching a visitor who uses `language`.
spec fn Directory.is_true_link(self, link: Link, person: Helper, language: LanguageId) -> Bool {
  brief.has_ability(person, link.language, link.mode, link.level)
    and (link.language == language
      or brief.stands_in(self, link.language, language, link.mode, link.level))
}

spec fn is_true_bridge(link: Link, a: Helper, b: Helper) -> Bool {
  link.mode != :reading
    and brief.has_ability(a, link.language, link.mode, link.level)
    and brief.has_ability(b, link.language, link.mode, link.level)
}
