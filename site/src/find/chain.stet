// The people in an offer, from the visitor to the adviser, and the links between them.
import avatar { Avatar }
import icons { Icon }
import ../parts/modes { LevelMeter, ModeIcon }
import ../rules/directory { Link }
import ../rules/helpers { HelperId }
import ../rules/search { Offer }
import ../state/store

pub view ChainDiagram(offer: Offer) {
  live request = offer.booking.request
  live team = offer.booking.team
  live to_visitor = offer.chain.to_visitor
  live language = store.directory.language_name(@request.language)

  <ol class="chain" aria-label="From the visitor to the helper">
    <li class="person">
      <span class="visitor"><Icon name={icons.user_round}/></span>
      <strong>"Visitor"</strong>
      <small>{@language}</small>
    </li>
    <LinkLine
      link={@to_visitor}
      is_weakest={offer.chain.bridge is some(other) and @to_visitor.level.rank < other.level.rank}
      stands_in_for={if @to_visitor.language != @request.language { @language } else { none }}
    />
    if offer.chain.bridge is some(bridge) {
      <Person id={@team.interpreter()} part="Interprets"/>
      <LinkLine link={bridge} is_weakest={bridge.level.rank < @to_visitor.level.rank}/>
    }
    <Person id={@team.adviser()} part={@request.topic.label}/>
  </ol>
}

view Person(id: HelperId, part: Str) {
  live name = store.directory.helper_name(id)

  <li class="person">
    <Avatar name={@name} aria-hidden="true"/>
    <strong>{@name}</strong>
    <small>{part}</small>
  </li>
}

view LinkLine(link: Link, is_weakest: Bool, stands_in_for: Text? = none) {
  <li class="joint level-{link.level.name}">
    <span class="language">
      <ModeIcon mode={link.mode}/>{store.directory.language_name(link.language)}
    </span>
    <span class="wire"></span>
    <span class="remarks">
      <LevelMeter level={link.level}/>
      if stands_in_for is some(wanted) { <small>"stands in for {wanted}"</small> }
      if is_weakest { <small>"weakest link"</small> }
    </span>
  </li>
}
