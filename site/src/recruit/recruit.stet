// The skills to recruit, and the unmet requests that they're drawn from.
import icons { Icon }
import ../parts/modes { ModeIcon }
import ../parts/words
import ../rules/recruiting { Need, Skill }
import ../state/clock
import ../state/store
import ./unmet { UnmetRequests }

pub view RecruitScreen() {
  var is_revealed = false
  live soonest = clock.now.next_tick()
  live reviews = recruiting.reviews(store.desk, @soonest)
  live ranking = recruiting.ranking_to_show(@reviews, @is_revealed)

  <header>
    <hgroup>
      <h1>"Skills to recruit"</h1>
      <p>"Ranked by how many unmet requests lacked each one. A request can lack more than one."</p>
    </hgroup>
  </header>
  <section class="card stack" aria-label="Skills to recruit">
    if @ranking.needs.first() is some(top) {
      <ol class="needs">
        for i, need in @ranking.needs {
          <NeedRow place={i + 1} need={need} most={top.requests}/>
        }
      </ol>
    } else if @ranking.left_out == 0 {
      <p class="empty">
        "Nothing to recruit for. When a request can’t be met, record it, and the skills that it lacked are listed here."
      </p>
    }
    if @ranking.left_out > 0 {
      requests = @ranking.left_out.with_noun("confidential request is", "confidential requests are")
      <p class="muted left-out">"{requests} left out of the topics while details are covered."</p>
    }
  </section>
  <UnmetRequests reviews={@reviews} is_revealed={edit @is_revealed}/>
}

fn title(skill: Skill) -> Text {
  match skill {
    :language(id, mode) => "{mode.label} {store.directory.language_name(id)}"
    :topic(topic) => "Topic: {topic.label}"
  }
}

fn remarks(need: Need) -> Text {
  var said = List<Text>()
  if need.as_substitute > 0 {
    names = need.stands_in_for.map(id => store.directory.language_name(id))
    said.push("{need.as_substitute} as a substitute for {words.series(names.sorted())}")
  }

  if need.confidential > 0 {
    said.push("{need.confidential} confidential, so needs approval")
  }

  if need.for_time > 0 {
    said.push("{need.for_time} where only more hours were needed")
  }

  said.join(" · ")
}

view NeedRow(place: Int, need: Need, most: Int) {
  <li>
    <span class="place" aria-hidden="true">{place}</span>
    <span class="mark">
      if need.skill is :language(_, mode) {
        <ModeIcon mode={mode}/>
      } else {
        <Icon name={icons.compass}/>
      }
    </span>
    <div class="two-lines"><strong>{title(need.skill)}</strong><small>{remarks(need)}</small></div>
    <div class="meter" aria-hidden="true">
      <span class="own" style.width="{100 * (need.requests - need.as_substitute) / most}%"></span>
      <span class="borrowed" style.width="{100 * need.as_substitute / most}%"></span>
    </div>
    <span class="count">{need.requests.with_noun("request", "requests")}</span>
  </li>
}
