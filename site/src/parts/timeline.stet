// A day across the page, with a row for each helper that shows their hours and their visits.
import ../rules/bookings { Booking }
import ../rules/day_plan { Span }
import ../rules/helpers { HelperId }
import ../rules/originals { VisitAsSeen }
import ../rules/ticks { day_of, tick_at, tick_minutes, ticks_per_hour, time_of }
import ../state/clock
import ../state/store
import ./words

table Kind | label: Str {
  duty     | "On duty"
  visitor  | "Visitor’s hours"
  free     | "Both free"
  taken    | "Booked"
  moving   | "Being moved"
  proposed | "This visit"
}

fn percent(length: Int, whole: Span) -> F64 { F64(length) * 100.0 / F64(whole.to - whole.from) }

// `proposed` is a visit that's being offered, and is drawn on every row. It would replace `moving`.
pub view Timeline(
  day: Int,
  ids: List<HelperId>,
  proposed: Booking? = none,
  moving: VisitAsSeen? = none,
) {
  live visitor_spans = proposed.map(it => day_plan.visitor_spans(it.request.hours, day)) else []
  live whole = day_plan.span_shown(store.desk, ids, day, visitor: @visitor_spans)

  <figure
    class="timeline"
    aria-label="Hours on {words.date(day)}"
    style.--hours="{(@whole.to - @whole.from) / ticks_per_hour}"
  >
    <Axis whole={@whole}/>
    if not @visitor_spans.is_empty() {
      <Lane label="Visitor" day={day} whole={@whole} proposed={proposed}>
        for span in @visitor_spans { <Bar kind={:visitor} span={span} whole={@whole}/> }
      </Lane>
    }
    for id in ids {
      <Lane label={store.directory.helper_name(id)} day={day} whole={@whole} proposed={proposed}>
        if store.directory.helpers.get(id) is some(person) {
          for span in day_plan.duty_spans(person, day) {
            <Bar kind={:duty} span={span} whole={@whole}/>
          }
        }
        for visit in day_plan.visits_of(store.desk, id, day) key visit.start {
          <Bar
            kind={if moving?.booking == visit { :moving } else { :taken }}
            span={day_plan.visit_span(visit, day)}
            whole={@whole}
            text={store.directory.language_name(visit.request.language)}
          />
        }
      </Lane>
    }
    if proposed is some(visit) and visit.team is :relay(_, _) {
      <Lane label="Both free" day={day} whole={@whole} proposed={proposed}>
        searched = if moving is some(it) { store.desk.without(it) } else { store.desk }
        for span in day_plan.free_spans(searched, visit.team, day) {
          <Bar kind={:free} span={span} whole={@whole}/>
        }
      </Lane>
    }
    <figcaption aria-hidden="true">
      if not @visitor_spans.is_empty() { <span><i class="visitor"></i>{Kind.visitor.label}</span> }
      <span><i class="duty"></i>{Kind.duty.label}</span>
      <span><i class="taken"></i>{Kind.taken.label}</span>
      if moving is not none { <span><i class="moving"></i>{Kind.moving.label}</span> }
      if proposed is not none { <span><i class="proposed"></i>{Kind.proposed.label}</span> }
      if minutes_in(day, @whole) is not none { <span><i class="now"></i>"Now"</span> }
    </figcaption>
  </figure>
}

view Axis(whole: Span) {
  <div class="axis" aria-hidden="true">
    for time in whole.from..whole.to by ticks_per_hour {
      <span style.left="{percent(time - whole.from, whole)}%">{words.clock_time(time)}</span>
    }
  </div>
}

// How far into the timeline the present is, or none if it's off either end.
fn minutes_in(day: Int, whole: Span) -> Int? {
  if day != clock.today or not (whole.from <= time_of(clock.now.tick()) < whole.to) { return none }
  clock.now.minute - whole.from * tick_minutes
}

view Lane(label: Str, day: Int, whole: Span, proposed: Booking?, children: view()) {
  <div class="lane" role="group" aria-label={label}>
    <span class="who">{label}</span>
    <div class="track">
      children()
      if proposed is some(visit) {
        <Bar kind={:proposed} span={day_plan.visit_span(visit, day)} whole={whole}/>
      }
      if minutes_in(day, whole) is some(minutes) {
        <i class="now" style.left="{percent(minutes, whole) / F64(tick_minutes)}%"></i>
      }
    </div>
  </div>
}

// The keyboard stops at the bars whose times may not be written anywhere else.
view Bar(kind: Kind, span: Span, whole: Span, text: Str = "") {
  live when = "{kind.label}, {words.time_span(span.from, span.to)}"
  live label = if text.is_empty() { @when } else { "{@when}, {text}" }
  live drawn = Span { from: max(span.from, whole.from), to: min(span.to, whole.to) }

  <span
    class="bar {kind.name}"
    role="img"
    tabindex={if kind is :taken | :moving | :free | :visitor { 0 }}
    aria-label={@label}
    data-tip={@label}
    style.left="{percent(@drawn.from - whole.from, whole)}%"
    style.width="{percent(@drawn.to - @drawn.from, whole)}%"
  >
    {text}
  </span>
}
