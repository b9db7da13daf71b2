// The table of unmet requests, each with how it stands today.
import fields
import icons { Icon }
import router
import extra/data_table
import ../parts/hours_list { HoursList }
import ../parts/modes { LanguageAndMode }
import ../parts/privacy { Details, DetailsCell, RevealSwitch }
import ../parts/reasons
import ../parts/refusals
import ../parts/words
import ../rules/originals { UnmetAsSeen }
import ../rules/recruiting { Review }
import ../rules/ticks { on_the_wall }
import ../state/clock
import ../state/desk_changes
import ../state/form
import ../state/store
import ../state/undo

// The table sorts and searches by these. Its cells are drawn from the review that's at `index`.
data Row is fields.Fields {
  id: Int,
  index: Int,
  wanted_from: Moment,
  language: Text,
  about: Details,
  standing: Text,
}

fn standing(review: Review) -> Text {
  match review.outlook {
    :bookable(start) => "Can be booked: {words.moment(start, clock.today)}"
    :covered => "Today’s helpers could have met it"
    :short(gap) => reasons.gap(store.directory, review.unmet.request, gap)
  }
}

fn rows(reviews: [Review], is_revealed: Bool) -> List<Row> {
  List.filled_by(reviews.size, index => {
    request = reviews[index].unmet.request
    Row {
      id: Int(reviews[index].id),
      index,
      wanted_from: on_the_wall(request.opens()),
      language: store.directory.language_name(request.language),
      about: privacy.details(request, is_revealed),
      standing: standing(reviews[index]),
    }
  })
}

fn as_seen(review: Review) -> UnmetAsSeen {
  UnmetAsSeen { id: review.id, request: review.unmet.request }
}

fn search_again(review: Review, is_revealed: Bool) {
  if not await privacy.may_open(review.unmet.request, is_revealed, "Searching again") { return }
  form.reopen(:unmet(as_seen(review)))
  router.push("#find")
}

action dismiss(review: Review) {
  overlap if running

  earlier = copy store.desk
  desk_changes.dismiss(as_seen(review)) catch refusal { return refusals.show(refusal) }
  if await undo.offer("Removed the request.") {
    desk_changes.put_back(review.id, review.unmet, earlier) catch refusal { refusals.show(refusal) }
  }
}

pub view UnmetRequests(reviews: List<Review>, edit is_revealed: Bool) {
  live columns = [
    data_table.column("wanted_from", "Asked for", cell_class: "wrap", searchable: false),
    data_table.column("language", "Language"),
    data_table.column("about.topic", "About", cell_class: "wrap", also_shows: ["about.note"]),
    data_table.column("standing", "Where it stands", cell_class: "wrap"),
    data_table.actions_column("Actions", width: 168),
  ]
  live table = data_table.table(
    rows(reviews, @is_revealed),
    row => "{row.id}",
    @columns,
    default_sort: "-wanted_from",
  )

  <section class="card stack">
    <h2>"Unmet requests"</h2>
    <div class="row toolbar">
      <data_table.Search table={@table} label="Search requests"/>
      <RevealSwitch is_revealed={edit @is_revealed}/>
    </div>
    <data_table.Table table={@table} label="Unmet requests" empty="No request has gone unmet.">
      view cell(row, field) {
        review = reviews.get(row.index) else return
        request = review.unmet.request
        match field {
          "wanted_from" => <div class="two-lines">
            <span>{words.day(request.first_day, clock.today)}</span>
            <HoursList stretches={request.hours}/>
          </div>
          "language" => <LanguageAndMode language={row.language} mode={request.mode}/>
          "about.topic" => <DetailsCell about={row.about}/>
          "standing" => <Standing review={review} text={row.standing}/>
          else => <Buttons
            review={review}
            name="{row.language}, {words.day(request.first_day, clock.today)}"
            is_revealed={@is_revealed}
          />
        }
      }
    </data_table.Table>
    if @table.page_count > 1 { <data_table.Footer table={@table}/> }
  </section>
}

view Standing(review: Review, text: Str) {
  <div class="two-lines">
    <span class="status standing" class.success={review.outlook is not :short(_)}>{text}</span>
    if review.unmet.lost_start is some(start) {
      <span class="danger lost">
        "Was booked for {words.moment(start, clock.today)}. Tell the visitor."
      </span>
    }
  </div>
}

view Buttons(review: Review, name: Str, is_revealed: Bool) {
  <div class="row buttons">
    <button
      class="small"
      aria-label="Search again: {name}"
      on.click={await search_again(review, is_revealed)}
    >
      "Search again"
    </button>
    <button
      class="small ghost icon"
      aria-label="Remove {name}"
      data-tip="Remove"
      on.click={dismiss(review)}
    >
      <Icon name={icons.trash_2}/>
    </button>
  </div>
}
