// The table of visits that aren't over yet.
import fields
import router
import extra/data_table
import widgets/dialog
import ../parts/hours_list { HoursList }
import ../parts/modes { LanguageAndMode, LevelMeter }
import ../parts/privacy { Details, DetailsCell, RevealSwitch }
import ../parts/refusals
import ../parts/words
import ../rules/desk { Desk, RequestId }
import ../rules/hours { Stretch }
import ../rules/languages { Level, Mode }
import ../rules/originals { VisitAsSeen }
import ../rules/ticks { Tick, on_the_wall }
import ../state/clock
import ../state/desk_changes
import ../state/form
import ../state/store

data Row {
  id: Int,
  start: Tick,
  order: Moment,
  length: Int,
  hours: List<Stretch>,
  language: Text,
  mode: Mode,
  about: Details,
  helpers: Text,
  rating: Level,
}

Row is fields.Fields

fn rows(desk: Desk, now: Tick, is_revealed: Bool) -> List<Row> {
  var found = List<Row>()
  for id, booking in desk.bookings {
    if booking.end() <= now { continue }
    request = booking.request
    chain = desk.directory.chain(request, booking.team) else panic("a desk's bookings are sound")
    found.push(Row {
      id: Int(id),
      start: booking.start,
      order: on_the_wall(booking.start),
      length: request.length,
      hours: request.hours,
      language: desk.directory.language_name(request.language),
      mode: request.mode,
      about: privacy.details(request, is_revealed),
      helpers: words.team(desk.directory, booking.team),
      rating: chain.rating(),
    })
  }

  found
}

fn cancel(row: Row) {
  id = RequestId(row.id)
  asked_about = store.desk.bookings[id]
  detail = "{words.moment(row.start, clock.today)}, in {row.language}, with {row.helpers}."
  if await dialog.confirm(
    "Cancel this visit?",
    detail: detail,
    accept: "Cancel the visit",
    decline: "Keep it",
    is_destructive: true,
  ) {
    desk_changes.cancel(id, asked_about) catch refusal { refusals.show(refusal) }
  }
}

fn move(row: Row, is_revealed: Bool) {
  id = RequestId(row.id)
  visit = VisitAsSeen { id, booking: store.desk.bookings[id] }
  if not await privacy.may_open(visit.booking.request, is_revealed, "Moving the visit") { return }
  form.reopen(:visit(visit))
  router.push("#find")
}

view Buttons(row: Row, is_revealed: Bool) {
  live name = "{row.language}, {words.moment(row.start, clock.today)}"

  <div class="row buttons">
    <button class="small" aria-label="Move {@name}" on.click={await move(row, is_revealed)}>
      "Move"
    </button>
    <button class="small ghost" aria-label="Cancel {@name}" on.click={await cancel(row)}>
      "Cancel"
    </button>
  </div>
}

pub view Visits() {
  var is_revealed = false
  live columns = [
    data_table.column("order", "When", cell_class: "wrap", searchable: false),
    data_table.column("language", "Language"),
    data_table.column("about.topic", "About", cell_class: "wrap", also_shows: ["about.note"]),
    data_table.column("helpers", "With", cell_class: "wrap"),
    data_table.column("rating", "Rating", searchable: false),
    data_table.actions_column("Actions", width: 152),
  ]
  live table = data_table.table(
    rows(store.desk, clock.now.tick(), @is_revealed),
    row => "{row.id}",
    @columns,
    default_sort: "order",
  )

  <section class="card stack visits">
    <h2>"Visits to come"</h2>
    <div class="row toolbar">
      <data_table.Search table={@table} label="Search visits"/>
      <RevealSwitch is_revealed={edit @is_revealed}/>
    </div>
    <data_table.Table
      table={@table}
      label="Visits to come"
      empty="Nothing is booked. Visits that you book under Find help are listed here."
    >
      view cell(row, field) {
        match field {
          "order" => <div class="two-lines">
            <strong>{words.moment(row.start, clock.today)}</strong>
            <small>{words.duration(row.length)}</small>
            <HoursList stretches={row.hours}/>
          </div>
          "language" => <LanguageAndMode language={row.language} mode={row.mode}/>
          "about.topic" => <DetailsCell about={row.about}/>
          "helpers" => "{row.helpers}"
          "rating" => <LevelMeter level={row.rating}/>
          else => <Buttons row={row} is_revealed={@is_revealed}/>
        }
      }
    </data_table.Table>
    if @table.page_count > 1 { <data_table.Footer table={@table}/> }
  </section>
}
