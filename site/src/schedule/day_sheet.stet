// The sheet for the staff room. It shows only on paper.
import ../parts/words
import ../rules/sheet { Line, Sheet }
import ../rules/ticks { Day, Now, Tick, day_of, time_of }

pub view DaySheet(day: Day, sheet: Sheet, now: Now) {
  // The sheet of a day that has passed would tell the staff room that nobody is coming.
  require day >= now.day

  <article class="day-sheet">
    <header>
      <h1>"Visits on {words.date_with_year(day)}"</h1>
      <p>"Printed on {words.date_with_year(now.day)} at {words.exact_time(now.minute)}"</p>
    </header>
    if sheet.lines.is_empty() {
      <p class="no-visits">"There are no visits to come on this day."</p>
    } else {
      <table>
        <thead>
          <tr><th>"When"</th><th>"Language"</th><th>"About"</th><th>"With"</th></tr>
        </thead>
        <tbody>
          for line in sheet.lines { <Row line={line}/> }
        </tbody>
      </table>
      <Foot sheet={sheet}/>
    }
  </article>
}

fn date_and_time(tick: Tick) -> Text {
  "{words.date(day_of(tick))} at {words.clock_time(time_of(tick))}"
}

fn when(line: Line) -> Text {
  if day_of(line.start) == day_of(line.end - 1) { return words.time_span(line.start, line.end) }
  "{date_and_time(line.start)} to {date_and_time(line.end)}"
}

view Row(line: Line) {
  <tr>
    <td><strong>{when(line)}</strong></td>
    <td><p>{line.language}</p><p class="detail">{line.mode.label}</p></td>
    <td>
      if line.about is some(about) {
        <p>{about.topic.label}</p>
        if not about.note.is_empty() { <p class="detail">{about.note}</p> }
      } else {
        <p><em>"Confidential"</em></p>
      }
    </td>
    <td>
      if line.second_helper is some(adviser) {
        <p>"{line.first_helper} (interprets)"</p>
        <p>"and {adviser}"</p>
      } else {
        <p>{line.first_helper}</p>
      }
    </td>
  </tr>
}

view Foot(sheet: Sheet) {
  <footer>
    <h2>"Visits for each topic"</h2>
    <ul>
      for tally in sheet.tallies {
        <li>"{tally.topic.label}: "<strong>{tally.visits}</strong></li>
      }
    </ul>
    if sheet.left_out > 0 {
      <p>
        "{sheet.left_out.with_noun("confidential visit isn’t", "confidential visits aren’t")} counted."
      </p>
    }
  </footer>
}
