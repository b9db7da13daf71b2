// The table of staff and volunteers.
import avatar { Avatar }
import fields
import icons { Icon }
import extra/data_table
import ../parts/modes { Bars, LevelMeter, ModeIcon }
import ../parts/words
import ../rules/directory { Directory }
import ../rules/helpers { Helper, HelperId }
import ../rules/languages { LanguageId, Level, Mode }
import ../rules/ticks { Weekday }
import ../state/store
import ./editor

// The table sorts and searches by these. Its cells are drawn from the helper's own record.
data Row is fields.Fields {
  id: Int,
  name: Text,
  role: Text,
  languages: Text,
  topics: Text,
  weekly_ticks: Int,
}

fn rows(listed: Directory) -> List<Row> {
  listed.helpers.map((id, person) => Row {
    id: Int(id),
    name: person.name,
    role: person.role.label,
    languages: person.languages().map(it => listed.language_name(it)).join(", "),
    topics: person.topics.map(it => it.label).join(", "),
    weekly_ticks: person.weekly_ticks(),
  })
}

pub view PeopleScreen() {
  live columns = [
    data_table.column("name", "Name", also_shows: ["role"]),
    data_table.column("languages", "Languages", sortable: false, cell_class: "wrap"),
    data_table.column("topics", "Topics", sortable: false, cell_class: "wrap"),
    data_table.column("weekly_ticks", "Week", searchable: false),
    data_table.actions_column("Actions", width: 72),
  ]
  live table =
    data_table.table(rows(store.directory), row => "{row.id}", @columns, default_sort: "name")

  <header>
    <hgroup>
      <h1>"Helpers"</h1>
      <p>"Staff and volunteers, with what each can speak, read and sign."</p>
    </hgroup>
    <button class="primary" on.click={editor.open(:newcomer)}>
      <Icon name={icons.user_plus}/>"Add a helper"
    </button>
  </header>
  <section class="card stack">
    <div class="row toolbar">
      <data_table.Search table={@table} label="Search helpers"/>
      <Legend/>
    </div>
    <data_table.Table
      table={@table}
      label="Helpers"
      empty="There are no helpers yet. Add the first to begin."
    >
      view cell(row, field) {
        person = store.directory.helpers.get(HelperId(row.id)) else return
        match field {
          "name" => <NameCell person={person}/>
          "languages" => <Abilities person={person}/>
          "topics" => <small class="topics">
            if row.topics.is_empty() { "Interprets only" } else { "{row.topics}" }
          </small>
          "weekly_ticks" => <Week person={person} length={row.weekly_ticks}/>
          else => <button
            class="small"
            aria-label="Edit {row.name}"
            on.click={editor.open(:existing(HelperId(row.id), person))}
          >
            "Edit"
          </button>
        }
      }
    </data_table.Table>
    if @table.page_count > 1 { <data_table.Footer table={@table}/> }
  </section>
}

view Legend() {
  <p class="row legend muted" aria-hidden="true">
    for mode in Mode.all { <span><ModeIcon mode={mode}/>{mode.label}</span> }
    for level in Level.all { <LevelMeter level={level}/> }
  </p>
}

view NameCell(person: Helper) {
  <div class="name">
    <Avatar name={person.name} aria-hidden="true"/>
    <div class="two-lines">
      <strong>{person.name}</strong>
      <small>
        {person.role.label}
        if person.is_approved {
          <span class="approved" data-tip="Approved for confidential requests">
            <Icon name={icons.lock}/>"Approved"
          </span>
        }
      </small>
    </div>
  </div>
}

view Abilities(person: Helper) {
  <ul class="abilities">
    for language in person.languages() {
      name = store.directory.language_name(language)
      <li>
        {name}
        for i, it in person.abilities if it.language == language key i {
          label = "{it.mode.label} {name}: {it.level.label}"
          <span class="level-{it.level.name}" role="img" aria-label={label} data-tip={label}>
            <ModeIcon mode={it.mode}/><Bars/>
          </span>
        }
      </li>
    }
  </ul>
}

view Week(person: Helper, length: Int) {
  <div class="two-lines hours">
    <span class="week">
      for weekday in Weekday.all {
        times = person.shifts
          .filter(it => it.weekday == weekday)
          .map(it => words.time_span(it.from, it.to))
        label = "{weekday.label}: {if times.is_empty() { "off" } else { times.join(", ") }}"
        <span class.works={not times.is_empty()} role="img" aria-label={label} data-tip={label}>
          {weekday.short.first_bytes(1)}
        </span>
      }
    </span>
    <small>
      if length == 0 { "No hours" } else { "{words.duration(length)}" }
    </small>
  </div>
}
