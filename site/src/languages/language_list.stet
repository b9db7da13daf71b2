// The table of languages, with who has each.
import fields
import icons { Icon }
import extra/data_table
import ../rules/directory { Directory }
import ../rules/languages { LanguageId, Mode }
import ../state/store
import ./language_editor { LanguageEditor }
import ./substitutes { Substitutes }

data Row is fields.Fields {
  id: Int,
  name: Text,
  own_name: Text,
  speaking: Text,
  reading: Text,
  signing: Text,
}

fn who_can(listed: Directory, language: LanguageId, mode: Mode) -> Text {
  var names = List<Text>()
  for _, person in listed.helpers {
    if person.can(language, mode, :basic) { names.push(person.name) }
  }

  if names.size > 3 { "{names.size} helpers" } else { names.join(", ") }
}

fn rows(listed: Directory) -> List<Row> {
  listed.languages.map((id, language) => Row {
    id: Int(id),
    name: language.name,
    own_name: language.own_name,
    speaking: who_can(listed, id, :speaking),
    reading: who_can(listed, id, :reading),
    signing: who_can(listed, id, :signing),
  })
}

pub view LanguagesScreen() {
  var is_adding = false
  var editing: LanguageId? = none
  live columns = [
    data_table.column("name", "Language", also_shows: ["own_name"]),
    data_table.column("speaking", "Spoken by", cell_class: "wrap"),
    data_table.column("reading", "Read by", cell_class: "wrap"),
    data_table.column("signing", "Signed by", cell_class: "wrap"),
    data_table.actions_column("Actions", width: 72),
  ]
  live table =
    data_table.table(rows(store.directory), row => "{row.id}", @columns, default_sort: "name")

  <header>
    <hgroup>
      <h1>"Languages"</h1>
      <p>
        "The languages and dialects that the branch knows of, and which may stand in for another."
      </p>
    </hgroup>
    <button class="primary" on.click={@is_adding = true}>
      <Icon name={icons.plus}/>"Add a language"
    </button>
  </header>
  <Substitutes/>
  <section class="card stack languages">
    <h2>"Who has each language"</h2>
    <div class="row toolbar"><data_table.Search table={@table} label="Search languages"/></div>
    <data_table.Table table={@table} label="Languages" empty="There are no languages yet.">
      view cell(row, field) {
        match field {
          "name" => <span>
            <strong>{row.name}</strong>" "<bdi class="muted">{row.own_name}</bdi>
          </span>
          "speaking" | "reading" | "signing" => <Names text={@table.cell_text(row, field)}/>
          else => <button
            class="small"
            aria-label="Edit {row.name}"
            on.click={@editing = LanguageId(row.id)}
          >
            "Edit"
          </button>
        }
      }
    </data_table.Table>
    if @table.page_count > 1 { <data_table.Footer table={@table}/> }
  </section>
  if @is_adding {
    <LanguageEditor id={none} on.close={@is_adding = false}/>
  }
  if @editing is some(id) { <LanguageEditor id={id} on.close={@editing = none}/> }
}

view Names(text: Str) {
  if text.is_empty() { <span class="muted">"–"</span> } else { "{text}" }
}
