// A field for choosing a language by typing either of its names.
import text_search
import widgets/combobox
import ../languages/language_editor { LanguageEditor }
import ../rules/directory { Directory }
import ../rules/languages { LanguageId }
import ../state/store

// Those that begin with what was typed come first, so that Enter takes the likeliest.
fn matching(listed: Directory, typed: Str) -> List<LanguageId> {
  wanted = text_search.fold(typed.trim())
  listed.languages.keys()
    .filter(
      id => listed.languages.get(id) is some(it)
        and text_search.contains("{it.name} {it.own_name}", wanted)
    )
    .sorted_by(id => {
      name = text_search.fold(listed.language_name(id))
      (not name.starts_with(wanted), name)
    })
}

type Choice = known(LanguageId) | unlisted

fn choices(listed: Directory, typed: Str) -> List<Choice> {
  var found = matching(listed, typed).map(id => Choice.known(id))
  if not typed.is_blank() and listed.language_named(typed) is none { found.push(:unlisted) }
  found
}

// Typing clears the choice until another is made, so the field never shows one language while the
// page is using another.
pub view LanguagePicker(
  chosen: LanguageId?,
  on.choose: LanguageId?,
  id: HtmlName,
  placeholder: Str = "Type a language",
) {
  var typed = ""
  var is_adding = false
  live text = if chosen is some(language) {
    store.directory.language_name(language)
  } else {
    @typed
  }

  // The language may also be chosen from outside, which ends whatever was being typed.
  task forget_typing {
    run while chosen is not none

    @typed = ""
  }

  fn pick(language: LanguageId) {
    @typed = ""
    on.choose(language)
  }

  <combobox.Combobox
    id={id}
    placeholder={placeholder}
    text={@text}
    mode={:auto_highlight}
    options={choices(store.directory, @typed)}
    on.input={
      @typed = value
      on.choose(none)
    }
    on.blur={if store.directory.language_named(@typed) is some(language) { pick(language) }}
    on.pick={if value is :known(language) { pick(language) } else { @is_adding = true }}
  >
    view row(choice) {
      if choice is :known(language) {
        <span>{store.directory.language_name(language)}</span>
        <bdi class="muted">{store.directory.languages.get(language)?.own_name else ""}</bdi>
      } else {
        "Add “{@typed.trim()}” as a new language…"
      }
    }
  </combobox.Combobox>
  if @is_adding {
    <LanguageEditor
      id={none}
      typed={@typed.trim()}
      on.close={
        @is_adding = false
        if value is some(language) { pick(language) }
      }
    />
  }
}
