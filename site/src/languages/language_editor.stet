// The dialog for adding a language, or correcting one.
import unicode
import widgets/dialog
import ../rules/changes { Change }
import ../rules/languages { Language, LanguageId, Name }
import ../state/revisions
import ../state/store

// With no `id` it adds a language, whose name starts as `typed`. `on.close` is given the language
// if one was saved.
pub view LanguageEditor(id: LanguageId?, typed: Str = "", on.close: LanguageId?) {
  var before = existing(id)
  var name = existing(id)?.name else Text(typed)
  var own_name = existing(id)?.own_name else ""
  var is_signed = existing(id)?.is_signed else false
  var problem: Text? = none
  live is_in_use = id is some(which) and changes.is_in_use(store.desk, which)
  live title = if id is none { "Add a language" } else { "Edit a language" }

  fn make(change: Change) {
    _ = await revisions.make(change) catch refusal {
      @problem = refusal.message
      return
    }

    await on.close(store.directory.language_named(@name))
  }

  fn save() {
    valid_name = Name.of(unicode.trim(@name)) else {
      @problem = "Give the language a name."
      return
    }

    language = Language {
      name: valid_name,
      own_name: unicode.trim(@own_name),
      is_signed: @is_signed,
    }

    await make(
      if id is some(which) and @before is some(before) {
        :replace_language(which, before, language)
      } else {
        :add_language(language)
      }
    )
  }

  // This may be drawn inside a helper's form, which mustn't hear that it was sent.
  <dialog.Dialog aria-label={@title} on.close={on.close(none)}>
    <form
      on.submit={
        event.stop_propagation()
        await save()
      }
    >
      <h2>{@title}</h2>
      <p class="muted">"List a dialect by itself if its speakers need their own helpers."</p>
      <label>"Name in English" <input autocomplete="off" value={edit @name}/></label>
      <label>"Its own name" <input dir="auto" autocomplete="off" value={edit @own_name}/></label>
      <label>
        <input type="checkbox" disabled={@is_in_use} checked={edit @is_signed}/>
        "It’s a sign language"
      </label>
      if @is_in_use {
        <small class="muted">"It’s in use, so it can only be renamed."</small>
      }
      if @problem is some(message) { <p class="alert danger" role="alert">{message}</p> }
      <footer>
        if id is some(which) and @before is some(before) and not @is_in_use {
          <button
            type="button"
            class="ghost danger"
            on.click={await make(:remove_language(which, before))}
          >
            "Remove language"
          </button>
        }
        <button type="button" on.click={on.close(none)}>"Close"</button>
        <button class="primary">"Save language"</button>
      </footer>
    </form>
  </dialog.Dialog>
}

fn existing(id: LanguageId?) -> Language? { store.directory.languages.get(try id) }
