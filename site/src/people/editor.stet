// The dialog for adding a helper, or changing one's record.
import router
import widgets/dialog
import ../rules/changes { Change }
import ../rules/helper_form { HelperForm, Problem }
import ../rules/helpers { Helper, HelperId, Role, Topic }
import ../state/revisions
import ../state/store
import ./editor_parts { AbsenceRows, LanguageRows, ShiftRows }

// An existing helper is held as they were when the dialog opened.
pub type Subject = newcomer | existing(id: HelperId, before: Helper)

var editing: Subject? = none

pub fn open(subject: Subject) { @editing = subject }

// The page draws this outside any screen, so that Back doesn't lose a half-filled form.
pub view OpenEditor() {
  if @editing is some(subject) {
    <HelperEditor subject={subject} on.close={@editing = none}/>
  }
}

fn first_form(subject: Subject) -> HelperForm {
  match subject {
    :newcomer => HelperForm {}
    :existing(_, before) => helper_form.form_for(before)
  }
}

fn explain(problem: Problem) -> Text {
  match problem {
    :no_name => "Give the helper a name."
    :no_languages => "Add at least one language."
    :no_level(language) =>
      "Choose a level for {store.directory.language_name(language)}, or remove it."
    :backward_shift(weekday) => "A shift on {weekday.label} has to end after it starts."
    :bad_absence => "Time away needs a first and a last day, in that order."
  }
}

view HelperEditor(subject: Subject, on.close) {
  var form = first_form(subject)
  var problem: Text? = none
  live title = if subject is :existing(_, before) { "Edit {before.name}" } else { "Add a helper" }
  live is_changed = @form != first_form(subject)

  task guard_reload {
    run while @is_changed

    await router.ask_before_leaving("Leave without saving this helper?")
  }

  fn make(change: Change) {
    is_made = await revisions.make(change) catch refusal {
      @problem = refusal.message
      return
    }

    if is_made { await on.close() }
  }

  fn save() {
    @problem = none
    after = @form.finished() catch found {
      @problem = explain(found)
      return
    }

    await make(match subject {
      :newcomer => :add_helper(after)
      :existing(id, before) => :replace_helper(id, before, after)
    })
  }

  fn remove(id: HelperId, before: Helper) {
    if await dialog.confirm(
      "Remove {before.name} from the directory?",
      accept: "Remove",
      is_destructive: true,
    ) {
      await make(:remove_helper(id, before))
    }
  }

  fn leave() {
    if not @is_changed
        or await dialog.confirm(
          "Discard your changes?",
          accept: "Discard",
          decline: "Keep editing",
        ) {
      await on.close()
    }
  }

  <dialog.Dialog class="editor" aria-label={@title} on.close={await leave()}>
    <form on.submit={await save()}>
      <h2>{@title}</h2>
      <div class="halves">
        <div class="half">
          <Basics form={edit @form}/>
          <LanguageRows form={edit @form}/>
          <Topics form={edit @form}/>
        </div>
        <div class="half">
          <ShiftRows form={edit @form}/>
          <AbsenceRows form={edit @form}/>
        </div>
      </div>
      <footer>
        if @problem is some(message) { <p class="alert danger" role="alert">{message}</p> }
        if subject is :existing(id, before) {
          <button type="button" class="ghost danger remove" on.click={await remove(id, before)}>
            "Remove helper"
          </button>
        }
        <button type="button" on.click={await leave()}>"Cancel"</button>
        <button class="primary">"Save"</button>
      </footer>
    </form>
  </dialog.Dialog>
}

view Basics(edit form: HelperForm) {
  <div class="stack">
    <div class="pairs">
      <label>"Name" <input autocomplete="off" value={edit @form.name}/></label>
      <label>
        "Role"
        <select value={edit @form.role}>
          for role in Role.all { <option value={role.name}>{role.label}</option> }
        </select>
      </label>
    </div>
    <label>
      <input type="checkbox" role="switch" checked={edit @form.is_approved}/>
      "Approved for confidential requests"
    </label>
  </div>
}

view Topics(edit form: HelperForm) {
  <section role="group" aria-label="Topics">
    <h3>"Topics"</h3>
    <small class="muted">
      "With none, they can still interpret for a helper who has the topic."
    </small>
    <div class="pairs topics">
      for topic in Topic.all {
        <label>
          <input
            type="checkbox"
            checked={@form.topics.has(topic)}
            on.change={@form.set_topic(topic, checked)}
          />
          {topic.label}
        </label>
      }
    </div>
  </section>
}
