// The related languages that may stand in for one another, and the form that records one.
import ../parts/language_picker { LanguagePicker }
import ../parts/modes { LevelMeter, ModeIcon }
import ../parts/refusals
import ../parts/remove_button { RemoveButton }
import ../rules/languages { LanguageId, Level, Mode, Substitute }
import ../state/revisions
import ../state/store
import ../state/undo

pub view Substitutes() {
  <section class="card stack">
    <hgroup>
      <h2>"Substitutes"</h2>
      <p>
        "A related language is used only if it’s recorded here. Each goes one way, and for one ability."
      </p>
    </hgroup>
    if store.directory.substitutes.is_empty() {
      <p class="muted">
        "None are recorded, so every visitor needs a helper who has their own language."
      </p>
    } else {
      <ul class="substitutes" tabindex="-1">
        for i, substitute in store.directory.substitutes key i { <Entry substitute={substitute}/> }
      </ul>
    }
    <NewSubstitute/>
  </section>
}

action remove(substitute: Substitute) {
  overlap if running

  is_removed = await revisions.make(:remove_substitute(substitute)) catch refusal {
    return refusals.show(refusal)
  }

  if is_removed and await undo.offer("Removed the substitute.") {
    _ = await revisions.make(:add_substitute(substitute)) catch refusal {
      return refusals.show(refusal)
    }
  }
}

view Entry(substitute: Substitute) {
  live offered = store.directory.language_name(substitute.offered)
  live wanted = store.directory.language_name(substitute.wanted)

  <li>
    <ModeIcon mode={substitute.mode}/>
    <div class="two-lines">
      <span class="pair"><strong>{@offered}</strong>" for "<strong>{@wanted}</strong></span>
      <small>"{substitute.mode.label}, at best " <LevelMeter level={substitute.at_best}/></small>
    </div>
    <RemoveButton
      label="Remove {@offered} for {@wanted}, {substitute.mode.name}"
      on.remove={remove(substitute)}
    />
  </li>
}

view NewSubstitute() {
  var offered: LanguageId? = none
  var wanted: LanguageId? = none
  var mode = Mode.speaking
  var at_best = Level.good
  var problem: Text? = none

  fn record() {
    @problem = none
    (some(from), some(to)) = (@offered, @wanted) else {
      @problem = "Choose both languages from their lists."
      return
    }

    added = Substitute { offered: from, wanted: to, mode: @mode, at_best: @at_best }
    is_made = await revisions.make(:add_substitute(added)) catch refusal {
      @problem = refusal.message
      return
    }

    if is_made { (@offered, @wanted) = (none, none) }
  }

  <form on.submit={await record()}>
    <label>
      "A helper who"
      <select value={edit @mode}>
        for it in Mode.all { <option value={it.name}>{it.does}</option> }
      </select>
    </label>
    <div class="field">
      <label for="offered">"this language"</label>
      <LanguagePicker id="offered" chosen={@offered} on.choose={@offered = value}/>
    </div>
    <div class="field">
      <label for="wanted">"may help a visitor in"</label>
      <LanguagePicker id="wanted" chosen={@wanted} on.choose={@wanted = value}/>
    </div>
    <label>
      "rated at best"
      <select value={edit @at_best}>
        for it in Level.all { <option value={it.name}>{it.label}</option> }
      </select>
    </label>
    <button>"Record substitute"</button>
    if @problem is some(message) { <p class="alert danger" role="alert">{message}</p> }
  </form>
}
