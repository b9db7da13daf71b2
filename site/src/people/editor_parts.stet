// The parts of a helper's form that have rows to add and remove.
import icons { Icon }
import time
import ../parts/language_picker { LanguagePicker }
import ../parts/remove_button { RemoveButton }
import ../parts/time_select { TimeSelect }
import ../parts/words
import ../rules/helper_form { AbsenceRow, HelperForm, LanguageRow }
import ../rules/languages { Level, Mode }
import ../rules/ticks { Weekday }
import ../state/clock
import ../state/store

pub view LanguageRows(edit form: HelperForm) {
  <section role="group" aria-label="Languages">
    <h3>"Languages"</h3>
    <small class="muted">"Speaking never implies reading, so give each its own level."</small>
    for i, row in @form.languages {
      name = store.directory.language_name(row.language)
      <div class="language">
        <strong>{name}</strong>
        for mode in store.directory.languages.get(row.language)?.modes() else [] {
          <LevelSelect name={name} mode={mode} row={edit @form.languages[i]}/>
        }
        <RemoveButton label="Remove {name}" on.remove={@form.languages.remove(i)}/>
      </div>
    }
    <label class="sr-only" for="added-language">"Add a language"</label>
    <LanguagePicker
      id="added-language"
      placeholder="Add a language"
      chosen={none}
      on.choose={if value is some(language) { @form.add_language(language) }}
    />
  </section>
}

view LevelSelect(name: Str, mode: Mode, edit row: LanguageRow) {
  <select
    aria-label="{mode.label} {name}"
    value={@row.level(mode)}
    on.change={@row.set(mode, value)}
  >
    <option value="">"Doesn’t {mode.verb}"</option>
    for level in Level.all {
      <option value={level.name}>"{mode.label}: {level.name}"</option>
    }
  </select>
}

pub view ShiftRows(edit form: HelperForm) {
  <section role="group" aria-label="Weekly hours">
    <h3>"Weekly hours"</h3>
    for weekday in Weekday.all {
      <div class="weekday">
        <span>{weekday.short}</span>
        <div class="shifts">
          for i, shift in @form.shifts if shift.weekday == weekday key i {
            <div class="range">
              <TimeSelect
                label="{weekday.label} from"
                chosen={shift.from}
                on.choose={@form.shifts[i].from = value}
              />
              "to"
              <TimeSelect
                label="{weekday.label} to"
                chosen={shift.to}
                on.choose={@form.shifts[i].to = value}
              />
              <RemoveButton
                label="Remove {weekday.label}, {words.clock_time(shift.from)}"
                on.remove={@form.shifts.remove(i)}
              />
            </div>
          }
          if not @form.shifts.any(it => it.weekday == weekday) { <span class="muted">"Off"</span> }
        </div>
        <button
          type="button"
          class="ghost icon"
          aria-label="Add hours on {weekday.label}"
          on.click={@form.add_shift(weekday)}
        >
          <Icon name={icons.plus}/>
        </button>
      </div>
    }
  </section>
}

pub view AbsenceRows(edit form: HelperForm) {
  fn add() {
    today = time.Date.from_day_number(clock.today)
    @form.absences.push(AbsenceRow { first: today, last: today })
  }

  <section role="group" aria-label="Time away">
    <h3>"Time away"</h3>
    for i, _ in @form.absences key i {
      <div class="range">
        <input type="date" aria-label="First day away" value={edit @form.absences[i].first}/>
        "to"
        <input type="date" aria-label="Last day away" value={edit @form.absences[i].last}/>
        <RemoveButton label="Remove time away" on.remove={@form.absences.remove(i)}/>
      </div>
    }
    <button type="button" class="add" on.click={add()}>
      <Icon name={icons.plus}/>"Add time away"
    </button>
  </section>
}
