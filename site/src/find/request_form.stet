// What the visitor needs. There's nothing to submit, since the answer follows each change.
import icons { Icon }
import ../parts/language_picker { LanguagePicker }
import ../parts/modes { ModeIcon }
import ../parts/words
import ../rules/days { Days }
import ../rules/draft { Draft }
import ../rules/helpers { Topic }
import ../rules/languages { Level, Mode }
import ../rules/requests { max_days }
import ../rules/ticks { ticks_per_day }
import ../state/clock
import ../state/form
import ./hours_field { HoursField }
import ./pointing_card { PointingCard }
import ../state/store

pub view RequestForm() {
  <section
    class="card request"
    aria-label="The request"
    data-confidential={if form.holds_a_secret { "" }}
  >
    <div class="field">
      <label for="language">"Visitor’s language"</label>
      <LanguagePicker
        id="language"
        key={form.generation}
        chosen={form.draft.language}
        on.choose={form.choose_language(value)}
      />
      <PointingCard on.choose={form.choose_language(value)}/>
    </div>
    <ModeChoice/>
    <label>
      "Topic"
      <select value={form.draft.topic} on.change={form.set(Draft { ..form.draft, topic: value })}>
        for topic in Topic.all { <option value={topic.name}>{topic.label}</option> }
      </select>
    </label>
    <LevelChoice/>
    <When/>
    <label class="switch">
      <input
        type="checkbox"
        role="switch"
        checked={form.draft.is_confidential}
        on.change={form.set(Draft { ..form.draft, is_confidential: checked })}
      />
      <span><Icon name={icons.lock}/>"Confidential"</span>
    </label>
    // The hours can grow long, so they're last, where they push no other field out of sight.
    <HoursField/>
  </section>
}

view ModeChoice() {
  <div class="segmented" role="group" aria-label="Help with">
    for mode in Mode.all {
      <button
        aria-pressed={form.draft.mode == mode}
        disabled={form.language is some(language) and not language.modes().has(mode)}
        on.click={form.set(Draft { ..form.draft, mode })}
      >
        <ModeIcon mode={mode}/>{mode.label}
      </button>
    }
  </div>
}

view LevelChoice() {
  <div class="field">
    <span id="needs">"Lowest rating that will do"</span>
    <div class="segmented" role="group" aria-labelledby="needs">
      for level in Level.all {
        <button
          aria-pressed={form.draft.needs == level}
          on.click={form.set(Draft { ..form.draft, needs: level })}
        >
          {level.label}
        </button>
      }
    </div>
    <small class="muted">{form.draft.needs.meaning}</small>
  </div>
}

view When() {
  live first_day = form.days.first

  <div class="pairs">
    <label>
      "From"
      <select value={@first_day} on.change={form.set_days(form.days.starting_on(value))}>
        for day in clock.today..max(clock.today + max_days, @first_day + 1) {
          <option value="{day}">{words.day(day, clock.today)}</option>
        }
      </select>
    </label>
    <label>
      "Starting at"
      <select value={form.days.not_before} on.change={form.set_days(form.days.starting_at(value))}>
        <option value="0">
          if @first_day == clock.today { "Now" } else { "Opening" }
        </option>
        for time in 1..ticks_per_day { <option value="{time}">{words.clock_time(time)}</option> }
      </select>
    </label>
    <label>
      "Until"
      <select value={form.days.last} on.change={form.set_days(Days { ..form.days, last: value })}>
        if form.days.have_passed() {
          <option value="{form.days.last}" disabled>{words.date(form.days.last)}</option>
        }
        for day in @first_day..@first_day + max_days {
          <option value="{day}">{words.day(day, clock.today)}</option>
        }
      </select>
    </label>
    <label>
      "Length"
      <select value={form.draft.length} on.change={form.set(Draft { ..form.draft, length: value })}>
        for length in [1, 2, 3, 4, 6, 8] {
          <option value="{length}">{words.duration(length)}</option>
        }
      </select>
    </label>
  </div>
}
