// The part of the request form that holds the visitor's weekly hours.
import icons { Icon }
import ../parts/reasons
import ../parts/remove_button { RemoveButton }
import ../parts/time_select { TimeSelect }
import ../rules/hours { Stretch }
import ../rules/ticks { Weekday, ticks_per_hour }
import ../state/form

// It has no weekday yet, so that nothing is offered on a day that the visitor didn't give.
const new_stretch = Stretch { weekdays: [], from: 9 * ticks_per_hour, to: 17 * ticks_per_hour }

pub view HoursField() {
  <div class="field" role="group" aria-labelledby="hours">
    <span id="hours">"Visitor’s hours"</span>
    <div class="adders">
      <Preset stretch={hours.evenings}>"Evenings"</Preset>
      <Preset stretch={hours.weekends}>"Weekends"</Preset>
      <button on.click={form.add_stretch(new_stretch)}>
        <Icon name={icons.plus}/>"Other hours"
      </button>
    </div>
    if form.draft.hours.is_empty() { <small class="muted">"With none, any time will do."</small> }
    for i, stretch in form.draft.hours key i {
      <StretchRow
        name="Stretch {i + 1}"
        stretch={stretch}
        on.change={form.set_stretch(i, value)}
        on.remove={form.remove_stretch(i)}
      />
    }
  </div>
}

view Preset(stretch: Stretch, children: view()) {
  <button on.click={if not form.draft.hours.has(stretch) { form.add_stretch(stretch) }}>
    <Icon name={icons.plus}/>children()
  </button>
}

view StretchRow(name: Str, stretch: Stretch, on.change: Stretch, on.remove) {
  <div class="stretch" class.flawed={stretch.flaw() is not none}>
    <div class="weekdays">
      for weekday in Weekday.all {
        <button
          aria-label="{name}, {weekday.label}"
          aria-pressed={stretch.weekdays.has(weekday)}
          on.click={on.change(stretch.toggling(weekday))}
        >
          {weekday.short}
        </button>
      }
    </div>
    <div class="times">
      <TimeSelect
        label="{name} from"
        chosen={stretch.from}
        on.choose={on.change(Stretch { ..stretch, from: value })}
      />
      "to"
      <TimeSelect
        label="{name} to"
        chosen={stretch.to}
        on.choose={on.change(Stretch { ..stretch, to: value })}
      />
      <RemoveButton label="Remove {name.lower_ascii()}" on.remove={on.remove()}/>
    </div>
    if stretch.flaw() is some(flaw) { <small class="danger">{reasons.remedy(flaw)}</small> }
  </div>
}
