// A field for a time of day, on the quarter hour.
import ../rules/ticks { TimeOfDay, ticks_per_day }
import ./words

pub view TimeSelect(label: Str, chosen: TimeOfDay, on.choose: TimeOfDay) {
  <select aria-label={label} value={chosen} on.change={on.choose(value)}>
    for tick in 0..ticks_per_day { <option value="{tick}">{words.clock_time(tick)}</option> }
    <option value="{ticks_per_day}">"Midnight"</option>
  </select>
}
