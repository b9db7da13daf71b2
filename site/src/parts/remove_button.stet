// The button that removes a row from a list.
import icons { Icon }

// In a list that's keyed by position, the next row takes over this very button, and would get the
// second half of a double click.
pub view RemoveButton(label: Str, on.remove) {
  <button
    type="button"
    class="ghost icon remove"
    aria-label={label}
    on.click={if event.click_count < 2 { on.remove() }}
  >
    <Icon name={icons.x}/>
  </button>
}
