// Offering to undo a removal.
import widgets/toasts

// Returns true if the supervisor asked for it back.
pub fn offer(text: Str) -> Bool {
  await toasts.show_with_button(text, "Undo")
}
