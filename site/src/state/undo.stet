// Offering to undo a removal.
import widgets/toasts
import ../rules/refusal { Refusal }
import ./store

// Returns true if the supervisor asked for it back, and these are still the records that it left.
pub fn offer(text: Str) -> Bool {
  edition = store.edition()
  if not await toasts.show_with_button(text, "Undo") { return false }
  if store.edition() == edition { return true }
  toasts.show(Refusal.records_replaced.message, kind: :warning)
  false
}
