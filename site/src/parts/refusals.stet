// Saying why a change wasn't made, where there's no form to say it in.
import widgets/toasts
import ../rules/originals { Lapse }
import ../rules/refusal { Refusal }

pub fn show(refusal: Refusal) { toasts.show(refusal.message, kind: :error) }

pub fn show_lapse(lapse: Lapse) {
  // The message about an unmet request already says that it can't be booked.
  outcome = if lapse == :off_the_list { "" } else { " Nothing was booked." }
  toasts.show("{lapse.message}{outcome}", kind: :error)
}
