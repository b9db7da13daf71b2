// Saying why a change wasn't made, where there's no form to say it in.
import widgets/toasts
import ../rules/changes { Refusal }

pub fn show(refusal: Refusal) { toasts.show(refusal.message, kind: :error) }
