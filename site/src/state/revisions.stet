// Changing the directory, without breaking a promise to a visitor by surprise.
import widgets/dialog
import widgets/toasts
import ../parts/words
import ../rules/bookings { Booking }
import ../rules/changes { Change }
import ./clock
import ./desk_changes
import ./store

// Asks first if the change would break bookings. Returns false if the answer was no.
pub fn make(change: Change) -> Bool {
  clock.catch_up()
  broken = store.desk.broken_by(changes.applied(store.desk, change), clock.now.tick())
  if not broken.is_empty() and not await may_break(broken) { return false }

  released = desk_changes.revise(change)
  if released > 0 {
    visits = released.with_noun("visit needs", "visits need")
    toasts.show(
      "{visits} a new time. See Unmet requests, under Recruit.",
      kind: :warning,
      duration: 12s,
    )
  }

  true
}

fn may_break(broken: [Booking]) -> Bool {
  listed = broken.sorted_by(it => it.start).map(it => {
    "{words.moment(it.start, clock.today)} ({store.directory.language_name(it.request.language)})"
  })

  await dialog.confirm(
    "This would cancel {broken.size.with_noun("booked visit", "booked visits")}",
    detail: "{listed.join("; ")}. Cancelled visits join the unmet requests, where you can find them a new time.",
    accept: "Change it anyway",
    decline: "Go back",
    is_destructive: true,
  )
}
