// Whether this tab may act now. Each check fails with the first Refusal that applies.
//
// Three things can be wrong, and each stops only what it would harm.
// - A tab that's out of date would save over another tab's changes, or print a sheet without them.
//   So that stops everything.
// - A wrong date would erase visits that are still to come, so a date in doubt stops whatever
//   saves. A sheet saves nothing, and has its date on it.
// - While the saved records can't be read, the sample stands in. A change would save it over them,
//   and a sheet would pass its visits off as real. But replacing the records is the way out.
import ../rules/refusal { Refusal }
import ./clock
import ./store

pub fn before_changing() {
  if not store.check_up_to_date() { fail Refusal.out_of_date }
  if not clock.check_date() { fail Refusal.date_in_doubt }
  if not store.check_readable() { fail Refusal.unreadable }
}

// The question counts this tab's records, which have to be the ones that would be erased.
pub fn before_asking_to_replace() {
  if not store.check_up_to_date() { fail Refusal.out_of_date }
}

pub fn before_replacing() {
  if not store.check_up_to_date() { fail Refusal.out_of_date }
  if not clock.check_date() { fail Refusal.date_in_doubt }
}

pub fn before_printing() {
  // Just after the device wakes, the clock can be hours behind.
  clock.catch_up()
  if not store.check_up_to_date() { fail Refusal.sheet_out_of_date }
  if not store.check_readable() { fail Refusal.sheet_unreadable }
}
