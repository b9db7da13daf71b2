// The changes that the supervisor can make to the directory. Each is a value, so that its effect on
// the bookings can be worked out and agreed to before it's made.
import ./directory { Directory }
import ./helpers { Helper, HelperId }

pub type Change =
  | add_helper(Helper)
  | replace_helper(id: HelperId, before: Helper, after: Helper)
  | remove_helper(HelperId)

pub type Refusal = changed_meanwhile

pub fn applied(take listed: Directory, change: Change) -> Directory {
  match change {
    :add_helper(person) => listed.add_helper(person)
    :replace_helper(id, before, after) => {
      // Otherwise a form left open in one tab could restore an approval withdrawn in another.
      if listed.helpers.get(id) != before { fail Refusal.changed_meanwhile }
      listed.helpers[id] = after
    }
    :remove_helper(id) => listed.helpers.retain((other, _) => other != id)
  }

  listed
}
